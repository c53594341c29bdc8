// The words and layout of what's printed.
import ./recording { Answer, Recording }

pub fn recording_lines(recording: Recording) -> List<Text> {
  recording.answers.map(answer => "answer  {describe(answer)}")
    + recording.figures.map(figure => "figure  {figure.label} = {figure.value}")
}

fn describe(answer: Answer) -> Text {
  value = if answer.value() == "" { "(nothing)" } else { answer.value() }
  is_default = answer.typed == "" and answer.question.default is not none
  "{answer.question.label} = {value}{if is_default { " (the old default)" } else { "" }}"
}
