// Finds the answers and the final figures in the transcript of an old session.
import ./figures { Figure }
import ./numbers { Number }
import ./prompts { Prompt }
import ./sections { Heading }
import ./transcript { Question, Transcript }

// `typed` is empty if Enter alone was pressed. `was_rejected` means that the old release complained
// and asked again.
pub data Answer { question: Question, typed: Text, was_rejected: Bool = false }

// What the old release went on with: what was typed, or else the default that it showed.
pub fn Answer.value(self) -> Text {
  claim if @typed != "" { result == @typed }
  claim if @typed == "" and @question.default is some(default) { result == default }
  claim if @typed == "" and @question.default is none { result == "" }

  if @typed != "" { @typed } else { @question.default else "" }
}

pub data Recording { answers: List<Answer>, figures: List<Figure> }

pub fn Recording.read(lines: [Text]) -> Recording {
  var seen = Transcript.new(), answers = List<Answer>(), at = 0, has_complained = false
  while at < lines.size {
    exchange = exchange_at(lines[at..], seen.is_in_results()) else {
      seen.print(lines[at])
      if transcript.is_complaint(lines[at]) { has_complained = true }
      at += 1
      continue
    }

    question = seen.ask(exchange.prompt)
    if has_complained
        and edit answers.last() is some(last)
        and last.question.label == question.label {
      last.was_rejected = true
    }

    answers.push(Answer { question, typed: exchange.typed })
    has_complained = false
    at += exchange.line_count
  }

  Recording { answers, figures: seen.figures() }
}

data Exchange { prompt: Text, typed: Text, line_count: Size }

// Returns the question and answer that the lines start with, if they do.
fn exchange_at(lines: [Text], is_in_results: Bool) -> Exchange? {
  line = lines[0]
  next = (lines.get(1) else "").trim()
  if line.is_blank() or transcript.is_remark(line) { return none }
  if (next == ">" or next.starts_with("> ")) and prompts.split_answer(next[1..]) is none {
    return Exchange { prompt: line, typed: next[1..].trim(), line_count: 2 }
  }

  (prompt, typed) = try prompts.split_answer(line)
  is_sure = Prompt.read(prompt).is_surely_question
  if not is_sure and (is_in_results or prompt.ends_with("=")) { return none }
  if typed == "" and is_bare_answer(next) { return Exchange { prompt, typed: next, line_count: 2 } }
  if Heading.read(line) is not none { return none }
  Exchange { prompt, typed, line_count: 1 }
}

// Whether a line is surely the answer to a prompt that ended with a line break.
fn is_bare_answer(line: Str) -> Bool {
  Number.read(line) is not none or line.lower_ascii() is "y" | "n" | "yes" | "no"
}
