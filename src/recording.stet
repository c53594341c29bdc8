// Finds the answers and the final figures in the transcript of an old session.
import ./commands
import ./inequalities
import ./messages
import ./passages { Habits }
import ./figures { Figure }
import ./hints { Hints }
import ./labels { Label }
import ./menus
import ./pauses
import ./prose { Prose }
import ./questions { Asked, Lettered, Question }
import ./transcript { Transcript }
import ./shell

// `typed` is empty if Enter alone was pressed, and at a menu is the text of the choice.
// `was_rejected` means that the old release complained and asked again. `repeats` is how many
// earlier answers have its label. `lettered` is none unless Enter alone or a lone letter was typed.
pub data Answer {
  question: Question,
  typed: Text,
  was_rejected: Bool = false,
  repeats: Int = 0,
  lettered: Lettered? = none,
}

// What the old release went on with: what was typed, or else the default that it showed.
pub fn Answer.value(self) -> Text {
  claim if @typed != "" { result == @typed }
  claim if @typed == "" and @question.default is some(default) { result == default }
  claim if @typed == "" and @question.default is none { result == "" }

  if @typed != "" { @typed } else { @question.default else "" }
}

// Returns what to type at a question to give it this answer, or none if its menu doesn't offer
// that.
pub fn Answer.keys_for(self, asked: Question) -> Text? {
  claim if asked.choices.is_empty() and @question.choices.is_empty() { result == some(@value()) }

  // A key on the menu is only typed if its choice is the old one.
  claim if result is some(keys) and asked.choices.any(choice => choice.key == keys) {
    any choice in asked.choices { choice.key == keys and choice.means(@value()) }
  }

  // A choice that's still listed, once and in the same words, gets its key.
  claim every choice in asked.choices {
    if choice.text == @value() and asked.choices.count(other => other.text == choice.text) == 1 {
      result == some(choice.key)
    }
  }

  value = @value()

  // The very same text comes before one that only has the same keywords.
  is_unchanged = asked.choices.any(choice => choice.text == value)
  fitting = asked.choices.filter(choice => if is_unchanged {
    choice.text == value
  } else {
    choice.means(value)
  })

  if fitting.size > 1 { return none }
  if fitting.first() is some(choice) { return choice.key }

  was_choice = @question.choices.any(choice => choice.text == value)
  is_key = asked.choices.any(choice => choice.key.equals_no_case_ascii(value))

  // Several keys, as in "1,3", have to stand for what they did.
  has_moved = menus.keys_in(value, @question.choices).map(choice => choice.text)
    != menus.keys_in(value, asked.choices).map(choice => choice.text)
  if is_key or was_choice or has_moved { none } else { value }
}

pub data Recording { answers: List<Answer>, figures: List<Figure>, prose: Prose, hints: Hints }

pub fn Recording.rename(edit self, renames: [(Text, Text)]) {
  for edit answer in @answers {
    answer.question.label = answer.question.label.renamed(renames)
    if edit answer.lettered is some(lettered) {
      lettered.question.label = lettered.question.label.renamed(renames)
    }
  }

  for edit figure in @figures { figure.rename(renames) }
  @prose.rename_sections(renames)
}

pub fn Recording.read(all_lines: [Text]) -> Recording {
  lines = commands.without_others(all_lines)
  var hints = Hints {}
  loop {
    var recording = Recording.read_with(lines, hints)
    for name in whole_names(recording.answers) { recording.hints.whole_names.push_unique(name) }
    if inequalities.are_only_results(recording.figures, recording.prose) {
      recording.hints.has_only_inequalities = true
    }

    // Hints are only ever added, so this ends. The menus and choices are only for the release.
    found = Hints { ..recording.hints, menus: [], choices: [] }
    if found == hints { return recording }
    hints = found
  }
}

// Choices stay in a name if they tell it from another question. So they do if something else was
// typed, whose units may be among them.
fn whole_names(answers: [Answer]) -> List<Text> {
  answers
    .filter(answer => answer.question.whole_name is not none)
    .filter(
      answer => answer.is_off_menu() or answers.any(other => {
        other.question.label == answer.question.label
          and other.question.choices != answer.question.choices
      })
    )
    .map(answer => answer.question.label.text)
}

fn Answer.is_off_menu(self) -> Bool {
  (value, choices) = (@value(), @question.choices)
  not @was_rejected
    and value != ""
    and not choices.any(choice => choice.means(value))
    and menus.keys_in(value, choices).is_empty()
}

// Adds what it finds of pauses and menus to the hints.
fn Recording.read_with(lines: [Text], take hints: Hints) -> Recording {
  var seen = Transcript.new(hints), answers = List<Answer>(), at = 0, has_complained = false
  var habits = Habits.new(lines), counts = Map<Label, Int>(), is_after_answer = false
  var prose_at_answer: Size = 0
  while at < lines.size {
    sign = shell.sign_in(lines[at])
    if sign.is_clear or pauses.is_usual(lines[at]) {
      if sign is :clear { seen.note_shell() }
      at += 1
      continue
    }

    // That's neither an answer nor a figure, whatever it looks like.
    if is_after_answer and not lines[at].is_blank() and habits.is_asked_again(lines[at..], seen) {
      has_complained = true
      at += 1
      continue
    }

    passage = habits.read(lines[at..], seen) else {
      seen.print(lines[at])
      if not lines[at].is_blank() { is_after_answer = false }
      if messages.may_be_complaint(lines[at]) { has_complained = true }
      at += 1
      continue
    }

    lead_lines = lines[at..at + passage.lead_size]
    prompt_lines = lines[at + passage.lead_size..at + passage.line_count]
    at += passage.line_count
    is_answered_below = passage.typed != "" and prompt_lines.size > 1
    if seen.is_pause(prompt_lines[0]) and not is_answered_below {
      for line in lead_lines { seen.print(line) }
      if seen.is_in_results() and passages.has_doubtful_question(lines[at..]) {
        hints.closing_pauses.push_unique(pauses.words_of(prompt_lines[0]))
      }

      seen.pause(prompt_lines.join(" "))
      continue
    }

    if seen.is_pause(passage.prompt) {
      hints.answered_pauses.push_unique(pauses.words_of(passage.prompt))
    }

    Asked { question, lettered } = seen.ask(lead_lines, passage.prompt)
    seen.answer(question, passage.typed)
    if has_complained
        and edit answers.last() is some(last)
        and last.question.label == question.label
        and last.question.round == question.round {
      last.was_rejected = true
      seen.note_complaint(prose_at_answer)
    }

    repeats = counts.get(question.label) else 0
    counts.increment(question.label)
    is_letter = passage.typed.size <= 1 and passage.typed.bytes.all(byte => byte.is_letter())
    answers.push(Answer {
      question,
      typed: question.spell_out(passage.typed),
      repeats,
      lettered: if is_letter { lettered } else { none },
    })

    has_complained = false
    is_after_answer = true
    prose_at_answer = seen.output.prose.lines.size
  }

  hints.menus = seen.answered_menus
  hints.choices = Set.of(answers.flat_map(answer => answer.question.choices)).keys()
  Recording { answers, figures: seen.figures(), prose: seen.output.prose, hints }
}
