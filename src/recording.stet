// Finds the answers and the final figures in the transcript of an old session.
import ./figures { Figure }
import ./menus { Menu }
import ./numbers { Number }
import ./prompts { Prompt }
import ./sections { Heading }
import ./transcript { Question, Transcript }

// `typed` is empty if Enter alone was pressed, and at a menu is the text of the choice.
// `was_rejected` means that the old release complained and asked again.
pub data Answer { question: Question, typed: Text, was_rejected: Bool = false }

// What the old release went on with: what was typed, or else the default that it showed.
pub fn Answer.value(self) -> Text {
  claim if @typed != "" { result == @typed }
  claim if @typed == "" and @question.default is some(default) { result == default }
  claim if @typed == "" and @question.default is none { result == "" }

  if @typed != "" { @typed } else { @question.default else "" }
}

// Returns what to type at a question to give it this answer, or none if its menu doesn't offer
// that.
pub fn Answer.keys_for(self, asked: Question) -> Text? {
  claim if asked.choices.is_empty() and @question.choices.is_empty() { result == some(@value()) }

  // A key on the menu is only typed if its choice is the old one.
  claim if result is some(keys) and asked.choices.any(choice => choice.key == keys) {
    any choice in asked.choices { choice.key == keys and choice.means(@value()) }
  }

  // A choice that's still listed, once and in the same words, gets its key.
  claim every choice in asked.choices {
    if choice.text == @value() and asked.choices.count(other => other.text == choice.text) == 1 {
      result == some(choice.key)
    }
  }

  value = @value()

  // The very same text comes before one that only has the same keywords.
  is_unchanged = asked.choices.any(choice => choice.text == value)
  fitting = asked.choices.filter(choice => if is_unchanged {
    choice.text == value
  } else {
    choice.means(value)
  })

  if fitting.size > 1 { return none }
  if fitting.first() is some(choice) { return choice.key }

  was_choice = @question.choices.any(choice => choice.text == value)
  is_key = asked.choices.any(choice => choice.key.equals_no_case_ascii(value))
  if is_key or was_choice { none } else { value }
}

pub data Recording { answers: List<Answer>, figures: List<Figure> }

pub fn Recording.rename(edit self, renames: [(Text, Text)]) {
  for edit answer in @answers {
    answer.question.label = answer.question.label.renamed(renames)
  }

  for edit figure in @figures { figure.label = figure.label.renamed(renames) }
}

pub fn Recording.read(lines: [Text]) -> Recording {
  var seen = Transcript.new(), answers = List<Answer>(), at = 0, has_complained = false
  while at < lines.size {
    if prompts.is_pause(lines[at]) or is_from_shell(lines[at]) {
      at += 1
      continue
    }

    exchange = menu_exchange_at(lines[at..])
      else exchange_at(lines[at..], seen.is_in_results()) else {
        seen.print(lines[at])
        if transcript.is_complaint(lines[at]) { has_complained = true }
        at += 1
        continue
      }

    question = seen.ask_after(lines[at..at + exchange.menu_size], exchange.prompt)
    if has_complained
        and edit answers.last() is some(last)
        and last.question.label == question.label
        and last.question.round == question.round {
      last.was_rejected = true
    }

    answers.push(Answer { question, typed: question.spell_out(exchange.typed) })
    has_complained = false
    at += exchange.line_count
  }

  Recording { answers, figures: seen.figures() }
}

// Whether the line is such as "ann@rig-2:~$ ./tune", from before or after the calculator ran.
fn is_from_shell(line: Str) -> Bool {
  (user, after) = line.cut('@')
  line.starts_with("Last login: ")
    or line.starts_with("$ ")
    or (after is some(rest)
      and not user.contains(" ")
      and ["$ ", "# ", "% "].any(mark => "{rest} ".contains(mark)))
}

// `menu_size` is how many of its lines are a menu's.
data Exchange { prompt: Text, typed: Text, line_count: Size, menu_size: Size = 0 }

// Returns the menu, prompt and answer that the lines start with, if they do.
fn menu_exchange_at(lines: [Text]) -> Exchange? {
  (menu, size) = try Menu.at(lines)
  line = (try lines.get(size)).trim()
  exchange = if is_bare_answer(line) {
    Exchange { prompt: "", typed: line, line_count: 1 }
  } else {
    try exchange_at(lines[size..], is_in_results: false)
  }

  // A numbered list among the results may be followed by a figure.
  is_asked = exchange.typed == ""
    or menu.choices.any(choice => choice.key.equals_no_case_ascii(exchange.typed))
    or Prompt.read(exchange.prompt).is_surely_question
  if is_asked {
    Exchange { ..exchange, menu_size: size, line_count: size + exchange.line_count }
  } else {
    none
  }
}

// Returns the question and answer that the lines start with, if they do.
fn exchange_at(lines: [Text], is_in_results: Bool) -> Exchange? {
  line = lines[0]
  next = (lines.get(1) else "").trim()
  if line.is_blank() or transcript.is_remark(line) { return none }
  if (next == ">" or next.starts_with("> ")) and prompts.split_answer(next[1..]) is none {
    return Exchange { prompt: line, typed: next[1..].trim(), line_count: 2 }
  }

  (prompt, typed) = prompts.split_answer(line) else {
    is_asked = not is_in_results
      and is_bare_answer(next)
      and line.words().count() > 1
      and Heading.read(line) is none
    return if is_asked { Exchange { prompt: line, typed: next, line_count: 2 } } else { none }
  }

  is_sure = Prompt.read(prompt).is_surely_question
  if not is_sure and (is_in_results or prompt.ends_with("=")) { return none }
  if is_in_results and has_unit_for_default(prompt, typed) { return none }
  if typed == "" and is_bare_answer(next) { return Exchange { prompt, typed: next, line_count: 2 } }
  if Heading.read(line) is not none { return none }
  Exchange { prompt, typed, line_count: 1 }
}

// Whether it's like "Gain [dimensionless]: 3".
fn has_unit_for_default(prompt: Str, typed: Str) -> Bool {
  not prompt.contains("?")
    and Prompt.read(prompt).default is some(default)
    and default.bytes.all(byte => not byte.is_digit())
    and numbers.number_at(typed, 0) is not none
}

// Whether a line is surely the answer to a prompt that ended with a line break.
fn is_bare_answer(line: Str) -> Bool {
  Number.read(line) is not none or line.lower_ascii() is "y" | "n" | "yes" | "no"
}
