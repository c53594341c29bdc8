// Reads a question that's above a prompt with no words of its own. There are two routes:
// - An arrow, "> " straight under a line, takes that line whatever it says, so the line is never
//   output too. The two are paired before the transcript sees them, by `live_prompt` for a release
//   and with `typed_at_arrow` for a recording.
// - Any other such prompt, as ">> ", "[5000]: " or "> " under a blank line, reaches the transcript
//   by itself. It looks past blank lines, and the `Role` of the line that it finds says whether
//   that's its question. If not, it repeats the open question.
import unicode
import ./menus { Choice }
import ./messages
import ./passages
import ./figures
import ./numbers { Number }
import ./pauses
import ./prompts { Prompt }
import ./questions
import ./sections { Heading }
import ./shell
import ./units
import ./words { all_words, is_separator }

// Returns the answer, if a line of a recording is like "> 25".
pub fn typed_at_arrow(line: Str) -> Str? {
  rest = try line.trim().strip_prefix(">")
  is_arrow = (rest == "" or rest.starts_with(" ")) and prompts.split_answer(rest) is none
  if is_arrow { rest.trim() } else { none }
}

// This goes after a live question so that it ends as a prompt does, which is a sign that the
// release is waiting.
const arrow = " > "

// Returns a release's prompt, and how many of the lines come before it. If the cursor's line is
// blank or an arrow, that's the line above, unless it's the end of a menu.
pub fn live_prompt(lines: [Text], open_line: Str) -> (Text, Size) {
  if open_line.trim() is "" | ">" and lines.last() is some(last) and Choice.read(last) is none {
    return (if open_line.is_blank() { last } else { last + arrow }, lines.size - 1)
  }

  (open_line, lines.size)
}

// Returns a live prompt as a recording has it, where an arrow is on a line of its own.
pub fn without_arrow(prompt: Str) -> Str { prompt.trim_suffix(arrow) }

pub fn is_prompt(prompt: Str) -> Bool {
  not prompt.is_blank()
    and outside_brackets(prompt).char_list().all(is_separator)
    and Prompt.read(prompt).text.char_list().all(is_separator)
}

pub fn outside_brackets(line: Str) -> Text {
  var outside = "", rest = line
  while prompts.next_group(rest) is some((start, end)) {
    outside.add(rest[..start].trim_suffix(" "))
    rest = rest[end..]
  }

  copy (outside + rest).trim()
}

// Splits a line of a recording into such a prompt and what follows it, if it starts with one.
pub fn split(line: Str) -> (Str, Str)? {
  if passages.split(line) is some((prompt, typed)) {
    return if is_prompt(prompt) { (prompt, typed) } else { none }
  }

  text = line.trim_start()
  end = if prompts.next_group(text) is some((0, size)) { size } else { try text.find(' ') }
  (prompt, rest) = (text[..end], text[end..])
  can_end = ["»", "›", "❯"].any(mark => prompt.ends_with(mark))
    or (shows_default(prompt) and (rest.is_blank() or passages.is_bare_answer(rest.trim())))
  if can_end and rest.starts_with(" ") and is_prompt(prompt) { (prompt, rest.trim()) } else { none }
}

// Whether the text ends with brackets, and offers a number or a yes or no.
fn shows_default(text: Str) -> Bool {
  if not ends_with_bracket(text) { return false }
  Number.read(Prompt.read(text).default else "") is not none or passages.offers_yes_or_no(text)
}

fn ends_with_bracket(text: Str) -> Bool { text.bytes.last() is some(')' | ']') }

// Returns the question and its prompt as they'd be written on one line.
pub fn joined(question: Str, prompt: Str) -> Text {
  var line = title_between_marks(question) else copy question.trim_end(), rest = prompt
  while prompts.next_group(rest) is some((start, end)) {
    line.add(" {rest[start..end]}")
    rest = rest[end..]
  }

  line + if prompt.contains("?") { "? " } else { ": " }
}

// Reads a heading like "-- Filter --", which is still the section of the questions after it.
fn title_between_marks(line: Str) -> Text? {
  if sections.ends_with_decoration(line) { Heading.read(line)?.title } else { none }
}

// What a line above such a prompt is. One that may be `either` is read both ways.
pub type Role = question | either | output

// `known` has the lines that were surely such a question. `open` is the last one that was asked,
// while nothing but a complaint has followed it.
pub type QuestionsAbove { known: Set<Text>, pub open: Text? = none }

pub fn QuestionsAbove.new() -> QuestionsAbove { QuestionsAbove { known: Set() } }

pub fn QuestionsAbove.add(edit self, line: Str, role: Role) {
  @open = line
  if role is :question { _ = @known.add(line) }
}

pub fn QuestionsAbove.note_printed(edit self, line: Str) {
  if not line.is_blank() and not @is_complaint(line) { @open = none }
}

// Whether the line complains of the answer to the open question.
pub fn QuestionsAbove.is_complaint(self, line: Str) -> Bool {
  @open is some(question) and messages.only_complains(line, question)
}

pub fn QuestionsAbove.role_of(self, line: Str, is_after_results: Bool) -> Role {
  if @known.has(line) { return :question }
  if @is_complaint(line) { :output } else { role_by_shape(line, is_after_results) }
}

fn role_by_shape(line: Str, is_after_results: Bool) -> Role {
  text = questions.without_number(line)
  if not text.char_list().any(unicode.is_letter)
      or split(line) is not none
      or is_answered(text)
      or pauses.is_pause(line)
      or shell.sign_in(line).is_clear
      or Heading.read(line)?.starts_results == true {
    return :output
  }

  if text.ends_with("?") or text.ends_with(":") { return :question }
  (bare, is_asking) = (outside_brackets(text), looks_like_question(text, is_after_results))
  if bare.ends_with(" =") { return :output }

  // "Power at 12 m/s (kW)" may be a question, but "Power = 12 (kW)" isn't.
  var found = figures.named_figures(bare)
  if is_after_results and figures.cells_figure(bare) is some(figure) { found.push(figure) }
  if found.any(figure => figure.value.bytes.first()?.is_letter() != true) { return :output }
  if is_after_results { found.append(figures.in_results(bare)) }
  if not found.is_empty() {
    return if is_asking { :either } else { :output }
  }

  if title_between_marks(line) is not none { return :either }
  if is_asking or not is_after_results { return :question }
  if is_statement(text) { :output } else { :either }
}

fn looks_like_question(text: Str, is_after_results: Bool) -> Bool {
  prompt = Prompt.read(text)
  has_units = prompt.shows_units and not prompt.units.known().is_empty()
  are_units_last = ends_with_bracket(text) or prompts.next_group(text) is none
  text.contains("?")
    or text.cut(' ').0 is "Enter" | "Select" | "Choose"
    or (has_units and (are_units_last or not is_after_results))
    or (shows_default(text) and not outside_brackets(text).ends_with(":"))
}

// Whether it's like "The loop is stable", "CONVERGED" or "Done.".
fn is_statement(text: Str) -> Bool {
  text.ends_with(".")
    or text == text.upper_ascii()
    or all_words(text).any(word => word is "is" | "are" | "was" | "were" or figures.is_status(word))
}

fn is_answered(line: Str) -> Bool {
  (prompt, typed) = passages.split(line) else return false
  typed != ""
    and not units.is_known(typed)
    and (typed.words().count() == 1 or Prompt.read(prompt).default is not none)
}

test "any line can be tried as such a prompt, or as the line above one" (line: Text) {
  _ = (split(line), role_by_shape(line, each(true, false)))
}
