// Reads numbered menus. A release may renumber one, so a choice is known by its text, not its key.
import ./marks
import ./mentions
import ./prompts { Prompt }
import ./questions
import ./sections
import ./wordless
import ./words { Wording }

// `with_notes` is the text with any notes that were in its default's mark (see marks.settled).
pub data Choice {
  key: Text,
  text: Text,
  is_default: Bool = false,
  has_star: Bool = false,
  with_notes: Text? = none,
}

pub fn Choice.whole_text(self) -> Str { @with_notes else @text }

// Reads "2) PID", "2. PID", "[2] PID", "(b) PID", "2: PID", "2 - PID" or "2=PID".
pub fn Choice.read(line: Str) -> Choice? {
  choice = try marked_choice(line)
  if is_prompt(choice.text) { none } else { choice }
}

fn marked_choice(line: Str) -> Choice? {
  if line.trim().strip_prefix("*") is some(unstarred) and not unstarred.has('*') {
    return Choice { ..try marked_choice(unstarred), has_star: true }
  }

  marked = line.trim().trim_prefix("(").trim_prefix("[")
  end = try marked.find_in(ascii_set(")].:-="))
  (key, rest) = (marked[..end].trim(), marked[end + 1..])
  is_key =
    key.to_u64() is not none or (key.size == 1 and key[0].is_letter() and marked[end] is ')' | ']')
  if is_key and (rest.starts_with(" ") or marked[end] == '=') { keyed(key, rest) } else { none }
}

// Also reads "2) PID: faster" and "2) DTU [10 MW]", but not "2) Blades: 3" or "2) Site [A]: B".
fn described_choice(line: Str) -> Choice? {
  choice = try marked_choice(line)
  (prompt, typed) = prompts.split_answer(choice.text) else return choice
  is_description = typed.bytes.first() is some(byte)
    and byte.is_letter()
    and not Prompt.read(prompt).is_surely_question
  if is_description or (typed == "" and line.ends_with("]")) { choice } else { Choice.read(line) }
}

// Reads "2  PID".
fn unmarked_choice(line: Str) -> Choice? {
  (key, some(rest)) = line.trim().cut_text("  ") else return none
  if key.to_u64() is not none and rest.trim()[0].is_letter() { keyed(key, rest) } else { none }
}

fn keyed(key: Str, written: Str) -> Choice? {
  plain = copy written.replace("(recommended)", "").trim()
  if plain == "" { return none }
  var choice = Choice { key, text: plain }
  if marks.without_default(plain) is some((text, whole)) {
    with_notes = whole.replace(" (recommended)", "")
    choice.is_default = true
    if text != "" { choice.text = text }
    if text != "" and with_notes != text { choice.with_notes = with_notes }
  }

  choice.has_star = marks.without_star(choice.text) is not none
  choice
}

// Returns the choices on a line, of which there may be several, as in "1) PI   2) PID".
fn choices_on(line: Str, is_lenient: Bool) -> List<Choice> {
  columns = line.split_text("  ").filter(column => not column.is_blank())
  several = columns.filter_map(column => Choice.read(column))
  if several.size == columns.size > 1 { return several }
  one = if is_lenient {
    described_choice(line) else unmarked_choice(line)
  } else {
    Choice.read(line)
  }

  if one is some(choice) { [choice] } else { [] }
}

// Rewrites choices such as "1=PI/2=PID" or "1 for PI, 2 for PID" as "1=PI, 2=PID". It's none unless
// the text starts with a choice and has another.
pub fn inline_choices(text: Str) -> Text? {
  var written = "", count = 0, at = 0, copied = 0
  while at < text.size {
    end = text.bytes.skip(at, ascii_set("0123456789"))
    sign = ["=", " =", " for "].first_where(mark => end > at and text[end..].starts_with(mark))
    if sign is some(mark) and (at == 0 or (count > 0 and separators.has(text[at - 1]))) {
      written.add(
        "{text[copied..at].trim_chars(separators)}{if at > 0 { ", " } else { "" }}{text[at..end]}="
      )
      copied = end + mark.size
      count += 1
    }

    at = max(end, at + 1)
  }

  if count > 1 { written + text[copied..].trim() } else { none }
}

// Rewrites "Controller, 1=PI, 2=PID [1]:" as "Controller (1=PI, 2=PID) [1]:". It's none unless the
// prompt has choices outside brackets.
pub fn with_brackets(prompt: Str) -> Text? {
  var at = 0
  while at < prompt.size {
    if prompt[at] is '(' | '[' and prompts.next_group(prompt[at..]) is some((_, size)) {
      at += size
      continue
    }

    if prompt[at].is_digit() and (at == 0 or separators.has(prompt[at - 1])) {
      end = at + end_of_choices(prompt[at..])
      if listed_choices(prompt[at..end]) is some(listed) {
        return "{prompt[..at].trim_chars(ascii_set(" ,;:-"))} ({listed}){prompt[end..]}"
      }
    }

    at += 1
  }

  none
}

// Leaves out a default or a range after the choices, but not the last one's own note.
fn end_of_choices(text: Str) -> Size {
  end = text.bytes.find_last_where(byte => byte is not ' ' | ':' | '?' | '>' | '.') else return 0
  if text[end + 1..].starts_with(">") and text[..end + 2].lower_ascii().ends_with("<default>") {
    return end + 2
  }

  start = text.bytes.find_last_where(byte => byte is '(' | '[') else return end + 1
  note = text[start..end + 1]
  is_own = note is "(recommended)" | "(*)"
    or marks.without_default(note) is not none
    or (text[..start].has('(') and Prompt.read(note).default is none)
  if is_own or text[end] is not ')' | ']' { end + 1 } else { end_of_choices(text[..start]) }
}

// Returns the text as choices are written in brackets, if it starts with several different ones.
fn listed_choices(text: Str) -> Text? {
  is_sentence = text.cut(' ').1?.starts_with("for ") == true
    and (text.has('=') or not [",", ";", "/", " or "].any(mark => text.contains(mark)))
  keyed_list = inline_choices(text.replace(" or ", ", "))
  listed = keyed_list else copy text
  choices = listed.split_text(", ").filter_map(note => Choice.read(note))
  are_choices = choices.size > 1
    and Choice.read(listed.cut(',').0) is not none
    and Set.of(choices.map(choice => choice.text)).size == choices.size
    and (keyed_list is not none or choices.all(choice => choice.text[0].is_letter()))
  if are_choices and not is_sentence { listed } else { none }
}

const separators = ascii_set(" ,;/|")

// Questions are sometimes numbered too, as in "2. Tilt (deg) [5]: 6".
fn is_prompt(text: Str) -> Bool {
  (prompt, typed) = prompts.split_answer(text) else return false
  Prompt.read(prompt).is_surely_question or typed.words().count() <= 1
}

// Whether the value is this choice's text, or has the same keywords and units.
pub fn Choice.means(self, value: Str) -> Bool {
  if @text == value { return true }
  (own, other) = (wording_of(@text), wording_of(value))
  not own.words.is_empty()
    and own.words.sorted() == other.words.sorted()
    and not words.contradict(own, other)
    and mentions.read(@text).units.in_text == mentions.read(value).units.in_text
    and not mentions.conflict(@text, value)
}

fn wording_of(text: Str) -> Wording {
  Wording { words: words.keywords(mentions.respelled(text)), section: [] }
}

// `title` is "" if there's none.
pub data Menu { title: Text = "", choices: List<Choice> = [] }

// Returns the menu that the lines start with, if they do, and how many lines it takes. A prompt
// such as "Choice:" surely has a menu, so for that `is_lenient` allows choices that could be
// something else, as "2  PID" and "2) PID: faster" could, and rules or help after them.
pub fn Menu.at(lines: [Text], is_lenient: Bool = false) -> (Menu, Size)? {
  first = try lines.first()
  has_title = choices_on(first, is_lenient).is_empty()
  if has_title and not is_title(first) { return none }
  var choices = List<Choice>(), at = if has_title { 1 } else { 0 }, indent = 0
  while at < lines.size {
    line = lines[at]
    found = choices_on(line, is_lenient)
    if found.first() is some(choice) {
      if choices.is_empty() and choice.key is not "0" | "1" | "a" | "A" { return none }
      starts_anew = choice.key is "1" | "a" | "A" and choices.any(earlier => earlier.key != "0")
      if starts_anew and (is_lenient or choice.key == choices[0].key) { return none }
      choices.append(found)
      indent = indent_of(line)
    } else if not line.is_blank() {
      may_be_help = indent_of(line) > indent or (is_lenient and not is_above_prompt(lines[at..]))
      is_help = (may_be_help and not is_asking(lines[at..])) or marks.is_legend(line)
      if choices.is_empty() or not is_help { break }
    }

    at += 1
  }

  if choices.size < 2 {
    none
  } else {
    (Menu { title: if has_title { first } else { "" }, choices }, at)
  }
}

// Returns the menu that the lines end with, if they do, and where it starts.
pub fn Menu.at_end(lines: [Text], prompt: Str) -> (Size, Menu)? {
  if lines.is_empty() { return none }
  is_bare = asks_for_choice(questions.read_prompt(prompt))
  for at in 0..lines.size {
    if whole_menu(lines[at..], is_bare) is some(menu) { return (at, menu) }
  }

  none
}

// Returns the menu, if that's all that the lines are.
fn whole_menu(lines: [Text], is_lenient: Bool) -> Menu? {
  if Menu.at(lines) is some((menu, size)) and size == lines.size { return menu }
  if not is_lenient { return none }
  (menu, size) = try Menu.at(lines, is_lenient)
  if size == lines.size { menu } else { none }
}

// Returns all that's printed of each choice, apart from its key.
pub fn entries(lines: [Text]) -> List<Text> {
  var found = List<Text>()
  for line in lines {
    choices = choices_on(line, is_lenient: false)
    columns = line.split_text("  ").filter(column => not column.is_blank())
    for at, choice in choices {
      printed = if choices.size == 1 { line[..] } else { columns[at] }
      found.push((printed.cut_text(choice.key).1 else panic("its key is there")).trim())
    }

    if choices.is_empty() and edit found.last() is some(last) { last.add(line.trim()) }
  }

  found
}

fn indent_of(line: Str) -> Int { line.size - line.trim_start().size }

// Whether the first of the lines could be a prompt, with its answer on that line or the next.
fn is_asking(lines: [Text]) -> Bool {
  next = (lines.get(1) else "").trim()
  (prompts.split_answer(lines[0]) is not none and not sections.is_rule(lines[0]))
    or lines[0].trim().to_u64() is not none
    or next.cut(' ').0 == ">"
    or next.to_u64() is not none
}

fn is_above_prompt(lines: [Text]) -> Bool {
  lines[1..].first_where(line => not line.is_blank()) is some(next)
    and wordless.split(next) is not none
}

// A numbered list isn't the menu of a question that has units, or a default that isn't on it.
pub fn Menu.choices_for(self, prompt: Prompt) -> List<Choice> {
  is_off_menu = prompt.default is some(default)
    and not @choices.any(
      choice => choice.key.equals_no_case_ascii(default) or choice.means(default)
    )
  if is_off_menu or (prompt.shows_units and not is_bare(prompt.text)) { [] } else { @choices }
}

// Whether this is an answer to the menu, and not to a question that only follows a list.
pub fn Menu.takes(self, answer: Str) -> Bool {
  not keys_in(answer, @choices).is_empty()
    or @choices.any(choice => choice.means(answer) or choice.whole_text() == answer)
    or answer.lower_ascii() is "q" | "quit" | "exit"
}

fn is_title(line: Str) -> Bool {
  lower = line.trim().lower_ascii()
  (lower.ends_with(":")
      or lower.ends_with("?")
      or lower.starts_with("select ")
      or lower.starts_with("choose "))
    and Prompt.read(line).default is none
}

// Returns the choices that the text names by their keys, as "2" or "1,3" does. It's empty if the
// text has anything else in it.
pub fn keys_in(text: Str, choices: [Choice]) -> List<Choice> {
  keys = text.split_in(ascii_set(" ,;")).filter(key => key != "")
  named =
    keys.filter_map(key => choices.first_where(choice => choice.key.equals_no_case_ascii(key)))
  if named.size == keys.size { named } else { [] }
}

pub fn asks_for_choice(prompt: Prompt) -> Bool { prompt.text != "" and is_bare(prompt.text) }

// Whether a prompt's words say no more than "Your choice".
pub fn is_bare(text: Str) -> Bool {
  text.lower_ascii().replace(",", " ").words().all(word => {
    word is "please" | "enter" | "select" | "choose" | "pick" | "make" | "your" | "a" | "an" | "one"
      or word is "choice" | "option" | "selection" | "number"
      or word.bytes.all(byte => byte is '0'..='9' | '-')
  })
}

test "the ways to write a choice" {
  line =
    each("2) PID", "  2. PID", "[2] PID", "(2) PID (recommended)", "2: PID", "2 - PID", "2=PID")
  expect Choice.read(line) == Choice { key: "2", text: "PID" }
}

expect Choice.read(each("2.5 m", "1-3", "a = 0.5", "2. Tilt [5]: 6", "2) Blades: 3", "2)", ""))
  is none

test "any line can be tried as a choice" (line: Text) { _ = Choice.read(line) }
