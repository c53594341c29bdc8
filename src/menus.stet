// Reads numbered menus. A release may renumber one, so a choice is known by its text, not its key.
import ./mentions
import ./prompts { Prompt }
import ./words { Wording }

pub data Choice { key: Text, text: Text, is_default: Bool = false }

// Reads "2) PID", "2. PID", "[2] PID", "(b) PID", "2: PID", "2 - PID" or "2=PID".
pub fn Choice.read(line: Str) -> Choice? {
  marked = line.trim().trim_prefix("(").trim_prefix("[")
  end = try marked.find_in(ascii_set(")].:-="))
  (key, rest) = (marked[..end].trim(), marked[end + 1..].replace("[default]", "(default)"))
  is_key =
    key.to_u64() is not none or (key.size == 1 and key[0].is_letter() and marked[end] is ')' | ']')
  if not is_key or not (rest.starts_with(" ") or marked[end] == '=') { return none }
  text = rest.replace("(default)", "").replace("(recommended)", "").trim()
  if text == "" or is_prompt(text) { return none }
  Choice { key, text, is_default: rest.contains("(default)") }
}

// Questions are sometimes numbered too, as in "2. Tilt (deg) [5]: 6".
fn is_prompt(text: Str) -> Bool {
  (prompt, typed) = prompts.split_answer(text) else return false
  Prompt.read(prompt).is_surely_question or typed.words().count() <= 1
}

// Whether the value is this choice's text, or has the same keywords and units.
pub fn Choice.means(self, value: Str) -> Bool {
  if @text == value { return true }
  (own, other) = (wording_of(@text), wording_of(value))
  not own.words.is_empty()
    and own.words.sorted() == other.words.sorted()
    and not words.contradict(own, other)
    and mentions.read(@text).units.in_text == mentions.read(value).units.in_text
    and not mentions.conflict(@text, value)
}

fn wording_of(text: Str) -> Wording {
  Wording { words: words.keywords(mentions.respelled(text)), section: [] }
}

// `title` is "" if there's none.
pub data Menu { title: Text = "", choices: List<Choice> = [] }

// Returns the menu that the lines start with, if they do, and how many lines it takes.
pub fn Menu.at(lines: [Text]) -> (Menu, Size)? {
  first = try lines.first()
  has_title = Choice.read(first) is none
  if has_title and not is_title(first) { return none }
  var choices = List<Choice>(), at = if has_title { 1 } else { 0 }
  while at < lines.size {
    if not lines[at].is_blank() {
      choice = Choice.read(lines[at]) else break
      if choices.is_empty() and choice.key is not "0" | "1" | "a" | "A" { return none }
      choices.push(choice)
    }

    at += 1
  }

  if choices.size < 2 {
    none
  } else {
    (Menu { title: if has_title { first } else { "" }, choices }, at)
  }
}

// A numbered list isn't the menu of a question that has units, or a default that isn't on it.
pub fn Menu.choices_for(self, prompt: Prompt) -> List<Choice> {
  is_off_menu = prompt.default is some(default)
    and not @choices.any(
      choice => choice.key.equals_no_case_ascii(default) or choice.means(default)
    )
  if is_off_menu or (prompt.shows_units and not is_bare(prompt.text)) { [] } else { @choices }
}

fn is_title(line: Str) -> Bool {
  lower = line.trim().lower_ascii()
  (lower.ends_with(":")
      or lower.ends_with("?")
      or lower.starts_with("select ")
      or lower.starts_with("choose "))
    and Prompt.read(line).default is none
}

// Whether a prompt's words say no more than "Your choice".
pub fn is_bare(text: Str) -> Bool {
  text.lower_ascii().replace(",", " ").words().all(word => {
    word is "please" | "enter" | "select" | "choose" | "pick" | "make" | "your" | "a" | "an" | "one"
      or word is "choice" | "option" | "selection" | "number"
      or word.bytes.all(byte => byte is '0'..='9' | '-')
  })
}

test "the ways to write a choice" {
  line =
    each("2) PID", "  2. PID", "[2] PID", "(2) PID (recommended)", "2: PID", "2 - PID", "2=PID")
  expect Choice.read(line) == Choice { key: "2", text: "PID" }
}

expect Choice.read(each("2.5 m", "1-3", "a = 0.5", "2. Tilt [5]: 6", "2) Blades: 3", "2)", ""))
  is none

test "any line can be tried as a choice" (line: Text) { _ = Choice.read(line) }
