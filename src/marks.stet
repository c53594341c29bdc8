// Reads the marks by which a menu shows its default.
import ./menus { Choice }

const arrows = ["<--", "<==", "-->", "==>", "<-", "<=", "->", "=>", "<<", "←", "→", "⇐", "◄", "◀"]
const brackets = [("(", ")"), ("[", "]"), ("<", ">"), ("\{", "}")]

// If the text has "default" in brackets or after an arrow, returns it without the whole mark, and
// without just that word. For "PI (default, fastest)", those are "PI" and "PI (fastest)".
pub fn without_default(text: Str) -> (Text, Text)? {
  if not text.lower_ascii().contains("default") { return none }
  for (opener, closer) in brackets {
    for start in reverse 0..text.size {
      if not text.bytes[start..].starts_with(opener) { continue }
      (inside, some(after)) = text[start + 1..].cut_text(closer) else continue
      notes = other_notes(inside) else continue
      before = without_arrow(text[..start])
      kept = if notes == "" { "" } else { " {opener}{notes}{closer}" }
      return ((before + after).trim(), "{before}{kept}{after}".trim())
    }
  }

  for arrow in arrows {
    (before, some(after)) = text.cut_text(arrow) else continue
    if other_notes(after.cut('(').0) is none { continue }
    return without_default("{before}({after.cut('(').0.trim()}) {after[after.find_or_end('(')..]}")
  }

  none
}

fn without_arrow(text: Str) -> Str {
  trimmed = text.trim_end()
  trimmed.trim_suffix(arrows.first_where(arrow => trimmed.ends_with(arrow)) else "").trim_end()
}

// Returns the rest of a list of notes, if one of them says that this is the default.
fn other_notes(list: Str) -> Text? {
  notes = list
    .replace(" - ", ",")
    .replace(" and ", ",")
    .split_in(ascii_set(",;"))
    .map(note => copy note.trim())
  others = notes.filter(note => not says_default(note))
  if others.size < notes.size { others.join(", ") } else { none }
}

// "Default gains", "not default" and "default 5" don't.
fn says_default(note: Str) -> Bool {
  note.lower_ascii().trim_chars(ascii_set(".!*")).words().filter(word => {
    word is not "the" | "by" | "this" | "is" | "current" | "factory" | "new" | "recommended"
      | "choice" | "option" | "setting"
  }) is ["default"]
}

// Returns the text without its star, if it has just one, at its start or its end. A* is a name.
pub fn without_star(text: Str) -> Str? {
  if text.count("*") != 1 or text.words().last()?.bytes is some(['A'..='Z', '*']) { return none }
  star = try ["(*)", "[*]", "*"].first_where(mark => text.starts_with(mark) or text.ends_with(mark))
  rest = text.trim_prefix(star).trim_suffix(star).trim()
  if rest == "" { none } else { rest }
}

// Whether the line is like "(* = default)".
pub fn is_legend(line: Str) -> Bool {
  text = line.lower_ascii()
  inside = text.trim_chars(ascii_set(" ()[]."))
  inside.starts_with("*") and inside.trim_suffix(" choice").ends_with("default")
}

// Returns a question's choices as they're read together. `recorded` has the recording's.
pub fn settled(take choices: List<Choice>, recorded: [Choice]) -> List<Choice> {
  settle_star(edit choices)
  choices.map(choice => Choice { ..choice, text: name_among(choice, choices, recorded) })
}

fn settle_star(edit choices: List<Choice>) {
  if choices.count(choice => choice.has_star) != 1 { return }
  at = choices.find_where(choice => choice.has_star) else panic("there's one")
  text = copy (without_star(choices[at].text) else choices[at].text)
  if text != choices[at].text and choices.any(choice => choice.text == text) { return }
  choices[at].text = text
  if not choices.any(choice => choice.is_default) { choices[at].is_default = true }
}

// The "fastest" in "(default, fastest)" may move with the mark or stay with its choice. So it's
// only a part of the choice's name if that tells it from another, on this menu or in the recording.
fn name_among(choice: Choice, menu: [Choice], recorded: [Choice]) -> Text {
  has_notes = choice.with_notes is not none
  if has_notes and menu.count(other => other.text == choice.text or is_variant(other, choice)) > 1 {
    return choice.whole_text()
  }

  same = recorded.filter(other => other.whole_text() == choice.whole_text())
  if same.any(other => other.text == choice.text) { return choice.text }
  if same.first() is some(other) { return other.text }
  is_another = has_notes and recorded.any(other => is_variant(other, choice))
  if is_another { choice.whole_text() } else { choice.text }
}

// Whether it's the choice's text with some note.
fn is_variant(other: Choice, choice: Choice) -> Bool {
  other.whole_text().strip_prefix(choice.text) is some(rest) and rest.bytes is [' ', '(' | '[', ..]
}

test "any text can be searched for marks" (start: Text, end: Text) {
  text = start + each("", "(Default", "<- default", "*") + end
  _ = (without_default(text), without_star(text))
}
