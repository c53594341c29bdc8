// Takes a prompt such as "Rated power (kW) [5000]: " apart into its words, units and default.
import ./marks
import ./mentions
import ./menus { Choice }
import ./numbers { Number, Template }
import ./scales
import ./units { Units }

// `doubtful_units` is bracketed text that could be a choice or a unit that isn't known here, as in
// [auto] or (counts/tick). `is_surely_question` is set by marks that output seldom has.
// `shows_units` is set by units in brackets, or where else a prompt usually has them.
// `doubtful_factor` is set by a default that could be a factor, as in [1e3 Nm].
pub data Prompt {
  text: Text = "",
  units: Units = Units {},
  default: Text? = none,
  doubtful_units: Text = "",
  doubtful_factor: Text = "",
  is_surely_question: Bool = false,
  shows_units: Bool = false,
  choices: List<Choice> = [],
}

// `goes_on` says that a word or a unit comes straight after the line.
pub fn Prompt.read(line: Str, goes_on: Bool = false) -> Prompt {
  var prompt = Prompt { is_surely_question: line.contains("?") }
  var rest = line, words = ""
  while next_notes(rest) is some((start, end)) {
    is_square = rest[start] == '['
    written = rest[start + 1..end - 1].trim()
    choices = menus.inline_choices(written)
    inside = choices else copy written
    has_units = inside == "-" or not mentions.read(inside).units.all().is_empty()
    words.add(
      prompt.without_units(rest[..start], has_units or (words == "" and is_name(rest[..start])))
    )
    rest = rest[end..]
    if is_square
        and choices is none
        and prompt.is_default(inside, is_last: not has_value_in_brackets(rest)) {
      prompt.set_default(inside)
      if has_units {
        prompt.doubtful_factor = scales.doubtful_factor(split_units(inside).0)
      }
    } else if Number.read(inside) is not none and not is_square and starts_with_word(rest) {
      words.add("{inside} ")  // As in "Notch (2) depth".
    } else {
      if is_square and is_hint(inside) { prompt.is_surely_question = true }
      earlier_choices = prompt.choices.size
      for note in notes_in(inside) { words.add(prompt.add_note(note)) }
      if has_units and factor_among(inside) is some(factor) { prompt.doubtful_factor = factor }

      // One choice isn't a menu, and may be a range, as in "(0 - 25 m/s each)".
      if prompt.choices[earlier_choices..] is [only] {
        prompt.units.add(mentions.read(only.text).units)
      }
    }
  }

  words.add(prompt.without_units(rest, goes_on or (words == "" and is_name(rest))))

  // It's surely a factor if something else is the default.
  if prompt.doubtful_factor != ""
      and prompt.doubtful_factor != scales.doubtful_factor(prompt.default else "") {
    prompt.units.in_text.push_unique(replace(edit prompt.doubtful_factor, ""))
  }

  spaced = words.replace("?", " ").trim_chars(punctuation).replace(",", " , ")
  prompt.text = spaced.words().list().join(" ").replace(" ,", ",")
  prompt
}

// A figure or a heading has no default, so there [1e3 Nm] is surely a factor.
pub fn Prompt.units_without_default(self) -> Units {
  if @doubtful_factor == "" { return @units }
  Units { ..@units, in_text: @units.in_text + [@doubtful_factor] }
}

// Reads "Class [A]:" with A for its default. It's none unless the line has a lone capital in square
// brackets, and no other default.
pub fn Prompt.read_lettered(line: Str) -> Prompt? {
  at = try List
    .filled_by(line.size, start => start)
    .last_where(start => { line.bytes[start..] is ['[', 'A'..='Z', ']', ..] })

  var prompt = Prompt.read(line[..at] + line[at + 3..])
  if prompt.default is not none { return none }
  prompt.set_default(line[at + 1..at + 2])
  prompt
}

// Returns the word after "in" if the name ends with those two, or else "". It may be a unit that
// isn't known here, as in "Power in kWe [5]:". A known one is given in its standard spelling.
pub fn closing_unit(line: Str) -> Text {
  if not line.lower_ascii().contains("in ") { return "" }
  var name = "", rest = line, notes = line
  while next_notes(rest) is some((start, end)) {
    name.add("{rest[..start]} ")
    if rest[start..].starts_with("(in ") {
      name.add(rest[start + 1..end - 1].cut(',').0)
      notes = rest[end..]
    } else if rest[..start].trim_chars(closing_marks) != "" {
      notes = rest[start..]
    }

    rest = rest[end..]
  }

  if rest.trim_chars(closing_marks) != "" { notes = "" }
  word = word_after_in(name + rest) else return ""

  // "Load in operation" has no such word, whether "in kN" or "(kN)" comes after it.
  if units.standard(word) is some(known) {
    return if word_after_in(Prompt.read(line).text) is none { known } else { "" }
  }

  if not Prompt.read(notes).units.known().is_empty() { return "" }

  // A capital only matters in a symbol, or where it could stand for mega.
  is_symbol = word.size <= 3 or word[0] == 'M' or not word.bytes.all(byte => byte.is_letter())
  if is_symbol { word } else { word.lower_ascii() }
}

const closing_marks = ascii_set(" \t:>=.,?-")

fn word_after_in(name: Str) -> Text? {
  words = name.trim_chars(closing_marks).words().list()
  [.., link, word] = words else return none
  is_cut_in = words is [.., first, _, _] and first.equals_no_case_ascii("cut")
  is_word = not is_cut_in and Number.read(word) is none
  if link.equals_no_case_ascii("in") and is_word { word } else { none }
}

// Whether there's something in square brackets that isn't a hint.
fn has_value_in_brackets(text: Str) -> Bool {
  text.split('[').list()[1..].any(rest => not is_hint(rest.cut(']').0))
}

// Whether a word that isn't a unit comes before the next bracket.
fn starts_with_word(text: Str) -> Bool {
  mentions.read(text.cut('(').0.cut('[').0).text.bytes.any(byte => byte.is_letter())
}

// Splits what's in a pair of brackets at its commas, but keeps a list of numbers whole, and a
// choice like "1=PI (default, fastest)".
fn notes_in(inside: Str) -> List<Text> {
  var notes = List<Text>()
  for part in inside.split_text("; ") {
    var is_in_list = false
    for piece in part.split_text(", ") {
      if edit notes.last() is some(last)
          and ((is_in_list and is_amount(piece)) or is_cut_mark(last, piece)) {
        last.add(", {piece}")
      } else {
        notes.push(piece)
        is_in_list = is_amount(named_default(piece) else piece)
      }
    }
  }

  notes
}

fn is_cut_mark(start: Str, end: Str) -> Bool {
  marks.without_default("{start}, {end}") is not none
    and marks.without_default(start) is none
    and marks.without_default(end) is none
}

// Returns the factor in notes like "Nm, 1e3", unless they're a list of such numbers.
fn factor_among(notes: Str) -> Text? {
  found = notes.split_text(", ").map(note => scales.doubtful_factor(split_units(note).0))
  if found.size == 2 and found.count(factor => factor != "") == 1 { found.join("") } else { none }
}

// Whether the text is a number, with or without units.
fn is_amount(text: Str) -> Bool { Number.read(split_units(text).0) is not none }

// Adds the units that are in running text, and returns its other words.
fn Prompt.without_units(edit self, text: Str, goes_on: Bool = false) -> Text {
  reading = mentions.read(text, goes_on)
  @units.add(reading.units_as_name())
  if reading.is_like_prompt { @shows_units = true }
  "{reading.text} "
}

// A letter that's the whole of a name, as in "K = 2", isn't a unit.
pub fn is_name(text: Str) -> Bool {
  not text.trim_chars(punctuation).trim_prefix("- ").contains(" ")
}

// Returns the first bracketed group that isn't a part of a longer unit, as in "Nm/(rad/s)^2".
fn next_notes(text: Str) -> (Size, Size)? {
  var from = 0
  loop {
    (start, end) = try next_group(text[from..])
    (before, after) = (text[..from + start], text[from + end..])
    is_joined = ["/", "*", "·"].any(sign => before.ends_with(sign))
      or ["/", "^", "²"].any(sign => after.starts_with(sign))
    if not (is_joined and units.is_known(text[from + start..from + end])) {
      return (from + start, from + end)
    }

    from += end
  }
}

const punctuation = ascii_set(" \t:>=.,")

// Returns where the first bracketed group starts and ends.
pub fn next_group(text: Str) -> (Size, Size)? {
  start = try text.bytes.find_where(byte => byte is '(' | '[')
  var depth = 0
  for at in start..text.size {
    if text[at] is '(' | '[' { depth += 1 }
    if text[at] is ')' | ']' { depth -= 1 }
    if depth == 0 { return (start, at + 1) }
  }

  none
}

// Whether the text in a pair of square brackets is a default, and not units, a range or choices.
fn Prompt.is_default(self, inside: Str, is_last: Bool) -> Bool {
  if not is_last or named_default(inside) is not none or is_yes_or_no(inside) { return false }
  if range_units(inside) is not none or inside.lower_ascii().contains(", default") { return false }
  if is_hint(inside) { return false }
  if units.standard(inside) is none { return not mentions.starts_with_unit(inside) }

  // A letter such as N or A is a unit, unless the prompt offers a choice.
  (inside == "N" and @is_surely_question) or (inside.size == 1 and @doubtful_units != "")
}

// Whether the text tells what may be typed, as "Enter to skip", "e.g. 5" and "fast|slow" do.
fn is_hint(text: Str) -> Bool {
  lower = text.lower_ascii()
  lower is "optional" | "required"
    or lower.contains("|")
    or lower.starts_with("e.g.")
    or lower.ends_with(", recommended")
    or after_enter(text) is not none
}

// Returns the rest of a note that starts with a way to say Enter, as "press Enter for 5" does.
fn after_enter(note: Str) -> Str? {
  lower = note.lower_ascii()
  rest = lower.trim_prefix("press ").trim_prefix("hit ").trim_prefix("leave ")
  key = try ["enter", "return", "blank", "empty"].first_where(word => rest.starts_with(word))
  after = note[note.size - rest.size + key.size..]
  if [" to ", " for ", " =", "=", ":"].any(link => after.starts_with(link)) { after } else { none }
}

fn Prompt.set_default(edit self, shown: Str) {
  @is_surely_question = true
  (value, value_units) = split_units(shown.trim_chars(ascii_set(" \"'")))
  if Number.read(value) is not none {
    @add_units(value_units)
    @default = value
  } else {
    if @doubtful_units == "" or not mentions.in_doubtful(shown).is_empty() {
      @add_doubtful(mentions.respelled(shown))
    }

    @default = shown.trim_chars(ascii_set(" \"'"))
  }
}

fn Prompt.add_doubtful(edit self, more: Str) {
  @doubtful_units = if @doubtful_units == "" { more } else { "{@doubtful_units}, {more}" }
}

fn Prompt.add_units(edit self, more: Str) {
  @units.add(Units.own(more))
  if more != "" { @shows_units = true }
}

// Handles one note in brackets, and returns any of it that belongs among the prompt's words.
fn Prompt.add_note(edit self, note: Str) -> Text {
  if named_default(note) is some(value) {
    @set_default(value)
  } else if is_yes_or_no(note) {
    @is_surely_question = true
    both = with_slash(note)
    if both.starts_with("Y") and both.contains("/n") { @default = both.cut('/').0.lower_ascii() }
    if both.starts_with("y") and both.contains("/N") { @default = both.cut('/').1?.lower_ascii() }
  } else if (units.standard(note.trim_prefix("in ")) else range_units(note)) is some(known) {
    @add_units(known)
  } else if Number.read(note) is not none {
    if @default is none { @set_default(note.replace("−", "-")) }
  } else if note.contains(", ") and marks.without_default(note) is none {
    for amount in note.split_text(", ") { @add_units(split_units(amount).1) }  // A list of choices.
  } else if Choice.read(note) is some(choice) {
    @choices.push(choice)
  } else if note.contains(" ") or note.lower_ascii() is "kp" | "ki" | "kd" {
    return @without_units(", {note}")
  } else if note.contains("|") or (note.contains("/") and not note.split('/').any(units.is_known)) {
    @add_doubtful(note)
  } else if note.lower_ascii() is not "optional" | "required" | "recommended" {
    @add_units(note)  // An unknown word may be a unit, so a change to it has to count as one.
  }

  ""
}

fn is_yes_or_no(note: Str) -> Bool { with_slash(note).lower_ascii() is "y/n" | "yes/no" }

pub fn with_slash(text: Str) -> Text { text.replace(" | ", "/").replace("|", "/") }

// Reads "default 5", "default: 5" or "default is 5".
fn named_default(note: Str) -> Str? {
  if not note.lower_ascii().starts_with("default") { return amount_for_enter(note) }
  value = note["default".size..].trim_prefix(" is").trim_prefix("s to").trim_chars(ascii_set(" :="))
  if value == "" { none } else { value }
}

// Reads "Enter for 5" or "current: 5". In "blank for none", the word may not be one to type.
fn amount_for_enter(note: Str) -> Str? {
  lead = ["current:", "current =", "currently "].first_where(
    start => note.lower_ascii().starts_with(start)
  )
  rest = if lead is some(start) { note[start.size..] } else { try after_enter(note) }
  value = rest.trim_prefix(" for ").trim_chars(ascii_set(" :="))
  if is_amount(value) { value } else { none }
}

// Returns the units of a range such as "0-90 deg" or ">0", or none if the note isn't a range.
fn range_units(note: Str) -> Text? {
  shape = Template.of(note.replace("...", "..").replace("..", " to ")).shape.replace(" ", "")
  for range in ["#-#", "#–#", "#to#", ">#", "<#", ">=#", "<=#"] {
    if shape.strip_prefix(range) is some(after) and not after.starts_with(".") {
      return if after == "" { "" } else { units.standard(after) }
    }
  }

  none
}

// Splits a value such as "0.52 rad/s" or "5%" from its units, which are "" if it has no known ones.
pub fn split_units(value: Str) -> (Str, Text) {
  end = if numbers.number_at(value, 0) is some((_, after)) { after } else { value.find_or_end(' ') }
  if units.standard(value[end..]) is some(known) { (value[..end], known) } else { (value, "") }
}

// Splits a line of a transcript into a prompt and what follows it, if it has that shape.
pub fn split_answer(line: Str) -> (Str, Str)? {
  ends = prompt_ends(line)
  likeliest = ends.last_where(end => {
    after = line[end..].trim()
    line[end - 1] is ']' | ')' | '?'
      or line[..end - 1].trim_end().bytes.last() is some(']' | ')')
      or numbers.number_at(after, 0) is not none
      or after == ""
  })

  end = try (likeliest else ends.first())
  (line[..end], line[end..].trim())
}

// Returns the places where a prompt could end.
fn prompt_ends(line: Str) -> List<Size> {
  var ends = List<Size>(), at = 0
  while at < line.size {
    var can_end = line[at] is ':' | '?' | '>' | '='
    if line[at] is '(' | '[' and next_group(line[at..]) is some((_, size)) {
      // A group after a colon is the answer if it's a list, as in "Speeds: [4 8 12]".
      follows_end = ends.last() is some(end) and line[end..at].is_blank()
      is_list = line[at..at + size].contains(" ") and not line[at..].contains("default")
      can_end = if follows_end {
        not is_list
      } else {
        is_title = at + size == line.size and units.is_known(line[at + 1..at + size - 1])
        ends.is_empty() and at > 0 and line[at] == '[' and not is_title
      }

      at += size
      if line[at..].words().first() is some(":" | "?" | ">" | "=") { can_end = false }
    } else {
      at += 1
    }

    if can_end and (at == line.size or line[at] is ' ' | '\t') { ends.push(at) }
  }

  ends
}

pub const not_letters = ascii_set_where(c => not c.is_letter())
