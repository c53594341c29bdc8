// Finds the figures in a calculator's output: named values, and the cells of tables.
import unicode
import ./labels { Label }
import ./mentions
import ./numbers { Number }
import ./prompts { Prompt }
import ./sentences
import ./units { Units }
import ./words { is_separator }

// `value` is as it was printed, without its units. `origin` is the section whose results it's
// among, which its label only has if `has_namesake` (see origins.told_apart). `sentence` has the
// words and the sign before a number that isn't set apart from them.
pub data Figure {
  label: Label,
  value: Text,
  closing_unit: Text = "",
  origin: Text = "",
  has_namesake: Bool = false,
  sentence: Text? = none,
}

// In a sentence, such as "Converged in 12 passes", the name isn't the end of a phrase.
pub fn Figure.new(name: Str, printed: Str, is_sentence: Bool = false) -> Figure {
  prompt = Prompt.read(name, goes_on: is_sentence or prompts.split_units(printed.trim()).1 != "")
  text = if prompt.text == "" { "Value" } else { prompt.text }
  units = prompt.units_without_default()
  figure = Figure.labeled(Label { text, units }, prompt.doubtful_units, printed)
  Figure { ..figure, closing_unit: prompts.closing_unit(name) }
}

// Its units are those that came with its name, and any that are printed after its value.
pub fn Figure.labeled(take label: Label, doubtful_units: Str, printed: Str) -> Figure {
  (value, value_units) = prompts.split_units(printed.trim())
  label.units.add(Units.own(doubtful_units))
  label.units.add(Units.own(value_units))
  Figure { label, value }
}

pub fn Figure.rename(edit self, renames: [(Text, Text)]) {
  @sentence = @sentence.map(text => Label { ..@label, text }.renamed(renames).text)
  @label = @label.renamed(renames)
  for (before, after) in renames { @origin = @origin.replace(before, after) }
}

// Whether it starts with a whole number and has no units.
pub fn Figure.is_count(self) -> Bool {
  @value.cut(' ').0.to_u64() is not none
    and @label.units.all().is_empty()
    and mentions.read(@value).units.all().is_empty()
}

// Reads "Kp: 0.5 s" or "Kp = 0.5, Ki = 0.2".
pub fn named_figures(line: Str) -> List<Figure> {
  pieces = line.replace("; ", ", ")
    .split_text(", ")
    .filter(piece => not piece.is_blank())
    .map(named_figure)
  if pieces.all(piece => piece is not none) { return pieces.filter_map(piece => piece) }
  if named_figure(line) is some(figure) { [figure] } else { [] }
}

fn named_figure(text: Str) -> Figure? {
  (name, rest) = if text.contains(" = ") { text.cut_text(" = ") } else { cut_at_colon(text) }
  value = try rest
  if value.is_blank() or name.contains("=") { return none }
  figure = Figure(name, value)

  // In "Thrust is under 800 kN (case: 3)", the colon is only a note's.
  is_aside = figure.has_amount_in_name() and name.count("(") > name.count(")")
  if is_aside { figure.in_sentence(name) } else { figure }
}

fn Figure.has_amount_in_name(self) -> Bool {
  not @label.units.in_text.is_empty() and numbers.find_number(@label.text, 0) is not none
}

// A colon in brackets, as in "Lag (units: s): 0.5", is a part of the name if another follows.
fn cut_at_colon(text: Str) -> (Str, Str?) {
  var from = 0
  while text[from..].find_bytes(": ") is some(at) {
    if prompts.next_group(text[from..]) is some((start, end)) and start < at {
      from += end
    } else {
      return (text[..from + at], text[from + at + 2..])
    }
  }

  text.cut_text(": ")
}

// After a results heading, a figure needn't have a colon or an equals sign.
pub fn in_results(line: Str) -> List<Figure> {
  named = named_figures(line)
  if named.is_empty() and loose_figure(line) is some(figure) { [figure] } else { named }
}

// Reads any line that has a number, such as "Stable with a margin of 45 deg", or a word with a
// name.
fn loose_figure(line: Str) -> Figure? {
  (first_number, _, _) = numbers.find_number(line, 0) else return word_figure(line)
  if cells_figure(line) is some(figure) { return figure }
  name = line[..first_number]
  figure = Figure(name, line[first_number..], is_sentence: true)
  if is_set_apart(name, line) { figure } else { figure.in_sentence(name) }
}

// Whether a colon, a lone equals sign or a column gap comes between the name and its number.
fn is_set_apart(name: Str, line: Str) -> Bool {
  if sentences.closing_sign(name) is not none { return false }
  if name.char_list().all(is_separator) { return cells(line).size > 1 }
  gap = unicode.split_where(name, c => not is_separator(c)).last() else panic("a split has a part")
  is_lone_equals = gap.count("=") == 1 and not gap.contains("=>")
  is_lone_equals or [":", "  ", "\t", "|", "│", "...."].any(mark => gap.contains(mark))
}

// The label has lost any ">" or "=" that the name ended with.
fn Figure.in_sentence(self, name: Str) -> Figure {
  words = unicode.trim_where(@label.text, sentences.is_in_sign)
  Figure { ..self, sentence: "{words.trim()} {sentences.closing_sign(name) else ""}" }
}

// Reads "Stable=yes", "Stable:yes", "Stable ..... yes" or "Stable   yes".
fn word_figure(line: Str) -> Figure? {
  has_sign = sentences.closing_sign(cells(line).first() else "") is not none
  if (has_sign or cells(line).any(is_status)) and cells_figure(line) is some(figure) {
    return figure
  }

  spaced = line.replace("=", " = ").replace(":", ": ")
  if line.cut_text("....") is (name, some(rest)) {
    named_figure("{name} = {rest.trim_chars(ascii_set(". "))}")
  } else {
    named_figure(spaced)
  }
}

// Takes a line's first cell for a name, and the others for its value.
pub fn cells_figure(line: Str) -> Figure? {
  [name, _, ..] = cells(line) else return none
  if not name.char_list().any(unicode.is_letter) { return none }
  figure = Figure(name, cells(line)[1..].join(" "))

  // In "Thrust is under 800 kN  OK", the gap sets no number apart.
  is_aside = figure.has_amount_in_name() and not starts_with_number(figure.value)
  if is_aside or sentences.closing_sign(name) is not none {
    figure.in_sentence(name)
  } else {
    figure
  }
}

// Whether the cell is a result. With one capital, as "Stable", it may be the title of a column.
pub fn is_status(cell: Str) -> Bool {
  word = cell.lower_ascii()
  (cell == word or cell == cell.upper_ascii())
    and word is "yes" | "no" | "ok" | "pass" | "passed" | "fail" | "failed" | "stable" | "unstable"
      | "true" | "false" | "on" | "off" | "none" | "n/a"
}

pub fn cells(line: Str) -> List<Text> {
  line
    .replace("\t", "  ")
    .replace("|", "  ")
    .replace("│", "  ")
    .split_text("  ")
    .filter(cell => not cell.is_blank())
    .map(cell => copy cell.trim())
}

// Returns the titles of the columns, if the line could be the top of a table.
pub fn column_titles(line: Str) -> List<Text>? {
  if line.contains(":") or line.contains(" = ") { return none }
  titles = cells(line)
  is_row = titles.size < 2 or titles.any(starts_with_number) or titles[1..].any(is_status)
  if is_row { none } else { titles }
}

fn starts_with_number(cell: Str) -> Bool { numbers.number_at(cell, 0) is not none }

// Returns a figure for each cell after the first, which names the row, or none if the line isn't a
// row of this table.
pub fn row_figures(titles: [Text], line: Str) -> List<Figure>? {
  row = cells(line)
  if row.size != titles.size or not row.any(starts_with_number) { return none }
  first = Figure(titles[0], row[0])
  key = mentions.read(first.value, goes_on: prompts.is_name(first.value))
  row_name = "{first.label.text} {key.text} {first.label.units.listed}"
  var row_units = key.units_as_name()
  row_units.add(Units { in_text: first.label.units.all() })
  row_closing = prompts.closing_unit(row[0])
  List.filled_by(row.size - 1, at => {
    var cell = Figure(titles[at + 1], row[at + 1])
    cell.label.text.add(" at {row_name.trim()}")
    cell.label.units.add(row_units)
    closings = [cell.closing_unit[..], first.closing_unit[..], row_closing[..]]
    cell.closing_unit = closings.filter(unit => unit != "").join(", ")
    cell
  })
}

// A figure is only replaced by one with its label and its origin, if it has an origin.
data Slot { origin: Size?, label: Label }

// The last value of each figure. Those that were printed under one label with no question between
// them are different figures, which are numbered.
pub type FinalFigures { values: Map<Slot, List<Figure>>, since_question: Set<Slot> }

pub fn FinalFigures.new() -> FinalFigures { FinalFigures { values: Map(), since_question: Set() } }

pub fn FinalFigures.note_question(edit self) { @since_question = Set() }

pub fn FinalFigures.add(edit self, figure: Figure, origin: Size?) {
  slot = Slot { origin, label: figure.label }
  edit values = @values.get_or_insert(slot, [])
  if @since_question.add(slot) { values.clear() }
  values.push(figure)
}

// `origins` has the section of each origin.
pub fn FinalFigures.list(self, origins: [Text]) -> List<Figure> {
  var figures = List<Figure>()
  for slot, values in @values {
    origin = if slot.origin is some(at) { origins[at][..] } else { "" }
    for at, figure in values {
      figures.push(Figure { ..figure, label: slot.label.numbered(at), origin })
    }
  }

  figures
}
