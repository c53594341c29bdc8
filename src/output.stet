// Sorts the lines that a calculator prints into headings, figures and prose.
import ./figures { Figure, FinalFigures }
import ./inequalities
import ./messages
import ./numbers
import ./pauses
import ./prompts
import ./prose { Place, Prose }
import ./sections { Heading, Outline }
import ./shell
import ./wordless

// `as_figure` is what the titles say if no row follows them, as with "Tower  clear".
data Table { titles: List<Text>, as_figure: Figure? = none }

pub type Output {
  pub readonly outline: Outline,
  pub prose: Prose,
  final_figures: FinalFigures,
  has_only_inequalities: Bool,
  // Whether a results heading has come since the last question.
  pub readonly has_new_results: Bool = false,
  // Where the last line is in the prose, if it's there.
  last_position: Size? = none,
  // The last line, if it could still turn out to be an underlined heading.
  possible_title: Text = "",
  // The table that the next line could be a row of.
  open_table: Table? = none,
}

pub fn Output.new(has_only_inequalities: Bool) -> Output {
  Output {
    outline: Outline.new(),
    prose: Prose.new(),
    final_figures: FinalFigures.new(),
    has_only_inequalities,
  }
}

pub fn Output.figures(self) -> List<Figure> {
  var ended = copy self
  ended.end_table()
  ended.final_figures.list(ended.outline.origins.sections())
}

pub fn Output.print(edit self, line: Str) {
  @read_line(line)
  @prose.end_line(line)
}

pub fn Output.note_pause(edit self, line: Str, ends_results: Bool) {
  if not pauses.is_usual(line) and prompts.split_answer(line) is not none {
    @outline.note_request()
  }

  if ends_results { @outline.note_question(could_be_result: true) }
  @note_prompt(line)
}

pub fn Output.note_question(edit self, line: Str, could_be_result: Bool) {
  @has_new_results = false
  @possible_title = ""
  @end_table()
  @note_prompt(line)
  @prose.end_line(line)
  if @outline.has_early_results() { @prose.dismiss_from(0) }
  @dismiss_titles_over_question()
  @outline.note_question(could_be_result)
  if not @outline.is_after_results { @final_figures.note_question() }
}

// Takes a line at which the calculator waited, which a recorded remark may turn out to be.
pub fn Output.note_prompt(edit self, line: Str) {
  @prose.note_prompt(wordless.without_arrow(line), @outline.has_had_results)
}

// A question after the results may be under "-- Export --", but not under a STABLE that's itself
// under their heading.
fn Output.dismiss_titles_over_question(edit self) {
  var is_among_results = false
  for heading in @outline.headings() {
    is_title = not (is_among_results and heading.may_be_remark())
    if heading.starts_results or @prose.is_dismissed(heading.position) { is_among_results = true }
    if is_title { @prose.dismiss(heading.position) }
  }
}

fn Output.read_line(edit self, line: Str) {
  title = replace(edit @possible_title, "")
  if sections.is_rule(line) {
    style = "underlined {line.trim().char_list()[0]}"
    if Heading.titled(style, title) is some(heading) { @print_heading(heading, title) }
    return
  }

  if edit @open_table is some(table) and figures.row_figures(table.titles, line) is some(row) {
    table.as_figure = none
    @prose.dismiss(@last_position.take())
    return @add_figures(row)
  }

  @end_table()
  if figures.column_titles(line) is some(titles) { @open_table = Table { titles } }
  @last_position = none
  if Heading.read(line) is some(heading) {
    @add_prose(line)
    return @print_heading(heading, line)
  }

  if messages.is_message(line) and not @outline.is_after_results { return }
  (found, is_remark) = @figures_in(line)
  @add_figures(found)
  if not found.is_empty() and not is_remark {
    if numbers.find_number(line, 0) is none { @add_prose(line, is_figure: true) }
    return
  }

  if edit @open_table is some(table) {
    if @outline.is_after_results { table.as_figure = figures.cells_figure(line) }
  } else {
    @possible_title = line
  }

  @add_prose(line, is_figure: @open_table?.as_figure is not none)
}

// Also returns whether the line is a remark in spite of them.
fn Output.figures_in(self, line: Str) -> (List<Figure>, Bool) {
  if not @outline.is_after_results { return (figures.named_figures(line), false) }
  inequalities.read_result(line, @has_only_inequalities)
}

pub fn Output.add_prose(edit self, line: Str, is_figure: Bool = false) {
  if not @outline.has_had_results { return }
  is_in_results = @outline.is_after_results
    or (@outline.has_early_results() and numbers.find_number(line, 0) is none)
  if not is_figure and shell.sign_in(line) is not :absent { @prose.note_shell() }
  @last_position = @prose.add(line, @outline.section(), @place(@outline.headings()))
  if is_figure or not is_in_results { @prose.dismiss(@last_position) }
}

fn Output.place(self, headings: [Heading]) -> Place {
  sure = headings.filter(heading => {
    heading.position is none or @prose.is_dismissed(heading.position) or not heading.may_be_remark()
  })

  Place { printout: @outline.printouts, headings: sections.path(sure) }
}

fn Output.end_table(edit self) {
  if @open_table.take()?.as_figure is some(figure) { @add_figures([figure]) }
}

// A result may be marked as a heading is, as in "*** Margin 45 deg ***" or "--> Stable = yes".
fn Output.print_heading(edit self, heading: Heading, line: Str) {
  text = heading.title.trim_prefix("> ")
  may_be_result = @outline.is_after_results and not heading.starts_results
  found: List<Figure> = if may_be_result { @figures_in(text).0 } else { [] }

  // "-- Wind = 12 m/s --", "*** Notch 2 ***" and "## Pitch: gains" are also titles of what follows.
  is_pointed_at = text != heading.title or text.contains("=")
  is_title = ["--", "==", ":"].any(mark => line.trim().ends_with(mark))
    or (not is_pointed_at and numbers.find_number(text, 0) is none)
    or (figures.named_figures(text).is_empty() and found.all(figure => figure.is_count()))
  if found.is_empty() or is_title { @enter(Heading { ..heading, position: @last_position }) }
  if not found.is_empty() { @prose.dismiss(@last_position) }
  @add_figures(found)
  if heading.is_unmarked() { @possible_title = line }
}

fn Output.enter(edit self, heading: Heading) {
  @outline.enter(heading)

  // As a remark, it isn't under the headings that it has closed, unless it has closed them all.
  open = @outline.headings()
  if heading.position is some(at) and open.size > 1 {
    above = open[..open.size - 1]
    @prose.relocate(at, sections.path(above), @place(above))
  }

  if @outline.is_in_results() and not @has_new_results {
    @has_new_results = true
    @final_figures.note_question()
  }
}

fn Output.add_figures(edit self, found: [Figure]) {
  if found.is_empty() { return }
  for heading in @outline.headings() { @prose.dismiss(heading.position) }
  origin = @outline.note_figure()
  for figure in found {
    label = @outline.label(figure.label.text, figure.label.units)
    @final_figures.add(Figure { ..figure, label }, origin)
  }
}
