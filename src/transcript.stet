// Follows a calculator's output a line at a time. Recordings and live runs both go through this, so
// the same text always gets the same label.
import ./figures { Figure, FinalFigures }
import ./hints { Hints }
import ./menus { Menu }
import ./messages
import ./numbers
import ./pauses
import ./prompts { Prompt }
import ./prose { Place, Prose }
import ./questions { Asked, Question, QuestionLine, read_prompt }
import ./rounds { Rounds }
import ./sections { Heading, Outline }
import ./wordless { Role }
import ./shell

// The list before the last question, its lines without the title, and where it starts in the prose.
data PossibleMenu { menu: Menu, items: List<Text>, start: Size }

pub type Transcript {
  hints: Hints,
  outline: Outline,
  final_figures: FinalFigures,
  pub readonly prose: Prose,
  // Where the last line is in the prose, if it's there.
  last_position: Size? = none,
  possible_menu: PossibleMenu? = none,
  pub readonly answered_menus: List<List<Text>> = [],
  // The last line, if it could still turn out to be an underlined heading.
  possible_title: Text = "",
  // The columns of the table that the next line could be a row of.
  column_titles: List<Text>? = none,
  // What those titles say if no row follows them, as with "Tower  clear".
  titles_as_figure: Figure? = none,
  rounds: Rounds,
  // Whether a results heading has come since the last question.
  has_new_results: Bool = false,
  // The lines that were the question of a prompt with no words, and the last of them while nothing
  // but a complaint has followed it.
  questions_above: Set<Text>,
  open_question: Text? = none,
}

pub fn Transcript.new(hints: Hints = Hints {}) -> Transcript {
  Transcript {
    hints,
    outline: Outline.new(),
    final_figures: FinalFigures.new(),
    prose: Prose.new(),
    rounds: Rounds.new(),
    questions_above: Set(),
  }
}

pub fn Transcript.is_in_results(self) -> Bool { @outline.is_in_results() }

pub fn Transcript.is_after_results(self) -> Bool { @outline.is_after_results }

pub fn Transcript.figures(self) -> List<Figure> {
  var ended = copy self
  ended.end_table()
  ended.final_figures.list(ended.outline.origins.sections())
}

// Takes a line that the calculator printed without waiting for an answer.
pub fn Transcript.print(edit self, line: Str) {
  if not line.is_blank() and not @complains_of_open_question(line) { @open_question = none }
  if pauses.is_pause(line) { return }  // A recording doesn't show whether it waited.
  @read_line(line)
  @prose.end_line(line)
}

// Takes a line that looks like the shell's prompt. "$ per MWh = 45" mustn't hide what follows it.
pub fn Transcript.note_shell(edit self, line: Str) {
  if not line.contains(" = ") and not line.contains(": ") { @prose.note_shell() }
}

pub fn Transcript.is_pause(self, prompt: Str) -> Bool {
  pauses.is_pause(prompt) and not @hints.answered_pauses.has(pauses.words_of(prompt))
}

// Takes a line at which the calculator only waited for Enter.
pub fn Transcript.pause(edit self, line: Str) {
  if not pauses.is_usual(line) and prompts.split_answer(line) is not none {
    @outline.note_request()
  }

  if @hints.closing_pauses.has(pauses.words_of(line)) {
    @outline.note_question(could_be_result: true)
  }

  @prose.note_prompt(line, @outline.has_had_results)
}

fn Transcript.read_line(edit self, line: Str) {
  title = replace(edit @possible_title, "")
  if sections.is_rule(line) {
    style = "underlined {line.trim().char_list()[0]}"
    if Heading.titled(style, title) is some(heading) { @print_heading(heading, title) }
    return
  }

  if @column_titles is some(titles) and figures.row_figures(titles, line) is some(row) {
    @titles_as_figure = none
    @prose.dismiss(@last_position.take())
    return @add_figures(row)
  }

  @end_table()
  @column_titles = figures.column_titles(line)
  @last_position = none
  if Heading.read(line) is some(heading) {
    @add_prose(line)
    return @print_heading(heading, line)
  }

  if messages.is_message(line) and not @outline.is_after_results { return }
  found: List<Figure> = if @outline.is_after_results and figures.is_inequality(line) {
    if @hints.has_only_inequalities { @add_figures(figures.in_results(line)) }
    []
  } else if @outline.is_after_results {
    figures.in_results(line)
  } else {
    figures.named_figures(line)
  }

  @add_figures(found)
  if not found.is_empty() {
    if numbers.find_number(line, 0) is none { @add_prose(line, is_figure: true) }
    return
  }

  if @column_titles is none {
    @possible_title = line
  } else if @outline.is_after_results {
    @titles_as_figure = figures.cells_figure(line)
  }

  @add_prose(line, is_figure: @titles_as_figure is not none)
}

fn Transcript.add_prose(edit self, line: Str, is_figure: Bool = false) {
  if not @outline.has_had_results { return }
  is_in_results = @outline.is_after_results
    or (@outline.has_early_results() and numbers.find_number(line, 0) is none)
  if not is_figure and shell.may_be_from_shell(line) { @prose.note_shell() }
  @last_position = @prose.add(line, @outline.section(), @place(@outline.headings()))
  if is_figure or not is_in_results { @prose.dismiss(@last_position) }
}

fn Transcript.place(self, headings: [Heading]) -> Place {
  sure = headings.filter(heading => {
    heading.position is none or @prose.is_dismissed(heading.position) or not heading.may_be_remark()
  })

  Place { printout: @outline.printouts, headings: sections.path(sure) }
}

fn Transcript.end_table(edit self) {
  @column_titles = none
  if @titles_as_figure.take() is some(figure) { @add_figures([figure]) }
}

// A result may be marked as a heading is, as in "*** Margin 45 deg ***" or "--> Stable = yes".
fn Transcript.print_heading(edit self, heading: Heading, line: Str) {
  text = heading.title.trim_prefix("> ")
  may_be_result = @outline.is_after_results
    and not heading.starts_results
    and (@hints.has_only_inequalities or not figures.is_inequality(text))
  found: List<Figure> = if may_be_result { figures.in_results(text) } else { [] }

  // "-- Wind = 12 m/s --", "*** Notch 2 ***" and "## Pitch: gains" are also titles of what follows.
  is_pointed_at = text != heading.title or text.contains("=")
  is_title = ["--", "==", ":"].any(mark => line.trim().ends_with(mark))
    or (not is_pointed_at and numbers.find_number(text, 0) is none)
    or (figures.named_figures(text).is_empty() and found.all(figure => figure.is_count()))
  if found.is_empty() or is_title { @enter(Heading { ..heading, position: @last_position }) }
  if not found.is_empty() { @prose.dismiss(@last_position) }
  @add_figures(found)
  if heading.is_unmarked() { @possible_title = line }
}

fn Transcript.enter(edit self, heading: Heading) {
  @outline.enter(heading)

  // As a remark, it isn't under the headings that it has closed, unless it has closed them all.
  open = @outline.headings()
  if heading.position is some(at) and open.size > 1 {
    above = open[..open.size - 1]
    @prose.relocate(at, sections.path(above), @place(above))
  }

  if @is_in_results() and not @has_new_results {
    @has_new_results = true
    @final_figures.note_question()
  }
}

fn Transcript.add_figures(edit self, found: [Figure]) {
  if found.is_empty() { return }
  for heading in @outline.headings() { @prose.dismiss(heading.position) }
  origin = @outline.note_figure()
  for figure in found {
    label = @outline.label(figure.label.text, figure.label.units)
    @final_figures.add(Figure { ..figure, label }, origin)
  }
}

// Takes a prompt with the lines that came before it, which may end with its menu or its question.
pub fn Transcript.ask_after(edit self, lines: [Text], prompt: Str) -> Asked {
  if not wordless.is_prompt(prompt) or closing_menu(lines, prompt) is not none {
    return @ask_after_menu(lines, prompt)
  }

  above = lines.find_last_where(line => not line.is_blank()) else return @ask_again(lines, prompt)
  whole = wordless.joined(lines[above], prompt)
  start = closing_menu(lines[..above], whole)?.0 else above
  for line in lines[..start] { @print(line) }
  role = @role_above_prompt(lines[above])
  if role is :output { return @ask_again(lines[start..], prompt) }
  if role is :either and start == above { @print(lines[above]) }
  asked = @ask_after_menu(lines[start..above], whole)
  @prose.note_prompt(prompt, @outline.has_had_results)
  @open_question = lines[above]
  if role is :question { _ = @questions_above.add(lines[above]) }
  asked
}

pub fn Transcript.role_above_prompt(self, line: Str) -> Role {
  if @questions_above.has(line) { return :question }
  if @complains_of_open_question(line) { return :output }
  wordless.role_of(line, @outline.is_after_results)
}

pub fn Transcript.complains_of_open_question(self, line: Str) -> Bool {
  @open_question is some(question) and messages.only_complains(line, question)
}

// A prompt with no words and no question above it repeats the open question, if there is one.
fn Transcript.ask_again(edit self, lines: [Text], prompt: Str) -> Asked {
  for line in lines { @print(line) }
  question = @open_question else return @ask(prompt)
  asked = @ask(wordless.joined(question, prompt))
  @open_question = question
  asked
}

fn Transcript.ask_after_menu(edit self, lines: [Text], prompt: Str) -> Asked {
  (start, menu) = closing_menu(lines, prompt) else (lines.size, Menu {})
  for line in lines[..start] { @print(line) }
  if start < lines.size { @print_list(lines[start..], menu, read_prompt(prompt)) }
  @ask(prompt, menu)
}

// Returns the menu that the lines end with, if they do, and where it starts.
fn closing_menu(lines: [Text], prompt: Str) -> (Size, Menu)? {
  is_bare = menus.asks_for_choice(read_prompt(prompt))
  for at in 0..lines.size {
    if whole_menu(lines[at..], is_bare) is some(menu) { return (at, menu) }
  }

  none
}

// Returns the menu, if that's all that the lines are.
fn whole_menu(lines: [Text], is_lenient: Bool) -> Menu? {
  if Menu.at(lines) is some((menu, size)) and size == lines.size { return menu }
  if not is_lenient { return none }
  (menu, size) = try Menu.at(lines, is_lenient)
  if size == lines.size { menu } else { none }
}

// Unless the prompt is like "Choice:", the list before it may not be a menu at all.
fn Transcript.print_list(edit self, lines: [Text], menu: Menu, prompt: Prompt) {
  if menus.is_bare(prompt.text) { return }
  title_size = if menu.title == "" { 0 } else { 1 }
  items = lines[title_size..]
  @possible_menu = PossibleMenu { menu, items, start: @prose.lines.size }
  if @may_be_output(menu, prompt) {
    for line in lines[..title_size] + @hints.in_old_order(items) { @print(line) }
  } else {
    for line in lines { @add_prose(line) }
  }
}

// Whether a numbered list may just happen to come before the prompt, and so may have figures in it.
fn Transcript.may_be_output(self, menu: Menu, prompt: Prompt) -> Bool {
  has_numbers = menu.choices.any(choice => numbers.find_number(choice.text, 0) is not none)
  is_results = @outline.is_after_results or Heading.read(menu.title)?.starts_results == true
  is_off_menu = menu.choices_for(prompt).is_empty()
  is_off_menu or (is_results and has_numbers and prompt.default is none)
}

// Takes what was typed at the last question, which shows whether a list before it was its menu.
pub fn Transcript.answer(edit self, question: Question, typed: Str) {
  if typed != "" { @prose.end_line(typed) }
  list = @possible_menu.take() else return
  value = if typed == "" { question.default else "" } else { typed }
  if not list.menu.takes(value) { return }
  @prose.dismiss_from(list.start)
  if not question.choices.is_empty() { @answered_menus.push_unique(list.items) }
}

// Says that the prose from this position on was only a complaint about an answer.
pub fn Transcript.note_complaint(edit self, start: Size) { @prose.dismiss_from(start) }

// Takes a line at which the calculator waited for an answer.
pub fn Transcript.ask(edit self, line: Str, menu: Menu = Menu {}) -> Asked {
  if replace(edit @has_new_results, false) { @rounds.note_results() }
  @end_table()
  @possible_title = ""
  @open_question = none
  question_line = QuestionLine.read(line, @hints)
  @note_question(line, could_be_result: not question_line.is_sure and menu.choices.is_empty())
  if not @outline.is_after_results { @final_figures.note_question() }
  var asked = Asked.of(question_line, menu, @outline, @hints)
  @rounds.count(edit asked.question)
  if edit asked.lettered is some(lettered) { @rounds.count(edit lettered.question) }
  asked
}

// A question after the results may be under "-- Export --", but not under a STABLE that's itself
// under their heading.
fn Transcript.note_question(edit self, line: Str, could_be_result: Bool) {
  @prose.note_prompt(line, @outline.has_had_results)
  @prose.end_line(line)
  if @outline.has_early_results() { @prose.dismiss_from(0) }
  var is_among_results = false
  for heading in @outline.headings() {
    is_title = not (is_among_results and heading.may_be_remark())
    if heading.starts_results or @prose.is_dismissed(heading.position) { is_among_results = true }
    if is_title { @prose.dismiss(heading.position) }
  }

  @outline.note_question(could_be_result)
}
