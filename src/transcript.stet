// Follows a calculator's output a line at a time. Recordings and live runs both go through this, so
// the same text always gets the same label.
import ./figures { Figure }
import ./hints { Hints }
import ./menus { Menu }
import ./numbers
import ./output { Output }
import ./pauses
import ./prompts { Prompt }
import ./questions { Asked, Question, QuestionLine, read_prompt }
import ./rounds { Rounds }
import ./sections { Heading }
import ./wordless { QuestionsAbove, Role }

// The list before the last question, its lines without the title, and where it starts in the prose.
data PossibleMenu { menu: Menu, items: List<Text>, start: Size }

// `output` reads what's printed. The other fields follow what's asked.
pub type Transcript {
  hints: Hints,
  pub readonly output: Output,
  possible_menu: PossibleMenu? = none,
  pub readonly answered_menus: List<List<Text>> = [],
  rounds: Rounds,
  pub readonly questions_above: QuestionsAbove,
}

pub fn Transcript.new(hints: Hints = Hints {}) -> Transcript {
  Transcript {
    hints,
    output: Output.new(hints.has_only_inequalities),
    rounds: Rounds.new(),
    questions_above: QuestionsAbove.new(),
  }
}

pub fn Transcript.is_in_results(self) -> Bool { @output.outline.is_in_results() }

pub fn Transcript.is_after_results(self) -> Bool { @output.outline.is_after_results }

pub fn Transcript.figures(self) -> List<Figure> { @output.figures() }

pub fn Transcript.role_above_prompt(self, line: Str) -> Role {
  @questions_above.role_of(line, @is_after_results())
}

// Takes a line that the calculator printed without waiting for an answer.
pub fn Transcript.print(edit self, line: Str) {
  @questions_above.note_printed(line)
  if pauses.is_pause(line) { return }  // A recording doesn't show whether it waited.
  @output.print(line)
}

// Says that the shell's prompt has been skipped.
pub fn Transcript.note_shell(edit self) { @output.prose.note_shell() }

pub fn Transcript.is_pause(self, prompt: Str) -> Bool {
  pauses.is_pause(prompt) and not @hints.answered_pauses.has(pauses.words_of(prompt))
}

// Takes a line at which the calculator only waited for Enter.
pub fn Transcript.pause(edit self, line: Str) {
  @output.note_pause(line, ends_results: @hints.closing_pauses.has(pauses.words_of(line)))
}

// Takes a prompt at which the calculator waited, and the lines that it printed first. Every
// question ends up in `ask_on_one_line`. But a prompt with neither words nor a menu first has its
// question put before it, which is either the line above or the question that was just refused.
pub fn Transcript.ask(edit self, lines: [Text], prompt: Str) -> Asked {
  if wordless.is_prompt(prompt) and Menu.at_end(lines, prompt) is none {
    @ask_line_above(lines, prompt)
  } else {
    @ask_on_one_line(lines, prompt)
  }
}

fn Transcript.ask_line_above(edit self, lines: [Text], prompt: Str) -> Asked {
  above =
    lines.find_last_where(line => not line.is_blank()) else return @repeat_question(lines, prompt)
  whole = wordless.joined(lines[above], prompt)

  // The line's role depends on what comes before it, so that's printed first, up to any menu.
  start = Menu.at_end(lines[..above], whole)?.0 else above
  for line in lines[..start] { @print(line) }
  role = @role_above_prompt(lines[above])
  if role is :output { return @repeat_question(lines[start..], prompt) }
  if role is :either and start == above { @print(lines[above]) }
  asked = @ask_on_one_line(lines[start..above], whole)
  @output.note_prompt(prompt)
  @questions_above.add(lines[above], role)
  asked
}

// With no open question to repeat, the prompt is a question that has no name.
fn Transcript.repeat_question(edit self, lines: [Text], prompt: Str) -> Asked {
  for line in lines { @print(line) }
  question = @questions_above.open else return @ask_on_one_line([], prompt)
  asked = @ask_on_one_line([], wordless.joined(question, prompt))
  @questions_above.open = question
  asked
}

// The prompt is the whole question, unless the lines end with its menu.
fn Transcript.ask_on_one_line(edit self, lines: [Text], prompt: Str) -> Asked {
  (start, menu) = Menu.at_end(lines, prompt) else (lines.size, Menu {})
  for line in lines[..start] { @print(line) }
  if start < lines.size { @print_list(lines[start..], menu, read_prompt(prompt)) }

  if @output.has_new_results { @rounds.note_results() }
  @questions_above.open = none
  question_line = QuestionLine.read(prompt, @hints)
  could_be_result = not question_line.is_sure and menu.choices.is_empty()
  @output.note_question(prompt, could_be_result)

  var asked = Asked.of(question_line, menu, @output.outline, @hints)
  @rounds.count(edit asked.question)
  if edit asked.lettered is some(lettered) { @rounds.count(edit lettered.question) }
  asked
}

// Unless the prompt is like "Choice:", the list before it may not be a menu at all.
fn Transcript.print_list(edit self, lines: [Text], menu: Menu, prompt: Prompt) {
  if menus.is_bare(prompt.text) { return }
  title_size = if menu.title == "" { 0 } else { 1 }
  items = lines[title_size..]
  @possible_menu = PossibleMenu { menu, items, start: @output.prose.lines.size }
  if @may_be_output(menu, prompt) {
    for line in lines[..title_size] + @hints.in_old_order(items) { @print(line) }
  } else {
    for line in lines { @output.add_prose(line) }
  }
}

// Whether a numbered list may just happen to come before the prompt, and so may have figures in it.
fn Transcript.may_be_output(self, menu: Menu, prompt: Prompt) -> Bool {
  has_numbers = menu.choices.any(choice => numbers.find_number(choice.text, 0) is not none)
  is_results = @output.outline.is_after_results or Heading.read(menu.title)?.starts_results == true
  is_off_menu = menu.choices_for(prompt).is_empty()
  is_off_menu or (is_results and has_numbers and prompt.default is none)
}

// Takes what was typed at the last question, which shows whether a list before it was its menu.
pub fn Transcript.answer(edit self, question: Question, typed: Str) {
  if typed != "" { @output.prose.end_line(typed) }
  list = @possible_menu.take() else return
  value = if typed == "" { question.default else "" } else { typed }
  if not list.menu.takes(value) { return }
  @output.prose.dismiss_from(list.start)
  if not question.choices.is_empty() { @answered_menus.push_unique(list.items) }
}

// Says that the prose from this position on was only a complaint about an answer.
pub fn Transcript.note_complaint(edit self, start: Size) { @output.prose.dismiss_from(start) }
