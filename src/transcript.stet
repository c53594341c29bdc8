// Follows a calculator's output a line at a time. Recordings and live runs both go through this, so
// the same text always gets the same label.
import ./figures { Figure }
import ./hints { Hints }
import ./menus { Menu }
import ./messages
import ./numbers
import ./pauses
import ./prompts { Prompt }
import ./questions { Asked, Question, QuestionLine, read_prompt }
import ./rounds { Rounds }
import ./sections { Heading }
import ./wordless { Role }
import ./output

// The list before the last question, its lines without the title, and where it starts in the prose.
data PossibleMenu { menu: Menu, items: List<Text>, start: Size }

pub type Transcript {
  hints: Hints,
  pub readonly output: output.Output,
  possible_menu: PossibleMenu? = none,
  pub readonly answered_menus: List<List<Text>> = [],
  rounds: Rounds,
  // The lines that were the question of a prompt with no words, and the last of them while nothing
  // but a complaint has followed it.
  questions_above: Set<Text>,
  open_question: Text? = none,
}

pub fn Transcript.new(hints: Hints = Hints {}) -> Transcript {
  Transcript {
    hints,
    output: output.Output.new(hints.has_only_inequalities),
    rounds: Rounds.new(),
    questions_above: Set(),
  }
}

pub fn Transcript.is_in_results(self) -> Bool { @output.outline.is_in_results() }

pub fn Transcript.is_after_results(self) -> Bool { @output.outline.is_after_results }

pub fn Transcript.figures(self) -> List<Figure> { @output.figures() }

// Takes a line that the calculator printed without waiting for an answer.
pub fn Transcript.print(edit self, line: Str) {
  if not line.is_blank() and not @complains_of_open_question(line) { @open_question = none }
  if pauses.is_pause(line) { return }  // A recording doesn't show whether it waited.
  @output.print(line)
}

// Takes a line that looks like the shell's prompt. "$ per MWh = 45" mustn't hide what follows it.
pub fn Transcript.note_shell(edit self, line: Str) {
  if not line.contains(" = ") and not line.contains(": ") { @output.prose.note_shell() }
}

pub fn Transcript.is_pause(self, prompt: Str) -> Bool {
  pauses.is_pause(prompt) and not @hints.answered_pauses.has(pauses.words_of(prompt))
}

// Takes a line at which the calculator only waited for Enter.
pub fn Transcript.pause(edit self, line: Str) {
  @output.note_pause(line, ends_results: @hints.closing_pauses.has(pauses.words_of(line)))
}

// Takes a prompt with the lines that came before it, which may end with its menu or its question.
pub fn Transcript.ask_after(edit self, lines: [Text], prompt: Str) -> Asked {
  if not wordless.is_prompt(prompt) or closing_menu(lines, prompt) is not none {
    return @ask_after_menu(lines, prompt)
  }

  above = lines.find_last_where(line => not line.is_blank()) else return @ask_again(lines, prompt)
  whole = wordless.joined(lines[above], prompt)
  start = closing_menu(lines[..above], whole)?.0 else above
  for line in lines[..start] { @print(line) }
  role = @role_above_prompt(lines[above])
  if role is :output { return @ask_again(lines[start..], prompt) }
  if role is :either and start == above { @print(lines[above]) }
  asked = @ask_after_menu(lines[start..above], whole)
  @output.note_prompt(prompt)
  @open_question = lines[above]
  if role is :question { _ = @questions_above.add(lines[above]) }
  asked
}

pub fn Transcript.role_above_prompt(self, line: Str) -> Role {
  if @questions_above.has(line) { return :question }
  if @complains_of_open_question(line) { return :output }
  wordless.role_of(line, @output.outline.is_after_results)
}

pub fn Transcript.complains_of_open_question(self, line: Str) -> Bool {
  @open_question is some(question) and messages.only_complains(line, question)
}

// A prompt with no words and no question above it repeats the open question, if there is one.
fn Transcript.ask_again(edit self, lines: [Text], prompt: Str) -> Asked {
  for line in lines { @print(line) }
  question = @open_question else return @ask(prompt)
  asked = @ask(wordless.joined(question, prompt))
  @open_question = question
  asked
}

fn Transcript.ask_after_menu(edit self, lines: [Text], prompt: Str) -> Asked {
  (start, menu) = closing_menu(lines, prompt) else (lines.size, Menu {})
  for line in lines[..start] { @print(line) }
  if start < lines.size { @print_list(lines[start..], menu, read_prompt(prompt)) }
  @ask(prompt, menu)
}

// Returns the menu that the lines end with, if they do, and where it starts.
fn closing_menu(lines: [Text], prompt: Str) -> (Size, Menu)? {
  is_bare = menus.asks_for_choice(read_prompt(prompt))
  for at in 0..lines.size {
    if whole_menu(lines[at..], is_bare) is some(menu) { return (at, menu) }
  }

  none
}

// Returns the menu, if that's all that the lines are.
fn whole_menu(lines: [Text], is_lenient: Bool) -> Menu? {
  if Menu.at(lines) is some((menu, size)) and size == lines.size { return menu }
  if not is_lenient { return none }
  (menu, size) = try Menu.at(lines, is_lenient)
  if size == lines.size { menu } else { none }
}

// Unless the prompt is like "Choice:", the list before it may not be a menu at all.
fn Transcript.print_list(edit self, lines: [Text], menu: Menu, prompt: Prompt) {
  if menus.is_bare(prompt.text) { return }
  title_size = if menu.title == "" { 0 } else { 1 }
  items = lines[title_size..]
  @possible_menu = PossibleMenu { menu, items, start: @output.prose.lines.size }
  if @may_be_output(menu, prompt) {
    for line in lines[..title_size] + @hints.in_old_order(items) { @print(line) }
  } else {
    for line in lines { @output.add_prose(line) }
  }
}

// Whether a numbered list may just happen to come before the prompt, and so may have figures in it.
fn Transcript.may_be_output(self, menu: Menu, prompt: Prompt) -> Bool {
  has_numbers = menu.choices.any(choice => numbers.find_number(choice.text, 0) is not none)
  is_results = @output.outline.is_after_results or Heading.read(menu.title)?.starts_results == true
  is_off_menu = menu.choices_for(prompt).is_empty()
  is_off_menu or (is_results and has_numbers and prompt.default is none)
}

// Takes what was typed at the last question, which shows whether a list before it was its menu.
pub fn Transcript.answer(edit self, question: Question, typed: Str) {
  if typed != "" { @output.prose.end_line(typed) }
  list = @possible_menu.take() else return
  value = if typed == "" { question.default else "" } else { typed }
  if not list.menu.takes(value) { return }
  @output.prose.dismiss_from(list.start)
  if not question.choices.is_empty() { @answered_menus.push_unique(list.items) }
}

// Says that the prose from this position on was only a complaint about an answer.
pub fn Transcript.note_complaint(edit self, start: Size) { @output.prose.dismiss_from(start) }

// Takes a line at which the calculator waited for an answer.
pub fn Transcript.ask(edit self, line: Str, menu: Menu = Menu {}) -> Asked {
  if @output.has_new_results { @rounds.note_results() }
  @open_question = none
  question_line = QuestionLine.read(line, @hints)
  @output.note_question(
    line,
    could_be_result: not question_line.is_sure and menu.choices.is_empty(),
  )
  var asked = Asked.of(question_line, menu, @output.outline, @hints)
  @rounds.count(edit asked.question)
  if edit asked.lettered is some(lettered) { @rounds.count(edit lettered.question) }
  asked
}
