// Picks out the lines of a recording that are questions and answers. Nothing in a transcript marks
// what was typed, so this goes by their shape.
import ./menus { Menu }
import ./numbers { Number }
import ./prompts { Prompt }
import ./sections { Heading }
import ./transcript { Transcript }

// `menu_size` is how many of its lines are a menu's.
pub data Exchange { prompt: Text, typed: Text, line_count: Size, menu_size: Size = 0 }

// The ways of asking that a result can have too, and whether the calculator has used each so far.
pub data Habits {
  attaches_default: Bool = false,   // "Blades[3]: 2", like "Gain[1]: 2"
  ends_with_default: Bool = false,  // "Blades: [3]", like "Poles: [3]"
  has_arrow_line: Bool = false,     // "> 25" on a line of its own, like a row of a table
}

// Returns the menu, prompt and answer that the lines start with, if they do.
pub fn Habits.read(edit self, lines: [Text], seen: Transcript) -> Exchange? {
  exchange = try (menu_exchange_at(lines) else exchange_at(lines, seen.is_in_results()))
  shown = habits_of(exchange, lines)
  if exchange.menu_size == 0 and not exchange.prompt.contains("?") {
    has_waited = lines[0].ends_with("] ") or is_bare_answer(exchange.typed)
    is_unusual = (shown.attaches_default and not @attaches_default)
      or (shown.ends_with_default and not @ends_with_default and not has_waited)
      or (shown.has_arrow_line and not @has_arrow_line)
    if is_unusual and (seen.is_after_results() or exchange.prompt.ends_with("=")) { return none }
  }

  @attaches_default = @attaches_default or shown.attaches_default
  @ends_with_default = @ends_with_default or shown.ends_with_default
  @has_arrow_line = @has_arrow_line or shown.has_arrow_line
  exchange
}

fn habits_of(exchange: Exchange, lines: [Text]) -> Habits {
  prompt = exchange.prompt
  (name, bracket) = prompt.cut('[')
  has_number = bracket is some(rest) and numbers.find_number(rest, 0) is not none
  Habits {
    attaches_default: has_number and name.bytes.last() is some(byte) and byte.is_letter(),
    ends_with_default: has_number and prompt.ends_with("]"),
    has_arrow_line: lines[exchange.line_count - 1].trim_start().starts_with(">"),
  }
}

// Returns the menu, prompt and answer that the lines start with, if they do.
fn menu_exchange_at(lines: [Text]) -> Exchange? {
  (menu, size) = try Menu.at(lines)
  line = (try lines.get(size)).trim()
  exchange = if is_bare_answer(line) {
    Exchange { prompt: "", typed: line, line_count: 1 }
  } else {
    try exchange_at(lines[size..], is_in_results: false)
  }

  // A numbered list among the results may be followed by a figure.
  is_asked = exchange.typed == ""
    or menu.choices.any(choice => choice.key.equals_no_case_ascii(exchange.typed))
    or Prompt.read(exchange.prompt).is_surely_question
  if is_asked {
    Exchange { ..exchange, menu_size: size, line_count: size + exchange.line_count }
  } else {
    none
  }
}

// Returns the question and answer that the lines start with, if they do.
fn exchange_at(lines: [Text], is_in_results: Bool) -> Exchange? {
  line = lines[0]
  next = (lines.get(1) else "").trim()
  if line.is_blank() or transcript.is_remark(line) { return none }
  if (next == ">" or next.starts_with("> ")) and prompts.split_answer(next[1..]) is none {
    return Exchange { prompt: line, typed: next[1..].trim(), line_count: 2 }
  }

  (prompt, typed) = prompts.split_answer(line) else {
    is_asked = not is_in_results
      and is_bare_answer(next)
      and line.words().count() > 1
      and Heading.read(line) is none
    return if is_asked { Exchange { prompt: line, typed: next, line_count: 2 } } else { none }
  }

  is_sure = Prompt.read(prompt).is_surely_question
  if not is_sure and (is_in_results or prompt.ends_with("=")) { return none }
  if is_in_results and has_unit_for_default(prompt, typed) { return none }
  if typed == "" and is_bare_answer(next) { return Exchange { prompt, typed: next, line_count: 2 } }
  if Heading.read(line) is not none { return none }
  Exchange { prompt, typed, line_count: 1 }
}

// Whether it's like "Gain [dimensionless]: 3".
fn has_unit_for_default(prompt: Str, typed: Str) -> Bool {
  not prompt.contains("?")
    and Prompt.read(prompt).default is some(default)
    and default.bytes.all(byte => not byte.is_digit())
    and numbers.number_at(typed, 0) is not none
}

// Whether a line is surely the answer to a prompt that ended with a line break.
fn is_bare_answer(line: Str) -> Bool {
  Number.read(line) is not none or line.lower_ascii() is "y" | "n" | "yes" | "no"
}

// Whether the line is such as "ann@rig-2:~$ ./tune", from before or after the calculator ran.
pub fn is_from_shell(line: Str) -> Bool {
  if line.starts_with("Last login: ") { return true }
  (prompt, command) = shell_prompt(line) else return false
  if prompt == "" {
    return line.starts_with("$") and numbers.number_at(command, 0) is none
  }

  (name, version) = prompt.cut('-')
  if name is "sh" | "bash" and version is some(rest) { return Number.read(rest) is not none }

  // "Overshoot@rated = 5 %" is a result, and "Overshoot@rated in % [5]: " is a question.
  (user, some(place)) = without_environment(prompt).cut('@') else return false
  is_amount = prompt.ends_with(" ") and Number.read(place.words().last() else "") is not none
  not user.contains(" ")
    and not is_amount
    and not [": ", "="].any(mark => place.contains(mark))
    and not (prompts.split_answer(command) is some((rest, _))
      and Prompt.read(rest).is_surely_question)
}

// Drops the "(venv) " that Python puts before a prompt.
fn without_environment(prompt: Str) -> Str {
  if prompts.next_group(prompt) is some((0, end)) and prompt[0] == '(' {
    prompt[end..].trim_start()
  } else {
    prompt
  }
}

// Splits the line at the first mark that could end a shell's prompt.
fn shell_prompt(line: Str) -> (Text, Text)? {
  spaced = "{line} "
  at = try ["$ ", "# ", "% "].filter_map(mark => spaced.find_bytes(mark)).min()
  (spaced[..at], spaced[at + 2..])
}
