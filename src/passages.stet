// Picks out the lines of a recording that are questions and answers. Nothing in a transcript marks
// what was typed, so this goes by their shape.
import ./menus { Menu }
import ./messages
import ./numbers { Number }
import ./pauses
import ./prompts { Prompt }
import ./sections { Heading }
import ./transcript { Transcript }
import ./wordless
import ./figures

// The lines of one question and its answer. `lead_size` is how many of them come before the prompt,
// as its menu or its question.
pub data Passage { prompt: Text, typed: Text, line_count: Size, lead_size: Size = 0 }

// Ways of asking that a result can have too.
data Traits {
  attaches_default: Bool = false,   // "Blades[3]: 2", like "Gain[1]: 2"
  ends_with_default: Bool = false,  // "Blades: [3]", like "Poles: [3]"
  has_arrow_line: Bool = false,     // "> 25" on a line of its own, like a row of a table
}

// How the calculator asks. `answers_below` says that its prompts end with a line break, and `used`
// has the traits of its questions so far. `last_opening` is how the last one began. `marks` has
// its prompts with no words, without their brackets.
pub type Habits {
  answers_below: Bool,
  used: Traits = Traits {},
  last_opening: Text = "",
  marks: List<Text> = [],
}

pub fn Habits.new(lines: [Text]) -> Habits {
  var below = 0, beside = 0
  for at, line in lines {
    if line.find_in(ascii_set("[(?")) is none { continue }
    (prompt, typed) = split(line) else continue
    if not Prompt.read(prompt).is_surely_question { continue }
    if typed != "" { beside += 1 }
    if typed == "" and is_answer_to(prompt, (lines.get(at + 1) else "").trim()) { below += 1 }
  }

  Habits { answers_below: below > beside }
}

// Returns the menu, prompt and answer that the lines start with, if they do.
pub fn Habits.read(edit self, lines: [Text], seen: Transcript) -> Passage? {
  passage = try (@menu_passage_at(lines, seen, is_lenient: false)
    else @menu_passage_at(lines, seen, is_lenient: true)
    else @wordless_passage_at(lines, seen)
    else @passage_at(lines, seen.is_in_results()))
  shown = traits_of(passage, lines)
  if passage.lead_size == 0 and not passage.prompt.contains("?") {
    has_waited = lines[0].ends_with("] ") or is_bare_answer(passage.typed)
    is_unusual = (shown.attaches_default and not @used.attaches_default)
      or (shown.ends_with_default and not @used.ends_with_default and not has_waited)
      or (shown.has_arrow_line and not @used.has_arrow_line)
    if is_unusual and (seen.is_after_results() or passage.prompt.ends_with("=")) { return none }
  }

  @used.attaches_default = @used.attaches_default or shown.attaches_default
  @used.ends_with_default = @used.ends_with_default or shown.ends_with_default
  @used.has_arrow_line = @used.has_arrow_line or shown.has_arrow_line
  @last_opening = (if passage.lead_size > 0 { lines[0] } else { passage.prompt }).trim()
  if wordless.is_prompt(passage.prompt) {
    @marks.push_unique(wordless.outside_brackets(passage.prompt))
  }

  passage
}

// Whether the lines start with a refusal, such as "Invalid value: 7,5", and then the last question.
pub fn Habits.is_asked_again(self, lines: [Text], seen: Transcript) -> Bool {
  next = lines[1..].first_where(line => not line.is_blank()) else return false
  if seen.questions_above.is_complaint(lines[0]) and wordless.split(next) is not none {
    return true
  }

  @last_opening != ""
    and next.trim().starts_with(@last_opening)
    and not lines[0].trim().starts_with(@last_opening)
    and messages.is_refusal(lines[0].cut('(').0)
    and not (split(lines[0]) is some((prompt, _)) and Prompt.read(prompt).is_surely_question)
}

// Whether the next line that could be a question is like "Blades: 3", which could be a result too.
pub fn has_doubtful_question(lines: [Text]) -> Bool {
  for line in lines {
    (prompt, _) = split(line) else continue
    if prompt.ends_with("=") or Heading.read(line) is not none or pauses.is_pause(line) { continue }
    return not Prompt.read(prompt).is_surely_question
  }

  false
}

fn traits_of(passage: Passage, lines: [Text]) -> Traits {
  prompt = passage.prompt
  (name, bracket) = prompt.cut('[')
  has_number = bracket is some(rest) and numbers.find_number(rest, 0) is not none
  Traits {
    attaches_default: has_number and name.bytes.last() is some(byte) and byte.is_letter(),
    ends_with_default: has_number and prompt.ends_with("]"),
    has_arrow_line: lines[passage.line_count - 1].trim_start().starts_with(">"),
  }
}

fn Habits.menu_passage_at(self, lines: [Text], seen: Transcript, is_lenient: Bool) -> Passage? {
  (menu, size) = try Menu.at(lines, is_lenient)
  line = (try lines.get(size)).trim()
  passage = if is_bare_answer(line) {
    Passage { prompt: "", typed: line, line_count: 1 }
  } else {
    try (@wordless_passage_at(lines[size..], seen)
      else @passage_at(lines[size..], is_in_results: false))
  }

  has_question = passage.lead_size > 0
  whole = if has_question { wordless.joined(line, passage.prompt) } else { copy passage.prompt }
  prompt = Prompt.read(whole)
  if is_lenient and not menus.asks_for_choice(prompt) { return none }

  // A numbered list among the results may be followed by a figure.
  is_results = seen.is_after_results() or Heading.read(menu.title)?.starts_results == true
  is_asked = passage.typed == ""
    or not menus.keys_in(passage.typed, menu.choices).is_empty()
    or prompt.is_surely_question
    or (wordless.is_prompt(passage.prompt) and (has_question or not is_results))
  if is_asked {
    Passage {
      ..passage,
      lead_size: size + passage.lead_size,
      line_count: size + passage.line_count,
    }
  } else {
    none
  }
}

// Returns the passage, if the lines start with a question and then a prompt with no words. An arrow
// is left to `passage_at` (see wordless.stet).
fn Habits.wordless_passage_at(self, lines: [Text], seen: Transcript) -> Passage? {
  above = lines[0]
  if above.is_blank() { return none }
  at = 1 + (try lines[1..].find_where(line => not line.is_blank()))
  (prompt, typed) = try wordless.split(lines[at])
  is_arrow = at == 1 and wordless.typed_at_arrow(lines[at]) is not none
  if is_arrow or seen.role_above_prompt(above) is :output { return none }
  if @took_enter_itself(above, prompt, later: lines[at + 1..]) { return none }

  // A line like ">> 5" or "[1] 5" may be output, so it takes some sign that it was typed at.
  alone = @passage_at(lines[at..], seen.is_in_results())
  has_waited = (alone is not none and not @may_be_row(prompt, seen.is_after_results()))
    or @looks_typed(prompt, typed, seen.is_after_results())
    or @follows_sure_question(above, lines[at..])
  if not has_waited { return none }
  passage = alone else Passage { prompt, typed, line_count: 1 }
  Passage { ..passage, lead_size: at, line_count: at + passage.line_count }
}

// In "Blades [3]: ", the space shows that the calculator waited on that line itself, unless it uses
// the prompt below it elsewhere too.
fn Habits.took_enter_itself(self, above: Str, prompt: Str, later: [Text]) -> Bool {
  if not above.ends_with(" ") or @has_used(prompt) { return false }
  own = Prompt.read(above)
  (own.default is not none or menus.asks_for_choice(own))
    and not later.any(line => line.starts_with(prompt))
}

// In the results, a line like "> 25" may be a row of a table, unless a question has been put so.
fn Habits.may_be_row(self, prompt: Str, is_after_results: Bool) -> Bool {
  is_after_results and prompt.trim_start().starts_with(">") and not @used.has_arrow_line
}

// "Save as?" ends the results, so the lines below it are read as they would be anywhere else.
fn Habits.follows_sure_question(self, above: Str, lines: [Text]) -> Bool {
  (above.contains("?") or offers_yes_or_no(above))
    and @passage_at(lines, is_in_results: false) is not none
}

fn Habits.has_used(self, prompt: Str) -> Bool { @marks.has(wordless.outside_brackets(prompt)) }

// Enter, a number, a yes or a no counts at a prompt that has been used, or that's unlike output.
// Another word only counts at one that has been used, and not if it's like "stable" in the results.
fn Habits.looks_typed(self, prompt: Str, typed: Str, is_after_results: Bool) -> Bool {
  is_like_output = is_after_results or prompt is "[0]" | "[1]" or prompt.ends_with("=")
  if typed == "" or is_bare_answer(typed) { return @has_used(prompt) or not is_like_output }
  is_like_result = is_after_results and (figures.is_status(typed) or typed != typed.lower_ascii())
  @has_used(prompt) and typed.words().count() == 1 and not is_like_result
}

// Returns the question and answer that the lines start with, if they do.
fn Habits.passage_at(self, lines: [Text], is_in_results: Bool) -> Passage? {
  line = lines[0]
  next = (lines.get(1) else "").trim()
  if line.is_blank() or (messages.is_message(line) and not asks_yes_or_no(line)) { return none }
  if wordless.typed_at_arrow(next) is some(answer) {
    return Passage { prompt: line, typed: answer, line_count: 2 }
  }

  (prompt, typed) = split(line) else {
    is_asked = not is_in_results
      and is_bare_answer(next)
      and line.words().count() > 1
      and Heading.read(line) is none
    return if is_asked { Passage { prompt: line, typed: next, line_count: 2 } } else { none }
  }

  is_sure = Prompt.read(prompt).is_surely_question
  if not is_sure and (is_in_results or prompt.ends_with("=")) { return none }
  if is_in_results and has_unit_for_default(prompt, typed) { return none }
  is_answer_next = is_answer_to(prompt, next)
    or (is_sure
      and @answers_below
      and next != ""
      and split(next) is none
      and Heading.read(next) is none)
  if typed == "" and is_answer_next { return Passage { prompt, typed: next, line_count: 2 } }

  // "--> Damping [0.7]: 3" is marked as a heading is, but only at its start.
  has_default = Prompt.read(prompt).default is not none
  if Heading.read(line) is not none and (not has_default or sections.ends_with_decoration(line)) {
    return none
  }

  Passage { prompt, typed, line_count: 1 }
}

// Splits a line into a prompt and what was typed. After a default, there needn't be a space between
// them, as in "Damping [0.7]:0.65".
pub fn split(line: Str) -> (Str, Str)? {
  var at = 0
  while prompts.next_group(line[at..]) is some((_, size)) {
    at += size
    end = line.bytes.skip(at, ascii_set(":?>"))
    is_attached = line.get(end) is some(byte) and not byte.is_space()
    has_end = end > at or line[end..].lower_ascii() is "y" | "n" | "yes" | "no"
    if not is_attached or not has_end { continue }
    (prompt, typed) = (line[..end], line[end..].trim())
    is_lettered =
      typed.size == 1 and typed[0].is_letter() and Prompt.read_lettered(prompt) is not none
    if is_lettered or Prompt.read(prompt).is_surely_question { return (prompt, typed) }
  }

  prompts.split_answer(line)
}

// Whether it's like "Warning: close to 3P. Continue? [y/N] y".
fn asks_yes_or_no(line: Str) -> Bool {
  (prompt, typed) = split(line) else return false
  offers_yes_or_no(prompt) or (prompt.contains("?") and is_bare_answer(typed))
}

pub fn offers_yes_or_no(prompt: Str) -> Bool {
  ["y/n", "yes/no"].any(note => prompts.with_slash(prompt).lower_ascii().contains(note))
}

// Whether it's like "Gain [dimensionless]: 3".
fn has_unit_for_default(prompt: Str, typed: Str) -> Bool {
  not prompt.contains("?")
    and Prompt.read(prompt).default is some(default)
    and default.bytes.all(byte => not byte.is_digit())
    and numbers.number_at(typed, 0) is not none
}

// Whether a line is surely the answer to a prompt that ended with a line break. Nobody types "−".
pub fn is_bare_answer(line: Str) -> Bool {
  (Number.read(line) is not none and line.is_ascii())
    or line.lower_ascii() is "y" | "n" | "yes" | "no"
}

// Also allows a list such as "4, 8, 12", if the prompt's default is one.
fn is_answer_to(prompt: Str, line: Str) -> Bool {
  is_bare_answer(line) or (is_list(line) and is_list(Prompt.read(prompt).default else ""))
}

fn is_list(text: Str) -> Bool {
  items = text.replace(",", " ")
  items.words().count() > 1 and items.words().all(item => Number.read(item) is not none)
}
