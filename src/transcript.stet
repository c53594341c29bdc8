// Follows a calculator's output a line at a time. Recordings and live runs both go through this, so
// the same text always gets the same label.
import ./labels { Label }
import ./prompts { Prompt }
import ./sections { Heading, Outline }

pub data Question { label: Label, default: Text? = none, doubtful_units: Text = "" }

// `previous` is the last line, if it could still turn out to be an underlined heading.
pub type Transcript { outline: Outline, previous: Text = "" }

pub fn Transcript.new() -> Transcript { Transcript { outline: Outline.new() } }

pub fn Transcript.is_in_results(self) -> Bool { @outline.is_in_results() }

// Takes a line that the calculator printed without waiting for an answer.
pub fn Transcript.print(edit self, line: Str) {
  previous = replace(edit @previous, "")
  if sections.is_rule(line) {
    style = "underlined {line.trim().char_list()[0]}"
    if Heading.titled(style, previous) is some(heading) { @outline.enter(heading) }
  } else if Heading.read(line) is some(heading) {
    @outline.enter(heading)
  } else if prompts.split_answer(line) is none {
    @previous = line
  }
}

// Takes a line at which the calculator waited for an answer.
pub fn Transcript.ask(edit self, line: Str) -> Question {
  @outline.note_question()
  @previous = ""
  prompt = read_prompt(line)
  Question { label: @label(prompt), default: prompt.default, doubtful_units: prompt.doubtful_units }
}

// Leaves out the question's number, which changes when questions are reordered.
fn read_prompt(line: Str) -> Prompt {
  text = sections.without_step(line.trim().trim_prefix("? "))
  (first, rest) = text.cut(' ')
  is_numbered = first.size > 1
    and first.trim_prefix("Q").trim_chars(ascii_set(".):")).to_u64() is not none
    and not first[first.size - 1].is_digit()
  Prompt.read(if is_numbered { rest else text } else { text })
}

// Units in a heading, as in "Geometry (m)", apply to whatever is under it that has none.
fn Transcript.label(self, prompt: Prompt) -> Label {
  section = @outline.section()
  units = if prompt.units == "" { prompts.known_units(section) } else { prompt.units }
  Label { section, text: prompt.text, units }
}

// Whether the line is a message such as "Note: speeds are in rpm", which only looks like an answer.
pub fn is_remark(line: Str) -> Bool {
  (first, some(_)) = line.cut(':') else return false
  first.trim().lower_ascii() is "note" | "warning" | "error" | "hint" | "tip" | "info" | "version"
}

const complaints = [
  "error", "invalid", "must ", "out of range", "try again", "expected", "not a ", "not valid",
  "please enter", "too high", "too low", "too large", "too small",
]

// Whether the line could be the calculator's refusal of an answer.
pub fn is_complaint(line: Str) -> Bool {
  lower = line.lower_ascii()
  complaints.any(complaint => lower.contains(complaint))
}
