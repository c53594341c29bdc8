// Decides whether a value would cross to other units, which the first rule in NOTES.md forbids, and
// whether it only goes from one unit to another, as a `convert` line requires. The units that are
// sure are in a label. Only this module weighs the doubtful ones.
import ./figures { Figure }
import ./labels { Label }
import ./mentions
import ./numbers { Number }
import ./prompts { Prompt }
import ./questions { Question }
import ./recording { Answer }

// The parts of a question that may or may not be units. A figure has no default or choices, so
// what's in its brackets is in its label, and only its closing unit is in doubt.
pub type DoubtfulUnits {
  pub readonly closing: Text,  // The word after a closing "in", as in "Power in kWe".
  bracketed: Text,             // As in [auto] or (counts/tick), which may be a default or choices.
  factor: Text,                // As in [1e3 Nm], which may be a default.
}

pub fn DoubtfulUnits.of(prompt: Prompt, closing: Str) -> DoubtfulUnits {
  DoubtfulUnits { closing, bracketed: prompt.doubtful_units, factor: prompt.doubtful_factor }
}

// Returns the figure for a line that was read as a question, and has turned out to be a result.
pub fn DoubtfulUnits.figure(self, take label: Label, printed: Str) -> Figure {
  if @factor != "" { label.units.in_text.push(@factor) }
  Figure { ..Figure.labeled(label, @bracketed, printed), closing_unit: @closing }
}

// What a name says of its units, whether it's a question's or a figure's.
data Measure { label: read Label, closing: Str }

fn Measure.of_question(question: Question) -> Measure {
  Measure { label: question.label, closing: question.doubtful.closing }
}

fn Measure.of_figure(figure: Figure) -> Measure {
  Measure { label: figure.label, closing: figure.closing_unit }
}

fn Measure.differs_from(self, other: Measure) -> Bool {
  @label.units != other.label.units or is_replaced(@closing, other.closing)
}

// A doubtful unit that only comes or goes may be a rewording.
fn is_replaced(before: Str, after: Str) -> Bool { before != "" and after != "" and before != after }

pub fn figure_has_other_units(before: Figure, after: Figure) -> Bool {
  Measure.of_figure(before).differs_from(Measure.of_figure(after))
}

// What's in brackets only counts if the answer is a number, since a word has no units.
pub fn answer_has_other_units(answer: Answer, asked: Question) -> Bool {
  claim if answer.question.label.units != asked.label.units { result }
  claim if not closings_agree(answer.question, asked) { result }
  claim if keeps_units(answer, asked) { not result }

  (before, after) = (answer.question.doubtful.bracketed, asked.doubtful.bracketed)
  Measure.of_question(answer.question).differs_from(Measure.of_question(asked))
    or may_be_rescaled(answer, asked)
    or (is_replaced(before, after) and Number.read(answer.value()) is not none)
    or (mentions.in_doubtful(before) != mentions.in_doubtful(after)
      and numbers.number_at(answer.value(), 0) is not none)
}

// Whether a factor may have come, gone or changed. If Enter alone was pressed, it was a default.
fn may_be_rescaled(answer: Answer, asked: Question) -> Bool {
  claim if answer.question.doubtful.factor == asked.doubtful.factor { not result }

  (before, after) = (answer.question.doubtful.factor, asked.doubtful.factor)
  answer.typed != ""
    and before != after
    and (before != "" or answer.question.default is none)
    and (after != "" or asked.default is none)
}

// Whether nothing suggests that the answer would be in other units at this question.
pub spec fn keeps_units(answer: Answer, asked: Question) -> Bool {
  answer.question.label.units == asked.label.units
    and answer.question.doubtful.bracketed == asked.doubtful.bracketed
    and not may_be_rescaled(answer, asked)
    and closings_agree(answer.question, asked)
}

// Whether it's the same word, if both questions end with "in" and a word.
pub spec fn closings_agree(recorded: Question, asked: Question) -> Bool {
  (before, after) = (recorded.doubtful.closing, asked.doubtful.closing)
  before == after or before == "" or after == ""
}

pub fn figure_only_goes(before: Figure, after: Figure, from: Str, to: Str) -> Bool {
  Measure.of_figure(before).only_goes(Measure.of_figure(after), from, to)
}

// Brackets that have a unit in them count against this even if they're unchanged, as the value may
// be in that one.
pub fn answer_only_goes(answer: Answer, asked: Question, from: Str, to: Str) -> Bool {
  (before, after) = (answer.question.doubtful.bracketed, asked.doubtful.bracketed)
  Measure.of_question(answer.question).only_goes(Measure.of_question(asked), from, to)
    and not may_be_rescaled(answer, asked)
    and not is_replaced(before, after)
    and mentions.in_doubtful(before).is_empty()
    and mentions.in_doubtful(after).is_empty()
}

// Whether the name goes from the one unit to the other, with no further unit or scale beside them.
fn Measure.only_goes(self, after: Measure, from: Str, to: Str) -> Bool {
  from != to
    and @is_only_in(from)
    and after.is_only_in(to)
    and not is_replaced(other_than(from, @closing), other_than(to, after.closing))
}

fn Measure.is_only_in(self, unit: Str) -> Bool {
  (listed, has_other_closing) = (@label.units.listed, other_than(unit, @closing) != "")
  is_in_unit = if listed == "" and @closing != "" {
    // The name itself has to end with "in kVAr", since a cell also has its first column's closing.
    not has_other_closing
      and prompts.closing_unit(@label.text) == @closing
      and @label.units.in_text.all(named => named == unit)
  } else {
    // "Thrust (kN) in operation" is in kN, but "Delay in samples" isn't in its heading's units.
    listed == unit
      and @label.units.in_text.is_empty()
      and not (has_other_closing and mentions.read(@label.section).units.listed != "")
  }

  is_in_unit and not listed.contains(", ") and not mentions.qualifies_unit(@label.text)
}

// Returns a name's closing word, or "" if that's just this unit.
fn other_than(unit: Str, closing: Str) -> Text {
  if closing == "" or closing == unit or closing == prompts.closing_unit("Value in {unit}") {
    ""
  } else {
    closing
  }
}

// Whether this is the only unit that was found in a name, or else is the word after its closing
// "in".
pub spec fn is_found_in(unit: Str, label: Label, closing: Str) -> Bool {
  (every other in label.units.in_text { other == unit })
    and not label.units.listed.contains(", ")
    and (label.units.listed == unit
      or (label.units.listed == "" and closing != "" and other_than(unit, closing) == ""))
}
