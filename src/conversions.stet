// Decides whether a `convert` line covers a value, and multiplies it. Nothing else takes a value to
// other units.
import ./decisions { Source }
import ./figures { Figure }
import ./labels { Label }
import ./mentions
import ./numbers { Number }
import ./prompts
import ./recording { Answer }
import ./transcript { Question }
import ./units { closings_differ }

// A known unit is in its standard spelling, and "" stands for none.
pub data Conversion { source: Source, from: Text, to: Text, factor: Number }

// Returns none unless the value is one plain number.
pub fn Conversion.product_of(self, value: Str) -> Text? {
  claim (result is none) == (value.has(',') or Number.read(value) is none)
  claim if result is some(text) and Number.read(value) is some(number) {
    text == number.times(@factor).decimal()
  }

  (try Number.read_plain(value)).times(@factor).decimal()
}

// Whether this is the only unit that was found in a name, or else is the word after its closing
// "in".
pub spec fn is_found_in(unit: Str, label: Label, closing: Str) -> Bool {
  (every other in label.units.in_text { other == unit })
    and not label.units.listed.contains(", ")
    and (label.units.listed == unit
      or (label.units.listed == "" and closing != "" and other_than(unit, closing) == ""))
}

pub fn Conversion.covers_figure(self, before: Figure, after: Figure) -> Bool {
  claim if result {
    is_found_in(@from, before.label, before.closing_unit)
      and is_found_in(@to, after.label, after.closing_unit)
  }

  @covers(before.label, before.closing_unit, after.label, after.closing_unit)
}

// Returns what to type at the question, or none if the line doesn't cover this answer.
pub fn Conversion.keys_for(self, answer: Answer, asked: Question) -> Text? {
  claim if result is some(keys) {
    is_found_in(@from, answer.question.label, answer.question.closing_unit)
      and is_found_in(@to, asked.label, asked.closing_unit)
      and @product_of(answer.value()) == keys
  }

  // A product never picks a choice by accident.
  claim every choice in asked.choices { result != some(choice.key) }

  (recorded, value) = (answer.question, answer.value())
  if not @covers(recorded.label, recorded.closing_unit, asked.label, asked.closing_unit)
      or may_be_units(recorded.doubtful_units, asked.doubtful_units)
      or answer.may_be_rescaled(asked)
      or is_on_menu(value, recorded) {
    return none
  }

  product = try @product_of(value)
  if is_on_menu(product, asked) { none } else { product }
}

// Text in brackets, as in [auto], is taken for a unit if it has one or has changed.
fn may_be_units(before: Str, after: Str) -> Bool {
  (before != "" and after != "" and before != after)
    or not mentions.in_doubtful(before).is_empty()
    or not mentions.in_doubtful(after).is_empty()
}

fn is_on_menu(value: Str, question: Question) -> Bool {
  question.choices.any(choice => choice.key == value or choice.means(value))
}

fn Conversion.covers(
  self,
  before: Label,
  old_closing: Str,
  after: Label,
  new_closing: Str,
) -> Bool {
  @from != @to
    and is_only_in(@from, before, old_closing)
    and is_only_in(@to, after, new_closing)
    and not closings_differ(other_than(@from, old_closing), other_than(@to, new_closing))
}

// Whether the value is in this unit, and its name has no other unit or scale.
fn is_only_in(unit: Str, label: Label, closing: Str) -> Bool {
  (listed, has_other_closing) = (label.units.listed, other_than(unit, closing) != "")
  is_in_unit = if listed == "" and closing != "" {
    // The name itself has to end with "in kVAr", since a cell also has its first column's closing.
    not has_other_closing
      and prompts.closing_unit(label.text) == closing
      and label.units.in_text.all(named => named == unit)
  } else {
    // "Thrust (kN) in operation" is in kN, but "Delay in samples" isn't in its heading's units.
    listed == unit
      and label.units.in_text.is_empty()
      and not (has_other_closing and mentions.read(label.section).units.listed != "")
  }

  is_in_unit and not listed.contains(", ") and not mentions.qualifies_unit(label.text)
}

// Returns a name's closing word, or "" if that's just this unit.
fn other_than(unit: Str, closing: Str) -> Text {
  if closing == "" or closing == unit or closing == prompts.closing_unit("Value in {unit}") {
    ""
  } else {
    closing
  }
}
