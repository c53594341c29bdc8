// Decides whether a `convert` line covers a value, and multiplies it. Nothing else takes a value to
// other units.
import ./decisions { Source }
import ./figures { Figure }
import ./measures { is_found_in }
import ./numbers { Number }
import ./questions { Question }
import ./recording { Answer }

// A known unit is in its standard spelling, and "" stands for none.
pub data Conversion { source: Source, from: Text, to: Text, factor: Number }

// Returns none unless the value is one plain number.
pub fn Conversion.product_of(self, value: Str) -> Text? {
  claim (result is none) == (value.has(',') or Number.read(value) is none)
  claim if result is some(text) and Number.read(value) is some(number) {
    text == number.times(@factor).decimal()
  }

  (try Number.read_plain(value)).times(@factor).decimal()
}

pub fn Conversion.covers_figure(self, before: Figure, after: Figure) -> Bool {
  claim if result {
    is_found_in(@from, before.label, before.closing_unit)
      and is_found_in(@to, after.label, after.closing_unit)
  }

  measures.figure_only_goes(before, after, @from, @to)
}

// Returns what to type at the question, or none if the line doesn't cover this answer.
pub fn Conversion.keys_for(self, answer: Answer, asked: Question) -> Text? {
  claim if result is some(keys) {
    is_found_in(@from, answer.question.label, answer.question.doubtful.closing)
      and is_found_in(@to, asked.label, asked.doubtful.closing)
      and @product_of(answer.value()) == keys
  }

  // A product never picks a choice by accident.
  claim every choice in asked.choices { result != some(choice.key) }

  value = answer.value()
  if not measures.answer_only_goes(answer, asked, @from, @to)
      or is_on_menu(value, answer.question) {
    return none
  }

  product = try @product_of(value)
  if is_on_menu(product, asked) { none } else { product }
}

fn is_on_menu(value: Str, question: Question) -> Bool {
  question.choices.any(choice => choice.key == value or choice.means(value))
}
