// A reworded sentence can't be told from a reversed one. So a remark, or a figure whose number
// isn't set apart from its words, has to keep all of its words and comparison signs.
import unicode
import ./figures { Figure }
import ./mentions
import ./numbers { Template }
import ./words { is_separator }

// Returns the words and the comparison signs in order, without case, spacing or other punctuation.
pub fn terms_of(text: Str) -> List<Text> {
  chars = " {unicode.lower(text).replace("'", "").replace("’", "")} ".char_list()
  runs = chars.chunks_by(kind_of).map(run => run.map(c => "{c}").join(""))
  is_word = runs.map(run => not is_separator(run.char_list()[0]))
  last_word = is_word.find_last_where(flag => flag) else 0
  may_have_brackets = text.has('<') and text.has('>')
  var terms = List<Text>()
  for at, run in runs {
    if is_word[at] { terms.push(run) }
    match run {
      "<=" | "=<" | "≤" | "⩽" => terms.push("≤")
      ">=" | "≥" | "⩾" => terms.push("≥")
      "!=" | "<>" | "≠" => terms.push("≠")
      "<" | ">" | "<<" | ">>" | "==" | "≈" if at < last_word => {
        is_bullet =
          terms.is_empty() and not runs[at..].first_items(3).any(next => next[0].is_digit())
        is_bracket =
          may_have_brackets and runs[at - 1].ends_with(" ") != runs[at + 1].starts_with(" ")
        if not is_bullet and not is_bracket { terms.push(run) }
      }
      else => {}
    }
  }

  terms
}

// A dash goes with the signs, so that "->" isn't taken for one.
type Kind = word | sign | other

fn kind_of(c: Char) -> Kind {
  if is_in_sign(c) or c == '-' { :sign } else if is_separator(c) { :other } else { :word }
}

pub fn is_in_sign(c: Char) -> Bool {
  c is '<' | '>' | '=' | '!' | '≤' | '≥' | '⩽' | '⩾' | '≠' | '≈'
}

// Returns the sign between a name and its value, as in "Overshoot < 5".
pub fn closing_sign(name: Str) -> Text? {
  if not name.char_list().any(is_in_sign) { return none }
  [.., sign, _] = terms_of("{name} 0") else return none
  if is_in_sign(sign.char_list()[0]) { sign } else { none }
}

// Whether neither figure is in a sentence, or both say the same apart from their numbers and units.
pub fn may_match(before: Figure, after: Figure) -> Bool {
  (before.sentence is none and after.sentence is none)
    or (before.sentence == after.sentence and before.value == after.value)
    or said_by(before) == said_by(after)
}

pub fn said_by(figure: Figure) -> List<Text> {
  value = mentions.read(figure.value)
  units = figure.label.units.in_text + value.units.in_text + [figure.closing_unit]
  left_out = terms_of("0 {units.join(" ")}")
  shape = Template.of("{figure.sentence else figure.label.text} {value.text}").shape
  terms_of(shape.replace("#", " 0 ")).filter(term => not left_out.has(term))
}

expect terms_of("--> It's <= the LIMIT, <so> a>b -> c").join(" ") == "its ≤ the limit so a > b c"

test "any text has terms" (text: Text) { _ = (terms_of(text), closing_sign(text)) }
