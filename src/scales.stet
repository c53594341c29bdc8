// Finds what changes the meaning of a unit: a factor, a power, or a word such as "thousands".
import ./numbers { Number }
import ./tokens { Token }
import ./units

// Returns the word if it scales a unit, as in "tenths of a second" or "x1000rpm".
pub fn word(token: Token) -> Text? {
  word = copy token.text.lower_ascii().trim_suffix("s")
  is_scale = word.trim_suffix("th") is "hundred" | "thousand" | "million" | "billion" | "trillion"
    or word is "kilo" | "mega" | "giga" | "centi" | "milli" | "micro"
    or word is "tenth" | "sq" | "cubed" | "sqrt" | "√"
    or token.text == "tens"
    or (["x10", "x1e", "x0."].any(start => word.starts_with(start))
      and token.text.bytes.last()?.is_letter() == true)
  if is_scale { word } else { none }
}

// Returns the word before a unit that makes it another one, as in "for each kW" or "in k Nm".
pub fn before_unit(before: [Token]) -> Text? {
  match before.last_items(2).map(token => token.text.lower_ascii()) {
    [.., "each" | "every"] => "each"
    ["each" | "every", "extra" | "additional" | "added" | "further" | "single" | "one"] => "each"
    [.., "inverse" | "reciprocal"] => "^-1"
    ["," | "in", "k"] => "kilo"
    else => none
  }
}

// Returns the power that the tokens start with, such as "^-1" for "⁻¹".
pub fn power(rest: [Token]) -> Text? {
  first = (try rest.first()).text
  if first == "squared" { return "^2" }
  is_minus = rest[0].is_attached and first is "−" | "–"
  if not is_minus and first is not "^" | "*" and not superscripts.contains(first) { return none }
  (written, _) = expression(rest)
  raised = if is_minus { "^{written}" } else { written }
  if raised.starts_with("^") { raised } else if first == "^" { "^" } else { none }
}

const superscripts = "⁰¹²³⁴⁵⁶⁷⁸⁹⁻⁺"

// Returns the number or the power that the tokens start with, in ASCII, and its size in tokens.
fn expression(rest: [Token]) -> (Text, Size) {
  var written = "", whole: (Text, Size) = ("", 0)
  for at, token in rest {
    if at > 0 and not token.is_attached and token.text != "^" and not written.ends_with("^") {
      break
    }

    for c in token.text.lower_ascii().replace("−", "-").replace("–", "-").chars {
      if superscripts.char_list().find(c) is some(digit) {
        if not written.contains("^") { written.add("^") }
        written.add("0123456789-+"[digit..digit + 1])
      } else if c is '0'..='9' | '.' | ',' | 'e' | '+' | '-' | '^' | '*'
          or (c == 'x' and written == "")
          or (c is '(' | '/' and written.contains("^")) {
        written.push_char(c)
      } else {
        return whole
      }
    }

    if written[written.size - 1].is_digit() { whole = (written.replace("**", "^"), at + 1) }
  }

  whole
}

// Returns each factor in one spelling, such as "x1000" for "(1e3 Nm)" or "/10" for "rpm/10".
// `has_units` says that there's a known unit among the tokens.
pub fn factors(all: [Token], has_units: Bool) -> List<Text> {
  var found = List<Text>(), at = 0
  while at < all.size {
    if all[at].kind is not :number and all[at].text.bytes is not ['x' | 'X', '0'..='9', ..] {
      at += 1
      continue
    }

    (written, size) = expression(all[at..])
    if as_factor(written, all[..at], has_units) is some(factor) { found.push(factor) }
    at += max(size, 1)
  }

  found
}

fn as_factor(written: Str, before: [Token], has_units: Bool) -> Text? {
  digits = written.trim_prefix("x")
  value = value_of(digits)
  has_exponent = digits.find_in(ascii_set("^e")) is not none
  is_round = has_exponent or is_power_of_ten(value)
  sign = sign_after(before)
  counts = if digits != written {
    is_round or (before.last() is some(last) and units.is_known(last.text))  // x2 may be a name.
  } else if sign is none {
    (has_exponent and not ends_with_link(before))
      or (is_power_of_thousand(value) and introduces_units(before))
  } else if before is [.., first, _] and first.kind is :number {
    is_round and has_units
  } else {
    is_round or is_sure_sign(before, has_units)
  }

  if counts { "{sign else "x"}{value}" } else { none }
}

fn value_of(digits: Str) -> Text {
  with_exponent = if digits.strip_prefix("10^") is some(exponent) {
    "1e{exponent}"
  } else {
    copy digits
  }

  Number.read(with_exponent)?.decimal() else copy digits
}

fn sign_after(before: [Token]) -> Text? {
  match (try before.last()).text.lower_ascii() {
    "x" | "×" | "*" | "·" | "⋅" | "times" => "x"
    "/" | "÷" => "/"
    "by" => if before.any(token => token.text == "divided") { "/" } else { "x" }
    else => none
  }
}

// Whether a number such as 60 is a factor after this sign. It isn't in "* 3 blades" or "1P / 3P".
fn is_sure_sign(before: [Token], has_units: Bool) -> Bool {
  sign = before.last() else return false
  match sign.text {
    "x" | "×" | "÷" => true
    "*" => has_units and before.size > 1
    "/" => has_units and sign.is_attached
    else => false
  }
}

// Whether what comes next is an amount, as in "at 1e7 cycles" or "max 1e6".
fn ends_with_link(before: [Token]) -> Bool {
  last = (before.last_where(token => token.text != ".") else return false).text.lower_ascii()
  last is "at" | "after" | "for" | "over" | "under" | "above" | "below" | "than" | "<" | ">" | "="
    or last is "from" | "to" | "between" | "and" | "or" | "max" | "min" | "maximum" | "minimum"
    or last is "about" | "try" | "usually" | "typical" | "typically" | "e.g" | "default"
}

fn introduces_units(before: [Token]) -> Bool {
  before.last_items(2).map(token => token.text.lower_ascii()) is [.., "," | "(" | "[" | "in"]
    | ["units" | "multiples", "of"]
}

// Whether the text is like "Torque, 100 Nm", where the number may be a factor or a case.
pub fn may_count_in_tens(text: Str) -> Bool {
  all = tokens.split(text)
  for at, token in all {
    if is_power_of_ten(token.text) and introduces_units(all[..at]) { return true }
  }

  false
}

// Returns the factor that a number in brackets may be, as in "[1e3 Nm]", or else "".
pub fn doubtful_factor(number: Str) -> Text {
  value = value_of(number)
  if number.lower_ascii().has('e') and is_power_of_thousand(value) { "x{value}" } else { "" }
}

fn is_power_of_ten(digits: Str) -> Bool {
  digits != "1" and digits.trim_chars(ascii_set("0.")) == "1"
}

fn is_power_of_thousand(digits: Str) -> Bool {
  is_power_of_ten(digits) and digits.count("0") % 3 == 0
}

test "any text can be searched for factors and powers" (text: Text) {
  all = tokens.split(text)
  _ = (factors(all, each(true, false)), power(all))
}
