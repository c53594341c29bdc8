// Takes the known units out of running text, wherever they stand in it.
import ./scales
import ./tokens { Token }
import ./units { Units }

// `text` has the remaining words. `is_like_prompt` is set by units that are written as a prompt's
// are and a heading's seldom are: "Rated power in kW", "Height, m" or "Rated rpm". `scales` has the
// factors and powers that have no unit beside them, which are only units in a name.
pub data Reading {
  text: Text = "",
  units: Units = Units {},
  is_like_prompt: Bool = false,
  scales: List<Text> = [],
}

pub fn Reading.units_as_name(self) -> Units {
  Units { ..@units, in_text: @units.in_text + @scales }
}

// `goes_on` says that a word or a unit comes straight after the text.
pub fn read(text: Str, goes_on: Bool = false) -> Reading {
  all = tokens.split(text)
  var reading = Reading {}, kept = List<Token>(), at = 0, closers = List<Text>()
  while at < all.size {
    mention = mention_at(all, at, goes_on) else {
      if closers.last() == all[at].text { _ = closers.pop() } else { kept.push(all[at]) }
      at += 1
      continue
    }

    if mention.lead is :number {
      if all[at - 1].is_hyphen() { _ = kept.pop() }
      kept.push(Token { text: mention.unit, kind: :word, is_attached: mention.unit == "%" })
      reading.units.in_text.push(mention.unit)
    } else {
      for token in kept.split_off(introduction_start(kept)) {
        if token.closer() is some(closer) { closers.push(closer) }
      }

      reading.units.add(Units { listed: mention.unit, are_own: mention.is_own() })
      if mention.is_like_prompt() { reading.is_like_prompt = true }
    }

    if scales.before_unit(all[..at]) is some(word) { reading.units.in_text.push(word) }
    if scales.power(all[mention.end..]) is some(power) { reading.units.in_text.push(power) }
    at = mention.end
  }

  reading.units.in_text.append(kept.filter_map(token => scales.word(token) else near_symbol(token)))
  has_units = not reading.units.all().is_empty()
  factors = scales.factors(all, has_units)
  if has_units { reading.units.in_text.append(factors) } else { reading.scales = factors }
  if scales.power(all) is some(power) and all[0].text != "*" { reading.scales.push(power) }
  reading.text = tokens.join(kept)
  reading
}

// Returns the words of a name as a label with these units would have them. It's none unless the
// name has some of those units, no others, and some words.
pub fn without(name: Str, label_units: Units) -> Text? {
  reading = read(name)
  named = reading.units.known() + reading.units.in_text
  has_all = named.all(unit => label_units.known().has(unit) or label_units.in_text.has(unit))
  if has_all and not named.is_empty() and reading.text != "" { reading.text } else { none }
}

// Returns one spelling for texts that only differ in how they write their units.
pub fn respelled(text: Str) -> Text {
  reading = read(text)
  copy "{reading.text} {reading.units.listed}".trim()
}

// Whether both texts name units, and those differ.
pub fn conflict(a: Str, b: Str) -> Bool {
  (first, second) = (read(a).units.all(), read(b).units.all())
  not first.is_empty() and not second.is_empty() and first != second
}

// Returns the units in bracketed text that could also be a default or a list of choices. A ratio
// such as "counts/tick" is one, though its words aren't known.
pub fn in_doubtful(text: Str) -> List<Text> {
  is_ratio = text.contains("/") and not text.bytes.any(byte => byte.is_digit())
  known = read(text).units.all()
  if known.is_empty() and is_ratio { [copy text] } else { known }
}

// Whether the text is such as "kW electrical", "in kW" or "units: s".
pub fn starts_with_unit(text: Str) -> Bool {
  all = tokens.split(text)
  for at in 0..all.size {
    if mention_at(all, at, goes_on: false) is some(mention) {
      return introduction_start(all[..at]) == 0 and (at > 0 or not is_ordinary(mention.written))
    }
  }

  false
}

// Whether a name's remaining words have something like "x 1000", or end with "for each".
pub fn qualifies_unit(text: Str) -> Bool {
  all = tokens.split(text)
  not scales.factors(all, has_units: true).is_empty() or scales.before_unit(all) == "each"
}

// "Mw" could be MW or mW, so it isn't respelled, but it has to stay as it is.
fn near_symbol(token: Token) -> Text? {
  if units.is_near_symbol(token.text) and not is_doubtful(token.text) { token.text } else { none }
}

// What comes straight before a unit. `mark` is any other punctuation that can introduce one.
type Lead = nothing | word | number | preposition | comma | dash | mark

// What comes straight after it. `link` is a word that starts a new phrase, such as "of".
type Sequel = nothing | link | word | number

// A unit in its standard spelling and as it was written, with the position of the token after it.
data Mention { unit: Text, written: Text, lead: Lead, sequel: Sequel, end: Size }

fn mention_at(all: [Token], at: Size, goes_on: Bool) -> Mention? {
  if all[at].text == "in" and not is_free_in(all, at) { return none }
  (known, size) = try longest_unit(all[at..])
  var unit = known, end = at + size

  // "deg/sample" isn't deg, though a sample isn't a known unit.
  while all[end..] is [per, word, ..]
      and word.kind is :word
      and (per.text == "per" or (per.text == "/" and word.is_attached)) {
    unit.add("/{word.text}")
    end += 2
  }

  if all.get(end)?.text == "." { end += 1 }
  written = tokens.join(all[at..at + size])
  mention = Mention { unit, written, lead: lead_of(all, at), sequel: sequel_of(all[end..]), end }
  if not is_doubtful(written) { return mention }
  is_last = all[end..].all(token => token.kind is :mark and token.text != "?")
  if mention.reads_as_unit(goes_on and is_last) { mention } else { none }
}

// Whether it may just as well be a word or a name.
fn is_doubtful(written: Str) -> Bool {
  word = written.trim_prefix("/").lower_ascii()
  word is "in" | "min" | "second" or (word.size == 1 and word[0].is_letter())
}

// A doubtful word is a unit unless the sentence goes on after it, and even then if it's introduced
// as one.
fn Mention.reads_as_unit(self, goes_on: Bool) -> Bool {
  if @sequel is :nothing and (not goes_on or @is_set_off()) { return true }
  match @written.lower_ascii() {
    "in" => false
    "second" => @lead is :number
    "min" if @sequel is :number => false
    else => @lead is :number or @is_set_off()
  }
}

fn Mention.is_set_off(self) -> Bool { @lead is :preposition | :comma | :dash | :mark }

fn Mention.is_like_prompt(self) -> Bool {
  first = @written.cut(' ').0
  is_usual = first.find('/') is some(1..)
    or first is "%" | "rpm" | "RPM" | "Hz" | "kW" | "MW" | "kNm" | "deg" | "rad"
  @sequel is :nothing | :link
    and (@lead is :preposition | :comma or (@lead is :word | :dash and is_usual))
}

// Whether it's surely what the value is measured in. It isn't in "Yield in year 1", "Thrust - A" or
// "Gain of the rpm sensor".
fn Mention.is_own(self) -> Bool {
  if @is_like_prompt() { return true }
  if is_ordinary(@written) { return @lead is :mark and @sequel is :nothing }
  @is_set_off()
    or (@sequel is :nothing | :link and not is_period(@written.lower_ascii().trim_suffix("s")))
}

// Whether it's common in a sentence that isn't giving units.
fn is_ordinary(written: Str) -> Bool {
  word = written.lower_ascii()
  is_doubtful(word)
    or is_period(word)
    or word is "foot" | "bar" | "degree" | "revolution"
    or word.starts_with("per ")
}

fn is_period(word: Str) -> Bool { word is "second" | "minute" | "hour" | "day" | "year" }

// "N·m/(rad/s)^2" has 11 tokens. Anything much longer is read as several units.
const max_unit_tokens = 24

// Returns the unit that the tokens start with, if they do, and how many of them it takes.
fn longest_unit(rest: [Token]) -> (Text, Size)? {
  is_sign = rest[0].text is "1" | "/" | "(" and rest.get(1)?.is_attached == true
  if not is_sign and not is_unit_word(rest[0]) { return none }
  var reach = 1
  while reach < min(rest.size, max_unit_tokens) and can_join(rest, reach) { reach += 1 }
  for size in reverse 1..reach + 1 {
    if rest[size - 1].kind is :mark and rest[size - 1].text != ")" { continue }
    if units.standard(" {tokens.join(rest[..size])}") is some(unit) { return (unit, size) }
  }

  none
}

// K1 and H2 are names, and not powers.
fn is_unit_word(token: Token) -> Bool {
  word = token.text
  if token.kind is not :word { return false }
  if word.size == 2 and word[1].is_digit() { return word is "m2" | "m3" | "m4" | "s2" }
  word is "per" | "square" | "cubic" or units.is_known(word)
}

// Whether this token can be part of the same unit as those before it. "in kW" and "min rpm" aren't
// products, as "N m" is.
fn can_join(rest: [Token], at: Size) -> Bool {
  (before, word) = (rest[at - 1].text, rest[at].text)
  if rest[at].is_attached or is_operator(before) or is_operator(word) { return true }
  if at == 1 and is_english(before) { return false }
  if is_english(word) and sequel_of(rest[at + 1..]) is not :nothing { return false }
  word is "squared" | "C" or is_unit_word(rest[at])
}

fn is_operator(text: Str) -> Bool { text is "per" | "/" | "*" | "·" | "⋅" }

fn is_english(word: Str) -> Bool { word.size > 1 and is_doubtful(word) }

// Whether the token is "in", and not the end of "cut in" or "built-in".
fn is_free_in(all: [Token], at: Size) -> Bool {
  is_suffix = match all[..at] {
    [.., word, hyphen] if hyphen.is_hyphen() => word.kind is :word
    [.., word] => word.text.equals_no_case_ascii("cut")
    else => false
  }

  all[at].text.equals_no_case_ascii("in") and not is_suffix
}

fn lead_of(all: [Token], at: Size) -> Lead {
  if all[at].text == "(" { return :mark }
  before = all[..at].last() else return :nothing
  if before.is_hyphen() {
    return if all[at - 2].kind is :number { :number } else { :word }
  }

  match before.text.lower_ascii() {
    "in" if is_free_in(all, at - 1) => :preposition
    "," => :comma
    "-" | "–" | "—" => if at == 1 { :nothing } else { :dash }  // The first would be a bullet.
    "units" => :mark
    _ if before.can_introduce() => :mark
    _ if before.kind is :number => :number
    else => :word
  }
}

fn sequel_of(rest: [Token]) -> Sequel {
  next =
    rest.first_where(token => not token.is_hyphen() and token.closer() is none) else return :nothing
  match next.kind {
    :mark => :nothing
    :number => :number
    :word => if next.text is "of" | "at" | "for" | "above" { :link } else { :word }
  }
}

// Returns where the tokens start that only lead up to a unit, such as ", in", "<" or "units:".
fn introduction_start(before: [Token]) -> Size {
  var start = before.size
  if before.last() is some(last) and (last.is_hyphen() or last.closer() is not none) { start -= 1 }
  start -= match before[..start].last_items(2).map(token => token.text.lower_ascii()) {
    ["unit" | "units", ":" | "="] | ["units", "of"] => 2
    [.., "units"] => 1
    else => 0
  }

  if start > 0 and is_free_in(before, start - 1) { start -= 1 }
  while start > 0 and before[start - 1].can_introduce() { start -= 1 }
  start
}
