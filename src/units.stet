// Gives each unit one spelling, so that "metres per second" equals "m/s". Nothing is converted:
// kW and MW are different units, and so are Hz and 1/s.
import scan

// Each entry is a symbol and then its other names. A symbol's case matters, and a name's doesn't.
const prefixable = [
  "m meter metre", "s sec second", "g gram", "N newton", "W watt", "Hz hertz", "Pa pascal",
  "J joule", "V volt", "A amp ampere", "rad rad radian", "Wh", "VA", "var", "Ω ohm", "H henry",
  "F farad", "bar",
]

const unprefixed = [
  "deg deg degree ° º", "% percent pct", "rpm rpm", "min minute", "h hr hour", "t tonne",
  "K kelvin", "°C degc celsius ℃", "°F degf fahrenheit", "dB db decibel", "pu p.u.", "ft foot feet",
  "in inch inches", "lb pound", "lbf", "mph", "kn knot", "hp horsepower", "psi", "rev revolution",
  "Hz hz", "kW kw", "day day", "yr year", "mi mile", "yd yard", "°C °celsius", "°F °fahrenheit",
]

const prefixes = [
  ("k", "kilo"),
  ("M", "mega"),
  ("G", "giga"),
  ("c", "centi"),
  ("m", "milli"),
  ("µ", "micro"),
]

// Products that are usually written with no sign between their units.
const run_together = [("Nm", "N m"), ("Nms", "N m s"), ("gm", "g m"), ("Ns", "N s")]

const symbols: Map<Text, Text> = symbol_table()
const names: Map<Text, Text> = name_table()
const lower_symbols: Set<Text> = Set.of(symbols.keys().map(symbol => symbol.lower_ascii()))

fn symbol_table() -> Map<Text, Text> {
  var table = Map<Text, Text>()
  for prefix in ["", "k", "M", "G", "c", "m", "µ"] {
    for entry in prefixable { table[prefix + entry.cut(' ').0] = prefix + entry.cut(' ').0 }
    for (written, product) in run_together { table[prefix + written] = prefix + product }
  }

  for entry in unprefixed { table[entry.cut(' ').0] = entry.cut(' ').0 }
  table["us"] = "µs"
  table["revs"] = "rev"
  for written in ["msec", "msecs", "mSec"] { table[written] = "ms" }
  table
}

fn name_table() -> Map<Text, Text> {
  var table = Map<Text, Text>()
  for entry in prefixable {
    (symbol, some(others)) = entry.cut(' ') else continue
    for name in others.words() {
      table[name] = symbol
      for (short, long) in prefixes { table[long + name] = short + symbol }
    }
  }

  for entry in unprefixed {
    (symbol, some(others)) = entry.cut(' ') else continue
    for name in others.words() { table[name] = symbol }
  }

  table
}

// The units that a question or a figure names, in order and in their standard spellings. `listed`
// is shown after its words, and is "" for none. `in_text` has those that stay among the words, as
// in "Pitch at 12 m/s". `are_own` says that the value is surely in one of those that are listed, so
// that a heading's units don't apply.
pub data Units { listed: Text = "", in_text: List<Text> = [], are_own: Bool = false }

pub fn Units.own(listed: Str) -> Units { Units { listed, are_own: listed != "" } }

pub fn Units.add(edit self, more: Units) {
  if more.listed != "" and more.listed != @listed {
    @listed = if @listed == "" { more.listed } else { "{@listed}, {more.listed}" }
  }

  @in_text.extend(more.in_text)
  @are_own = @are_own or more.are_own
}

pub fn Units.all(self) -> List<Text> {
  if @listed == "" { @in_text } else { @in_text + [@listed] }
}

// Leaves out the words that only count because they were in brackets.
pub fn Units.known(self) -> List<Text> {
  @listed.split_text(", ").filter(is_known).map(unit => copy unit)
}

pub fn is_known(text: Str) -> Bool {
  is_one_word = text.bytes.all(byte => byte.is_letter())
  (if is_one_word { symbols_of(text) } else { standard(text) }) is not none
}

// Whether the word would be a symbol but for its case or a plural's "s", as kVAr and lbs would.
pub fn is_near_symbol(word: Str) -> Bool {
  lower = word.lower_ascii()
  lower_symbols.has(lower) or (word.size > 2 and lower_symbols.has(lower.trim_suffix("s")))
}

// A unit, such as kg, and its power.
data Factor { symbol: Text, power: Int }

// Returns the standard spelling, or none unless the whole text is made of known units. A pure
// number's "-" is spelled "".
pub fn standard(text: Str) -> Text? {
  if text.trim() == "-" { return "" }
  plain = text
    .replace("²", "^2")
    .replace("³", "^3")
    .replace("**", "^")
    .replace("·", " ")
    .replace("⋅", " ")
    .replace("μ", "µ")
    .replace(" per ", "/")
    .replace(" squared", "^2")
    .replace("degrees ", "°")
    .replace("deg C", "°C")
    .replace("deg F", "°F")
  var scanner = scan.new(plain)
  var factors = try read_product(edit scanner, depth: 0)
  if not scanner.is_at_end() or factors.is_empty() { return none }
  join_rpm(edit factors)
  factors.sort_by(factor => factor.symbol[..])
  above = spell(factors.filter(factor => factor.power > 0))
  below = spell(factors.filter(factor => factor.power < 0))
  if below.is_empty() { above } else { "{if above.is_empty() { "1" } else { above }}/{below}" }
}

// Writes rev/min as rpm, even inside a larger unit.
fn join_rpm(edit factors: List<Factor>) {
  turns = factors.find_where(factor => factor.symbol == "rev") else return
  minutes = factors.find(Factor { symbol: "min", power: -factors[turns].power }) else return
  factors[turns].symbol = "rpm"
  _ = factors.remove(minutes)
}

fn spell(factors: [Factor]) -> Text {
  factors
    .map(f => if f.power.abs() == 1 { f.symbol } else { "{f.symbol}^{f.power.abs()}" })
    .join("·")
}

const joiners = ascii_set(" *-.")

// Everything after a slash is below the line, as engineers mean it in "W/m K".
fn read_product(edit scanner: scan.Scanner, depth: Size) -> List<Factor>? {
  if depth > 3 { return none }
  var factors = List<Factor>(), sign = 1
  loop {
    scanner.skip_while(joiners)
    if scanner.is_at_end() or scanner.peek_byte() == ')' { return factors }
    if scanner.eat("/") or (factors.is_empty() and scanner.eat("1/")) {
      sign = -1
      continue
    }

    spelled_power = if scanner.eat("square ") { 2 } else if scanner.eat("cubic ") { 3 } else { 1 }
    var part = List<Factor>()
    if scanner.eat("(") {
      part = try read_product(edit scanner, depth + 1)
      if not scanner.eat(")") { return none }
    } else {
      part = (try read_symbols(edit scanner)).words().map(symbol => Factor { symbol, power: 1 })
    }

    // In "kgm2" the power is only the metre's, but in "(rad/s)^2" it's every unit's.
    is_group = scanner.text_since(0).ends_with(")")
    power = spelled_power * (try read_power(edit scanner))
    for at, factor in part {
      raised = if is_group or at == part.size - 1 { power } else { 1 }
      factors.push(Factor { symbol: factor.symbol, power: factor.power * raised * sign })
    }
  }
}

fn read_symbols(edit scanner: scan.Scanner) -> Text? {
  if scanner.eat("p.u") { return "pu" }
  symbols_of(scanner.eat_chars_while(c => c is 'a'..='z' | 'A'..='Z' | '%' or Int(c) > 127))
}

fn symbols_of(word: Str) -> Text? {
  name = word.lower_ascii()
  copy try (symbols.get(word) else names.get(name) else names.get(name.trim_suffix("s")))
}

// Reads ^2, ^-1, 2 or -1. A unit with no power has the power 1.
fn read_power(edit scanner: scan.Scanner) -> Int? {
  has_caret = scanner.eat("^")
  for power in [1, 2, 3, 4, -1, -2, -3, -4] {
    if scanner.eat("{power}") { return power }
  }

  if has_caret { none } else { 1 }
}

test "one unit has one spelling" {
  expect standard(each("m/s", "metres per second", "m s^-1", "m·s-1", "Meters/sec")) == "m/s"
  expect standard(each("kNm", "kN m", "kN-m", "m*kN", "kilonewton metres")) == "kN·m"
  expect standard(each("kg m^2", "kgm2", "kg·m²", "kg m**2")) == "kg·m^2"
  expect standard(each("Nm/(rad/s)^2", "N m s^2/rad^2")) == "N·m·s^2/rad^2"
  expect standard(each("RPM", "rpm")) == "rpm" and standard(each("°", "Degrees")) == "deg"
  expect standard(each("kg/m3", "kilograms per cubic metre")) == "kg/m^3"
  expect standard(each("deg C", "degrees Celsius")) == "°C"
  expect standard("1/s") == "1/s" and standard("-") == "" and standard("p.u.") == "pu"
}

test "units that differ keep different spellings" {
  different = [
    "W", "kW", "MW", "mW", "Nm", "kNm", "MNm", "mN", "m", "mm", "ms", "m s", "m/s", "m/s2", "s/m",
    "rad", "deg", "rad/s", "deg/s", "rpm", "Hz", "1/s", "%", "pu", "deg C", "deg F", "K", "kn",
    "kN",
  ]
  spellings = different.map(unit => standard(unit) else panic("a known unit"))
  expect Set.of(spellings).size == different.size
}

expect standard(each("", "auto", "12", "y/n", "m^", "(m", "m)", "furlongs", "mw")) is none

test "a standard spelling is its own spelling" (parts: List<u8>) {
  pieces = ["kN", "m", "s", "/", " ", "(", ")", "^2", "deg", "rad"]
  text = parts.first_items(5).map(part => pieces[part % 10]).join("")
  if standard(text) is some(spelling) { expect standard(spelling) == spelling }
}
