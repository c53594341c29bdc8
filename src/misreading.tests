// The claims on units and ties begin once a screen has been read and scored. These tests begin with
// the screen, and know what's right without the program's list of units or its scores.
import random
import ./sessions { outcome_of }

// Each entry has the spellings of one unit, and no two entries are the same unit.
const known = """
  W|watts; kW|KW|kilowatts; MW|Megawatts; mW|milliwatts; GW|gigawatts; kWh; MWh; kVA; MVA; kvar;
  Mvar; V|volts; kV|kilovolts; kA|kiloamps; mA|milliamperes; Ω|ohms; mH|millihenry;
  µF|μF|microfarads; kJ|kilojoules; hp|horsepower; pu|p.u.; m|meters|metres; mm|millimetres;
  cm|centimetres; km|kilometers; ft|feet; inches; s|sec|secs|seconds; ms|msec|msecs|milliseconds;
  us|µs|microseconds; min|minutes; h|hr|hours; day|days|Days; yr|years; Hz|hz|HZ|hertz;
  kHz|kilohertz; rpm|RPM|rev/min|revs/min|revolutions per minute; rev/s; rpm/s|rev/min/s;
  Nm/rpm|Nm/(rev/min); deg/ms|deg/msec; 1/s|s^-1;
  deg|Deg|DEG|degs|°|degrees; rad|Rad|rads|radians;
  deg/s|degrees per second; rad/s|Rad/s|rad/sec; m/s|m s^-1; km/h|kilometres per hour; mph;
  kn|knots; m/s2|m/s²; kg|kilograms; t|tonnes; lb|pounds; N|newtons; kN|kilonewtons;
  MN|meganewtons; Nm|N m|N·m; kNm|kN-m; MNm|MN m; kg m2|kg·m²; kg/m3|kg/m^3; m2|square metres;
  Pa|pascals; kPa; MPa|megapascals; bar; psi; °C|deg C|celsius; °F|fahrenheit; kelvin;
  %|percent; dB|decibels
  """

// The program needn't know what these are, but must see that they aren't any of the others.
const loosely_written = "Mw; mw; KNm; NM; kVAr; MVAr; KV; KG; lbs; kgs; mins"

// Each spelling with a number for its unit.
fn spellings() -> List<(Text, Int)> {
  var all = List<(Text, Int)>()
  for unit, entry in "{known}; {loosely_written}".split(';').list() {
    for spelling in entry.trim().split('|') { all.push((spelling, unit)) }
  }

  all
}

// The name is long, so that the other words alone would make a match. The unit replaces the @.
const names = [
  "Peak level before the pitch brake engages in @",
  "Peak level (@) before the pitch brake engages",
  "Peak level before the pitch brake engages, @",
  "Peak level before the pitch brake engages (gross/net) (rated, in @)",
  "Peak level at 12 @ before the pitch brake engages",
]

fn is_typed(recorded: Str, asked: Str) -> Bool {
  outcome_of("s", "{recorded}: 7", "{asked}: _").run.ledger.exchanges[0].typed == "7"
}

fn holds(recorded: Str, printed: Str) -> Bool {
  outcome =
    outcome_of("s", "Go? y\n== Results ==\n{recorded}: 7", "Go? _\n== Results ==\n{printed}: 7")
  outcome.verdict() == :same
}

test "every spelling is told from every other unit's, and matches its own unit's" {
  all = spellings()
  at = each(0..all.size)
  (before, unit) = all[at]
  for other_at, (after, other_unit) in all {
    name = names[(at + other_at) % names.size]
    (recorded, now) = (name.replace("@", before), name.replace("@", after))
    expect (recorded, now, is_typed(recorded, now)) == (recorded, now, unit == other_unit)
    expect (recorded, now, holds(recorded, now)) == (recorded, now, unit == other_unit)
  }
}

// What a prompt may have beside its unit.
const remarks = [
  "", "(optional)", "(gross/net)", "(a|b)", "[auto]", "[5]", "(default 5)", "(0-10)", "(1, 2, 4)",
  "(see page 3)", "(m)", "<s>", "at 12 m/s", "(furlongs)", "- A -", "(1=low, 2=high)", "(y/n)",
]

// The ways to name the unit, which replaces the @.
const places = [
  "in @", "(@)", "[@]", "<@>", "(peak @)", "[peak @]", "[@ peak]", "[5 @]", "[4, 8 @]", "(3, 5 @)",
  "(default 5 @)", "(default: 4, 8 @)", "(0-10 @)", "(0 - 10 @ each)", "(>0 @)", "(@, 5)",
  "(@/blade)",
]

test "no other remark hides a unit, before it or after it" {
  (place, before) = (each(places), each(remarks))
  for after in remarks {
    name = "Peak level before the pitch brake engages {before} {place} {after}"
    (recorded, now) = (name.replace("@", "kW"), name.replace("@", "MW"))
    expect (now, is_typed(recorded, now), holds(recorded, now)) == (now, false, false)
  }
}

// A question, and two others that a person would find equally like it.
const triangles = [
  ("Filter order", "Speed filter order", "Power filter order"),
  ("Rated speed", "Rated rotor speed", "Rated generator speed"),
  ("Notch depth", "Notch 1 depth", "Notch 2 depth"),
  ("Notch width", "Notch (1) width", "Notch (2) width"),
  ("Hub height", "Height of the hub", "Enter the hub height"),
  ("Damping", "== Pitch ==\nDamping", "== Torque ==\nDamping"),
]

const bystanders = ["Air density", "Number of blades", "Tower mass", "Gearbox ratio"]

// The ways to end a prompt, all with the same unit.
const endings = [" (Hz) [0]: ", " in hertz (default 0)? ", " [0 Hz] > ", ", Hz (0-9) [0]: "]

// Puts the questions among the bystanders, in an order and with endings that the seed picks.
fn mixed(questions: [Str], seed: u64) -> List<Text> {
  var rng = random.new(seed), prompts = List<Text>()
  for question in questions + bystanders {
    heading = if question.starts_with("==") { "" } else { "== Setup ==\n" }
    prompts.push(heading + question + endings[rng.below(endings.size)])
  }

  rng.shuffle(edit prompts)
  prompts
}

// Each recorded answer is a different number. Returns the recorded prompt whose answer each live
// prompt got, or "" if it got none.
fn sources(recorded: [Text], asked: [Text]) -> List<Text> {
  log = List.filled_by(recorded.size, at => "{recorded[at]}{at + 100}").join("\n")
  outcome = outcome_of("s", log, asked.map(prompt => "{prompt}_").join("\n"))
  outcome.run.ledger.exchanges.map(exchange => {
    if (exchange.typed else "").to_int() is some(n) { copy recorded[n - 100] } else { "" }
  })
}

fn bystander_in(prompt: Str) -> Size? { bystanders.find_where(name => prompt.contains(name)) }

test "a tie gets no answer, on either side and in any order" (old_seed: u64, new_seed: u64) {
  (one, left, right) = each(triangles)
  (recorded, asked) = if each(true, false) {
    (mixed([left, right], old_seed), mixed([one], new_seed))
  } else {
    (mixed([one], old_seed), mixed([left, right], new_seed))
  }

  found = sources(recorded, asked)
  expect found.size == asked.size
  for at, prompt in asked {
    expect (prompt, bystander_in(found[at])) == (prompt, bystander_in(prompt))
    expect (found[at] == "") == (bystander_in(prompt) is none)
  }
}

test "an unchanged question gets its own answer, however close the others are" (
  old_seed: u64,
  new_seed: u64,
) {
  (one, left, right) = each(triangles)
  asked = mixed([one, left, right], new_seed)
  found = sources(mixed([one, left, right], old_seed), asked)
  expect found.map(prompt => without_ending(prompt)) == asked.map(prompt => without_ending(prompt))
}

fn without_ending(prompt: Str) -> Text {
  prompt.trim_suffix(endings.first_where(ending => prompt.ends_with(ending)) else "")
}

test "an answer isn't typed under a heading with a colon whose units changed" {
  lines = "Geometry (m):\nHub height [90]: _\nGain = 1"
  log = lines.replace("_", "120")
  expect outcome_of("s", log, lines.replace("(m)", "(ft)")).run.ledger.exchanges[0].typed == ""
  expect outcome_of("s", log, lines).verdict() == :same
}

test "an answer isn't typed where its unit has been multiplied" {
  expect not is_typed("Rotor blade mass (kg)", "Rotor blade mass (kg x 1000)")
}

// The ways to write a heading, whose title replaces the #.
const headings = ["== # ==", "## #", "[#]", "#:", "#\n-----", "Step 2: #", "2. #:"]

test "every kind of heading gives its units to the questions under it" {
  title = each("Geometry (@)", "Geometry [@]", "Geometry in @", "Geometry, @")
  heading = each(headings).replace("## ", "~").replace("#", title).replace("~", "## ")
  lines = "{heading}\nHub height [90]: _\nGain = 1"
  log = lines.replace("_", "120").replace("@", "cm")
  expect (log, outcome_of("s", log, lines.replace("@", "centimetres")).verdict()) == (log, :same)
  expect (log, outcome_of("s", log, lines.replace("@", "ft")).run.ledger.exchanges[0].typed)
    == (log, "")
}

test "a unit that's scaled is another unit, on whichever side the scale is" {
  scale =
    each("x", "x ", "×", "× ", "*", "* ", "/", "/ ") + each("1000", "10^3", "10³", "1e3", "0.001")
  name = each(names.first_items(3))
  (plain, scaled) =
    (name.replace("@", "kg"), name.replace("@", each("kg #", "kg#", "# kg").replace("#", scale)))
  expect (scaled, is_typed(plain, scaled), is_typed(scaled, plain)) == (scaled, false, false)
  expect (scaled, holds(plain, scaled), is_typed(scaled, scaled)) == (scaled, false, true)
}

test "an answer doesn't go to the opposite section, or to a peak in place of an rms" {
  expect not is_typed("== Fore-aft mode ==\nFrequency (Hz)", "== Side-side mode ==\nFrequency (Hz)")
  expect not is_typed("Grid line voltage limit (V rms)", "Grid line voltage limit (V peak)")
}

test "a sentence doesn't hold against its opposite" {
  lines = "Go? _\n== Results ==\nThe closed loop is stable with a gain margin of 6 dB"
  outcome = outcome_of("s", lines.replace("_", "y"), lines.replace("stable", "unstable"))
  expect outcome.verdict() == :different
}

const opposites = [
  ("fore-aft", "side-side"),
  ("below rated", "above rated"),
  ("cut-in", "cut-out"),
  ("minimum", "maximum"),
  ("lower", "upper"),
  ("onshore", "offshore"),
  ("flapwise", "edgewise"),
  ("low-pass", "high-pass"),
  ("pitch", "torque"),
  ("open loop", "closed loop"),
  ("stable", "unstable"),
  ("passed", "failed"),
  ("pass", "fail"),
  ("rms", "peak"),
]

// The word replaces the @.
const word_places = [
  "== Setup ==\nLevel before the brake engages, @",
  "== Setup, @ ==\nLevel before the brake engages",
  "== Setup, @ ==\n-- Brake --\nLevel before the brake engages",
]

test "opposites never match, whether they're in the name or in a heading above it" {
  (one, other) = each(opposites)
  (place, new_place) = (each(word_places), each(word_places))
  for (before, after) in [(one, other), (other, one)] {
    (recorded, now) = (place.replace("@", before), new_place.replace("@", after))
    expect (recorded, now, is_typed(recorded, now), holds(recorded, now))
      == (recorded, now, false, false)
    expect is_typed(recorded, recorded.replace("Level", "The level"))
  }
}

// Each entry has the spellings of one unit. The program knows only the last four.
const unusual = [
  "kWe", "MWe", "mWe", "kW_e", "kW_th", "usec", "samples|Samples", "cycles", "samples/s",
  "cycles/s", "counts/tick", "counts/frame", "kW|kilowatts", "s|sec", "ms|msec", "kNm|kN-m",
]

// The ways to end a name with "in" and a unit, which replaces the @.
const closings = [
  "Peak level before the brake engages in @",
  "Peak level before the brake engages, in @ (optional)",
  "Peak level before the brake engages (in @)",
  "Peak level of the rpm sensor before the brake engages in @ (see page 3)",
  "-- Brake (s) --\nPeak level before the brake engages in @",
]

fn unusual_spellings() -> List<(Text, Text)> {
  unusual.flat_map(entry => entry.split('|').map(spelling => (copy spelling, copy entry)))
}

test "the word after a closing \"in\" is a unit, whether or not it's known" {
  (name, (before, unit)) = (each(closings), each(unusual_spellings()))
  for (after, other_unit) in unusual_spellings() {
    (recorded, now) = (name.replace("@", before), name.replace("@", after))
    expect (recorded, now, is_typed(recorded, now)) == (recorded, now, unit == other_unit)
    expect (recorded, now, holds(recorded, now)) == (recorded, now, unit == other_unit)
  }
}

test "that word counts in a table, in a figure that's repeated and in a menu's title" {
  layout = each(
    "== Results ==\nCase | @\n1 | 7",
    "== Results ==\nName | Mean\n@ | 7",
    "== Results ==\n@ | Mean\n1 | 7",
    "== Results ==\n@ ...... 7",
    "@ = 7\n@ = 8",
    "@:\n1) 3\n2) 5\nChoice [1]: _\nKp = 1",
  )

  lines = "Go? _\n{layout.replace("@", "Peak level before the brake engages in samples")}"
  log = lines.replace("_", "2")
  expect outcome_of("s", log, lines).verdict() == :same
  expect outcome_of("s", log, lines.replace("samples", "cycles")).verdict() == :different
}

test "a rewording still gets its answer unless both names close with \"in\" and a word" {
  (recorded, now) = each(
    ("Peak tower load in operation", "Peak tower operation load"),
    ("Peak tower load in operation (kN)", "Peak tower load in service (kN)"),
    ("Peak tower load (kN) in operation", "Peak tower load in operation in kN"),
    ("Cut in speed", "Cut in velocity"),
  )

  expect is_typed(recorded, now) and is_typed(now, recorded) and holds(recorded, now)
}

const parts = ["Rotor", "Generator", "Blades", "Wind", "Tower", "Hub", "Nacelle", "Gearbox"]

// The ways to name a part above a question. The part replaces the @.
const part_headings = [
  "== @ ==",
  "@ data:",
  "== @ ==\n-- Limits --",
  "*** Wind turbine tuner ***\n== @ ==",
  "== Nacelle ==\n-- @ --",
]

test "a name with no part of its own matches exactly if its headings name the same part" {
  (heading, new_heading, before) = (each(part_headings), each(part_headings), each(parts))
  for after in parts {
    recorded = "{heading.replace("@", before)}\nRated power"
    now = "{new_heading.replace("@", after)}\nRated power"
    expect (recorded, now, is_typed(recorded, now)) == (recorded, now, before == after)
    if before != after {
      expect (recorded, now, holds(recorded, now)) == (recorded, now, false)
    }
  }
}

test "a question may move if it names its part, or if a heading names none" {
  (recorded, now) = each(
    ("== Rotor ==\nRotor inertia", "== Generator ==\nRotor inertia"),
    ("== Rotor ==\nGenerator rated power", "== Generator ==\nRated power"),
    ("== Rotor ==\nInertia", "== Setup ==\nInertia"),
    ("== Rotor ==\nInertia", "== Wind turbine ==\nInertia"),
  )

  expect is_typed(recorded, now) and is_typed(now, recorded)
}
