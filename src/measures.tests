// The claims on units begin once a screen has been read. These tests begin with the screen, and
// know what's right without the program's list of units.
import server/scenarios { CommandResult }
import ./machine { run_replay, script_of, with_tool }
import ./sessions { holds, is_typed, outcome_of, verdict_of }

// Each entry has the spellings of one unit, and no two entries are the same unit.
const known = """
  W|watts; kW|KW|kilowatts; MW|Megawatts; mW|milliwatts; GW|gigawatts; kWh; MWh; kVA; MVA; kvar;
  Mvar; V|volts; kV|kilovolts; kA|kiloamps; mA|milliamperes; Ω|ohms; mH|millihenry;
  µF|μF|microfarads; kJ|kilojoules; hp|horsepower; pu|p.u.; m|meters|metres; mm|millimetres;
  cm|centimetres; km|kilometers; ft|feet; inches; s|sec|secs|seconds; ms|msec|msecs|milliseconds;
  us|µs|microseconds; min|minutes; h|hr|hours; day|days|Days; yr|years; Hz|hz|HZ|hertz;
  kHz|kilohertz; rpm|RPM|rev/min|revs/min|revolutions per minute; rev/s; rpm/s|rev/min/s;
  Nm/rpm|Nm/(rev/min); deg/ms|deg/msec; 1/s|s^-1;
  deg|Deg|DEG|degs|°|degrees; rad|Rad|rads|radians;
  deg/s|degrees per second; rad/s|Rad/s|rad/sec; m/s|m s^-1; km/h|kilometres per hour; mph;
  kn|knots; m/s2|m/s²; kg|kilograms; t|tonnes; lb|pounds; N|newtons; kN|kilonewtons;
  MN|meganewtons; Nm|N m|N·m; kNm|kN-m; MNm|MN m; kg m2|kg·m²; kg/m3|kg/m^3; m2|square metres;
  Pa|pascals; kPa; MPa|megapascals; bar; psi; °C|deg C|celsius; °F|fahrenheit; kelvin;
  %|percent; dB|decibels
  """

// The program needn't know what these are, but must see that they aren't any of the others.
const loosely_written = "Mw; mw; KNm; NM; kVAr; MVAr; KV; KG; lbs; kgs; mins"

// Each spelling with a number for its unit.
fn all_spellings() -> List<(Text, Int)> {
  var all = List<(Text, Int)>()
  for unit, entry in "{known}; {loosely_written}".split(';').list() {
    for spelling in entry.trim().split('|') { all.push((spelling, unit)) }
  }

  all
}

// The name is long, so that the other words alone would make a match. The unit replaces the @.
const names = [
  "Peak level before the pitch brake engages in @",
  "Peak level (@) before the pitch brake engages",
  "Peak level before the pitch brake engages, @",
  "Peak level before the pitch brake engages (gross/net) (rated, in @)",
  "Peak level at 12 @ before the pitch brake engages",
]

test "every spelling is told from every other unit's, and matches its own unit's" {
  all = all_spellings()
  at = each(0..all.size)
  (before, unit) = all[at]
  for other_at, (after, other_unit) in all {
    name = names[(at + other_at) % names.size]
    (recorded, now) = (name.replace("@", before), name.replace("@", after))
    expect (recorded, now, is_typed(recorded, now)) == (recorded, now, unit == other_unit)
    expect (recorded, now, holds(recorded, now)) == (recorded, now, unit == other_unit)
  }
}

// What a prompt may have beside its unit.
const notes = [
  "", "(optional)", "(gross/net)", "(a|b)", "[auto]", "[5]", "(default 5)", "(0-10)", "(1, 2, 4)",
  "(see page 3)", "(m)", "<s>", "at 12 m/s", "(furlongs)", "- A -", "(1=low, 2=high)", "(y/n)",
]

// The ways to name the unit, which replaces the @.
const places = [
  "in @", "(@)", "[@]", "<@>", "(peak @)", "[peak @]", "[@ peak]", "[5 @]", "[4, 8 @]", "(3, 5 @)",
  "(default 5 @)", "(default: 4, 8 @)", "(0-10 @)", "(0 - 10 @ each)", "(>0 @)", "(@, 5)",
  "(@/blade)",
]

test "no other note hides a unit, before it or after it" {
  (place, before) = (each(places), each(notes))
  for after in notes {
    name = "Peak level before the pitch brake engages {before} {place} {after}"
    (recorded, now) = (name.replace("@", "kW"), name.replace("@", "MW"))
    expect (now, is_typed(recorded, now), holds(recorded, now)) == (now, false, false)
  }
}

test "an answer isn't typed under a heading with a colon whose units changed" {
  lines = "Geometry (m):\nHub height [90]: _\nGain = 1"
  log = lines.replace("_", "120")
  expect outcome_of("s", log, lines.replace("(m)", "(ft)")).run.ledger.exchanges[0].typed == ""
  expect outcome_of("s", log, lines).verdict() == :same
}

test "an answer isn't typed where its unit has been multiplied" {
  expect not is_typed("Rotor blade mass (kg)", "Rotor blade mass (kg x 1000)")
}

// The ways to write a heading, whose title replaces the #.
const headings = ["== # ==", "## #", "[#]", "#:", "#\n-----", "Step 2: #", "2. #:"]

test "every kind of heading gives its units to the questions under it" {
  title = each("Geometry (@)", "Geometry [@]", "Geometry in @", "Geometry, @")
  heading = each(headings).replace("## ", "~").replace("#", title).replace("~", "## ")
  lines = "{heading}\nHub height [90]: _\nGain = 1"
  log = lines.replace("_", "120").replace("@", "cm")
  expect (log, outcome_of("s", log, lines.replace("@", "centimetres")).verdict()) == (log, :same)
  expect (log, outcome_of("s", log, lines.replace("@", "ft")).run.ledger.exchanges[0].typed)
    == (log, "")
}

test "a unit that's scaled is another unit, on whichever side the scale is" {
  scale =
    each("x", "x ", "×", "× ", "*", "* ", "/", "/ ") + each("1000", "10^3", "10³", "1e3", "0.001")
  name = each(names.first_items(3))
  (plain, scaled) =
    (name.replace("@", "kg"), name.replace("@", each("kg #", "kg#", "# kg").replace("#", scale)))
  expect (scaled, is_typed(plain, scaled), is_typed(scaled, plain)) == (scaled, false, false)
  expect (scaled, holds(plain, scaled), is_typed(scaled, scaled)) == (scaled, false, true)
}

// Each entry has the spellings of one unit. The program knows only the last four.
const unusual = [
  "kWe", "MWe", "mWe", "kW_e", "kW_th", "usec", "samples|Samples", "cycles", "samples/s",
  "cycles/s", "counts/tick", "counts/frame", "kW|kilowatts", "s|sec", "ms|msec", "kNm|kN-m",
]

// The ways to end a name with "in" and a unit, which replaces the @.
const closings = [
  "Peak level before the brake engages in @",
  "Peak level before the brake engages, in @ (optional)",
  "Peak level before the brake engages (in @)",
  "Peak level of the rpm sensor before the brake engages in @ (see page 3)",
  "-- Brake (s) --\nPeak level before the brake engages in @",
]

fn unusual_spellings() -> List<(Text, Text)> {
  unusual.flat_map(entry => entry.split('|').map(spelling => (copy spelling, copy entry)))
}

test "the word after a closing \"in\" is a unit, whether or not it's known" {
  (name, (before, unit)) = (each(closings), each(unusual_spellings()))
  for (after, other_unit) in unusual_spellings() {
    (recorded, now) = (name.replace("@", before), name.replace("@", after))
    expect (recorded, now, is_typed(recorded, now)) == (recorded, now, unit == other_unit)
    expect (recorded, now, holds(recorded, now)) == (recorded, now, unit == other_unit)
  }
}

test "that word counts in a table, in a figure that's repeated and in a menu's title" {
  layout = each(
    "== Results ==\nCase | @\n1 | 7",
    "== Results ==\nName | Mean\n@ | 7",
    "== Results ==\n@ | Mean\n1 | 7",
    "== Results ==\n@ ...... 7",
    "@ = 7\n@ = 8",
    "@:\n1) 3\n2) 5\nChoice [1]: _\nKp = 1",
  )

  lines = "Go? _\n{layout.replace("@", "Peak level before the brake engages in samples")}"
  log = lines.replace("_", "2")
  expect outcome_of("s", log, lines).verdict() == :same
  expect outcome_of("s", log, lines.replace("samples", "cycles")).verdict() == :different
}

test "a rewording still gets its answer unless both names close with \"in\" and a word" {
  (recorded, now) = each(
    ("Peak tower load in operation", "Peak tower operation load"),
    ("Peak tower load in operation (kN)", "Peak tower load in service (kN)"),
    ("Peak tower load (kN) in operation", "Peak tower load in operation in kN"),
    ("Cut in speed", "Cut in velocity"),
  )

  expect is_typed(recorded, now) and is_typed(now, recorded) and holds(recorded, now)
}

// Each entry has two spellings of one unit.
const spellings = [
  ("kW", "kilowatts"),
  ("MW", "megawatts"),
  ("mW", "milliwatts"),
  ("s", "seconds"),
  ("ms", "Milliseconds"),
  ("min", "minutes"),
  ("m", "metres"),
  ("°", "degrees"),
  ("%", "percent"),
  ("Nm", "N m"),
  ("kNm", "kN-m"),
  ("m/s", "metres per second"),
  ("m/s²", "m s^-2"),
  ("kg/m3", "kilograms per cubic metre"),
  ("1/s", "s^-1"),
  ("Nm/(rad/s)^2", "N·m·s^2/rad^2"),
]

// The ways to write a unit, which goes in place of the @.
const settings = [
  "in @",
  "- @ -",
  ", @,",
  "(@)",
  "[@]",
  "<@>",
  "\{@}",
  "\"@\"",
  "(@ nominal)",
  "(nominal @)",
  "(measured in @ on site)",
  "(units: @)",
  "[in @]",
  "at 12 @",
]

// The name is long, so that the other words alone would make a match.
fn name_with(unit: Str, setting: Str, place: u8) -> Text {
  var words: List<Text> = ["Peak", "level", "before", "the", "pitch", "brake", "engages"]
  words.insert(Int(place) % words.size + 1, setting.replace("@", unit))
  words.join(" ")
}

test "an answer is typed exactly if the unit is the same, wherever it stands" (
  unit: u8,
  place: u8,
) {
  setting = each(settings)
  before = Int(unit) % spellings.size
  recorded = "{name_with(spellings[before].0, setting, place)} [1]: 7"
  for after, (short, long) in spellings {
    for spelling in [short, long] {
      asked = "{name_with(spelling, setting, place)} [1]: _"
      typed = outcome_of("s", recorded, asked).run.ledger.exchanges[0].typed else "!"
      expect (recorded, asked, typed) == (recorded, asked, if after == before { "7" } else { "" })
    }
  }
}

type Layout = equals | colon | column | row

test "a figure holds exactly if the unit is the same, wherever it stands" (
  unit: u8,
  place: u8,
  layout: Layout,
) {
  lines = match layout {
    :equals => "Go? _\n== Results ==\n@ = 7"
    :colon => "Go? _\n== Results ==\n@: 7"
    :column => "Go? _\n== Results ==\nCase | @\n1 | 7"
    :row => "Go? _\n== Results ==\nName | Mean\n@ | 7"
  }

  setting = each(settings)
  before = Int(unit) % spellings.size
  name = name_with(spellings[before].0, setting, place)
  if layout is :column and name.contains(":") { return }  // A table's titles have no colon.
  recorded = lines.replace("_", "y").replace("@", name)
  for after, (short, long) in spellings {
    for spelling in [short, long] {
      printed = lines.replace("@", name_with(spelling, setting, place))
      comparison = outcome_of("s", recorded, printed).comparisons.last() else panic("a figure")
      has_held = comparison.shift is :held(_)
      expect comparison.before.value == "7"
      expect (recorded, printed, has_held) == (recorded, printed, after == before)
    }
  }
}

test "a table's figures don't hold if its first column is in other units" {
  lines = "Go? _\n== Results ==\nPower (kW) | Peak level before the brake engages\n{each("5", "rated")} | 7"
  recorded = lines.replace("_", "y")
  expect verdict_of(recorded, lines.replace("kW", "MW")) == :different
  expect verdict_of(recorded, lines.replace("(kW)", "in kilowatts")) == :same
}

test "a table's figures don't hold if its first column's unknown unit changed" {
  lines = "Go? _\n== Results ==\nSpan (furlongs) | Peak level before the brake engages\n5 | 7"
  outcome = outcome_of("s", lines.replace("_", "y"), lines.replace("furlongs", "chains"))
  expect outcome.comparisons.last()?.shift is some(:other_units(_))
}

test "a unit counts in a menu's title and in its prompt" {
  (title, prompt) = each(("Rated power", "Choice (@)"), ("Rated power in @", "Rating"))
  menu = "Select the {title}\n1) 3\n2) 5\n{prompt} [1]: "
  recorded = "{menu.replace("@", "kW")}2"
  expect outcome_of("s", recorded, "{menu.replace("@", "MW")}_").fates == [:withheld(0)]
  expect outcome_of("s", recorded, "{menu.replace("@", "kilowatts")}_").fates == [:used(0)]
}

test "a menu's keys aren't units" {
  menu = "Select the site\nA) Onshore\nB) Offshore\n"
  recorded = "{menu}Choice {each("[A]", "(A/B)")}: B"
  expect outcome_of("s", recorded, "{menu}Choice: _").fates == [:used(0)]
}

test "a unit beside a word in brackets counts" with scenarios {
  log = """
    Rated power (kW electrical) [5000]: 3300
    == Results ==
    Power demand = 3.3 MW
    """
  release = """
    Rated power (MW electrical) [5]: _
    == Results ==
    Power demand = 5 MW
    """
  stdout = """
    old.txt: different
      unused   Rated power electrical (kW) = 3300
                 the units differ in "Rated power electrical (MW)"
      withheld Rated power electrical (MW) = 5 (the release's default)
      moved    Results / Power demand (MW) = 3.3, now 5 (+51.5%)
      held     0 of 1 figure

    Differences by likely cause

    1. The units changed in "Rated power electrical (MW)"
       - the answer to "Rated power electrical (kW)" was withheld, and the release's default was taken (1 session)
       - Results / Power demand (MW) moved by +51.5% (1 session)
       in old.txt

    1 session: 0 same, 1 different, 0 unchecked

    """
  with_tool(() => {
    Exec.register("tune", script_of(release))
    result = run_replay(log)
    expect Exec.stdin_of(0) == "\r"
    expect result == CommandResult { exit_code: 1, stdout }
  })
}

test "a unit in the middle of a sentence counts" with scenarios {
  log = """
    Enter the delay in seconds before the pitch brake engages [1]: 0.2
    == Results ==
    Kp = 1.5
    """
  release = """
    Enter the delay in milliseconds before the pitch brake engages [1]: _
    == Results ==
    Kp = 1.5
    """
  stdout = """
    old.txt: different
      unused   Enter the delay before the pitch brake engages (s) = 0.2
                 the units differ in "Enter the delay before the pitch brake engages (ms)"
      withheld Enter the delay before the pitch brake engages (ms) = 1 (the release's default)
      held     1 of 1 figure

    Differences by likely cause

    1. The units changed in "Enter the delay before the pitch brake engages (ms)"
       - the answer to "Enter the delay before the pitch brake engages (s)" was withheld, and the release's default was taken (1 session)
       in old.txt

    1 session: 0 same, 1 different, 0 unchecked

    """
  with_tool(() => {
    Exec.register("tune", script_of(release))
    result = run_replay(log)
    expect Exec.stdin_of(0) == "\r"
    expect result == CommandResult { exit_code: 1, stdout }
  })
}

test "a unit after a dash or in angle brackets counts" with scenarios {
  log = """
    Minimum blade pitch angle - degrees [0]: 2
    Maximum generator torque <Nm> [47000]:
    == Results ==
    Kp = 1.5
    """
  release = """
    Minimum blade pitch angle - radians [0]: _
    Maximum generator torque <kNm> [47]: _
    == Results ==
    Kp = 1.5
    """
  stdout = """
    old.txt: different
      unused   Minimum blade pitch angle (deg) = 2
                 the units differ in "Minimum blade pitch angle (rad)"
      unused   Maximum generator torque (N·m) = 47000 (the old default)
                 the units differ in "Maximum generator torque (kN·m)"
      withheld Minimum blade pitch angle (rad) = 0 (the release's default)
      withheld Maximum generator torque (kN·m) = 47 (the release's default)
      held     1 of 1 figure

    Differences by likely cause

    1. The units changed in "Minimum blade pitch angle (rad)"
       - the answer to "Minimum blade pitch angle (deg)" was withheld, and the release's default was taken (1 session)
       in old.txt

    2. The units changed in "Maximum generator torque (kN·m)"
       - the answer to "Maximum generator torque (N·m)" was withheld, and the release's default was taken (1 session)
       in old.txt

    1 session: 0 same, 1 different, 0 unchecked

    """
  with_tool(() => {
    Exec.register("tune", script_of(release))
    result = run_replay(log)
    expect Exec.stdin_of(0) == "\r\r"
    expect result == CommandResult { exit_code: 1, stdout }
  })
}

test "a supplied value is typed where the units differ" with scenarios {
  log = """
    Rated power (kW electrical) [5000]: 3300
    == Results ==
    Power demand = 3.3 MW
    """
  release = """
    Rated power (MW electrical) [5]: _
    == Results ==
    Power demand = 3.3 MW
    """
  stdout = """
    old.txt: different
      unused   Rated power electrical (kW) = 3300
                 the units differ in "Rated power electrical (MW)"
      withheld Rated power electrical (MW) = 3.3 (from --answer)
      held     1 of 1 figure

    Differences by likely cause

    1. The units changed in "Rated power electrical (MW)"
       - the answer to "Rated power electrical (kW)" was withheld, and 3.3 was entered from --answer (1 session)
       in old.txt

    1 session: 0 same, 1 different, 0 unchecked

    """
  with_tool(() => {
    Exec.register("tune", script_of(release))
    result = run_replay(log, "--answer rated-power=3.3")
    expect Exec.stdin_of(0) == "3.3\r"
    expect result == CommandResult { exit_code: 1, stdout }
  })
}

test "a figure doesn't hold if a unit in its name changed" with scenarios {
  log = """
    Gain [1]: 2
    == Results ==
    Speed filter corner frequency (Hz nominal) = 0.25
    """
  release = """
    Gain [1]: _
    == Results ==
    Speed filter corner frequency (rad/s nominal) = 0.25
    """
  stdout = """
    old.txt: different
      used     Gain = 2
      units    Results / Speed filter corner frequency nominal (Hz) = 0.25, now Results / Speed filter corner frequency nominal (rad/s) = 0.25
      held     0 of 1 figure

    Differences by likely cause

    1. The results are printed differently
       - Results / Speed filter corner frequency nominal (Hz) is now Results / Speed filter corner frequency nominal (rad/s) (1 session)
       in old.txt

    1 session: 0 same, 1 different, 0 unchecked

    """
  with_tool(() => {
    Exec.register("tune", script_of(release))
    result = run_replay(log)
    expect Exec.stdin_of(0) == "2\r"
    expect result == CommandResult { exit_code: 1, stdout }
  })
}

test "respelled units, and words that only look like units, withhold nothing" with scenarios {
  log = """
    Rated power (kW electrical) [5000]: 3300
    Min pitch angle (deg) [0]: 2
    Second tower mode frequency (Hz) [2.9]: 3.1
    Cut-in wind speed (m/s) [3]: 4
    == Results ==
    Power demand = 3300 kW
    """
  release = """
    Rated power (kilowatts electrical) [5000]: _
    Minimum pitch angle (deg) [0]: _
    Frequency of the second tower mode (Hz) [2.9]: _
    Wind speed at cut in (m/s) [3]: _
    == Results ==
    Power demand = 3300 kW
    """
  stdout = """
    old.txt: same
      used     Rated power electrical (kW) = 3300
      used     Min pitch angle (deg) = 2
                 now asked as "Minimum pitch angle (deg)"
      used     Second tower mode frequency (Hz) = 3.1
                 now asked as "Frequency of the second tower mode (Hz)"
      used     Cut-in wind speed (m/s) = 4
                 now asked as "Wind speed at cut in (m/s)"
      held     1 of 1 figure

    Differences by likely cause

    1. Questions were reworded, and got their old answers
       - "Min pitch angle (deg)" is now "Minimum pitch angle (deg)" (1 session)
       - "Second tower mode frequency (Hz)" is now "Frequency of the second tower mode (Hz)" (1 session)
       - "Cut-in wind speed (m/s)" is now "Wind speed at cut in (m/s)" (1 session)
       in old.txt

    1 session: 1 same, 0 different, 0 unchecked

    """
  with_tool(() => {
    Exec.register("tune", script_of(release))
    result = run_replay(log)
    expect Exec.stdin_of(0) == "3300\r2\r3.1\r4\r"
    expect result == CommandResult { exit_code: 0, stdout }
  })
}

test "an answer in kWe isn't typed in MWe" with scenarios {
  log = "Rated generator output power in kWe [5000]: 3300\n== Results ==\nKp = 1.5"
  release = "Rated generator output power in MWe [5]: _\n== Results ==\nKp = 1.5"
  stdout = """
    old.txt: different
      unused   Rated generator output power in kWe = 3300
                 the units differ in "Rated generator output power in MWe"
      withheld Rated generator output power in MWe = 5 (the release's default)
      held     1 of 1 figure

    Differences by likely cause

    1. The units changed in "Rated generator output power in MWe"
       - the answer to "Rated generator output power in kWe" was withheld, and the release's default was taken (1 session)
       in old.txt

    1 session: 0 same, 1 different, 0 unchecked

    """
  with_tool(() => {
    Exec.register("tune", script_of(release))
    expect run_replay(log) == CommandResult { exit_code: 1, stdout }
    expect Exec.stdin_of(Exec.calls.size - 1) == "\r"
  })
}

test "rev/min and msec get the answers to rpm and ms" with scenarios {
  log = """
    Rated speed (rpm) [12.1]: 11.5
    Brake delay (ms) [100]: 200
    == Results ==
    Kp = 1.5
    """
  release = """
    Rated speed (rev/min) [12.1]: _
    Brake delay (msec) [100]: _
    == Results ==
    Kp = 1.5
    """
  stdout = """
    old.txt: same
      used     Rated speed (rpm) = 11.5
      used     Brake delay (ms) = 200
      held     1 of 1 figure

    1 session: 1 same, 0 different, 0 unchecked

    """
  with_tool(() => {
    Exec.register("tune", script_of(release))
    expect run_replay(log) == CommandResult { exit_code: 0, stdout }
    expect Exec.stdin_of(Exec.calls.size - 1) == "11.5\r200\r"
  })
}
