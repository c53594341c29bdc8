// These tests begin with the text of two sessions, and of the lines that convert between them.
import ./blame { Blame }
import ./causes
import ./outcome { Outcome }
import ./report
import ./sessions { outcome_of, typed_in }

fn line_for(from: Str, to: Str, factor: Str = "0.001") -> Text {
  "convert \"{from}\" to \"{to}\" by {factor}\n"
}

const to_megawatts: Text = line_for("kW", "MW")

fn with_figures(before: Str, after: Str, decided: Str) -> Outcome {
  outcome_of(
    "s",
    "Go? y\n== Results ==\n{before}",
    "Go? _\n== Results ==\n{after}",
    decided: decided,
  )
}

fn with_questions(log: Str, release: Str, decided: Str = to_megawatts) -> Outcome {
  outcome_of(
    "s",
    "{log}\n== Results ==\nKp = 1",
    "{release}\n== Results ==\nKp = 1",
    decided: decided,
  )
}

// Expects 3300 under the first name to become 3.3 under the second, or else to be left alone. It's
// tried as a figure and as an answer.
fn check(before: Str, after: Str, decided: Str, converts: Bool) {
  figures = with_figures("{before} = 3300", "{after} = 3.3", decided)
  expect (before, after, figures.verdict())
    == (before, after, if converts { :accepted } else { :different })
  answers = with_questions("{before} [5000]: 3300", "{after} [5]: _", decided)
  expect (before, after, typed_in(answers)[0]) == (before, after, if converts { "3.3" } else { "" })
  expect answers.verdict() == figures.verdict()
}

// It's long, so that the other words alone would make a match.
const name = "Peak level before the pitch brake engages"

// Each entry has the spellings of one unit.
const spellings = ["W|watts", "kW|kilowatts", "MW|megawatts", "mW|milliwatts", "kNm|kN-m"]

test "a value is converted exactly if the line has its two units, in any spelling" (seed: u8) {
  (before, after, from, to) = (each(0..5), each(0..5), each(0..5), each(0..5))
  if before == after { return }
  spelled = List.filled_by(4, at => {
    spellings[[before, after, from, to][at]].split('|').list()[(seed >> at) & 1]
  })

  setting = ["(@)", "in @", "[@]", "<@>"][seed >> 6]
  check(
    "{name} {setting.replace("@", spelled[0])}",
    "{name} {setting.replace("@", spelled[1])}",
    line_for(spelled[2], spelled[3]),
    converts: (from, to) == (before, after),
  )
}

test "lines aren't chained" {
  check(
    "{name} (W)",
    "{name} (MW)",
    line_for("W", "kW", "0.1") + line_for("kW", "MW", "0.01"),
    false,
  )
}

test "nothing is converted beside another unit or a scale, on either side" {
  setting = each(
    "at 12 m/s (@)",
    "(@, s)",
    "(@) (furlongs)",
    "(@/s)",
    "per year (@)",
    "(thousands of @)",
    "(@ x 1000)",
    "(@, x 1000)",
    "(@) x 1000",
    "above 5 @",
  )

  (before, after) = each((setting, setting), (setting, "(@)"), ("(@)", setting))
  decided = to_megawatts + line_for("kW, s", "MW, s")
  check("{name} {before.replace("@", "kW")}", "{name} {after.replace("@", "MW")}", decided, false)
}

test "a unit may be unknown, none at all, or a heading's" {
  (before, after, from, to) = each(
    ("@ (furlongs)", "@ (leagues)", "furlongs", "leagues"),
    ("@ in kWe", "@ in MWe", "kWe", "MWe"),
    ("@ in kVAr", "@ in MVAr", "kVAr", "MVAr"),
    ("@ (%)", "@ (-)", "percent", "-"),
    ("-- Loads (kN) --\n@", "-- Loads (MN) --\n@", "kN", "MN"),
  )

  (line, converts) = each((line_for(from, to), true), (line_for(to, from) + to_megawatts, false))
  check(before.replace("@", name), after.replace("@", name), line, converts)
}

test "a closing word stops a conversion if it may be the value's unit" {
  (before, after, converts) = each(
    ("@ (kW) in operation", "@ (MW) in operation", true),
    ("@ (kW) in samples", "@ (MW) in cycles", false),
    ("-- Loads (kW) --\n@ in samples", "-- Loads (MW) --\n@ in samples", false),
    ("@ (kW)", "@ in samples", false),
  )

  check(
    before.replace("@", name),
    after.replace("@", name),
    to_megawatts + line_for("kW", "-"),
    converts,
  )
}

test "a figure is only converted if it's one plain number" {
  outcome = with_figures(
    "Power (kW) = {each("3,300", "3300 4400", "~3300", "high")}",
    "Power (MW) = 3.3",
    to_megawatts,
  )
  expect outcome.comparisons[0].shift is :other_units(_) and outcome.covering_lines().is_empty()
}

test "a converted figure is listed under its new name, and its move is accepted by either" {
  accepted =
    "accept move \"Results / {each("Rated power (kW)", "Nominal power (MW)")}\" from 10% to 10%"
  outcome =
    with_figures("Rated power = 3.30e3 kW", "Nominal power = 3.63 MW", to_megawatts + accepted)
  expect report.session_lines(outcome).map(line => line.trim()) == [
    "s: accepted",
    "used     Go = y",
    "moved    Results / Nominal power (MW) = 3.3, now 3.63 (+10.0%)",
    "accepted by line 2",
    "held     0 of 1 figure",
  ]
}

test "a table's cells aren't converted for the units of its first column" {
  (from, to) = each(("kW", "MW"), ("kWe", "MWe"), ("kVAr", "MVAr"))
  lines = "Power {each("in @", "(@)")} | {name}\n5 | #"
  (before, after) =
    (lines.replace("@", from).replace("#", "3300"), lines.replace("@", to).replace("#", "3.3"))
  expect with_figures(before, after, line_for(from, to)).verdict() == :different
}

test "a result that was read as an answer is converted too" {
  outcome = outcome_of("s", "Go? y\nPower: 3300 kW", "Go? _\nPower: 3.3 MW", decided: to_megawatts)
  expect outcome.fates == [:used(0), :printed] and outcome.verdict() == :accepted
}

test "a unit that hasn't changed is never converted" {
  decided = to_megawatts + line_for("kW", "kilowatts")
  outcome =
    with_questions("Power (kW): 3300\nLoss = 5 kW", "Power in kilowatts: _\nLoss = 5 kW", decided)
  expect typed_in(outcome) == ["3300"] and outcome.verdict() == :same
}

test "a menu's key is neither converted nor typed as a product" {
  (log, release, typed) = each(
    ("Power (kW) (1=low, 2=high): 2", "Power (MW): _", "!"),
    ("Power (kW):\n1) 3300\n2) 5000\nChoice: 2", "Power (MW): _", "!"),
    ("Power (kW): 2000", "Power (MW):\n1) 3.3\n2) 5\nChoice: _", "!"),
    ("Power (kW): 3300", "Power (MW):\n1) 3.3\n2) 5\nChoice: _", "!"),
    ("Power (kW) (0=auto, 1=full): 1000", "Power (MW) (0=auto, 1=full): _", "!"),
    ("Power (kW) (0=auto, 1=full): 3300", "Power (MW) (0=auto, 1=full): _", "3.3"),
  )

  expect typed_in(with_questions(log, release)) == [typed]
}

test "a unit counts against a conversion even where it could be a default" {
  (before, after) = each(("[4, 8 m/s]", "[5]"), ("[5]", "[peak hp]"), ("[furlongs]", "[chains]"))
  expect typed_in(with_questions("Power (kW) {before}: 3300", "Power (MW) {after}: _")) == [""]
}

test "the old default is converted, and a change is accepted in the new unit" {
  (before, after, change) = each(
    ("[5e3]", "[5.0]", ""),
    ("[auto]", "[auto]", ""),
    ("[5000]", "[5000]", `from "5" to "5000"`),
    ("[5000]", "", `from "5" to "(nothing)"`),
    ("", "[5]", `from "(nothing)" to "5"`),
    ("[5,000]", "[5,000]", `from "5,000" to "5,000"`),
  )

  (log, release) = ("Power (kW) {before}: 3300", "Power (MW) {after}: _")
  outcome = with_questions(log, release)
  expect typed_in(outcome) == ["3.3"]
  expect outcome.verdict() == if change == "" { :accepted } else { :different }
  if change == "" { return }

  decided = "{to_megawatts}accept default \"Power ({each("kW", "MW")})\" {change}"
  expect report.session_lines(with_questions(log, release, decided)).map(line => line.trim()) == [
    "s: accepted",
    "unused   Power (kW) = 3300",
    `the units differ in "Power (MW)"`,
    "the default changed {change.replace("\"", "")}",
    "accepted by line 2",
    "withheld Power (MW) = 3.3 (converted by line 1)",
    "held     1 of 1 figure",
  ]
}

test "an answer is converted once, in its round, and not if it was refused" {
  log = "Power (kW): 33\nInvalid\nPower (kW): 3300\n== Results ==\nAgain? y\nPower (kW): 5000"
  outcome = with_questions(log, "Power (MW): _\n== Results ==\nAgain? _\nPower (MW): _")
  expect typed_in(outcome) == ["3.3", "y", "5"]
  expect outcome.fates == [:rejected, :converted(0), :used(1), :converted(2)]

  repeated = with_questions("Power (kW): 3300", "Power (MW): _\nTilt [5]: _\nPower (MW) [5]: _")
  expect typed_in(repeated) == ["3.3", "", "!"] and repeated.verdict() == :unchecked
}

test "a later question may still tie with a converted one, or take its answer" {
  (second, typed) = each(("Net power (MW)", ""), ("Power (kW)", "3300"))
  outcome = with_questions("Power (kW): 3300", "Gross power (MW) [5]: _\n{second} [5]: _")
  expect typed_in(outcome) == ["", typed] and outcome.covering_lines().is_empty()
}

test "a converted answer isn't blamed, even if just the moved sessions share it" {
  outcomes = [("3300", 2), ("3300", 2), ("5000", 1)].map(((power, gain)) => {
    with_questions("Power (kW): {power}\nKi = 1", "Power (MW): _\nKi = {gain}")
  })

  expect causes.differences(outcomes).map(difference => difference.cause)
    == [:calculation, :accepted, :calculation, :accepted, :accepted]
}

test "a converted figure keeps the precision that it was printed with" {
  (before, factor, after, is_rounding) = each(
    ("5000", "0.001", "5.3", false),
    ("5270", "0.001", "5.3", true),
    ("-5250", "0.001", "-5.3", true),
    ("5249", "0.001", "5.3", false),
    ("5000", "0.001", "5.0005", true),
    ("5000", "0.00100", "5.0005", true),
    ("5000", "1e-3", "5.0006", false),
    ("5000.0", "0.001", "5.0005", false),
    ("0", "0.001", "0.3", false),
    ("5.3", "1000", "5250", true),
    ("5.3", "1000", "5249", false),
    ("5.30", "1000", "5270", false),
    ("5.3e3", "0.001", "5.27", true),
    ("5.300D+03", "0.001", "5.27", false),
    ("53E-1", "1000", "5270", true),
    ("12", "0.3048", "3.81", true),
    ("12", "0.3048", "3.82", false),
  )

  outcome = with_figures("Power = {before} kW", "Power = {after} MW", line_for("kW", "MW", factor))
  comparison = outcome.comparisons[0]
  cause = Blame([outcome]).for_moved(0, comparison, comparison.after() else panic("it's printed"))
  expect cause == if is_rounding { :rounding } else { :calculation }
}

test "a converted figure's precision also decides whether a lost answer is blamed" {
  (before, is_rounding) = each(("4000", false), ("4250", true))
  log = "Tilt [1]: 2\nGo? y\nPower = {before} kW"
  found = causes.differences([with_questions(log, "Go? _\nPower = 4.3 MW")])
  expect found[0].cause is :dropped(_)
  expect found[1].cause == if is_rounding { :rounding } else { found[0].cause }
}
