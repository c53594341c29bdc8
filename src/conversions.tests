// These tests begin with the text of two sessions, and of the lines that convert between them.
import ./outcome { Outcome }
import ./report
import ./sessions { outcome_of }

fn line_for(from: Str, to: Str, factor: Str = "0.001") -> Text {
  "convert \"{from}\" to \"{to}\" by {factor}\n"
}

const to_megawatts: Text = line_for("kW", "MW")

fn with_figures(before: Str, after: Str, decided: Str) -> Outcome {
  outcome_of(
    "s",
    "Go? y\n== Results ==\n{before}",
    "Go? _\n== Results ==\n{after}",
    decided: decided,
  )
}

// Expects 3300 under the first name to become 3.3 under the second, or else to be left alone.
fn check(before: Str, after: Str, decided: Str, converts: Bool) {
  figures = with_figures("{before} = 3300", "{after} = 3.3", decided)
  expect (before, after, figures.verdict())
    == (before, after, if converts { :accepted } else { :different })
}

// It's long, so that the other words alone would make a match.
const name = "Peak level before the pitch brake engages"

// Each entry has the spellings of one unit.
const spellings = ["W|watts", "kW|kilowatts", "MW|megawatts", "mW|milliwatts", "kNm|kN-m"]

test "a value is converted exactly if the line has its two units, in any spelling" (seed: u8) {
  (before, after, from, to) = (each(0..5), each(0..5), each(0..5), each(0..5))
  if before == after { return }
  spelled = List.filled_by(4, at => {
    spellings[[before, after, from, to][at]].split('|').list()[(seed >> at) & 1]
  })

  setting = ["(@)", "in @", "[@]", "<@>"][seed >> 6]
  check(
    "{name} {setting.replace("@", spelled[0])}",
    "{name} {setting.replace("@", spelled[1])}",
    line_for(spelled[2], spelled[3]),
    converts: (from, to) == (before, after),
  )
}

test "lines aren't chained" {
  check(
    "{name} (W)",
    "{name} (MW)",
    line_for("W", "kW", "0.1") + line_for("kW", "MW", "0.01"),
    false,
  )
}

test "nothing is converted beside another unit or a scale, on either side" {
  setting = each(
    "at 12 m/s (@)",
    "(@, s)",
    "(@) (furlongs)",
    "(@/s)",
    "per year (@)",
    "(thousands of @)",
    "(@ x 1000)",
    "(@, x 1000)",
    "(@) x 1000",
    "above 5 @",
  )

  (before, after) = each((setting, setting), (setting, "(@)"), ("(@)", setting))
  decided = to_megawatts + line_for("kW, s", "MW, s")
  check("{name} {before.replace("@", "kW")}", "{name} {after.replace("@", "MW")}", decided, false)
}

test "a unit may be unknown, none at all, or a heading's" {
  (before, after, from, to) = each(
    ("@ (furlongs)", "@ (leagues)", "furlongs", "leagues"),
    ("@ in kWe", "@ in MWe", "kWe", "MWe"),
    ("@ in kVAr", "@ in MVAr", "kVAr", "MVAr"),
    ("@ (%)", "@ (-)", "percent", "-"),
    ("-- Loads (kN) --\n@", "-- Loads (MN) --\n@", "kN", "MN"),
  )

  (line, converts) = each((line_for(from, to), true), (line_for(to, from) + to_megawatts, false))
  check(before.replace("@", name), after.replace("@", name), line, converts)
}

test "a closing word stops a conversion if it may be the value's unit" {
  (before, after, converts) = each(
    ("@ (kW) in operation", "@ (MW) in operation", true),
    ("@ (kW) in samples", "@ (MW) in cycles", false),
    ("-- Loads (kW) --\n@ in samples", "-- Loads (MW) --\n@ in samples", false),
    ("@ (kW)", "@ in samples", false),
  )

  check(
    before.replace("@", name),
    after.replace("@", name),
    to_megawatts + line_for("kW", "-"),
    converts,
  )
}

test "a figure is only converted if it's one plain number" {
  outcome = with_figures(
    "Power (kW) = {each("3,300", "3300 4400", "~3300", "high")}",
    "Power (MW) = 3.3",
    to_megawatts,
  )
  expect outcome.comparisons[0].shift is :other_units(_) and outcome.covering_lines().is_empty()
}

test "a converted figure is listed under its new name, and its move is accepted by either" {
  accepted =
    "accept move \"Results / {each("Rated power (kW)", "Nominal power (MW)")}\" from 10% to 10%"
  outcome =
    with_figures("Rated power = 3.30e3 kW", "Nominal power = 3.63 MW", to_megawatts + accepted)
  expect report.session_lines(outcome).map(line => line.trim()) == [
    "s: accepted",
    "used     Go = y",
    "moved    Results / Nominal power (MW) = 3.3, now 3.63 (+10.0%)",
    "accepted by line 2",
    "held     0 of 1 figure",
  ]
}

test "a result that was read as an answer is converted too" {
  outcome = outcome_of("s", "Go? y\nPower: 3300 kW", "Go? _\nPower: 3.3 MW", decided: to_megawatts)
  expect outcome.fates == [:used(0), :printed] and outcome.verdict() == :accepted
}
