import ./causes
import ./sessions { outcome_of }

// Takes a recording and a release's output for each session. Returns each figure that moved or is
// missing, with its cause.
fn blamed(runs: [(Text, Text)]) -> List<Text> {
  outcomes = runs.map(((log, release)) => outcome_of("s", log, release))
  causes.differences(outcomes)
    .filter(found => found.effect.ends_with(" moved") or found.effect.ends_with(" is missing"))
    .map(found => "{found.session} {found.effect}: {name_of(found.cause)}")
}

fn name_of(cause: Cause) -> Text {
  match cause {
    :other_units(label) | :ambiguous(label) | :dropped(label) | :new_question(label) => label.text
    :calculation_where(label, value) => "{label.text} is {value}"
    else => "{cause}"
  }
}

// The release has changed the units of the power, and takes 5 MW.
fn with_power(power: Int, notch: Str, gain: Int, depth: Int) -> (Text, Text) {
  (
    "Power (kW): {power}\nNotch? {notch}\nGain = 1\nDepth = 1",
    "Power (MW) [5]: _\nNotch? _\nGain = {gain}\nDepth = {depth}",
  )
}

test "a withheld answer is blamed for the figures that depend on it, and not for others" {
  runs = [
    with_power(5000, "n", 1, 1),
    with_power(3000, "n", 2, 1),
    with_power(8000, "y", 3, 2),
    with_power(5000, "Y", 1, 2),
  ]
  expect blamed(runs) == [
    "1 Gain moved: Power",
    "2 Gain moved: Power",
    "2 Depth moved: Notch is yes",
    "3 Depth moved: Notch is yes",
  ]
}

test "a withheld answer is cleared where the same value did no harm" {
  expect blamed([with_power(5000, "n", 1, 1), with_power(5000, "y", 2, 1)])
    == ["1 Gain moved: calculation"]
}

test "of two lost answers, the one that explains more sessions is blamed" {
  release = "Go? _\nGain = 2"
  runs: List<(Text, Text)> = [
    ("Tilt [1]: 2\nCone [1]: 3\nGo? y\nGain = 1", release),
    ("Cone [1]: 4\nGo? y\nGain = 1", release),
  ]
  expect blamed(runs) == ["0 Gain moved: Cone", "1 Gain moved: Cone"]
}

test "a new question is blamed if the figure moved only where it was asked" {
  log = "Offshore? y\nGain = 1"
  asked = (log, "Offshore? _\nWater depth [20]: _\nGain = 2")
  expect blamed([asked, (log.replace("y", "n"), "Offshore? _\nGain = 1")])
    == ["0 Gain moved: Water depth"]
  expect blamed([asked, (log.replace("y", "n"), "Offshore? _\nGain = 2")])
    == ["0 Gain moved: calculation", "1 Gain moved: calculation"]
}

test "a changed default is never blamed" {
  expect blamed([("Tilt [1]: \nGain = 1", "Tilt [2]: _\nGain = 2")])
    == ["0 Gain moved: calculation"]
}

test "a figure that's printed to fewer places has only been rounded" {
  expect blamed([("Tilt [1]: 2\nGo? y\nGain = 0.54", "Go? _\nGain = 0.5")])
    == ["0 Gain moved: rounding"]
}

test "a missing figure is put down to a lost answer only if other sessions print it" {
  lost = ("Notch? y\nGo? y\nDepth = 1", "Go? _")
  expect blamed([lost]) == ["0 Depth is missing: printout"]
  expect blamed([lost, ("Go? y\nDepth = 1", "Go? _\nDepth = 1")]) == ["0 Depth is missing: Notch"]
}
