import ./recording { Recording }
import ./transcript { Transcript }

// Plays a release that prints these lines, and waits at each that isn't a heading. Returns what was
// typed in the run that counted, with "!" where it gave up.
fn play(log: Str, release: Str) -> List<Text> {
  var ledger = Ledger.new(Recording.read(log.lines().map(line => copy line)).answers)
  while not finishes(edit ledger, release) {}
  ledger.exchanges.map(exchange => exchange.typed else "!")
}

fn finishes(edit ledger: Ledger, release: Str) -> Bool {
  var seen = Transcript.new()
  for line in release.lines() {
    if line.starts_with("==") {
      seen.print(line)
      continue
    }

    match ledger.reply(seen.ask([], line).question) {
      :enter(_) => {}
      :give_up => break
      :start_over => return false
    }
  }

  true
}

test "answers follow their questions when those are reworded and reordered" {
  log = "Rated power (kW): 5000\n== Pitch ==\nDamping: 0.7\n== Torque ==\nDamping: 0.9"
  release = "== Torque loop ==\nDamping:\nNominal power in kilowatts:\n== Pitch loop ==\nDamping:"
  expect play(log, release) == ["0.9", "5000", "0.7"]
}

test "an accepted default is typed as its old value" {
  expect play("Damping [0.7]: ", "Damping [0.8]:") == ["0.7"]
  expect play("Floating? [Y/n] ", "Floating? [y/N]") == ["y"]
}

test "an answer isn't reused in other units" {
  expect play("Power (kW): 5000", each("Power (MW):", "Power:", "Power in watts:")) == ["!"]
  expect play("Power (kW): 5000", "Power (MW) [3]:") == [""]
  expect play("Height [furlongs]: 2", "Height [chains]:") == [""]
  expect play("== Size (m) ==\nHeight: 90", "== Size (ft) ==\nHeight:") == ["!"]
}

test "a unit counts after a number, and with a word that scales it" {
  (before, after) = each(
    ("at 12 m/s (deg)", "at 12 mph (deg)"),
    ("at 5MW (deg)", "at 5mW (deg)"),
    ("as a 10-min mean (kW)", "as a 10-s mean (kW)"),
    ("in seconds", "in tenths of a second"),
    ("(Nm)", "(thousands of Nm)"),
    ("(rpm)", "(x1000 rpm)"),
    ("in metres", "in square metres"),
    ("in deg", "in deg/sample"),
  )

  name = "Peak level before the pitch brake engages"
  expect play("{name} {before}: 7", "{name} {after}:") == ["!"]
  expect play("{name} {after}: 7", "{name} {after}:") == ["7"]
}

test "a unit counts in a default or a range" {
  question = each(
    "Speeds [4, 8 @]",
    "Speeds [mean @]",
    "Speeds (default: 4 @ each)",
    "Speeds (0 - 25 @ each)",
  )
  answer = each("5", "5, 6")
  log = "{question.replace("@", "m/s")}: {answer}"
  expect play(log, "{question.replace("@", "mph")}:")
    == [if question.contains("25") { "!" } else { "" }]
  expect play(log, "{question.replace("@", "metres per second")}:") == [answer]
}

test "a change that leaves the units alone withholds nothing" {
  (before, after, answer) = each(
    ("Continue y/N?", "Continue Y/n?", "y"),
    ("Use filter A? [y/N]", "Use filter A? [Y/n]", "y"),
    ("Use filter A [y/N]:", "Use filter A [Y/n]:", "y"),
    ("Use filter A? [N]", "Use filter A? [Y]", "y"),
    ("Height (m):", "Height in <m>:", "7"),
    ("Torque (lbf in):", "Torque in lbf in:", "7"),
    ("Delay (s) before braking:", "Delay In s Before Braking:", "7"),
    ("Rated rotor speed (rpm):", "Rated rotor speed (rpm, usually 12 rpm):", "7"),
  )

  expect play("{before} {answer}", after) == [answer]
}

test "a heading's units still count if a question only mentions others in passing" {
  question = each(
    "Yield per year",
    "Yield in year 1",
    "Yield in peak hours",
    "Yield - A",
    "Loss of the rpm sensor",
  )
  log = "== Energy (kWh) ==\n{question}: 9"
  expect play(log, "== Energy (MWh) ==\n{question}:") == ["!"]
  expect play(log, "== Energy <kWh> ==\n{question}:") == ["9"]
}

test "a question's own units take the place of a heading's" {
  question = each("Tilt - degrees", "Tilt <deg>", "Tilt degrees", "Tilt (units: deg)")
  expect play("== Size (m) ==\nTilt (deg): 5", "== Size (ft) ==\n{question}:") == ["5"]
}

test "a heading's units count however it states them" {
  heading = each("Loads (@ peak)", "Loads <@>", "Loads @", "Loads (@, s)", "Loads (@) per year")
  log = "== {heading.replace("@", "kN")} ==\nThrust: 9"
  expect play(log, "== {heading.replace("@", "MN")} ==\nThrust:") == ["!"]
  expect play(log, "== {heading.replace("@", "kilonewtons")} ==\nThrust:") == ["9"]
}

test "a heading's units count even if it looks like a banner with a version" {
  log = "== NREL 5.0 geometry (m) ==\nHeight: 90"
  expect play(log, "== NREL 5.0 geometry (ft) ==\nHeight:") == ["!"]
  expect play(log, "== NREL 5.1 geometry (metres) ==\nHeight:") == ["90"]
}

test "units that appear or disappear count, even where they could be a default or choices" {
  (named, bare) = each(
    ("Speeds [4, 8 mph]", "Speeds [4, 8]"),
    ("Power [peak kW]", "Power [3]"),
    ("Rate (counts/tick)", "Rate"),
  )

  expect play("{named}: 5", "{bare}:") != ["5"] and play("{bare}: 5", "{named}:") != ["5"]
  expect play("{named}: 5", "{named}:") == ["5"]
}

test "a hint that isn't a unit may come or go" {
  expect play("Blades {each("(2/3)", "(2|3)", "[auto]")}: 3", "Blades [2]:") == ["3"]
  expect play("Mode (auto/manual): auto", "Mode:") == ["auto"]
}

test "units tell two questions apart" {
  expect play("Speed (rpm): 12\nSpeed (rad/s): 1.3", "Speed (rad/s):\nSpeed (rpm):")
    == ["1.3", "12"]
}

test "an answer isn't reused on a tie" {
  expect play("Speed filter order: 2\nPower filter order: 4", "Filter order:") == ["!"]
  expect play("Filter order: 2", "Speed filter order [1]:\nPower filter order [1]:") == ["", ""]
}

test "an answer goes to a later question that fits it better" {
  expect play("Filter order: 2", "Speed filter order [1]:\nFilter order:") == ["", "2"]
}

test "an answer is used once, and not if the old release refused it" {
  expect play("Blades: 3", "Blades [2]:\nBlades [2]:") == ["3", "!"]
  expect play("Blades: 30\nInvalid\nBlades: 3", "Blades:") == ["3"]
  expect play("Blades: 3", "Tilt [2]:\nTilt [2]:") == ["", "!"]
}

test "each round of a session gets its own answers" {
  log = "Damping: 0.7\n== Results ==\nAgain? y\nDamping: 0.9\n== Results ==\nAgain? n"
  round = "Damping:\n== Results ==\nAgain?\n"
  expect play(log, round.repeat(3)) == ["0.7", "y", "0.9", "n", "!"]
  expect play(log, "== Tuning ==\nTilt [1]:\n== Summary ==\nDamping:") == ["", "0.7"]
}

test "a result that reads like a complaint doesn't cost a round its answer" {
  log = "Damping [1]: 0.7\n== Results ==\nTracking error = 3\nDamping [1]: 0.9"
  expect play(log, "Damping [1]:\n== Results ==\nDamping [1]:") == ["0.7", "0.9"]
}

test "a question that's repeated within a round is a tie" {
  expect play("Frequency: 1\nFrequency: 2", "Frequency:\nFrequency:") == ["!"]
}

test "a yes isn't typed as a number" {
  expect play("Use notch filter? y", "Notch filter depth [3]:") == [""]
}

const names = [
  "Rotor speed (rpm)",
  "Rotor speed (rad/s)",
  "Rated rotor speed (rpm)",
  "Filter order",
  "Speed filter order",
  "Power filter order",
  "Notch filter",
  "Use notch filter",
  "Damping",
  "Pitch damping",
]

test "in any order, unchanged questions get their own answers and new ones get none" (
  old_picks: List<u8>,
  new_picks: List<u8>,
) {
  before = Set.of(old_picks.map(pick => Int(pick % 10))).keys()
  after = Set.of(new_picks.map(pick => Int(pick % 10)) + before.reversed()).keys()
  log = before.map(at => "{names[at]} [0]: {at}").join("\n")
  release = after.map(at => "{names[at]} [0]:").join("\n")
  expect play(log, release) == after.map(at => if before.has(at) { "{at}" } else { "" })
}
