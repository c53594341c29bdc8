// These tests have several sections whose results have the same names.
import random
import server/scenarios { CommandResult, run_command }
import ./machine { script_of, with_tool }
import ./origins { told_apart }
import ./recording { Recording }
import ./report
import ./sessions { outcome_of }

// The ways to lay out a section, whose title replaces the @ and whose gain replaces the %.
const layouts = [
  "== @ ==\nGo? [Y/n] _\n-- Results --\nGain: %",
  "*** Tuner ***\n# @\nGo? [Y/n] _\n## Summary\n### Gains\nGain  %",
  "== @ ==\n-- Inputs --\nGo? [Y/n] _\n-- Results --\nGain = %",
  "@\n=====\nGo? [Y/n] _\nResults\n-----\nWind  Gain\n12  %",
  "== @ ==\n-- Results --\nGain: %",
  "== @ ==\nGo? [Y/n] _\n== Results ==\nGain: %",
]

// Each section is given by its title and its gain.
fn session(layout: Str, sections: [(Text, Int)]) -> Text {
  "Start? _\n"
    + sections.map(((title, gain)) => layout.replace("@", title).replace("%", "{gain}")).join("\n")
}

// Returns the listing's entries for the figures.
fn listed(recorded: Str, release: Str, ignored: List<Text> = []) -> List<Text> {
  report.session_lines(outcome_of("s", recorded.replace("_", "y"), release, ignored))
    .filter(line => line.trim().cut(' ').0 is "moved" | "missing" | "unclear" | "extra" | "held")
    .map(line => line.words().list().join(" "))
}

test "each section's figure is compared with its own, in any order" (seed: u64, count: u8) {
  titles = each(["Pitch", "Torque", "Yaw"], ["Inner loop", "Outer loop", "Spare loop"])
  (layout, name) = (each(layouts), each("Gain", "The gain"))
  before = List.filled_by(3, at => (copy titles[at], at + 1))
  var after = before.map(((title, gain)) => (title, gain * 10)), rng = random.new(seed)
  rng.shuffle(edit after)
  after.truncate(count % 3 + 1)
  (log, release) = (session(layout, before), session(layout, after).replace("Gain", name))
  found = outcome_of("s", log.replace("_", "y"), release).comparisons.map(comparison => {
    "{comparison.before.value} to {comparison.after()?.value else "none"}"
  })

  expected = before.map(((title, gain)) => {
    if after.any(other => other.0 == title) { "{gain} to {gain}0" } else { "{gain} to none" }
  })

  expect (release, found) == (release, expected)
}

test "a figure is still replaced when its own section works it out again" {
  layout = each(layouts.filter(written => written.contains("Go?")))
  rounds = session(layout, [("Pitch", 1), ("Torque", 2), ("Pitch", 3)])
  expect listed(rounds, session(layout, [("Pitch", 7), ("Torque", 2), ("Pitch", 3)]))
    == ["held 2 of 2 figures"]
}

test "results that are the whole session's don't belong to the section before them" {
  (pitch, yaw) = ("== Pitch ==\nGo? [Y/n] _\n", "== Yaw ==\nGo? [Y/n] _\n")
  results = "{each("==", "--")} Results\nGain: 1\n"
  expect listed(pitch + yaw + results, yaw + pitch + results) == ["held 1 of 1 figure"]

  again = each(pitch, yaw, "Again? _\n", "== Adjust ==\nMore? _\n")
  rounds = "{pitch}{yaw}== Results ==\nGain: 1\n{again}== Results ==\nGain: 2"
  expect listed(rounds, rounds.replace("1", "7")) == ["held 1 of 1 figure"]
}

test "the section comes first wherever either side has two figures with one name" {
  one = session(layouts[0], [("Pitch", 1)]) + "\nMass: 5"
  both = session(layouts[0], [("Pitch", 2), ("Yaw", 1)]) + "\nMass: 10"
  expect listed(one, both) == [
    "moved Pitch / Results / Gain = 1, now 2 (+100.0%)",
    "moved Results / Mass = 5, now 10 (+100.0%)",
    "extra Yaw / Results / Gain = 1",
    "held 0 of 2 figures",
  ]

  expect listed(both, one, ignored: ["pitch gain", "mass"])
    == ["missing Yaw / Results / Gain = 1", "held 0 of 1 figure"]
}

test "a summary before the sections doesn't hide them" {
  start = "Load? _\n-- Summary --\nBlades: 3\n"
  log = start + session(layouts[0], [("Pitch", 1), ("Yaw", 2)])
  expect listed(log, log.replace("1", "2"))
    == ["moved Pitch / Results / Gain = 1, now 2 (+100.0%)", "held 2 of 3 figures"]
}

test "a name that has gained its section doesn't take another figure's" {
  log = "== Pitch ==\n-- Results --\nGain = 9\nGain = 8\n"
    + session(layouts[0], [("Pitch", 1), ("Yaw", 2)])
  expect listed(log, log) == ["held 4 of 4 figures"]
}

test "no two figures get one name, however the headings are mixed" (picks: List<u8>) {
  pieces = ["== Pitch ==", "== Yaw ==", "-- Filter --", "-- Results --", "== Results ==", "Go? y"]
  lines = picks.flat_map(pick => {
    [copy pieces[pick % 6], if pick < 128 { copy "Kp = 1" } else { copy "" }]
  })

  labels = told_apart(Recording.read(lines).figures).map(figure => figure.label)
  expect (lines, Set.of(labels).size) == (lines, labels.size)
}

test "results from before the first question are replaced too" {
  log = "== Results ==\nKp = 1\nGo? _\n== Results ==\nKp = 2"
  expect listed(log, log.replace("1", "7")) == ["held 1 of 1 figure"]
}

test "each loop's gain is compared with its own" with scenarios {
  first = """
    == Pitch loop ==
    Damping [0.7]: 0.6
    -- Results --
    Gain: 0.5
    == Torque loop ==
    Damping [0.7]: 0.9
    -- Results --
    Gain: 2.0
    """
  second = """
    == Torque loop ==
    Damping [0.7]: 0.9
    -- Results --
    Gain: 2.0
    == Pitch loop ==
    Damping [0.7]: 0.6
    -- Results --
    Gain: 9.9
    """
  release = """
    == Pitch loop ==
    Damping [0.7]: _
    -- Results --
    Gain: 9.9
    == Torque loop ==
    Damping [0.7]: _
    -- Results --
    Gain: 2.0
    """
  stdout = """
    a.txt: different
      used     Pitch loop / Damping = 0.6
      used     Torque loop / Damping = 0.9
      moved    Pitch loop / Results / Gain = 0.5, now 9.9 (+1880.0%)
      held     1 of 2 figures

    b.txt: same
      used     Torque loop / Damping = 0.9
      used     Pitch loop / Damping = 0.6
      held     2 of 2 figures

    Differences by likely cause

    1. The calculation changed
       - Pitch loop / Results / Gain moved by +1880.0% (1 session)
       in a.txt

    2 sessions: 1 same, 1 different, 0 unchecked

    """
  with_tool(() => {
    Exec.register("tune", script_of(release))
    scenarios.write_file("a.txt", first)
    scenarios.write_file("b.txt", second)
    expect run_command("replay -r tune a.txt b.txt") == CommandResult { exit_code: 1, stdout }
  })
}
