import random
import server/scenarios { CommandResult, run_command }
import ./machine { run_replay, script_of, with_tool }
import ./sessions { outcome_of, typed_for, typed_in }

// The dialogue has a ~ for each answer. Returns what its unchanged release is given.
fn typed_when_unchanged(dialogue: Str, answers: [Text]) -> List<Text> {
  var log = "", release = ""
  for at, part in dialogue.split('~').list() {
    log.add(part + (answers.get(at) else ""))
    release.add(if at < answers.size { "{part.trim_suffix("\n")}_" } else { part })
  }

  outcome = outcome_of("s", log, release)
  expect (log, outcome.fates.all(fate => fate is :used(_))) == (log, true)
  typed_in(outcome)
}

test "an answer is found after any prompt that's surely a question" {
  (dialogue, answer) = each(
    ("Damping [0.7]:~", "0.65"),
    ("Floating [y/N]?~", "y"),
    ("Solver [fast] > ~", "slow"),
    ("--> Damping [0.7]: ~", "0.65"),
    ("Warning: close to 3P. Continue? [y/N] ~", "y"),
    ("Speeds (m/s) [4 8]:\n~", "4 8 12"),
  )

  expect (dialogue, typed_when_unchanged(dialogue, [answer])) == (dialogue, [answer])
}

test "a word is an answer on the next line, if that's where the others are" {
  expect typed_when_unchanged("Mode [fast]:\n~\nBlades [3]:\n~", ["slow", "2"]) == ["slow", "2"]
}

// A question's name replaces the N, its default the D and its answer the ~.
const openings = ["N", "--> N", "-- N", "2. N", "N@rated in %", "N (m)"]
const defaults = ["[D]", "(default D)"]
const closings = [": ~", ":~", "? ~", "?~", " > ~", ">~", ":\n~"]

// The name, the default and another answer.
const questions = [
  ("Damping", "0.7", "0.65"),
  ("Solver", "fast", "slow"),
  ("Speeds", "4, 8", "4 8 12"),
  ("Floating", "no", "yes"),
]

test "an unchanged release gets just what the old session had, however it asks" (
  seed: u64,
  is_accepted: [Bool; 3],
) {
  form = "{each(openings)} {each(defaults)}{each(closings)}\n"
  var rng = random.new(seed), order: List<Size> = [0, 1, 2, 3]
  rng.shuffle(edit order)
  var dialogue = "", typed = List<Text>(), values = List<Text>()
  for at in order {
    (name, default, other) = questions[at]
    dialogue.add(form.replace("D", default).replace("N", name))
    is_default = at > 0 and is_accepted[at - 1]
    typed.push(if is_default { "" } else { other })
    values.push(if is_default { default } else { other })
  }

  expect (dialogue, typed_when_unchanged(dialogue, typed)) == (dialogue, values)
}

test "an answer that was corrected is used, though the complaint looks like an answer" {
  log = "Power [5000]: 7,5\nInvalid value: 7,5\nPower [5000]: 7500"
  expect typed_for(log, "Power [5000]: _") == ["7500"]
}

test "each round gets its answers, though the results have a second heading" {
  round = "== Pitch ==\nDamping [1]: _\n== Results ==\nKp = 1\n== Loads ==\nThrust = 2\n"
  expect typed_for(round.replace("_", "0.7") + round.replace("_", "0.9"), round + round)
    == ["0.7", "0.9"]
}

const complaints = [
  "",
  "Invalid number, try again",
  "Error: 1 to 9",
  "Invalid value: x",
  "Value must be between: 1 and 9",
  "ValueError: could not convert string to float: 'x'",
  "Out of range: 99",
  "Invalid value: x\n",
]

const reports = [
  "== Results ==\nKp = 1",
  "== Results ==\nKp = 1\n== Loads ==\nThrust = 2",
  "Summary:\nKp: 1\nLoads:\nThrust = 2",
  "RESULTS\nKp = 1\nLOADS\nThrust: 2",
]

test "each round gets the answer that the old release went on with" (first: u8, others: List<u8>) {
  (report, prompt) = (each(reports), each("Damping [1]: ", "Damping: "))
  var log = "", release = "", expected = List<Text>()
  for round, pick in [first] + others.first_items(3) {
    complaint = complaints[Int(pick) % complaints.size]
    slip = if complaint == "" { "" } else { "{prompt}99\n{complaint}\n" }
    log.add("== Pitch ==\n{slip}{prompt}{round}\n{report}\n")
    release.add("== Pitch ==\n{prompt}_\n{report}\n")
    expected.push("{round}")
  }

  expect (log, typed_for(log, release)) == (log, expected)

  // "Thrust: 2" may be an answer, and only the last round's is found to be a figure. See LIMITS.md.
  has_unused = report.ends_with(": 2") and expected.size > 1
  expect (log, outcome_of("s", log, release).verdict())
    == (log, if has_unused { :different } else { :same })
}

test "a question isn't taken for a complaint" {
  between = each("Depth (must be over 0): 3", "Depth must be over [1]: 3", "Tracking error: 3")
  expect typed_for("Notch: 1\n{between}\nNotch: 2", "Notch: _") == ["!"]
}

test "a row of output isn't the answer to the question above it" {
  expect typed_for("Show gains? [Y/n] \n12 0.5 0.2", "Show gains? [Y/n] _\n12 0.5 0.2") == ["y"]
}

test "a heading with a colon in it still ends the results" {
  lines = "Go? _\n## Results\nKp = 1\n## Pitch: gains\nDamping: _\n## Torque: gains\nDamping: _"
  expect typed_for(lines.replace("_", "7"), lines) == ["7", "7", "7"]
}

const corrected_session = "== Rotor ==\nDiameter (metres) [120]: 12b\nInvalid number, try again\n"
  + "Diameter (metres) [120]: 126\nBlades [3]: \n== Results ==\nWind (m/s)  Pitch (deg)\n"
  + "12  4.0\n16  12.0"

test "show lists a refused answer and a table's cells" with scenarios {
  stdout = """
    answer  Rotor / Diameter (m) = 12b
    answer  Rotor / Diameter (m) = 126
    answer  Rotor / Blades = 3 (the old default)
    figure  Results / Pitch at Wind 12 m/s (deg) = 4.0
    figure  Results / Pitch at Wind 16 m/s (deg) = 12.0

    """
  with_tool(() => {
    scenarios.write_file("old.txt", corrected_session)
    expect run_command("show old.txt") == CommandResult { exit_code: 0, stdout }
  })
}

test "a refused answer is unused, and a table's rows are compared in any order" with scenarios {
  release = """
    == Rotor ==
    Blades [3]: _
    Diameter (m) [120]: _
    == Results ==
    Wind (m/s)  Pitch (deg)
    16  12.0
    12  5.0
    """
  stdout = """
    old.txt: different
      unused   Rotor / Diameter (m) = 12b
                 the old release refused it
      used     Rotor / Diameter (m) = 126
      used     Rotor / Blades = 3 (the old default)
      moved    Results / Pitch at Wind 12 m/s (deg) = 4.0, now 5.0 (+25.0%)
      held     1 of 2 figures

    Differences by likely cause

    1. The calculation changed
       - Results / Pitch at Wind 12 m/s (deg) moved by +25.0% (1 session)
       in old.txt

    1 session: 0 same, 1 different, 0 unchecked

    """
  with_tool(() => {
    Exec.register("tune", script_of(release))
    expect run_replay(corrected_session) == CommandResult { exit_code: 1, stdout }
    expect Exec.stdin_of(0) == "3\r126\r"
  })
}

test "each of two rounds gets its own answers" with scenarios {
  log = "Damping [0.7]: 0.5\n== Results ==\nGain: 0.5\nRun again? [y/N] y\nDamping [0.7]: 0.9\n"
    + "== Results ==\nGain: 0.9\nRun again? [y/N] "
  release = """
    Damping [0.7]: _
    == Results ==
    Gain: 0.5
    Run again? [y/N] _
    Damping [0.7]: _
    == Results ==
    Gain: 0.9
    Run again? [y/N] _
    """
  stdout = """
    old.txt: same
      used     Damping = 0.5
      used     Run again = y
      used     Damping = 0.9
      used     Run again = n (the old default)
      held     1 of 1 figure

    1 session: 1 same, 0 different, 0 unchecked

    """
  with_tool(() => {
    Exec.register("tune", script_of(release))
    expect run_replay(log) == CommandResult { exit_code: 0, stdout }
    expect Exec.stdin_of(0) == "0.5\ry\r0.9\rn\r"
  })
}
