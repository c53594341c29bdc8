import random
import ./sessions { listing_of, outcome_of, typed_for, typed_in }

// The dialogue has a ~ for each answer. Returns what its unchanged release is given.
fn typed_when_unchanged(dialogue: Str, answers: [Text]) -> List<Text> {
  var log = "", release = ""
  for at, part in dialogue.split('~').list() {
    log.add(part + (answers.get(at) else ""))
    release.add(if at < answers.size { "{part.trim_suffix("\n")}_" } else { part })
  }

  outcome = outcome_of("s", log, release)
  expect (log, outcome.fates.all(fate => fate is :used(_))) == (log, true)
  typed_in(outcome)
}

test "an answer is found after any prompt that's surely a question" {
  (dialogue, answer) = each(
    ("Damping [0.7]:~", "0.65"),
    ("Floating [y/N]?~", "y"),
    ("Solver [fast] > ~", "slow"),
    ("--> Damping [0.7]: ~", "0.65"),
    ("Warning: close to 3P. Continue? [y/N] ~", "y"),
    ("Speeds (m/s) [4 8]:\n~", "4 8 12"),
  )

  expect (dialogue, typed_when_unchanged(dialogue, [answer])) == (dialogue, [answer])
}

test "a word is an answer on the next line, if that's where the others are" {
  expect typed_when_unchanged("Mode [fast]:\n~\nBlades [3]:\n~", ["slow", "2"]) == ["slow", "2"]
}

// A question's name replaces the N, its default the D and its answer the ~.
const openings = ["N", "--> N", "-- N", "2. N", "N@rated in %", "N (m)"]
const defaults = ["[D]", "(default D)"]
const closings = [": ~", ":~", "? ~", "?~", " > ~", ">~", ":\n~"]

// The name, the default and another answer.
const questions = [
  ("Damping", "0.7", "0.65"),
  ("Solver", "fast", "slow"),
  ("Speeds", "4, 8", "4 8 12"),
  ("Floating", "no", "yes"),
]

test "an unchanged release gets just what the old session had, however it asks" (
  seed: u64,
  is_accepted: [Bool; 3],
) {
  form = "{each(openings)} {each(defaults)}{each(closings)}\n"
  var rng = random.new(seed), order: List<Size> = [0, 1, 2, 3]
  rng.shuffle(edit order)
  var dialogue = "", typed = List<Text>(), values = List<Text>()
  for at in order {
    (name, default, other) = questions[at]
    dialogue.add(form.replace("D", default).replace("N", name))
    is_default = at > 0 and is_accepted[at - 1]
    typed.push(if is_default { "" } else { other })
    values.push(if is_default { default } else { other })
  }

  expect (dialogue, typed_when_unchanged(dialogue, typed)) == (dialogue, values)
}

test "an answer that was corrected is used, though the complaint looks like an answer" {
  log = "Power [5000]: 7,5\nInvalid value: 7,5\nPower [5000]: 7500"
  expect typed_for(log, "Power [5000]: _") == ["7500"]
}

test "each round gets its answers, though the results have a second heading" {
  round = "== Pitch ==\nDamping [1]: _\n== Results ==\nKp = 1\n== Loads ==\nThrust = 2\n"
  expect typed_for(round.replace("_", "0.7") + round.replace("_", "0.9"), round + round)
    == ["0.7", "0.9"]
}

const complaints = [
  "",
  "Invalid number, try again",
  "Error: 1 to 9",
  "Invalid value: x",
  "Value must be between: 1 and 9",
  "ValueError: could not convert string to float: 'x'",
  "Out of range: 99",
  "Invalid value: x\n",
]

const reports = [
  "== Results ==\nKp = 1",
  "== Results ==\nKp = 1\n== Loads ==\nThrust = 2",
  "Summary:\nKp: 1\nLoads:\nThrust = 2",
  "RESULTS\nKp = 1\nLOADS\nThrust: 2",
]

test "each round gets the answer that the old release went on with" (first: u8, others: List<u8>) {
  (report, prompt) = (each(reports), each("Damping [1]: ", "Damping: "))
  var log = "", release = "", expected = List<Text>()
  for round, pick in [first] + others.first_items(3) {
    complaint = complaints[Int(pick) % complaints.size]
    slip = if complaint == "" { "" } else { "{prompt}99\n{complaint}\n" }
    log.add("== Pitch ==\n{slip}{prompt}{round}\n{report}\n")
    release.add("== Pitch ==\n{prompt}_\n{report}\n")
    expected.push("{round}")
  }

  expect (log, typed_for(log, release)) == (log, expected)

  // "Thrust: 2" may be an answer, and only the last round's is found to be a figure. See LIMITS.md.
  has_unused = report.ends_with(": 2") and expected.size > 1
  expect (log, outcome_of("s", log, release).verdict())
    == (log, if has_unused { :different } else { :same })
}

test "a question isn't taken for a complaint" {
  between = each("Depth (must be over 0): 3", "Depth must be over [1]: 3", "Tracking error: 3")
  expect typed_for("Notch: 1\n{between}\nNotch: 2", "Notch: _") == ["!"]
}

test "a row of output isn't the answer to the question above it" {
  expect typed_for("Show gains? [Y/n] \n12 0.5 0.2", "Show gains? [Y/n] _\n12 0.5 0.2") == ["y"]
}

test "a heading with a colon in it still ends the results" {
  lines = "Go? _\n## Results\nKp = 1\n## Pitch: gains\nDamping: _\n## Torque: gains\nDamping: _"
  expect typed_for(lines.replace("_", "7"), lines) == ["7", "7", "7"]
}

const requests = ["Press Enter", "Please hit <Return>", "PRESS ANY KEY", "Press the [Enter] key"]

const purposes = [
  "calculate",
  "run a check",
  "see the key results",
  "return to the main menu",
  "tune region 2",
  "keep going",
  "calculate, plot and save",
  "re-run the solver (this may take a while)",
]

test "a prompt that only asks for Enter is treated as \"Press Enter to continue\" is" {
  pause = "{each(requests)} to {each(purposes)}{each("", "...", ": ", ":", " > ")}"
  lines = each(
    "Gain [1]: _\n@_\n== Results ==\nKp = 1",
    "Gain [1]: _\n1. Site\n2. Loads\n@_\n== Results ==\nKp = 1",
    "Gain [1]: _\n== Results ==\nKi = 3\n@_\nKp = 1\nStable",
  )

  (own, usual) = (lines.replace("@", pause), lines.replace("@_\n", ""))
  expect (own, listing_of(own.replace("_", ""), own.replace("= 1", "= 2")))
    == (own, listing_of(usual.replace("_", ""), usual.replace("= 1", "= 2")))
}

test "one that also offers a value or another key is a question" {
  purpose = each(
    "accept 5",
    "use PID",
    "keep the current gain",
    "calculate with PID",
    "calculate at 12 m/s",
    "calculate [fast]",
    "calculate (default fast)",
    "calculate (y/n)",
    "calculate, q to quit",
    "calculate, back to edit",
    "calculate (Esc cancels)",
    "calculate or type a gain",
    "calculate - Tab for help",
    "calculate, any other key to quit",
  )

  outcome = outcome_of("s", "", "{each(requests)} to {purpose}: _")
  expect (purpose, outcome.run.ledger.exchanges.size) == (purpose, 1)
}

test "so is one at which the old session typed something" {
  (prompt, answer) = ("Press Enter to skip:", each(" 0.3", " north", "\n0.3"))
  outcome = outcome_of("s", "{prompt}{answer}\nKp = 1", "{prompt} _\nKp = 1")
  expect outcome.verdict() == :same and outcome.run.ledger.exchanges[0].typed == answer.trim()
}

test "the results can follow a pause, if nothing else is asked" {
  lines = "Press Enter to calculate: _\n== Results ==\nThe margin is 45 deg"
    + each("", "\nMargin > limit")
  expect outcome_of("s", lines.replace("_", ""), lines).verdict() == :same
}

test "a pause that looks like a question still ends the results, and hides no remark" {
  lines = "Go? _\n== Results ==\nKp = 1\nPress [Enter] to plot: _\nStable\nCopies: _"
  log = lines.replace("plot: _", "plot: ").replace("_", "2")
  expect typed_for(log, lines) == ["2", "2"] and outcome_of("s", log, lines).verdict() == :same
  expect outcome_of("s", log, lines.replace("Stable", "Unstable")).verdict() == :different
}
