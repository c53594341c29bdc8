// These tests know what a result says, and whether its number is set apart from its words.
import server/scenarios { CommandResult }
import ./compare
import ./machine { run_replay, script_of, with_tool }
import ./numbers { Tolerance }
import ./recording { Recording }
import ./sessions { outcome_of, verdict_of }

const start = "Go? _\n== Results ==\nKp = 2\n"

fn shift_of(recorded: Str, printed: Str, renames: List<(Text, Text)> = []) -> Text {
  var before = recording_of(recorded)
  before.rename(renames)
  rules = compare.Rules { tolerance: Tolerance.read("1%") else panic("a tolerance") }
  match compare.compare(before.figures, recording_of(printed).figures, rules)[1].shift {
    :held(_) => "held"
    :moved(_) => "moved"
    :other_units(_) => "units"
    :ambiguous => "ambiguous"
    :missing => "missing"
  }
}

fn recording_of(result: Str) -> Recording {
  Recording.read((start.replace("_", "y") + result).lines().map(line => copy line))
}

// Each entry has the ways to write one relation.
const signs = ["<", ">", "<=|≤", ">=|≥", "!=|≠", "<<", ">>"]

const phrases = [
  "is within|IS, WITHIN",
  "within is",
  "exceeds",
  "is",
  "is at",
  "is on",
  "is off",
  "nears",
]

fn relations(entries: [Str]) -> List<(Text, Text)> {
  entries.flat_map(entry => entry.split('|').map(written => (copy written, copy entry)))
}

test "a number in a sentence is matched exactly if its words and signs are the same" {
  layout = each(
    "The mean rotor thrust load @ 800 kN",
    "The mean rotor thrust load @ the design value of 800 kN",
    "The mean rotor thrust load @ 800 kN  OK",
    "*** Mean rotor thrust load @ 800 kN ***",
    "A mean rotor thrust of 800 kN @ the design value",
  )

  (before, relation) = each(relations(signs[..] + phrases))
  for (after, other) in relations(signs[..] + phrases) {
    (recorded, now) = (layout.replace("@", before), layout.replace("@", after))

    // What follows the number is a part of the value, which has to be spelled the same way too.
    matched = if before != after and layout.contains("kN @") { "moved" } else { "held" }
    expect (recorded, now, shift_of(recorded, now))
      == (recorded, now, if relation == other { matched } else { "missing" })
  }
}

test "a sign counts with any spacing, in a figure or a remark" {
  layout = each("Thrust@limit", "Overshoot@5 %").replace("@", each("@", " @", "@ ", " @ ", " @  "))
  ((before, relation), (after, other)) = (each(relations(signs)), each(relations(signs)))
  (recorded, now) = (layout.replace("@", before), layout.replace("@", after))
  expect (recorded, now, verdict_of(start + recorded, start + now) == :same)
    == (recorded, now, relation == other)
}

test "a name may be reworded only if the number is set apart on both sides" {
  gaps = [": ", ":", " = ", "=", "   ", "\t", " | ", " ...... ", " ", " - "]
  (before, after) = (each(gaps), each(gaps))
  is_apart = before is not " " | " - " and after is not " " | " - "
  recorded = "Rotor thrust{before}800 kN"
  expect (recorded, after, shift_of(recorded, "Rotor thrust{after}800 kN"))
    == (recorded, after, "held")
  expect (recorded, after, shift_of(recorded, "Thrust of the rotor{after}800 kN"))
    == (recorded, after, if is_apart { "held" } else { "missing" })
}

test "a sentence's units, numbers and decoration aren't among its words" {
  (recorded, now, shift) = each(
    ("The margin is 45 deg", "--> The margin in degrees is 45.1", "held"),
    ("The margin is 45 deg", "The margin <deg> is 45", "held"),
    ("The margin is 45 deg", "The margin is 0.8 rad", "units"),
    ("Mean grid power in kWe 5", "Mean grid power in MWe 5", "units"),
    ("The margin is 45 deg at 2 Hz", "The margin is 45 deg at 3 Hz", "moved"),
    ("Mean thrust nears 8 kN (case: 3)", "Mean thrust tops 8 kN (case: 3)", "missing"),
    ("The hub is 90 m above ground", "The hub is 90 ft above ground", "moved"),
  )

  expect (now, shift_of(recorded, now)) == (now, shift)
}

test "a rename follows a reworded sentence" {
  (recorded, now, before, after) = each(
    ("Thrust is within 800 kN", "Thrust stays within 800 kN", "is within", "stays within"),
    ("Thrust in kN is 800", "Load is 800 kN", "Thrust in kN", "Load"),
    ("Margin > 45", "Margin above 45", ">", "above"),
    ("Margin >= 45", "Reserve >= 45", "Margin", "Reserve"),
  )

  expect (now, shift_of(recorded, now, [(before, after)])) == (now, "held")
}

test "either minus sign makes a number negative" {
  layout =
    each("Pole at @ rad/s", "Pole: @ rad/s", "Pole  @", "Case  Pole\nA  @", "Gain at @ deg: 1")
  (negative, positive) = each(("−0.35", "0.35"), ("1e−3", "1e3"))
  recorded = layout.replace("@", negative)
  expect (recorded, verdict_of(start + recorded, start + recorded.replace("−", "-")))
    == (recorded, :same)
  expect (recorded, verdict_of(start + recorded, start + layout.replace("@", positive)))
    == (recorded, :different)
}

test "a session whose only result is like \"Thrust <= limit\" can still be the same" {
  lines = "Go? _\n== Results ==\nThrust <= limit"
  log = lines.replace("_", "y")
  expect outcome_of("s", log, lines).verdict() == :same
  expect outcome_of("s", log, lines.replace("<", ">")).verdict() == :different
}

test "such a remark is still compared after a result that looks like the shell's prompt" {
  recorded = "$ per MWh  45\nThrust <= limit"
  expect verdict_of(start + recorded, start + recorded.replace("<", ">")) == :different
}

test "a result that turns into its opposite is different" with scenarios {
  log = """
    Blades [3]: 3
    == Results ==
    Kp = 1.5
    Peak rotor thrust is within the limit of 800 kN
    Dominant pole at −0.35 rad/s
    Thrust <= limit
    """
  release = """
    Blades [3]: _
    == Results ==
    Kp = 1.5
    Peak rotor thrust exceeds the limit of 800 kN
    Dominant pole at -0.35 rad/s
    Thrust >= limit
    """
  stdout = """
    old.txt: different
      used     Blades = 3
      missing  Results / Peak rotor thrust is within the limit of (kN) = 800
      extra    Results / Peak rotor thrust exceeds the limit of (kN) = 800
      missing  Results / "Thrust <= limit"
      extra    Results / "Thrust >= limit"
      held     2 of 3 figures

    Differences by likely cause

    1. The results are printed differently
       - Results / Peak rotor thrust is within the limit of (kN) is missing (1 session)
       in old.txt

    2. The results say something else
       - Results / "Thrust <= limit" is missing (1 session)
       - Results / "Thrust >= limit" is new (1 session)
       in old.txt

    3. New figures are printed
       - Results / Peak rotor thrust exceeds the limit of (kN) (1 session)
       in old.txt

    1 session: 0 same, 1 different, 0 unchecked

    """
  with_tool(() => {
    Exec.register("tune", script_of(release))
    expect run_replay(log) == CommandResult { exit_code: 1, stdout }
  })
}
