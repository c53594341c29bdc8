// The claims on ties begin once a screen has been read and scored. These tests begin with the
// screen, and know which wordings are one question without the program's scores.
import random
import server/scenarios { CommandResult }
import ./machine { run_replay, script_of, with_tool }
import ./sessions { holds, is_typed, outcome_of }

// A question, and two others that a person would find equally like it.
const triangles = [
  ("Filter order", "Speed filter order", "Power filter order"),
  ("Rated speed", "Rated rotor speed", "Rated generator speed"),
  ("Notch depth", "Notch 1 depth", "Notch 2 depth"),
  ("Notch width", "Notch (1) width", "Notch (2) width"),
  ("Hub height", "Height of the hub", "Enter the hub height"),
  ("Damping", "== Pitch ==\nDamping", "== Torque ==\nDamping"),
]

const bystanders = ["Air density", "Number of blades", "Tower mass", "Gearbox ratio"]

// The ways to end a prompt, all with the same unit.
const endings = [" (Hz) [0]: ", " in hertz (default 0)? ", " [0 Hz] > ", ", Hz (0-9) [0]: "]

// Puts the questions among the bystanders, in an order and with endings that the seed picks.
fn mixed(questions: [Str], seed: u64) -> List<Text> {
  var rng = random.new(seed), prompts = List<Text>()
  for question in questions + bystanders {
    heading = if question.starts_with("==") { "" } else { "== Setup ==\n" }
    prompts.push(heading + question + endings[rng.below(endings.size)])
  }

  rng.shuffle(edit prompts)
  prompts
}

// Each recorded answer is a different number. Returns the recorded prompt whose answer each live
// prompt got, or "" if it got none.
fn sources(recorded: [Text], asked: [Text]) -> List<Text> {
  log = List.filled_by(recorded.size, at => "{recorded[at]}{at + 100}").join("\n")
  outcome = outcome_of("s", log, asked.map(prompt => "{prompt}_").join("\n"))
  outcome.run.ledger.exchanges.map(exchange => {
    if (exchange.typed else "").to_int() is some(n) { copy recorded[n - 100] } else { "" }
  })
}

fn bystander_in(prompt: Str) -> Size? { bystanders.find_where(name => prompt.contains(name)) }

test "a tie gets no answer, on either side and in any order" (old_seed: u64, new_seed: u64) {
  (one, left, right) = each(triangles)
  (recorded, asked) = if each(true, false) {
    (mixed([left, right], old_seed), mixed([one], new_seed))
  } else {
    (mixed([one], old_seed), mixed([left, right], new_seed))
  }

  found = sources(recorded, asked)
  expect found.size == asked.size
  for at, prompt in asked {
    expect (prompt, bystander_in(found[at])) == (prompt, bystander_in(prompt))
    expect (found[at] == "") == (bystander_in(prompt) is none)
  }
}

test "an unchanged question gets its own answer, however close the others are" (
  old_seed: u64,
  new_seed: u64,
) {
  (one, left, right) = each(triangles)
  asked = mixed([one, left, right], new_seed)
  found = sources(mixed([one, left, right], old_seed), asked)
  expect found.map(prompt => without_ending(prompt)) == asked.map(prompt => without_ending(prompt))
}

fn without_ending(prompt: Str) -> Text {
  prompt.trim_suffix(endings.first_where(ending => prompt.ends_with(ending)) else "")
}

test "an answer doesn't go to the opposite section, or to a peak in place of an rms" {
  expect not is_typed("== Fore-aft mode ==\nFrequency (Hz)", "== Side-side mode ==\nFrequency (Hz)")
  expect not is_typed("Grid line voltage limit (V rms)", "Grid line voltage limit (V peak)")
}

test "a sentence doesn't hold against its opposite" {
  lines = "Go? _\n== Results ==\nThe closed loop is stable with a gain margin of 6 dB"
  outcome = outcome_of("s", lines.replace("_", "y"), lines.replace("stable", "unstable"))
  expect outcome.verdict() == :different
}

const opposites = [
  ("fore-aft", "side-side"),
  ("below rated", "above rated"),
  ("cut-in", "cut-out"),
  ("minimum", "maximum"),
  ("lower", "upper"),
  ("onshore", "offshore"),
  ("flapwise", "edgewise"),
  ("low-pass", "high-pass"),
  ("pitch", "torque"),
  ("open loop", "closed loop"),
  ("stable", "unstable"),
  ("passed", "failed"),
  ("pass", "fail"),
  ("rms", "peak"),
]

// The word replaces the @.
const word_places = [
  "== Setup ==\nLevel before the brake engages, @",
  "== Setup, @ ==\nLevel before the brake engages",
  "== Setup, @ ==\n-- Brake --\nLevel before the brake engages",
]

test "opposites never match, whether they're in the name or in a heading above it" {
  (one, other) = each(opposites)
  (place, new_place) = (each(word_places), each(word_places))
  for (before, after) in [(one, other), (other, one)] {
    (recorded, now) = (place.replace("@", before), new_place.replace("@", after))
    expect (recorded, now, is_typed(recorded, now), holds(recorded, now))
      == (recorded, now, false, false)
    expect is_typed(recorded, recorded.replace("Level", "The level"))
  }
}

const parts = ["Rotor", "Generator", "Blades", "Wind", "Tower", "Hub", "Nacelle", "Gearbox"]

// The ways to name a part above a question. The part replaces the @.
const part_headings = [
  "== @ ==",
  "@ data:",
  "== @ ==\n-- Limits --",
  "*** Wind turbine tuner ***\n== @ ==",
  "== Nacelle ==\n-- @ --",
]

test "a name with no part of its own matches exactly if its headings name the same part" {
  (heading, new_heading, before) = (each(part_headings), each(part_headings), each(parts))
  for after in parts {
    recorded = "{heading.replace("@", before)}\nRated power"
    now = "{new_heading.replace("@", after)}\nRated power"
    expect (recorded, now, is_typed(recorded, now)) == (recorded, now, before == after)
    if before != after {
      expect (recorded, now, holds(recorded, now)) == (recorded, now, false)
    }
  }
}

test "a question may move if it names its part, or if a heading names none" {
  (recorded, now) = each(
    ("== Rotor ==\nRotor inertia", "== Generator ==\nRotor inertia"),
    ("== Rotor ==\nGenerator rated power", "== Generator ==\nRated power"),
    ("== Rotor ==\nInertia", "== Setup ==\nInertia"),
    ("== Rotor ==\nInertia", "== Wind turbine ==\nInertia"),
  )

  expect is_typed(recorded, now) and is_typed(now, recorded)
}

test "the rotor's inertia isn't typed as the generator's" with scenarios {
  log = "== Rotor ==\nInertia (kg m2) [38000000]: 35000000\n== Results ==\nKp = 1.5"
  release = "== Generator ==\nInertia (kg m2) [534]: _\n== Results ==\nKp = 1.5"
  stdout = """
    old.txt: different
      unused   Rotor / Inertia (kg·m^2) = 35000000
                 the release didn't ask for it
      new      Generator / Inertia (kg·m^2) = 534 (the release's default)
      held     1 of 1 figure

    Differences by likely cause

    1. "Generator / Inertia (kg·m^2)" has no recorded answer
       - the release's default was taken (1 session)
       in old.txt

    2. "Rotor / Inertia (kg·m^2)" is no longer asked
       - the old answer went unused (1 session)
       in old.txt

    1 session: 0 same, 1 different, 0 unchecked

    """
  with_tool(() => {
    Exec.register("tune", script_of(release))
    expect run_replay(log) == CommandResult { exit_code: 1, stdout }
    expect Exec.stdin_of(Exec.calls.size - 1) == "\r"
  })
}

test "a rename follows a question that has moved to another part" with scenarios {
  lines = "== Rotor ==\nPower (kW) [5000]: _\nKp = 1"
  (options, typed) = each(
    ("", "\r"),
    ("--rename Rotor=Generator", "3300\r"),
    ("--rename Power=Generator-power", "3300\r"),
  )

  with_tool(() => {
    Exec.register("tune", script_of(lines.replace("Rotor", "Generator")))
    _ = run_replay(lines.replace("_", "3300"), options)
    expect Exec.stdin_of(0) == typed
  })
}
