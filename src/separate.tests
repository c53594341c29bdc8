// These tests begin with the text of two sessions, and of the lines that separate their questions.
import server/scenarios { CommandResult }
import ./machine { run_with_decisions, script_of, with_tool }
import ./outcome { Outcome, not_needed }
import ./sessions { outcome_of, typed_in }

fn separated(log: Str, release: Str, recorded: Str, live: Str) -> Outcome {
  line = "separate \"{recorded}\" from \"{live}\""
  outcome_of("s", "{log}\nKp = 1", "{release}\nKp = 1", decided: line)
}

fn is_needed(outcome: Outcome) -> Bool {
  not_needed(outcome.run.ledger.decisions, [outcome]).is_empty()
}

test "a tie between two live questions is settled, whichever comes first" {
  (first, second, typed) = each(("Speed", "Power", ["2", ""]), ("Power", "Speed", ["", "2"]))
  release = "{first} filter order [1]: _\n{second} filter order [1]: _"
  outcome = separated("Filter order [1]: 2", release, "Filter order", "Power filter order")
  expect typed_in(outcome) == typed.map(keys => copy keys)
  expect outcome.verdict() == :same and is_needed(outcome)
}

test "a tie between two recorded questions is settled, and the other isn't asked" {
  log = "Speed filter order: 2\nPower filter order: 4"
  (name, typed) = each(("Speed filter order", "4"), ("Power filter order", "2"))
  outcome = separated(log, "Filter order: _", name, "Filter order")
  expect typed_in(outcome) == [typed] and outcome.fates.has(:not_asked)
  expect outcome.verdict() == :different
}

test "only the very names count, in their order" {
  (depth, width) = ("Tower / Side notch filter depth (Hz)", "Tower / Side notch filter width (Hz)")
  (recorded, live) = each(
    (depth, width),
    (width, depth),
    (depth.trim_prefix("Tower / "), width),
    (depth, width.trim_suffix(" (Hz)")),
  )

  lines = "== Tower ==\nSide notch filter @ in hertz [1]: "
  outcome =
    separated(lines.replace("@", "depth") + "5", lines.replace("@", "width") + "_", recorded, live)
  applies = (recorded, live) == (depth, width)
  expect typed_in(outcome) == [if applies { "" } else { "5" }] and is_needed(outcome) == applies
}

test "a line is needed if its questions meet, however unlike they are" {
  expect is_needed(separated("Blades: 3", "Tilt [5]: _", "Blades", "Tilt"))
  expect not is_needed(separated("Blades: 3", "Cone [5]: _", "Blades", "Tilt"))
  expect not is_needed(separated("Poles: 3", "Tilt [5]: _", "Blades", "Tilt"))
}

test "an unchanged question can't be separated from itself" {
  outcome = separated("Gain [1]: 2", "Gain [1]: _", "Gain", "Gain")
  expect typed_in(outcome) == ["2"] and not is_needed(outcome)
}

test "questions stay separate once a capital is read as a default" {
  outcome =
    separated("Site class [A]: ", "Extreme site class [B]: _", "Site class", "Extreme site class")
  expect typed_in(outcome) == [""] and outcome.fates == [:not_asked]
}

test "a separate question doesn't keep a capital from being read as a default" {
  release = "The site class [fast]: _\nExtreme site class [B]: _"
  expect typed_in(separated("Site class [A]: ", release, "Site class", "The site class"))
    == ["", "A"]
}

test "a notch's depth isn't typed as its width once they're separate" with scenarios {
  decided = """
    separate "Tower notch filter depth" from "Tower notch filter width"
    separate "Hub height (m)" from "Tower height (m)"
    """
  logs = [("old.txt", "Tower notch filter depth [0.2]: 0.5\n== Results ==\nKp = 2.4")]
  release = "Tower notch filter width [0.2]: _\n== Results ==\nKp = 2.4"
  stdout = """
    old.txt: different
      unused   Tower notch filter depth = 0.5
                 the release didn't ask for it
      new      Tower notch filter width = 0.2 (the release's default)
      held     1 of 1 figure

    Differences by likely cause

    1. "Tower notch filter width" has no recorded answer
       - the release's default was taken (1 session)
       in old.txt

    2. "Tower notch filter depth" is no longer asked
       - the old answer went unused (1 session)
       in old.txt

    Not needed: line 2: separate "Hub height (m)" from "Tower height (m)"
    1 session: 0 same, 0 accepted, 1 different, 0 unchecked

    """
  with_tool(() => {
    Exec.register("tune", script_of(release))
    expect run_with_decisions(decided, logs) == CommandResult { exit_code: 1, stdout }
    expect Exec.stdin_of(0) == "\r"
  })
}
