// These tests begin with the text of two sessions, and of the lines that separate their questions.
import ./outcome { Outcome, not_needed }
import ./sessions { outcome_of, typed_in }

fn separated(log: Str, release: Str, recorded: Str, live: Str) -> Outcome {
  line = "separate \"{recorded}\" from \"{live}\""
  outcome_of("s", "{log}\nKp = 1", "{release}\nKp = 1", decided: line)
}

fn is_needed(outcome: Outcome) -> Bool {
  not_needed(outcome.run.ledger.decisions, [outcome]).is_empty()
}

test "a tie between two live questions is settled, whichever comes first" {
  (first, second, typed) = each(("Speed", "Power", ["2", ""]), ("Power", "Speed", ["", "2"]))
  release = "{first} filter order [1]: _\n{second} filter order [1]: _"
  outcome = separated("Filter order [1]: 2", release, "Filter order", "Power filter order")
  expect typed_in(outcome) == typed.map(keys => copy keys)
  expect outcome.verdict() == :same and is_needed(outcome)
}

test "a tie between two recorded questions is settled, and the other isn't asked" {
  log = "Speed filter order: 2\nPower filter order: 4"
  (name, typed) = each(("Speed filter order", "4"), ("Power filter order", "2"))
  outcome = separated(log, "Filter order: _", name, "Filter order")
  expect typed_in(outcome) == [typed] and outcome.fates.has(:not_asked)
  expect outcome.verdict() == :different
}

test "only the very names count, in their order" {
  (depth, width) = ("Tower / Side notch filter depth (Hz)", "Tower / Side notch filter width (Hz)")
  (recorded, live) = each(
    (depth, width),
    (width, depth),
    (depth.trim_prefix("Tower / "), width),
    (depth, width.trim_suffix(" (Hz)")),
  )

  lines = "== Tower ==\nSide notch filter @ in hertz [1]: "
  outcome =
    separated(lines.replace("@", "depth") + "5", lines.replace("@", "width") + "_", recorded, live)
  applies = (recorded, live) == (depth, width)
  expect typed_in(outcome) == [if applies { "" } else { "5" }] and is_needed(outcome) == applies
}

test "a line is needed if its questions meet, however unlike they are" {
  expect is_needed(separated("Blades: 3", "Tilt [5]: _", "Blades", "Tilt"))
  expect not is_needed(separated("Blades: 3", "Cone [5]: _", "Blades", "Tilt"))
  expect not is_needed(separated("Poles: 3", "Tilt [5]: _", "Blades", "Tilt"))
}

test "an unchanged question can't be separated from itself" {
  outcome = separated("Gain [1]: 2", "Gain [1]: _", "Gain", "Gain")
  expect typed_in(outcome) == ["2"] and not is_needed(outcome)
}

test "questions stay separate once a capital is read as a default" {
  outcome =
    separated("Site class [A]: ", "Extreme site class [B]: _", "Site class", "Extreme site class")
  expect typed_in(outcome) == [""] and outcome.fates == [:not_asked]
}

test "a separate question doesn't keep a capital from being read as a default" {
  release = "The site class [fast]: _\nExtreme site class [B]: _"
  expect typed_in(separated("Site class [A]: ", release, "Site class", "The site class"))
    == ["", "A"]
}
