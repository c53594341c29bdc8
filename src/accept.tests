// These tests begin with the text of two sessions, and of the lines that accept their changes.
import ./outcome { Outcome, not_needed }
import ./report
import ./sessions { outcome_of, typed_in }
import ./summary

// The defaults are given with their brackets.
fn with_defaults(before: Str, after: Str, decided: Str) -> Outcome {
  (log, release) = ("Damping ratio {before}: \nKp = 1", "Damping factor {after}: _\nKp = 1")
  outcome_of("s", "== Pitch ==\n{log}", "== Pitch ==\n{release}", decided: decided)
}

fn default_line(from: Str, to: Str, name: Str = "Pitch / Damping ratio") -> Text {
  "accept default \"{name}\" from \"{from}\" to \"{to}\"\n"
}

test "a default is accepted exactly for its name and its two values, and the old one is typed" {
  name = each("Pitch / Damping ratio", "Pitch / Damping factor", "Damping ratio", "Pitch / Damping")
  (from, to) = (each("0.7", "0.70", "0.8", "0.71"), each("0.8", "8e-1", "0.7", ""))
  outcome = with_defaults("[0.7]", "[0.8]", default_line(from, to, name))
  fits = name.starts_with("Pitch / Damping ") and from is "0.7" | "0.70" and to is "0.8" | "8e-1"
  expect outcome.verdict() == if fits { :accepted } else { :different }
  expect typed_in(outcome) == ["0.7"]
}

test "a default may be accepted if it's a word, or has come or gone" {
  (before, after, from, to) = each(
    ("[Y/n]", "[y/N]", "yes", "N"),
    ("[fast]", "[slow]", "fast", "slow"),
    ("[5]", "", "5", "(nothing)"),
    ("", "[5]", "", "5"),
  )

  expect with_defaults(before, after, default_line(from, to)).verdict() == :accepted
  expect with_defaults(before, after, default_line(to, from)).verdict() == :different
}

test "a line for a default that didn't change leaves the session the same" {
  expect with_defaults("[0.7]", "[0.70]", default_line("0.7", "0.70")).verdict() == :same
}

test "the first line that fits counts, and its group comes after the harmless ones" {
  decided = default_line("1", "2") + default_line("0.7", "0.8").repeat(2)
  outcome = with_defaults("[0.7]", "[0.8]", decided)
  expect report.session_lines(outcome)[2..5].map(line => line.trim()) == [
    `now asked as "Pitch / Damping factor"`,
    "the default changed from 0.7 to 0.8",
    "accepted by line 2",
  ]
  expect summary.lines([outcome]).filter(line => line.contains(". "))
    == ["1. Questions were reworded, and got their old answers", "2. Accepted in the decisions"]
  expect not_needed(outcome.run.ledger.decisions, [outcome]).map(line => line.number) == [1, 3]
}
