// These tests begin with the text of two sessions, and of the lines that accept their changes.
import server/scenarios { CommandResult }
import ./machine { run_with_decisions, script_of, with_tool }
import ./outcome { Outcome, Verdict, not_needed }
import ./report
import ./sessions { outcome_of, typed_in }
import ./summary

// The defaults are given with their brackets.
fn with_defaults(before: Str, after: Str, decided: Str) -> Outcome {
  (log, release) = ("Damping ratio {before}: \nKp = 1", "Damping factor {after}: _\nKp = 1")
  outcome_of("s", "== Pitch ==\n{log}", "== Pitch ==\n{release}", decided: decided)
}

fn default_line(from: Str, to: Str, name: Str = "Pitch / Damping ratio") -> Text {
  "accept default \"{name}\" from \"{from}\" to \"{to}\"\n"
}

test "a default is accepted exactly for its name and its two values, and the old one is typed" {
  name = each("Pitch / Damping ratio", "Pitch / Damping factor", "Damping ratio", "Pitch / Damping")
  (from, to) = (each("0.7", "0.70", "0.8", "0.71"), each("0.8", "8e-1", "0.7", ""))
  outcome = with_defaults("[0.7]", "[0.8]", default_line(from, to, name))
  fits = name.starts_with("Pitch / Damping ") and from is "0.7" | "0.70" and to is "0.8" | "8e-1"
  expect outcome.verdict() == if fits { :accepted } else { :different }
  expect typed_in(outcome) == ["0.7"]
}

test "a default may be accepted if it's a word, or has come or gone" {
  (before, after, from, to) = each(
    ("[Y/n]", "[y/N]", "yes", "N"),
    ("[fast]", "[slow]", "fast", "slow"),
    ("[5]", "", "5", "(nothing)"),
    ("", "[5]", "", "5"),
  )

  expect with_defaults(before, after, default_line(from, to)).verdict() == :accepted
  expect with_defaults(before, after, default_line(to, from)).verdict() == :different
}

test "a line for a default that didn't change leaves the session the same" {
  expect with_defaults("[0.7]", "[0.70]", default_line("0.7", "0.70")).verdict() == :same
}

test "the first line that fits counts, and its group comes after the harmless ones" {
  decided = default_line("1", "2") + default_line("0.7", "0.8").repeat(2)
  outcome = with_defaults("[0.7]", "[0.8]", decided)
  expect report.session_lines(outcome)[2..5].map(line => line.trim()) == [
    `now asked as "Pitch / Damping factor"`,
    "the default changed from 0.7 to 0.8",
    "accepted by line 2",
  ]
  expect summary.lines([outcome]).filter(line => line.contains(". "))
    == ["1. Questions were reworded, and got their old answers", "2. Accepted in the decisions"]
  expect not_needed(outcome.run.ledger.decisions, [outcome]).map(line => line.number) == [1, 3]
}

fn with_gains(before: Str, after: Str, decided: Str) -> Outcome {
  outcome_of("s", "Go? y\nProportional gain = {before}", "Go? _\nKp = {after}", decided: decided)
}

test "a move is accepted as whole-number arithmetic says" (before: i8, after: i8, width: u8) {
  (moved, base) = ((Int(after) - before) * 100, Int(before).abs())
  percent = moved / max(base, 1)
  low = percent + each(-1, 0, 1) - each(0, Int(width))
  high = low + width
  line = "accept move \"{each("Kp", "Proportional gain")}\" from {low}% to {high}.0%"
  expect with_gains("{before}e-1", "{after}0e-2", line).verdict()
    == if moved.abs() <= base {
      :same
    } else if base > 0 and low * base <= moved <= high * base {
      :accepted
    } else {
      :different
    }
}

test "only a move that has a percentage is accepted" {
  (before, after) = each(("0", "1"), ("1 2", "2 4"), ("1", "NaN"), ("1", "2 s"), ("1", ""))
  expect with_gains(before, after, `accept move "Kp" from -1e9% to +1e9%`).verdict() == :different
}

test "an accepted move gets the last note, and doesn't count as held" {
  decided = """
    accept move "Ki" from 50% to 50%
    accept move "Kp" from 50% to 50%
    accept move "Proportional gain" from 0% to 100%
    """
  expect report.session_lines(with_gains("2", "3", decided))[2..].map(line => line.trim()) == [
    "moved    Proportional gain = 2, now 3 (+50.0%)",
    `now printed as "Kp"`,
    "accepted by line 2",
    "held     0 of 1 figure",
  ]
}

test "a session isn't accepted if any other change is left, or it doesn't reach its end" {
  log = "Damping [0.7]: \nPower (kW) [5]: 3\n== Results ==\nKp = 2\nKi = 1 s\nAll is well"
  release = "Damping [0.8]: _\nPower (kW) [5]: _\n== Results ==\nKp = 3\nKi = 1 s\nAll is well"
  decided = default_line("0.7", "0.8", "Damping") + `accept move "Results / Kp" from 50% to 50%`
  (before, after, verdict) = each(
    ("Ki = 1 s", "Ki = 1.001 s\nMass = 4", Verdict.accepted),
    ("Power", "Tilt [5]: _\nPower", :accepted),
    ("[5]", "[6]", :different),
    ("kW", "MW", :different),
    ("Power (kW) [5]: _", "", :different),
    ("Ki = 1 s", "Ki = 1.5 s", :different),
    ("Ki = 1 s", "Ki = 1 ms", :different),
    ("Ki = 1 s", "", :different),
    ("well", "lost", :different),
    ("Power", "Tilt: _\nPower", :unchecked),
  )

  outcome = outcome_of("s", log, release.replace(before, after), decided: decided)
  written = summary.lines([outcome]).join("\n")
  expect outcome.verdict() == verdict and written.count("line 1: ") == 1
  expect not written.contains("changed in \"Damping") and not written.contains("Kp moved")
}

test "a default and a move are accepted only as far as their lines go" with scenarios {
  decided = """
    accept move "Results / Filter corner (Hz)" from -12.5% to -12%
    accept default "Damping ratio" from "0.70" to "0.8"
    """
  logs = [
    ("a.txt", "Damping ratio [0.7]: \n== Results ==\nFilter corner = 0.40 Hz"),
    ("b.txt", "Damping ratio [0.6]: \n== Results ==\nFilter corner = 0.4001 Hz"),
    ("c.txt", "Damping ratio [0.8]: \n== Results ==\nFilter corner = 0.35 Hz"),
  ]
  release = "Damping ratio [0.8]: _\n== Results ==\nFilter corner = 0.35 Hz"
  stdout = """
    a.txt: accepted
      used     Damping ratio = 0.7 (the old default)
                 the default changed from 0.7 to 0.8
                 accepted by line 2
      moved    Results / Filter corner (Hz) = 0.40, now 0.35 (-12.5%)
                 accepted by line 1
      held     0 of 1 figure

    b.txt: different
      used     Damping ratio = 0.6 (the old default)
                 the default changed from 0.6 to 0.8
      moved    Results / Filter corner (Hz) = 0.4001, now 0.35 (-12.5%)
      held     0 of 1 figure

    c.txt: same
      used     Damping ratio = 0.8 (the old default)
      held     1 of 1 figure

    Differences by likely cause

    1. The default changed in "Damping ratio"
       - from 0.6 to 0.8, and the old default was entered (1 session)
       in b.txt

    2. The calculation changed
       - Results / Filter corner (Hz) moved by -12.5% (1 session)
       in b.txt

    3. Accepted in the decisions
       - line 1: accept move "Results / Filter corner (Hz)" from -12.5% to -12% (1 session)
       - line 2: accept default "Damping ratio" from "0.70" to "0.8" (1 session)
       in a.txt

    3 sessions: 1 same, 1 accepted, 1 different, 0 unchecked

    """
  with_tool(() => {
    Exec.register("tune", script_of(release))
    expect run_with_decisions(decided, logs) == CommandResult { exit_code: 1, stdout }
    expect Exec.stdin_of(0) == "0.7\r"
      and Exec.stdin_of(1) == "0.6\r"
      and Exec.stdin_of(2) == "0.8\r"
  })
}
