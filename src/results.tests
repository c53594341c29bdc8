// These tests begin with the text of the results, and know which of it is a figure.
import ./outcome { Verdict }
import ./sessions { outcome_of }

// The release waits at each underscore, where the old session typed y.
fn verdict_of(recorded: Str, release: Str) -> Verdict {
  outcome_of("s", recorded.replace("_", "y"), release).verdict()
}

test "a result that looks like a heading, a table's titles or a remark is compared" {
  (line, before, after) = each(
    ("--> Margin = 45 deg", "45", "15"),
    ("*** Phase margin 45 deg ***", "45", "15"),
    ("Section 3 chord 4.5 m", "4.5", "1.5"),
    ("[4.5e-3 1.0]", "4.5", "1.5"),
    ("Stable      yes", "yes", "no"),
    ("Closed loop status   stable\nGain margin   6", "stable", "unstable"),
    ("== Loads ==\nWarning: margin is 45 deg", "45", "15"),
    ("== Loads ==\nThrust: 7\nStable with a margin of 45 deg", "45", "15"),
    ("Gain [dimensionless]: 3\nStable with a margin of 45 deg", "45", "15"),
  )

  lines = "Go? _\n== Results ==\nKp = 2\n{line}"
  expect (line, verdict_of(lines, lines)) == (line, :same)
  expect (line, verdict_of(lines, lines.replace(before, after))) == (line, :different)
}

test "results start at a heading that has punctuation in it" {
  lines = "Go? _\n== Results: pitch ==\nKp = 2\nStable with a margin of 45 deg"
  expect verdict_of(lines, lines.replace("45", "15")) == :different
}
