// These tests begin with the text of the results, and know which of it is a figure.
import ./sessions { outcome_of, verdict_of }

test "a result that looks like a heading, a table's titles or a remark is compared" {
  (line, before, after) = each(
    ("--> Margin = 45 deg", "45", "15"),
    ("*** Phase margin 45 deg ***", "45", "15"),
    ("Section 3 chord 4.5 m", "4.5", "1.5"),
    ("[4.5e-3 1.0]", "4.5", "1.5"),
    ("Stable      yes", "yes", "no"),
    ("Closed loop status   stable\nGain margin   6", "stable", "unstable"),
    ("== Loads ==\nWarning: margin is 45 deg", "45", "15"),
    ("== Loads ==\nThrust: 7\nStable with a margin of 45 deg", "45", "15"),
    ("Gain [dimensionless]: 3\nStable with a margin of 45 deg", "45", "15"),
  )

  lines = "Go? _\n== Results ==\nKp = 2\n{line}"
  expect (line, verdict_of(lines, lines)) == (line, :same)
  expect (line, verdict_of(lines, lines.replace(before, after))) == (line, :different)
}

test "results start at a heading that has punctuation in it" {
  lines = "Go? _\n== Results: pitch ==\nKp = 2\nStable with a margin of 45 deg"
  expect verdict_of(lines, lines.replace("45", "15")) == :different
}

// The ways to print a result. Its name replaces the N, and its value the V.
const number_layouts = [
  "N = V",
  "N: V deg",
  "N [deg]: V",
  "N [dimensionless]: V",
  "N      V",
  "N ...... V",
  "The N is V deg",
  "--> N = V",
  "==> N: V",
  "** N = V deg **",
  "# N = V",
  "[N = V]",
  "*** N V deg ***",
  "--- V deg of N ---",
  "Section 3 N V m",
  "Step 1: V deg of N",
  "[Ve-3 1.0]",
  "Warning: N is V",
  "| N | V |",
  "Wind | N\n-----+----\n12   | V",
  "N:\n  V deg",
  "N[1] = V",
  "N[2]: V",
  "N: [V]",
  "N = [V,3]",
  "The N [V 3]",
  "N = [[V, 3], [1, 2]]",
  "Wind  N\n12  3\n> 25  V",
  "N@12m/s = V %",
  "N@rated V %",
  "$ V of N",
]

const word_layouts = [
  "N = V",
  "N: V",
  "N:V",
  "N      V",
  "N ...... V",
  "| N | V |",
  "--> N: V",
  "** N = V **",
  "Check  Status\nN  V",
  "Warning: N is V",
]

const result_names = ["margin", "overshoot", "thrust", "chord"]

const result_headings = [
  "== Results ==",
  "Results\n-------",
  "Results",
  "Summary:",
  "*** RESULTS! ***",
  "== Results: pitch ==",
  "## Final (recommended) gains",
  "== Results ==\nKp = 2\n== Loads ==",
]

// What a recording may have after the calculator has ended.
const shell_prompts = [
  "",
  "$ exit 0",
  "ann@rig-2:~/run 7$ exit",
  "(venv) ann@rig-2:~$ exit",
  "[ann@rig-2 tune]# exit",
  "ann@mac-2 tune % exit",
  "bash-5.1$ exit",
  "sh-4.2# ",
]

// Only the result at position `moved` has another value.
fn printout(picks: [u8], moved: Int?) -> Text {
  var text = ""
  for at, pick in picks {
    layout = Int(pick) % (number_layouts.size + word_layouts.size)
    line = if number_layouts.get(layout) is some(written) {
      written.replace("V", if moved == at { "15" } else { "45" })
    } else {
      word_layouts[layout - number_layouts.size].replace(
        "V",
        if moved == at { "no" } else { "yes" },
      )
    }

    text.add("{line.replace("N", result_names[at])}\n")
  }

  text
}

test "any one result that moves is noticed, whatever is printed around it" (
  first: u8,
  others: List<u8>,
  pick: u8,
) {
  picks = [first] + others.first_items(result_names.size - 1)
  start = "Go? _\n{each(result_headings)}\n"
  end = ["", "Again? [y/N] _", "Done."][pick % 3]
  recorded = start + printout(picks, none) + end
  log = "{recorded}\n{shell_prompts[Int(pick) / 3 % shell_prompts.size]}"
  expect (log, verdict_of(log, recorded)) == (log, :same)
  for moved in 0..picks.size {
    release = start + printout(picks, moved) + end
    expect (release, verdict_of(log, release)) == (release, :different)
  }
}

test "a result that's marked like a heading has its tolerance" {
  line = each("--> Margin = 45", "*** Margin 45 deg ***", "Section 3 chord 45 m")
  lines = "Go? _\n== Results ==\n{line}\nKp = 2"
  expect verdict_of(lines, lines.replace("45", "45.1")) == :same
}

test "results under numbered headings may be reordered" {
  heading = each("-- Notch @ --", "*** Notch @ ***", "-- Wind = @ m/s --", "At @ m/s:")
  (one, two) = ("{heading.replace("@", "1")}\nKp = 3\n", "{heading.replace("@", "2")}\nKp = 4\n")
  expect verdict_of("Go? _\n== Results ==\n{one}{two}", "Go? _\n== Results ==\n{two}{one}") == :same
}

test "a result isn't taken for a question or for the shell's prompt" {
  line = each(
    "Gain[1] = 45",
    "Poles: [45]",
    "Closed loop poles [45 3]",
    "Wind  Kp\n12  45\n> 25  3",
    "Overshoot@12m/s = 45 %",
    "$ 45 per MWh",
  )

  lines = "Go? _\n== Results ==\nKp = 2\n{line}"
  expect (line, verdict_of(lines, lines)) == (line, :same)
  expect (line, verdict_of(lines, lines.replace("45", "15"))) == (line, :different)
}

test "results with one name and no heading are compared in order" {
  lines = "Go? _\nPole: 1\nPole: 2\nPole: 45"
  expect verdict_of(lines, lines) == :same
  expect verdict_of(lines, lines.replace("45", "15")) == :different
}

test "the shell's prompt isn't a result" {
  lines = "Go? _\n== Results ==\nKp = 2"
  expect verdict_of("{lines}\n{each("bash-5.1$ exit", "(venv) ann@rig-2:~$ exit")}", lines) == :same
}

// The ways to print a result, whose value goes in place of the @.
const result_lines = [
  "Margin = @",
  "Margin=@",
  "Margin (deg): @",
  "Kp = 1, Margin = @ deg; Ki = 2",
  "Margin      @ deg",
  "Stable with a margin of @ deg",
  "- margin of @ deg",
  "Wind | Margin\n-----+-------\n12   | @",
  "1. Margin: @ deg\n2. Settling: 3 s",
  "1) Stable with a margin of @ deg\n2) No resonance",
  "Checks:\n1. No resonance\n2. Stable with a margin of @ deg",
]

test "a result that moved is noticed however it's printed, and whatever is asked next" {
  heading =
    each("== Results ==\n", "Results\n-------\n", "Summary:\n", "== Results ==\n== Loads ==\n")
  question = each("", "Save? [y/N] _", "Save? (y/n) _", "Again? _", "\nSave as [out]: _")
  lines = "Go? _\nGain = 1\n{heading}{each(result_lines)}\n{question}"
  recorded = lines.replace("_", "n").replace("@", "45")
  expect (lines, verdict_of(recorded, lines.replace("@", "45.1"))) == (lines, :same)
  expect (lines, verdict_of(recorded, lines.replace("@", "15"))) == (lines, :different)
}

test "a result that's a word is compared if it has a name" {
  lines = "Go? _\n== Results ==\nGain = 1\nStable{each(": ", " = ", "=")}yes"
  expect verdict_of(lines.replace("_", "y"), lines) == :same
  expect verdict_of(lines.replace("_", "y"), lines.replace("yes", "no")) == :different
}

test "a menu after the results isn't one of them" {
  lines =
    "Go? _\n== Results ==\nGain = 1\nNext rating:\n1) @\n2) #\n{each("Choice", "Rating [1]")}: "
  recorded = lines.replace("_", "y").replace("@", "3 MW").replace("#", "5 MW") + "2"
  outcome = outcome_of("s", recorded, lines.replace("@", "5 MW").replace("#", "3 MW") + "_")
  expect outcome.comparisons.size == 1 and outcome.run.ledger.exchanges[1].typed == "1"
}
