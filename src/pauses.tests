// These tests know which prompts only ask for Enter.
import server/scenarios
import ./machine { run_replay, script_of, with_tool }
import ./sessions { listing_of, outcome_of, typed_for }

const requests = ["Press Enter", "Please hit <Return>", "PRESS ANY KEY", "Press the [Enter] key"]

const purposes = [
  "calculate",
  "run a check",
  "see the key results",
  "return to the main menu",
  "tune region 2",
  "keep going",
  "calculate, plot and save",
  "re-run the solver (this may take a while)",
]

test "a prompt that only asks for Enter is treated as \"Press Enter to continue\" is" {
  pause = "{each(requests)} to {each(purposes)}{each("", "...", ": ", ":", " > ")}"
  lines = each(
    "Gain [1]: _\n@_\n== Results ==\nKp = 1",
    "Gain [1]: _\n1. Site\n2. Loads\n@_\n== Results ==\nKp = 1",
    "Gain [1]: _\n== Results ==\nKi = 3\n@_\nKp = 1\nStable",
  )

  (own, usual) = (lines.replace("@", pause), lines.replace("@_\n", ""))
  expect (own, listing_of(own.replace("_", ""), own.replace("= 1", "= 2")))
    == (own, listing_of(usual.replace("_", ""), usual.replace("= 1", "= 2")))
}

test "one that also offers a value or another key is a question" {
  purpose = each(
    "accept 5",
    "use PID",
    "keep the current gain",
    "calculate with PID",
    "calculate at 12 m/s",
    "calculate [fast]",
    "calculate (default fast)",
    "calculate (y/n)",
    "calculate, q to quit",
    "calculate, back to edit",
    "calculate (Esc cancels)",
    "calculate or type a gain",
    "calculate - Tab for help",
    "calculate, any other key to quit",
  )

  outcome = outcome_of("s", "", "{each(requests)} to {purpose}: _")
  expect (purpose, outcome.run.ledger.exchanges.size) == (purpose, 1)
}

test "so is one at which the old session typed something" {
  (prompt, answer) = ("Press Enter to skip:", each(" 0.3", " north", "\n0.3"))
  outcome = outcome_of("s", "{prompt}{answer}\nKp = 1", "{prompt} _\nKp = 1")
  expect outcome.verdict() == :same and outcome.run.ledger.exchanges[0].typed == answer.trim()
}

test "the results can follow a pause, if nothing else is asked" {
  lines = "Press Enter to calculate: _\n== Results ==\nThe margin is 45 deg"
    + each("", "\nMargin > limit")
  expect outcome_of("s", lines.replace("_", ""), lines).verdict() == :same
}

test "a pause that looks like a question still ends the results, and hides no remark" {
  lines = "Go? _\n== Results ==\nKp = 1\nPress [Enter] to plot: _\nStable\nCopies: _"
  log = lines.replace("plot: _", "plot: ").replace("_", "2")
  expect typed_for(log, lines) == ["2", "2"] and outcome_of("s", log, lines).verdict() == :same
  expect outcome_of("s", log, lines.replace("Stable", "Unstable")).verdict() == :different
}

test "\"Press Enter to calculate\" doesn't stop an unchanged release" with scenarios {
  lines = "Gain [1]: _\nPress Enter to calculate_\n== Results ==\nKp = 1.5"
  with_tool(() => {
    Exec.register("tune", script_of(lines))
    expect run_replay(lines.replace("_", "")).exit_code == 0 and Exec.stdin_of(0) == "1\r\r"
  })
}
