// These tests ask each question on one line, and wait for its answer on another.
import server/scenarios { CommandResult }
import ./machine { run_replay, script_of, with_tool }
import ./report
import ./sessions { outcome_of, typed_in }

const forms = [
  ">> ", ">>> ", "? ", ": ", "=> ", "--> ", "  » ", "❯ ", "[5000]: ", "[5000] ", "[5000] > ",
  "(5000)? ", "(default 5000): ", "(0-9000) [5000]: ", "\n> ", "\n\n>> ",
]

const results = "== Results ==\nKp = 1\n"

test "a question above any such prompt is read as if it were on the prompt's line" {
  name = each(
    "Rated power (@)",
    "Rated power [@]:",
    "Rated power in @: ",
    "What is the rated power? (@)",
    "2. Rated power (@)",
    "Step 2: Rated power (units: @)",
    "Please enter the power at 12 m/s (@)",
    "Rated power, must be positive (@)",
  )

  form = each(forms)
  start = each("", "== Turbine ==\n", "Blades\n{form}_\n{results}")
  (power, height) = ("{name}\n{form}_\n", "Hub height (m)\n{form}_\n")
  log = start.replace("_", "3")
    + power.replace("@", "kW").replace("_", "3300")
    + height.replace("_", "90")
    + results
  count = start.count("_")
  same = outcome_of("s", log, start + power.replace("@", "kW") + height + results)
  expect (log, same.verdict()) == (log, :same)
  reordered = outcome_of("s", log, start + height + power.replace("@", "kilowatts") + results)
  expect (log, typed_in(reordered)[count..].join(" ")) == (log, "90 3300")
  changed = outcome_of("s", log, start + power.replace("@", "MW") + height + results)
  expect (log, changed.run.ledger.exchanges[count].decision) == (log, :other_units(count))
}

test "a result above such a prompt is still compared" {
  (line, before, after) = each(
    ("Gain = 0.5", "0.5", "0.9"),
    ("Gain: 0.5", "0.5", "0.9"),
    ("{results}Gain: 0.5 s", "0.5", "0.9"),
    ("{results}Gain[1] = 0.5", "0.5", "0.9"),
    ("{results}Status: well damped", "well", "poorly"),
    ("{results}Thrust (kN)   800", "800", "900"),
    ("{results}The margin is 45 deg", "45", "15"),
    ("{results}*** Margin 45 deg ***", "45", "15"),
    ("{results}Wind  Gain\n12  0.5", "0.5", "0.9"),
    ("{results}The pitch loop is now stable", "now", "marginally"),
  )

  lines = "Blades [3]: _\n{line}\n{each("? ", "[y/N]: ", "\n(y/n)? ")}_"
  log = lines.replace("3]: _", "3]: 2").replace("_", "n")
  expect (log, outcome_of("s", log, lines).verdict()) == (log, :same)
  expect (log, outcome_of("s", log, lines.replace(before, after)).verdict()) == (log, :different)
}

test "a result that starts like such a prompt isn't taken for an answer" {
  line = each("Gain\n=> 0.5", "Gain\n= 0.5", "Gain\n[1] 0.5", "Checks\n>> Gain is 0.5", ">> 0.5")
  lines = "Blades\n>> _\n{results}{line}"
  log = lines.replace("_", "2")
  expect (log, outcome_of("s", log, lines).verdict()) == (log, :same)
  expect (log, outcome_of("s", log, lines.replace("0.5", "0.9")).verdict()) == (log, :different)
}

test "a menu above such a prompt is still followed" {
  menu = each(
    "Controller:\n1) @\n2) #",
    "Controller:\n1) @\n   simple\n2) #\n   simple",
    "1) @\n2) #\nWhich controller?",
    "Controller:\n1) @: usual\n2) #: usual\nYour choice",
  ) + each("\n>> ", "\n? ", "\n\n[1]: ")
  log = menu.replace("@", "PI").replace("#", "PID") + "2"
  outcome = outcome_of("s", log, menu.replace("@", "PID").replace("#", "PI") + "_")
  expect (log, typed_in(outcome)) == (log, ["1"])
}

test "after a complaint, such a prompt asks the same question again" {
  complaint = each(
    "Invalid number, try again",
    "Invalid value: 99",
    "Please enter a number from 1 to 4",
    "Blades must be under 5",
    "Out of range: 99\nBlades",
  )

  form = each(">> ", "? ", "[3]: ")
  log = "Blades\n{form}99\n{complaint}\n{form}2\n{results}"
  outcome = outcome_of("s", log, "Blades\n{form}_\n{results}")
  expect (log, typed_in(outcome), outcome.verdict()) == (log, ["2"], :same)
  expect typed_in(outcome_of("s", log, "Blades\n{form}_\n{complaint}\n{form}_")) == ["2", "!"]
}

test "each round gets its answers, and its questions aren't results" {
  form = each(">> ", "? ", ": ", "» ")
  round = "Notch 1 depth\n{form}_\nNotch 2 depth\n{form}_\n{results}"
  outcome = outcome_of("s", round.replace("_", "3") + round.replace("_", "4"), round + round)
  expect (form, typed_in(outcome), outcome.verdict()) == (form, ["3", "3", "4", "4"], :same)
  expect report.session_lines(outcome).last() == "  held     1 of 1 figure"
}

test "a word or a yes is an answer there too" {
  (question, answer) = each(
    ("Solver\n>> ", "fast"),
    ("Blades\n--> _\nSolver\n--> ", "fast"),
    ("Use the filter?\n[y/N] ", "y"),
    ("Blades [3]: _\n{results}Save as?\n>> ", "out"),
  )

  outcome = outcome_of("s", "{question.replace("_", "2")}{answer}\nKi = 1", "{question}_\nKi = 1")
  expect (question, typed_in(outcome).last(), outcome.verdict()) == (question, answer, :same)
}

test "a line of output isn't the answer to a question whose default was accepted" {
  (asked, default) = each(("Blades [3]:", "3"), ("Show the gains? [Y/n]", "y"))
  rest = "\n{each("--> Solving now", "--> Done", "» Solving", "= 5")}\n{results}"
  log = asked + each("", " ") + rest
  expect (log, typed_in(outcome_of("s", log, "{asked} _{rest}"))) == (log, [default])
}

test "a heading, a menu's prompt or a line like the shell's keeps its meaning above such a prompt" {
  lines = each(
    "Mass [1]: _\n-- Filter --\n? _\nMass [1]: _",
    "Type:\n1) PI (default)\n2) PID\nChoice: ~\n? _",
    "$ per MWh\n? _",
  ) + "\n{results}"
  log = lines.replace("_", "2").replace("~", "")
  expect (log, outcome_of("s", log, lines.replace("~", "_")).verdict()) == (log, :same)
}

test "a question may end as a prompt does" {
  lines = "Power (kW) [5000]: \n>> _\nHeight (m) [90]: \n>> _\n{results}"
  expect typed_in(outcome_of("s", lines.replace("_", "7"), lines)) == ["7", "7"]
}

test "numbered results aren't the menu of a result that starts like such a prompt" {
  lines = "Go? _\nSummary:\n1. Mode at 3 Hz\n2. Mode at 5 Hz\n{each("=> 45", ">> Lag 45 s")}"
  expect outcome_of("s", lines.replace("_", "y"), lines).verdict() == :same
}

test "a prompt with no words is in the units of the line above" with scenarios {
  log = "Hub height (m)\n>> 90\nRated power (kW)\n>> 3300\n== Results ==\nKp = 1.5"
  release = "Hub height (m)\n>> _\nRated power (MW)\n>> _\n== Results ==\nKp = 1.5"
  stdout = """
    old.txt: unchecked
      used     Hub height (m) = 90
      unused   Rated power (kW) = 3300
                 the units differ in "Rated power (MW)"
      withheld Rated power (MW)
      stopped  a question had no answer

    Differences by likely cause

    1. The units changed in "Rated power (MW)"
       - the answer to "Rated power (kW)" was withheld, and the replay stopped (1 session)
       in old.txt

    1 session: 0 same, 0 different, 1 unchecked

    """
  with_tool(() => {
    Exec.register("tune", script_of(release))
    expect run_replay(log) == CommandResult { exit_code: 3, stdout }
    expect Exec.stdin_of(Exec.calls.size - 1) == "90\r"
  })
}
