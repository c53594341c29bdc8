// These tests begin with the text of two sessions, and of the lines that convert between them.
import server/scenarios { CommandResult }
import ./blame { Blame }
import ./causes
import ./machine { run_with_decisions, script_of, with_tool }
import ./outcome { Outcome }
import ./report
import ./sessions { outcome_of, typed_in }

fn line_for(from: Str, to: Str, factor: Str = "0.001") -> Text {
  "convert \"{from}\" to \"{to}\" by {factor}\n"
}

const to_megawatts: Text = line_for("kW", "MW")

fn with_figures(before: Str, after: Str, decided: Str) -> Outcome {
  outcome_of(
    "s",
    "Go? y\n== Results ==\n{before}",
    "Go? _\n== Results ==\n{after}",
    decided: decided,
  )
}

fn with_questions(log: Str, release: Str, decided: Str = to_megawatts) -> Outcome {
  outcome_of(
    "s",
    "{log}\n== Results ==\nKp = 1",
    "{release}\n== Results ==\nKp = 1",
    decided: decided,
  )
}

// Expects 3300 under the first name to become 3.3 under the second, or else to be left alone. It's
// tried as a figure and as an answer.
fn check(before: Str, after: Str, decided: Str, converts: Bool) {
  figures = with_figures("{before} = 3300", "{after} = 3.3", decided)
  expect (before, after, figures.verdict())
    == (before, after, if converts { :accepted } else { :different })
  answers = with_questions("{before} [5000]: 3300", "{after} [5]: _", decided)
  expect (before, after, typed_in(answers)[0]) == (before, after, if converts { "3.3" } else { "" })
  expect answers.verdict() == figures.verdict()
}

// It's long, so that the other words alone would make a match.
const name = "Peak level before the pitch brake engages"

// Each entry has the spellings of one unit.
const spellings = ["W|watts", "kW|kilowatts", "MW|megawatts", "mW|milliwatts", "kNm|kN-m"]

test "a value is converted exactly if the line has its two units, in any spelling" (seed: u8) {
  (before, after, from, to) = (each(0..5), each(0..5), each(0..5), each(0..5))
  if before == after { return }
  spelled = List.filled_by(4, at => {
    spellings[[before, after, from, to][at]].split('|').list()[(seed >> at) & 1]
  })

  setting = ["(@)", "in @", "[@]", "<@>"][seed >> 6]
  check(
    "{name} {setting.replace("@", spelled[0])}",
    "{name} {setting.replace("@", spelled[1])}",
    line_for(spelled[2], spelled[3]),
    converts: (from, to) == (before, after),
  )
}

test "lines aren't chained" {
  check(
    "{name} (W)",
    "{name} (MW)",
    line_for("W", "kW", "0.1") + line_for("kW", "MW", "0.01"),
    false,
  )
}

test "nothing is converted beside another unit or a scale, on either side" {
  setting = each(
    "at 12 m/s (@)",
    "(@, s)",
    "(@) (furlongs)",
    "(@/s)",
    "per year (@)",
    "(thousands of @)",
    "(@ x 1000)",
    "(@, x 1000)",
    "(@) x 1000",
    "above 5 @",
  )

  (before, after) = each((setting, setting), (setting, "(@)"), ("(@)", setting))
  decided = to_megawatts + line_for("kW, s", "MW, s")
  check("{name} {before.replace("@", "kW")}", "{name} {after.replace("@", "MW")}", decided, false)
}

test "a unit may be unknown, none at all, or a heading's" {
  (before, after, from, to) = each(
    ("@ (furlongs)", "@ (leagues)", "furlongs", "leagues"),
    ("@ in kWe", "@ in MWe", "kWe", "MWe"),
    ("@ in kVAr", "@ in MVAr", "kVAr", "MVAr"),
    ("@ (%)", "@ (-)", "percent", "-"),
    ("-- Loads (kN) --\n@", "-- Loads (MN) --\n@", "kN", "MN"),
  )

  (line, converts) = each((line_for(from, to), true), (line_for(to, from) + to_megawatts, false))
  check(before.replace("@", name), after.replace("@", name), line, converts)
}

test "a closing word stops a conversion if it may be the value's unit" {
  (before, after, converts) = each(
    ("@ (kW) in operation", "@ (MW) in operation", true),
    ("@ (kW) in samples", "@ (MW) in cycles", false),
    ("-- Loads (kW) --\n@ in samples", "-- Loads (MW) --\n@ in samples", false),
    ("@ (kW)", "@ in samples", false),
  )

  check(
    before.replace("@", name),
    after.replace("@", name),
    to_megawatts + line_for("kW", "-"),
    converts,
  )
}

test "a figure is only converted if it's one plain number" {
  outcome = with_figures(
    "Power (kW) = {each("3,300", "3300 4400", "~3300", "high")}",
    "Power (MW) = 3.3",
    to_megawatts,
  )
  expect outcome.comparisons[0].shift is :other_units(_) and outcome.covering_lines().is_empty()
}

test "a converted figure is listed under its new name, and its move is accepted by either" {
  accepted =
    "accept move \"Results / {each("Rated power (kW)", "Nominal power (MW)")}\" from 10% to 10%"
  outcome =
    with_figures("Rated power = 3.30e3 kW", "Nominal power = 3.63 MW", to_megawatts + accepted)
  expect report.session_lines(outcome).map(line => line.trim()) == [
    "s: accepted",
    "used     Go = y",
    "moved    Results / Nominal power (MW) = 3.3, now 3.63 (+10.0%)",
    "accepted by line 2",
    "held     0 of 1 figure",
  ]
}

test "a table's cells aren't converted for the units of its first column" {
  (from, to) = each(("kW", "MW"), ("kWe", "MWe"), ("kVAr", "MVAr"))
  lines = "Power {each("in @", "(@)")} | {name}\n5 | #"
  (before, after) =
    (lines.replace("@", from).replace("#", "3300"), lines.replace("@", to).replace("#", "3.3"))
  expect with_figures(before, after, line_for(from, to)).verdict() == :different
}

test "a result that was read as an answer is converted too" {
  outcome = outcome_of("s", "Go? y\nPower: 3300 kW", "Go? _\nPower: 3.3 MW", decided: to_megawatts)
  expect outcome.fates == [:used(0), :printed] and outcome.verdict() == :accepted
}

test "a unit that hasn't changed is never converted" {
  decided = to_megawatts + line_for("kW", "kilowatts")
  outcome =
    with_questions("Power (kW): 3300\nLoss = 5 kW", "Power in kilowatts: _\nLoss = 5 kW", decided)
  expect typed_in(outcome) == ["3300"] and outcome.verdict() == :same
}

test "a menu's key is neither converted nor typed as a product" {
  (log, release, typed) = each(
    ("Power (kW) (1=low, 2=high): 2", "Power (MW): _", "!"),
    ("Power (kW):\n1) 3300\n2) 5000\nChoice: 2", "Power (MW): _", "!"),
    ("Power (kW): 2000", "Power (MW):\n1) 3.3\n2) 5\nChoice: _", "!"),
    ("Power (kW): 3300", "Power (MW):\n1) 3.3\n2) 5\nChoice: _", "!"),
    ("Power (kW) (0=auto, 1=full): 1000", "Power (MW) (0=auto, 1=full): _", "!"),
    ("Power (kW) (0=auto, 1=full): 3300", "Power (MW) (0=auto, 1=full): _", "3.3"),
  )

  expect typed_in(with_questions(log, release)) == [typed]
}

test "a unit counts against a conversion even where it could be a default" {
  (before, after) = each(("[4, 8 m/s]", "[5]"), ("[5]", "[peak hp]"), ("[furlongs]", "[chains]"))
  expect typed_in(with_questions("Power (kW) {before}: 3300", "Power (MW) {after}: _")) == [""]
}

test "the old default is converted, and a change is accepted in the new unit" {
  (before, after, change) = each(
    ("[5e3]", "[5.0]", ""),
    ("[auto]", "[auto]", ""),
    ("[5000]", "[5000]", `from "5" to "5000"`),
    ("[5000]", "", `from "5" to "(nothing)"`),
    ("", "[5]", `from "(nothing)" to "5"`),
    ("[5,000]", "[5,000]", `from "5,000" to "5,000"`),
  )

  (log, release) = ("Power (kW) {before}: 3300", "Power (MW) {after}: _")
  outcome = with_questions(log, release)
  expect typed_in(outcome) == ["3.3"]
  expect outcome.verdict() == if change == "" { :accepted } else { :different }
  if change == "" { return }

  decided = "{to_megawatts}accept default \"Power ({each("kW", "MW")})\" {change}"
  expect report.session_lines(with_questions(log, release, decided)).map(line => line.trim()) == [
    "s: accepted",
    "unused   Power (kW) = 3300",
    `the units differ in "Power (MW)"`,
    "the default changed {change.replace("\"", "")}",
    "accepted by line 2",
    "withheld Power (MW) = 3.3 (converted by line 1)",
    "held     1 of 1 figure",
  ]
}

test "an answer is converted once, in its round, and not if it was refused" {
  log = "Power (kW): 33\nInvalid\nPower (kW): 3300\n== Results ==\nAgain? y\nPower (kW): 5000"
  outcome = with_questions(log, "Power (MW): _\n== Results ==\nAgain? _\nPower (MW): _")
  expect typed_in(outcome) == ["3.3", "y", "5"]
  expect outcome.fates == [:rejected, :converted(0), :used(1), :converted(2)]

  repeated = with_questions("Power (kW): 3300", "Power (MW): _\nTilt [5]: _\nPower (MW) [5]: _")
  expect typed_in(repeated) == ["3.3", "", "!"] and repeated.verdict() == :unchecked
}

test "a later question may still tie with a converted one, or take its answer" {
  (second, typed) = each(("Net power (MW)", ""), ("Power (kW)", "3300"))
  outcome = with_questions("Power (kW): 3300", "Gross power (MW) [5]: _\n{second} [5]: _")
  expect typed_in(outcome) == ["", typed] and outcome.covering_lines().is_empty()
}

test "a converted answer isn't blamed, even if just the moved sessions share it" {
  outcomes = [("3300", 2), ("3300", 2), ("5000", 1)].map(((power, gain)) => {
    with_questions("Power (kW): {power}\nKi = 1", "Power (MW): _\nKi = {gain}")
  })

  expect causes.differences(outcomes).map(difference => difference.cause)
    == [:calculation, :accepted, :calculation, :accepted, :accepted]
}

test "a converted figure keeps the precision that it was printed with" {
  (before, factor, after, is_rounding) = each(
    ("5000", "0.001", "5.3", false),
    ("5270", "0.001", "5.3", true),
    ("-5250", "0.001", "-5.3", true),
    ("5249", "0.001", "5.3", false),
    ("5000", "0.001", "5.0005", true),
    ("5000", "0.00100", "5.0005", true),
    ("5000", "1e-3", "5.0006", false),
    ("5000.0", "0.001", "5.0005", false),
    ("0", "0.001", "0.3", false),
    ("5.3", "1000", "5250", true),
    ("5.3", "1000", "5249", false),
    ("5.30", "1000", "5270", false),
    ("5.3e3", "0.001", "5.27", true),
    ("5.300D+03", "0.001", "5.27", false),
    ("53E-1", "1000", "5270", true),
    ("12", "0.3048", "3.81", true),
    ("12", "0.3048", "3.82", false),
  )

  outcome = with_figures("Power = {before} kW", "Power = {after} MW", line_for("kW", "MW", factor))
  comparison = outcome.comparisons[0]
  cause = Blame([outcome]).for_moved(0, comparison, comparison.after() else panic("it's printed"))
  expect cause == if is_rounding { :rounding } else { :calculation }
}

test "a converted figure's precision also decides whether a lost answer is blamed" {
  (before, is_rounding) = each(("4000", false), ("4250", true))
  log = "Tilt [1]: 2\nGo? y\nPower = {before} kW"
  found = causes.differences([with_questions(log, "Go? _\nPower = 4.3 MW")])
  expect found[0].cause is :dropped(_)
  expect found[1].cause == if is_rounding { :rounding } else { found[0].cause }
}

test "a figure is converted, and then compared" with scenarios {
  decided = """
    convert "kNm" to "MNm" by 0.001
    """
  logs = [
    ("a.txt", "Gain [2]: 3\n== Results ==\nRated torque = 2405.5 kNm"),
    ("b.txt", "Gain [2]: 4\n== Results ==\nRated torque = 1924.4 kNm"),
  ]
  release = "Gain [2]: _\n== Results ==\nRated torque = 2.4055 MNm"
  stdout = """
    a.txt: accepted
      used     Gain = 3
      held     1 of 1 figure

    b.txt: different
      used     Gain = 4
      moved    Results / Rated torque (MN·m) = 1.9244, now 2.4055 (+25.0%)
      held     0 of 1 figure

    Differences by likely cause

    1. The calculation changed
       - Results / Rated torque (MN·m) moved by +25.0% (1 session)
       in b.txt

    2. Accepted in the decisions
       - line 1: convert "kNm" to "MNm" by 0.001 (2 sessions)
       in every session

    2 sessions: 0 same, 1 accepted, 1 different, 0 unchecked

    """
  with_tool(() => {
    Exec.register("tune", script_of(release))
    expect run_with_decisions(decided, logs) == CommandResult { exit_code: 1, stdout }
    expect Exec.stdin_of(0) == "3\r" and Exec.stdin_of(1) == "4\r"
  })
}

test "a typed answer and an old default are both converted" with scenarios {
  decided = """
    # Release 2

    convert "kW" to "MW" by 0.001
    """
  logs = [
    ("a.txt", "Rated power (kW) [5000]: 3300\n== Results ==\nPower demand = 3.3 MW"),
    ("b.txt", "Rated power (kilowatts) [5000]: \n== Results ==\nPower demand = 5 MW"),
  ]
  release = "Rated power (MW) [5]: _\n== Results ==\nPower demand = 3.3 MW"
  stdout = """
    a.txt: accepted
      unused   Rated power (kW) = 3300
                 the units differ in "Rated power (MW)"
      withheld Rated power (MW) = 3.3 (converted by line 3)
      held     1 of 1 figure

    b.txt: accepted
      unused   Rated power (kW) = 5000 (the old default)
                 the units differ in "Rated power (MW)"
      withheld Rated power (MW) = 5 (converted by line 3)
      held     1 of 1 figure

    Differences by likely cause

    1. Accepted in the decisions
       - line 3: convert "kW" to "MW" by 0.001 (2 sessions)
       in every session

    2 sessions: 0 same, 2 accepted, 0 different, 0 unchecked

    """
  with_tool(() => {
    Exec.register("tune", script_of(release.replace("3.3", "5")))
    Exec.register_once("tune", script_of(release))
    expect run_with_decisions(decided, logs) == CommandResult { exit_code: 0, stdout }
    expect Exec.stdin_of(0) == "3.3\r" and Exec.stdin_of(1) == "5\r"
  })
}

test "a product comes before --answer, and its default's change is reported" with scenarios {
  decided = """
    convert "kW" to "MW" by 0.001
    """
  logs = [("old.txt", "Rated power (kW) [5000]: \n== Results ==\nPower demand = 5 MW\nKp = 2.4")]
  release = "Rated power (MW) [6]: _\n== Results ==\nPower demand = 5 MW\nKp = 2.2"
  stdout = """
    old.txt: different
      unused   Rated power (kW) = 5000 (the old default)
                 the units differ in "Rated power (MW)"
                 the default changed from 5 to 6
      withheld Rated power (MW) = 5 (converted by line 1)
      moved    Results / Kp = 2.4, now 2.2 (-8.3%)
      held     1 of 2 figures

    Differences by likely cause

    1. The default changed in "Rated power (MW)"
       - from 5 to 6, and the old default was entered (1 session)
       in old.txt

    2. The calculation changed
       - Results / Kp moved by -8.3% (1 session)
       in old.txt

    3. Accepted in the decisions
       - line 1: convert "kW" to "MW" by 0.001 (1 session)
       in old.txt

    1 session: 0 same, 0 accepted, 1 different, 0 unchecked

    """
  with_tool(() => {
    Exec.register("tune", script_of(release))
    expect run_with_decisions(decided, logs, "--answer 'rated power=9'")
      == CommandResult { exit_code: 1, stdout }
    expect Exec.stdin_of(0) == "5\r"
  })
}

test "neither 3,300 nor a value in watts is converted" with scenarios {
  decided = """
    convert "W" to "kW" by 0.001
    convert "kW" to "MW" by 0.001
    """
  logs = [
    ("a.txt", "Rated power (kW) [5000]: 3,300\n== Results ==\nPower demand = 3.3 MW"),
    ("b.txt", "Rated power (W) [5000000]: 3300000\n== Results ==\nPower demand = 3.3 MW"),
  ]
  release = "Rated power (MW) [5]: _\n== Results ==\nPower demand = 3.3 MW"
  stdout = """
    a.txt: different
      unused   Rated power (kW) = 3,300
                 the units differ in "Rated power (MW)"
      withheld Rated power (MW) = 3.3 (from --answer)
      held     1 of 1 figure

    b.txt: different
      unused   Rated power (W) = 3300000
                 the units differ in "Rated power (MW)"
      withheld Rated power (MW) = 3.3 (from --answer)
      held     1 of 1 figure

    Differences by likely cause

    1. The units changed in "Rated power (MW)"
       - the answer to "Rated power (kW)" was withheld, and 3.3 was entered from --answer (1 session)
       - the answer to "Rated power (W)" was withheld, and 3.3 was entered from --answer (1 session)
       in every session

    Not needed: line 1: convert "W" to "kW" by 0.001
    Not needed: line 2: convert "kW" to "MW" by 0.001
    2 sessions: 0 same, 0 accepted, 2 different, 0 unchecked

    """
  with_tool(() => {
    Exec.register("tune", script_of(release))
    expect run_with_decisions(decided, logs, "--answer 'rated power=3.3'")
      == CommandResult { exit_code: 1, stdout }
    expect Exec.stdin_of(0) == "3.3\r" and Exec.stdin_of(1) == "3.3\r"
  })
}

test "a tie is only converted once it's settled" with scenarios {
  decided = """
    convert "kW" to "MW" by 0.001
    separate "Rated mechanical power (kW)" from "Rated power (MW)"
    """
  logs = [
    (
      "a.txt",
      "Rated electrical power (kW) [5000]: 3.3e3\nRated mechanical power (kW) [5000]: 3500\n== Results ==\nKp = 2.4",
    ),
    (
      "b.txt",
      "Rated electrical power (kW) [5000]: 3.3e3\nRated aerodynamic power (kW) [5000]: 3500\n== Results ==\nKp = 2.4",
    ),
  ]
  release = "Rated power (MW) [5]: _\n== Results ==\nKp = 2.4"
  stdout = """
    a.txt: different
      unused   Rated electrical power (kW) = 3.3e3
                 the units differ in "Rated power (MW)"
      unused   Rated mechanical power (kW) = 3500
                 the release didn't ask for it
      withheld Rated power (MW) = 3.3 (converted by line 1)
      held     1 of 1 figure

    b.txt: different
      unused   Rated electrical power (kW) = 3.3e3
                 "Rated power (MW)" matches "Rated electrical power (kW)" and "Rated aerodynamic power (kW)" about equally well
      unused   Rated aerodynamic power (kW) = 3500
                 "Rated power (MW)" matches "Rated electrical power (kW)" and "Rated aerodynamic power (kW)" about equally well
      withheld Rated power (MW) = 5 (the release's default)
      held     1 of 1 figure

    Differences by likely cause

    1. "Rated mechanical power (kW)" is no longer asked
       - the old answer went unused (1 session)
       in a.txt

    2. "Rated power (MW)" has no clear match
       - the old answer was withheld, and the release's default was taken (1 session)
       in b.txt

    3. Accepted in the decisions
       - line 1: convert "kW" to "MW" by 0.001 (1 session)
       in a.txt

    2 sessions: 0 same, 0 accepted, 2 different, 0 unchecked

    """
  with_tool(() => {
    Exec.register("tune", script_of(release))
    expect run_with_decisions(decided, logs) == CommandResult { exit_code: 1, stdout }
    expect Exec.stdin_of(0) == "3.3\r" and Exec.stdin_of(1) == "\r"
  })
}

test "5000 kW to 5.3 MW isn't put down to rounding" with scenarios {
  decided = """
    convert "kW" to "MW" by 0.001
    """
  logs = [("old.txt", "Gearbox ratio [97]: 90\n== Results ==\nPeak power: 5000 kW")]
  release = "Gearbox ratio [97]: _\n== Results ==\nPeak power: 5.3 MW"
  stdout = """
    old.txt: different
      used     Gearbox ratio = 90
      moved    Results / Peak power (MW) = 5, now 5.3 (+6.0%)
      held     0 of 1 figure

    Differences by likely cause

    1. The calculation changed
       - Results / Peak power (MW) moved by +6.0% (1 session)
       in old.txt

    2. Accepted in the decisions
       - line 1: convert "kW" to "MW" by 0.001 (1 session)
       in old.txt

    1 session: 0 same, 0 accepted, 1 different, 0 unchecked

    """
  with_tool(() => {
    Exec.register("tune", script_of(release))
    expect run_with_decisions(decided, logs) == CommandResult { exit_code: 1, stdout }
    expect Exec.stdin_of(Exec.calls.size - 1) == "90\r"
  })
}

test "5270 kW to 5.3 MW is put down to rounding" with scenarios {
  decided = """
    convert "kW" to "MW" by 0.001
    """
  logs = [("old.txt", "Gearbox ratio [97]: 90\n== Results ==\nPeak power: 5270 kW")]
  release = "Gearbox ratio [97]: _\n== Results ==\nPeak power: 5.3 MW"
  stdout = """
    old.txt: different
      used     Gearbox ratio = 90
      moved    Results / Peak power (MW) = 5.27, now 5.3 (+0.57%)
      held     0 of 1 figure

    Differences by likely cause

    1. Figures are printed to a different number of places
       - Results / Peak power (MW) moved by +0.57% (1 session)
       in old.txt

    2. Accepted in the decisions
       - line 1: convert "kW" to "MW" by 0.001 (1 session)
       in old.txt

    1 session: 0 same, 0 accepted, 1 different, 0 unchecked

    """
  with_tool(() => {
    Exec.register("tune", script_of(release))
    expect run_with_decisions(decided, logs) == CommandResult { exit_code: 1, stdout }
    expect Exec.stdin_of(Exec.calls.size - 1) == "90\r"
  })
}
