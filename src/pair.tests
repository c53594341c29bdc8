// These tests begin with the text of two sessions, and of the lines that pair their questions.
import server/scenarios { CommandResult }
import ./machine { run_with_decisions, script_of, with_tool }
import ./outcome { Outcome, not_needed }
import ./report
import ./sessions { outcome_of, typed_in }

fn pair(recorded: Str, live: Str) -> Text { "pair \"{recorded}\" with \"{live}\"\n" }

fn paired(log: Str, release: Str, decided: Str) -> Outcome {
  outcome_of(
    "s",
    "{log}\n== Results ==\nKp = 1",
    "{release}\n== Results ==\nKp = 1",
    decided: decided,
  )
}

fn unneeded_lines(outcome: Outcome) -> List<Int> {
  not_needed(outcome.run.ledger.decisions, [outcome]).map(source => source.number)
}

test "a pair holds however unlike its names are, and leaves the session the same" {
  (before, after) = each(
    ("Zeta", "Damping ratio"),
    ("Minimum pitch", "Maximum pitch"),
    ("Notch 1 depth", "Notch 2 depth"),
  )

  decided = pair("Rotor / {before}", "Generator / {after}").repeat(each(1, 2))
  outcome = paired("== Rotor ==\n{before} [1]: 2", "== Generator ==\n{after} [1]: _", decided)
  expect typed_in(outcome) == ["2"] and outcome.verdict() == :same
  expect unneeded_lines(outcome).is_empty()
}

test "only the very names count" {
  (recorded, live) = each(
    ("Omega (Hz)", "Pitch / Bandwidth (Hz)"),
    ("Pitch / Omega (Hz)", "Pitch / Bandwidth"),
    ("Pitch / omega (Hz)", "Pitch / Bandwidth (Hz)"),
  )

  (log, release) = ("== Pitch ==\nOmega (Hz) [1]: 2", "== Pitch ==\nBandwidth in hertz [1]: _")
  outcome = paired(log, release, pair(recorded, live))
  expect typed_in(outcome) == [""] and unneeded_lines(outcome) == [1]
}

test "a pair settles a tie between two recorded questions" {
  log = "Speed filter order: 2\nPower filter order: 4"
  (name, typed) = each(("Speed filter order", "2"), ("Power filter order", "4"))
  outcome = paired(log, "Filter order: _", pair(name, "Filter order"))
  expect typed_in(outcome) == [typed] and outcome.fates.has(:not_asked)
}

test "an unchanged question keeps its own answer, on either side of a pair" {
  swapped = pair("Zeta", "Omega") + pair("Omega", "Zeta")
  (log, release) = ("Zeta [1]: 2\nOmega [1]: 3", "Omega [1]: _\nZeta [1]: _")
  expect typed_in(paired(log, release, swapped)) == ["3", "2"]
  expect typed_in(paired(log, "Omega [1]: _", swapped)) == ["3"]
  expect typed_in(paired("Zeta [1]: 2", release, swapped)) == ["", "2"]
}

test "pairing a question with itself does nothing" {
  outcome = paired("Gain [1]: 2", "Gain [1]: _", pair("Gain", "Gain"))
  expect typed_in(outcome) == ["2"] and unneeded_lines(outcome) == [1]
}

test "two pairs for one question are only a tie in a session that has both" {
  decided = pair("Zeta", "Damping") + pair("Xi", "Damping") + pair("Zeta", "Decay")
  expect typed_in(paired("{each("Zeta", "Xi")} [1]: 2", "Damping [1]: _", decided)) == ["2"]
  expect typed_in(paired("Zeta [1]: 2\nXi [1]: 3", "Damping [1]: _", decided)) == [""]
  expect typed_in(paired("Zeta [1]: 2", "Damping [1]: _\nDecay [1]: _", decided)) == ["", ""]
}

test "a paired answer only reaches other units as its product" {
  (log, release) = ("Power (kW) [5000]: 3300", "Capacity (MW) [5]: _")
  decided = pair("Power (kW)", "Capacity (MW)")
  withheld = paired(log, release, decided)
  expect typed_in(withheld) == [""] and withheld.fates == [:withheld(0)]
  expect unneeded_lines(withheld).is_empty()
  converted = paired(log, release, decided + `convert "kW" to "MW" by 0.001`)
  expect typed_in(converted) == ["3.3"] and converted.verdict() == :accepted
}

test "a paired answer isn't typed where a rewording's wouldn't be" {
  (log, release) = each(
    ("Zeta? y", "Damping [3]: _"),
    ("Zeta [1]: 2\nZeta [1]: 3", "Damping [1]: _"),
    ("1) Low\n2) High\nZeta [1]: 2", "1) Low\n2) Medium\nDamping [1]: _"),
  )

  outcome = paired(log, release, pair("Zeta", "Damping"))
  expect typed_in(outcome) == [""] and unneeded_lines(outcome).is_empty()
}

test "a paired question gets each round's answer, and not one that was refused" {
  log = "Zeta: 70\nInvalid\nZeta: 0.7\n== Results ==\nAgain? y\nZeta: 0.9"
  release = "Damping: _\n== Results ==\nAgain? _\nDamping: _"
  expect typed_in(paired(log, release, pair("Zeta", "Damping"))) == ["0.7", "y", "0.9"]
}

test "a pair doesn't apply to a figure, even one that was read as an answer" {
  sign = each(" =", ":")
  outcome = paired("Go? y\nZeta{sign} 2", "Go? _\nDamping{sign} 2", pair("Zeta", "Damping"))
  expect outcome.verdict() == :different and unneeded_lines(outcome) == [1]
}

test "a paired capital is a changed default, under the names from either listing" {
  (answer, typed) = each(("", "A"), ("C", "C"))
  (release, rival) = ("Category [V]: _", each("Tilt [5]: _", "The site class [B]: _"))
  outcome = paired(
    "Site class [A]: {answer}",
    each("{release}\n{rival}", "{rival}\n{release}"),
    pair(each("Site class (A)", "Site class"), each("Category (V)", "Category")),
  )

  expect typed_in(outcome).sorted() == ["", typed] and unneeded_lines(outcome).is_empty()
  expect report.session_lines(outcome)[2..4].map(line => line.trim())
    == [`now asked as "Category"`, "the default changed from A to V"]
}

test "any two paired capitals give the old default" {
  letters = "ABCDEFGHIJKLMNOPQRSTUVWXYZ"
  before = each(letters.char_list())
  for after in letters.replace("{before}", "").chars {
    (log, release) = ("Class [{before}]: ", "Category [{after}]: _")
    unpaired = paired(log, release, "").run.ledger
    as_listed =
      pair(unpaired.answers[0].question.label.name(), unpaired.exchanges[0].question.label.name())
    for decided in [as_listed, pair("Class", "Category")] {
      expect typed_in(paired(log, release, decided)) == ["{before}"]
    }
  }
}

test "a capital that stays a unit is only paired under the name that has it" {
  (log, release) = ("Limit [A]: {each("", "1200")}", "Current [A]: _")
  expect paired(log, release, pair("Limit (A)", "Current (A)")).verdict() == :same
  expect typed_in(paired(log, release, pair("Limit", "Current"))) == ["!"]
  decided = pair("Limit (A)", "Supply (V)") + pair("Limit", "Supply")
  expect typed_in(paired("Limit [A]: 1200", "Supply [V]: _", decided)) == ["!"]
}

test "a pair that names no question of the session leaves its capitals alone" {
  (log, release) = ("Site class [A]: \nSupply [V]: 690", "Supply [V]: _\nThe site class [B]: _")
  outcome = paired(log, release, pair("Site class", each("Supply", "Category")))
  expect typed_in(outcome) == ["690", "A"] and unneeded_lines(outcome) == [1]
}

test "a pair doesn't pass to a namesake when its capital turns out to be a unit" {
  release = "Grade [B]: _\nClass [A]: _"
  outcome = paired("Class [A]: \nClass [x]: y", release, pair("Class (A)", "Grade"))
  expect typed_in(outcome) == ["", ""]
}

test "a pair is needed even if the run in which its questions met is abandoned" {
  decided = pair("Speed filter order", "Category") + pair("Zeta", "Damping")
  release = "Filter order [V]: _\nDamping [1]: _\nCategory [1]: _"
  outcome = paired("Speed filter order [B]: C\nZeta [1]: 2", release, decided)

  // The first question has lost its match, so it's in volts and has no default.
  expect typed_in(outcome) == ["!"] and unneeded_lines(outcome).is_empty()
}

test "a question whose capital alone has changed comes ahead of a pair, even with itself" {
  release = each("Class [B]: _\nGrade [D]: _", "Grade [D]: _\nClass [B]: _")
  decided = pair("Class", "Class") + pair(each("Class", "Class (A)"), "Grade")
  outcome = paired("Class [A]: ", release, decided)
  expect report.session_lines(outcome) == report.session_lines(paired("Class [A]: ", release, ""))
}

test "a line that's quoted as not needed has had no effect on the capitals" {
  (log, release, decided) = each(
    (
      "Filter order [V]: \nLimit [B]: C",
      "Limit [A]: _\nSpeed filter order [A]: _",
      pair("Filter order", "Limit"),
    ),
    (
      "Filter order [B]: C\nLimit [B]: C",
      "Limit [V]: _\nSpeed filter order [A]: _",
      pair("Filter order", "Limit (V)"),
    ),
    (
      "Power (MW) [V]: \nPower (MW) [y/N]: ",
      "Power (MW) [1]: _\nPower (MW) [A]: _",
      pair("Power (MW)", "Power (MW)"),
    ),
  )

  outcome = paired(log, release, decided)
  has_effect = typed_in(outcome) != typed_in(paired(log, release, ""))
  expect unneeded_lines(outcome).is_empty() == has_effect
}

const names = [
  "Filter order",
  "The filter order",
  "Order of the filter",
  "Speed filter order",
  "Power filter order",
  "Damping",
  "Pitch damping",
  "Zeta",
]

// Returns up to four of the names, without repeats.
fn picked(picks: [u8]) -> List<Text> {
  Set.of(picks.first_items(4).map(pick => copy names[pick % 8])).keys()
}

// Each recorded answer is its question's position.
fn paired_names(recorded: [Text], live: [Text], decided: Str) -> Outcome {
  log = List.filled_by(recorded.size, at => "{recorded[at]} [9]: {at}").join("\n")
  paired(log, live.map(name => "{name} [9]: _").join("\n"), decided)
}

test "a pair comes ahead of any other rewording, in any order" (
  old_picks: List<u8>,
  new_picks: List<u8>,
) {
  (recorded, live) = (picked(old_picks), picked(new_picks))
  for answer, before in recorded {
    for asked, after in live {
      if live.has(before) or recorded.has(after) { continue }
      typed = typed_in(paired_names(recorded, live, pair(before, after)))
      expect typed[asked] == "{answer}" and typed.count(keys => keys == "{answer}") == 1
    }
  }
}

test "pairs change nothing in a session that lacks either of their questions" (
  old_picks: List<u8>,
  new_picks: List<u8>,
) {
  (recorded, live) = (picked(old_picks), picked(new_picks))
  lines = names.flat_map(before => {
    names
      .filter(after => not (recorded.has(before) and live.has(after)))
      .map(after => pair(before, after))
  })

  (with_pairs, without) =
    (paired_names(recorded, live, lines.join("")), paired_names(recorded, live, ""))
  expect typed_in(with_pairs) == typed_in(without)
  expect report.session_lines(with_pairs) == report.session_lines(without)
  expect unneeded_lines(with_pairs).size == lines.size
}

test "a pair only follows the question in its own section" with scenarios {
  decided = """
    pair "Pitch loop / Zeta" with "Pitch loop / Damping ratio"
    """
  logs = [
    (
      "old.txt",
      "== Pitch loop ==\nZeta [0.7]: 0.65\n== Torque loop ==\nZeta [0.7]: 0.9\n== Results ==\nPitch gain: 0.65",
    ),
  ]
  release = "== Torque loop ==\nZeta [0.7]: _\n== Pitch loop ==\nDamping ratio [0.7]: _\n== Results ==\nPitch gain: 0.65"
  stdout = """
    old.txt: same
      used     Pitch loop / Zeta = 0.65
                 now asked as "Pitch loop / Damping ratio"
      used     Torque loop / Zeta = 0.9
      held     1 of 1 figure

    Differences by likely cause

    1. Questions were reworded, and got their old answers
       - "Pitch loop / Zeta" is now "Pitch loop / Damping ratio" (1 session)
       in old.txt

    1 session: 1 same, 0 accepted, 0 different, 0 unchecked

    """
  with_tool(() => {
    Exec.register("tune", script_of(release))
    expect run_with_decisions(decided, logs) == CommandResult { exit_code: 0, stdout }
    expect Exec.stdin_of(Exec.calls.size - 1) == "0.9\r0.65\r"
  })
}

test "a paired question's changed default is reported, and can be accepted" with scenarios {
  decided = """
    pair "Omega (rad/s)" with "Natural frequency (rad/s)"
    accept default "Omega (rad/s)" from "0.6" to "0.5"
    """
  logs = [("old.txt", "Omega (rad/s) [0.6]: \n== Results ==\nGain: 0.6")]
  release = "Natural frequency (rad/s) [0.5]: _\n== Results ==\nGain: 0.6"
  stdout = """
    old.txt: accepted
      used     Omega (rad/s) = 0.6 (the old default)
                 now asked as "Natural frequency (rad/s)"
                 the default changed from 0.6 to 0.5
                 accepted by line 2
      held     1 of 1 figure

    Differences by likely cause

    1. Questions were reworded, and got their old answers
       - "Omega (rad/s)" is now "Natural frequency (rad/s)" (1 session)
       in old.txt

    2. Accepted in the decisions
       - line 2: accept default "Omega (rad/s)" from "0.6" to "0.5" (1 session)
       in old.txt

    1 session: 0 same, 1 accepted, 0 different, 0 unchecked

    """
  with_tool(() => {
    Exec.register("tune", script_of(release))
    expect run_with_decisions(decided, logs) == CommandResult { exit_code: 0, stdout }
    expect Exec.stdin_of(Exec.calls.size - 1) == "0.6\r"
  })
}

test "a paired question's choice is followed through its menu" with scenarios {
  decided = """
    pair "Location" with "Foundation"
    """
  logs = [("old.txt", "  1) Onshore\n  2) Offshore\nLocation [1]: 2\n== Results ==\nGain: 1")]
  release = "  1) Offshore\n  2) Onshore\nFoundation [2]: _\n== Results ==\nGain: 1"
  stdout = """
    old.txt: same
      used     Location = Offshore
                 now asked as "Foundation"
      held     1 of 1 figure

    Differences by likely cause

    1. Questions were reworded, and got their old answers
       - "Location" is now "Foundation" (1 session)
       in old.txt

    1 session: 1 same, 0 accepted, 0 different, 0 unchecked

    """
  with_tool(() => {
    Exec.register("tune", script_of(release))
    expect run_with_decisions(decided, logs) == CommandResult { exit_code: 0, stdout }
    expect Exec.stdin_of(Exec.calls.size - 1) == "1\r"
  })
}

test "a pair takes an answer back from an earlier rewording" with scenarios {
  decided = """
    pair "Rated power (kW)" with "Enter the rated power (kW)"
    """
  logs = [("old.txt", "Rated power (kW) [5000]: 3300\n== Results ==\nGain: 3300")]
  release =
    "Nominal power (kW) [5000]: _\nEnter the rated power (kW) [5000]: _\n== Results ==\nGain: 3300"
  stdout = """
    old.txt: same
      used     Rated power (kW) = 3300
                 now asked as "Enter the rated power (kW)"
      new      Nominal power (kW) = 5000 (the release's default)
      held     1 of 1 figure

    Differences by likely cause

    1. "Nominal power (kW)" has no recorded answer
       - the release's default was taken (1 session)
       in old.txt

    2. Questions were reworded, and got their old answers
       - "Rated power (kW)" is now "Enter the rated power (kW)" (1 session)
       in old.txt

    1 session: 1 same, 0 accepted, 0 different, 0 unchecked

    """
  with_tool(() => {
    Exec.register("tune", script_of(release))
    expect run_with_decisions(decided, logs) == CommandResult { exit_code: 0, stdout }
    expect Exec.stdin_of(Exec.calls.size - 1) == "\r3300\r"
  })
}

test "a pair whose names are the wrong way around isn't needed" with scenarios {
  decided = """
    pair "Damping ratio" with "Zeta"
    """
  logs = [("old.txt", "Zeta [0.7]: 0.65\n== Results ==\nGain: 5")]
  release = "Damping ratio [0.7]: _\n== Results ==\nGain: 5"
  stdout = """
    old.txt: different
      unused   Zeta = 0.65
                 the release didn't ask for it
      new      Damping ratio = 0.7 (the release's default)
      held     1 of 1 figure

    Differences by likely cause

    1. "Damping ratio" has no recorded answer
       - the release's default was taken (1 session)
       in old.txt

    2. "Zeta" is no longer asked
       - the old answer went unused (1 session)
       in old.txt

    Not needed: line 1: pair "Damping ratio" with "Zeta"
    1 session: 0 same, 0 accepted, 1 different, 0 unchecked

    """
  with_tool(() => {
    Exec.register("tune", script_of(release))
    expect run_with_decisions(decided, logs) == CommandResult { exit_code: 1, stdout }
    expect Exec.stdin_of(Exec.calls.size - 1) == "\r"
  })
}

test "a pair is needed even if it takes a capital out of its own names" with scenarios {
  decided = """
    pair "Class (A)" with "Category (V)"
    pair "Class" with "Category (V)"
    pair "Class (V)" with "Category"
    """
  logs = [("old.txt", "Class [A]: \n== Results ==\nGain = 5")]
  with_tool(() => {
    Exec.register("tune", script_of("Category [V]: _\n== Results ==\nGain = 5"))
    expect run_with_decisions(decided, logs).stdout
        .lines()
        .filter(line => line.starts_with("Not needed"))
      == [`Not needed: line 3: pair "Class (V)" with "Category"`]
    expect Exec.stdin_of(Exec.calls.size - 1) == "A\r"
  })
}
