// These tests know which words an option and a name have, without the program's vocabulary.
import server/scenarios { CommandResult, run_command }
import ./compare { Rules }
import ./ledger { Ledger }
import ./machine { run_replay, script_of, with_tool }
import ./numbers { Tolerance }
import ./transcript { Transcript }

// Expects all three options to pick out the name, or none of them to.
fn check(option: Str, name: Str, is_picked: Bool, section: Str = "Setup") {
  var seen = Transcript.new(), ledger = Ledger.new([], [(option, "7")])
  question = seen.ask(["== {section} =="], "{name}: ").question
  [usual, wide] = ["1%", "10%"].filter_map(Tolerance.read) else panic("two tolerances")
  rules = Rules { tolerance: usual, special: [(option, wide)], ignored: [option] }
  picked = [
    ledger.reply(question) == :enter("7"),
    rules.ignores(question.label),
    rules.tolerance_for(question.label, question.label) == wide,
  ]

  expect (option, section, name, picked) == (option, section, name, [is_picked; 3])
}

// Each entry has the ways to write one word.
const vocabulary = [
  "input|INPUTS", "output|Outputs", "target", "desired", "peak", "value|values", "number", "use",
  "enable", "disable", "skip", "set", "setting|settings", "on", "off", "the", "with", "without",
  "maximum|Max.", "upper", "limit|limits", "frequency|freq|frequencies", "generator|GEN", "rated",
  "nominal|nom", "ratio", "factor", "controller|control", "loop", "proportional|Kp", "first|1st",
]

fn spelling(word: Size, pick: u8) -> Text {
  forms = vocabulary[word].split('|').list()
  forms[Int(pick) % forms.size]
}

test "an option picks out exactly the names that have all its words" (others: List<u8>, pick: u8) {
  shared = others.first_items(3).map(other => Int(other) % vocabulary.size)
  wanted = each(0..vocabulary.size)
  option = (shared + [wanted]).map(word => spelling(word, pick)).join(" ")
  for own in 0..vocabulary.size {
    words = ([own] + shared).map(word => spelling(word, pick / 6)).join(" ")
    has_all = own == wanted or shared.has(wanted)
    check("{option} file", "{words} file", has_all)
    check("{option} file", "File", has_all, section: "{words} data")
  }
}

test "a letter or a unit in an option has to be there too" {
  (option, name, other) = each(
    ("filter a", "Filter A order", "Filter B order"),
    ("order of filter a", "Order of filter A", "Order of filter B"),
    ("power in kW", "Power (kilowatts)", "Power (MW)"),
    ("overshoot %", "Overshoot (percent)", "Overshoot (deg)"),
    ("angle °", "Angle (deg)", "Angle (rad)"),
    ("gain at 5%", "Gain at 5 percent", "Gain at 5 Hz"),
  )

  check(option, name, true)
  check(option, other, false)
}

test "units alone pick out nothing" {
  check(each("%", "°", "deg"), each("Gain", "Overshoot (%)", "Angle (deg)"), false)
}

test "an option may name a question or a figure with the units among its words" with scenarios {
  release = "Delay_ms: _\nRest hours: _\n== Results ==\nElapsed seconds = 9\nKp = 2 s"
  with_tool(() => {
    scenarios.write_file("old.txt", "Lag_ms: 5\n== Results ==\nElapsed seconds = 1\nKp = 2 s")
    Exec.register("tune", script_of(release))
    command = "replay -r tune old.txt --rename Lag_ms=Delay_ms --answer rest-hours=8 --ignore"
    expect run_command("{command} elapsed-seconds").exit_code == 0 and Exec.stdin_of(0) == "5\r8\r"
    expect run_command("{command} elapsed-hours").exit_code == 1
    expect run_command("{command} seconds").stdout.contains("1 of 2 figures")
  })
}

test "an option for the input isn't applied to the output" with scenarios {
  log = "Blades [3]: 3\n== Results ==\nInput power: 5 kW\nOutput power: 4 kW"
  release = """
    Blades [3]: _
    Input file [in.csv]: _
    Output file [out.csv]: _
    == Results ==
    Input power: 6 kW
    Output power: 4 kW
    """
  stdout = """
    old.txt: same
      used     Blades = 3
      new      Input file = wind.csv (from --answer)
      new      Output file = out.csv (the release's default)
      held     1 of 1 figure

    Differences by likely cause

    1. "Input file" has no recorded answer
       - wind.csv was entered from --answer (1 session)
       in old.txt

    2. "Output file" has no recorded answer
       - the release's default was taken (1 session)
       in old.txt

    1 session: 1 same, 0 different, 0 unchecked

    """
  options = "--answer 'input file=wind.csv' --ignore 'input power'"
  with_tool(() => {
    Exec.register("tune", script_of(release))
    expect run_replay(log, options) == CommandResult { exit_code: 0, stdout }
    expect Exec.stdin_of(Exec.calls.size - 1) == "3\rwind.csv\r\r"
  })
}
