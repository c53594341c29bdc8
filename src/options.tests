// These tests know which words an option and a name have, without the program's vocabulary.
import ./compare { Rules }
import ./ledger { Ledger }
import ./numbers { Tolerance }
import ./transcript { Transcript }

// Expects all three options to pick out the name, or none of them to.
fn check(option: Str, name: Str, is_picked: Bool, section: Str = "Setup") {
  var seen = Transcript.new(), ledger = Ledger.new([], [(option, "7")])
  question = seen.ask_after(["== {section} =="], "{name}: ").question
  [usual, wide] = ["1%", "10%"].filter_map(Tolerance.read) else panic("two tolerances")
  rules = Rules { tolerance: usual, special: [(option, wide)], ignored: [option] }
  picked = [
    ledger.reply(question) == :enter("7"),
    rules.ignores(question.label),
    rules.tolerance_for(question.label, question.label) == wide,
  ]

  expect (option, section, name, picked) == (option, section, name, [is_picked; 3])
}

// Each entry has the ways to write one word.
const vocabulary = [
  "input|INPUTS", "output|Outputs", "target", "desired", "peak", "value|values", "number", "use",
  "enable", "disable", "skip", "set", "setting|settings", "on", "off", "the", "with", "without",
  "maximum|Max.", "upper", "limit|limits", "frequency|freq|frequencies", "generator|GEN", "rated",
  "nominal|nom", "ratio", "factor", "controller|control", "loop", "proportional|Kp", "first|1st",
]

fn spelling(word: Size, pick: u8) -> Text {
  forms = vocabulary[word].split('|').list()
  forms[Int(pick) % forms.size]
}

test "an option picks out exactly the names that have all its words" (others: List<u8>, pick: u8) {
  shared = others.first_items(3).map(other => Int(other) % vocabulary.size)
  wanted = each(0..vocabulary.size)
  option = (shared + [wanted]).map(word => spelling(word, pick)).join(" ")
  for own in 0..vocabulary.size {
    words = ([own] + shared).map(word => spelling(word, pick / 6)).join(" ")
    has_all = own == wanted or shared.has(wanted)
    check("{option} file", "{words} file", has_all)
    check("{option} file", "File", has_all, section: "{words} data")
  }
}

test "a letter or a unit in an option has to be there too" {
  (option, name, other) = each(
    ("filter a", "Filter A order", "Filter B order"),
    ("order of filter a", "Order of filter A", "Order of filter B"),
    ("power in kW", "Power (kilowatts)", "Power (MW)"),
    ("overshoot %", "Overshoot (percent)", "Overshoot (deg)"),
    ("angle °", "Angle (deg)", "Angle (rad)"),
    ("gain at 5%", "Gain at 5 percent", "Gain at 5 Hz"),
  )

  check(option, name, true)
  check(option, other, false)
}

test "units alone pick out nothing" {
  check(each("%", "°", "deg"), each("Gain", "Overshoot (%)", "Angle (deg)"), false)
}
