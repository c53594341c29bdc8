import ./sessions { outcome_of, verdict_of }

const log = "Blades [3]: \nPower (kW): 5000\n== Results ==\nGain: 1.00"

test "rewordings, new questions and small moves leave a session the same" {
  release = "Rated power in kW: _\nHow many blades [3.0]? _\nTilt [5]: _\nGain: 1.01\nMass: 4"
  outcome = outcome_of("s", log, release)
  expect outcome.verdict() == :same and outcome.fates == [:used(1), :used(0)]
  expect outcome.new_figures.map(figure => figure.label.text) == ["Mass"]
}

test "each kind of difference changes the verdict" {
  release = each(
    "Blades [3]: _\nPower (kW): _\nGain: 1.02",
    "Blades [3]: _\nPower (kW): _",
    "Blades [2]: _\nPower (kW): _\nGain: 1.00",
    "Blades: _\nPower (kW): _\nGain: 1.00",
    "Blades [3]: _\nPower (kW) [3000]: _\nGain: 1.00",
    "Blades [3]: _\nPower (MW) [5]: _\nGain: 1.00",
    "Blades [3]: _\nGain: 1.00",
  )

  expect verdict_of(log, release) == :different
}

test "a session that stops or has no figures is unchecked" {
  outcome = outcome_of("s", log, "Power (MW): _")
  expect outcome.verdict() == :unchecked and outcome.fates == [:not_reached, :withheld(0)]
  expect verdict_of("Blades: 3", "Blades: _") == :unchecked
  expect verdict_of("", "Gain: 1") == :unchecked
}

test "all of the answers in a tie are withheld" {
  expect outcome_of("s", "Gain: 1\nGain: 2\nGain: 3", "Gain: _").fates
    == [:withheld(0), :withheld(0), :withheld(0)]
}

test "results with no heading are still compared" {
  outcome = outcome_of("s", "Blades: 3\nGain: 1.0 s\nMass: 4", "Blades: _\nGain: 1.5 s")
  expect outcome.fates == [:used(0), :printed, :not_asked]
  expect outcome.comparisons.size == 1 and outcome.comparisons[0].shift is :moved(_)
}

test "what's ignored makes no difference" {
  outcome = outcome_of(
    "s",
    "Date: 1\nGo? y\nGain = 1\nRun time = 5 s",
    "Go? _\nGain = 1\nRun time = 9 s",
    ["date", "time"],
  )
  expect outcome.verdict() == :same and outcome.fates == [:ignored, :used(0)]
}

// Each is another value. None is a unit's symbol or a range, which look the same in brackets.
const defaults = ["4", "-4", "0.4", "4e3", "4, 8, 12", "5, 8, 12", "1.2.3", "1.2.4", "fast", "slow"]

// The ways to show a default, which goes in place of the @.
const default_settings = [
  "[@]",
  "(default: @)",
  "(default @)",
  "[default=@]",
  "(defaults to @)",
  "(optional, default is @)",
]

// What else a prompt may have in brackets, none of which is its default.
const hints = ["", "(1, 2, 4)", "(0-10)", "(0.5..1.5)", "(>0)", "(optional)", "(m)", "(see page 3)"]

test "an accepted default is typed as it was, and a change is reported, however it's shown" (
  pick: u8,
  is_hint_first: Bool,
) {
  (setting, hint) = (each(default_settings), each(hints))
  prompt = if is_hint_first { "Mesh {hint} {setting}: " } else { "Mesh {setting} {hint}: " }
  before = defaults[Int(pick) % defaults.size]
  for after in defaults {
    (recorded, asked) = (prompt.replace("@", before), prompt.replace("@", after))
    outcome = outcome_of("s", "{recorded}\nGain = 1", "{asked}_\nGain = 1")
    exchange = outcome.run.ledger.exchanges[0]
    change: (Text?, Text?)? = if after == before { none } else { (before, after) }
    expect (asked, exchange.typed) == (asked, some(before))
    expect (asked, changed_default(outcome.run.ledger, exchange)) == (asked, change)
    expect outcome.verdict() == if after == before { :same } else { :different }
  }
}

// The ways to print a result, whose value goes in place of the @.
const result_lines = [
  "Margin = @",
  "Margin=@",
  "Margin (deg): @",
  "Kp = 1, Margin = @ deg; Ki = 2",
  "Margin      @ deg",
  "Stable with a margin of @ deg",
  "- margin of @ deg",
  "Wind | Margin\n-----+-------\n12   | @",
  "1. Margin: @ deg\n2. Settling: 3 s",
  "1) Stable with a margin of @ deg\n2) No resonance",
  "Checks:\n1. No resonance\n2. Stable with a margin of @ deg",
]

test "a result that moved is noticed however it's printed, and whatever is asked next" {
  heading =
    each("== Results ==\n", "Results\n-------\n", "Summary:\n", "== Results ==\n== Loads ==\n")
  question = each("", "Save? [y/N] _", "Save? (y/n) _", "Again? _", "\nSave as [out]: _")
  lines = "Go? _\nGain = 1\n{heading}{each(result_lines)}\n{question}"
  recorded = lines.replace("_", "n").replace("@", "45")
  expect (lines, verdict_of(recorded, lines.replace("@", "45.1"))) == (lines, :same)
  expect (lines, verdict_of(recorded, lines.replace("@", "15"))) == (lines, :different)
}

test "a result that's a word is compared if it has a name" {
  lines = "Go? _\n== Results ==\nGain = 1\nStable{each(": ", " = ", "=")}yes"
  expect verdict_of(lines.replace("_", "y"), lines) == :same
  expect verdict_of(lines.replace("_", "y"), lines.replace("yes", "no")) == :different
}

test "a menu after the results isn't one of them" {
  lines =
    "Go? _\n== Results ==\nGain = 1\nNext rating:\n1) @\n2) #\n{each("Choice", "Rating [1]")}: "
  recorded = lines.replace("_", "y").replace("@", "3 MW").replace("#", "5 MW") + "2"
  outcome = outcome_of("s", recorded, lines.replace("@", "5 MW").replace("#", "3 MW") + "_")
  expect outcome.comparisons.size == 1 and outcome.run.ledger.exchanges[1].typed == "1"
}

fn typed_after_enter(prompt: Str) -> Text? {
  outcome_of("s", prompt, "{prompt}_").run.ledger.exchanges[0].typed
}

test "the words around a default aren't typed, and nor is a hint" {
  expect typed_after_enter("Damping [current: 0.7]: ") == "0.7"
  expect typed_after_enter("Notch frequency (Hz) [Enter to skip]: ") == ""
}

test "Enter stands for the value that's named for it, in either kind of brackets" {
  wording = each(
    "current: @",
    "currently @",
    "Enter = @",
    "Enter for @",
    "press Enter for @",
    "blank = @",
    "@, recommended",
  )
  prompt = each("Damping [#]: ", "Damping (#): ").replace("#", wording)
  (recorded, asked) = (prompt.replace("@", "0.7"), prompt.replace("@", "0.8"))
  ledger = outcome_of("s", recorded, "{asked}_").run.ledger
  change: (Text?, Text?)? = ("0.7", "0.8")
  expect (asked, ledger.exchanges[0].typed) == (asked, some("0.7"))
  expect changed_default(ledger, ledger.exchanges[0]) == change
}

test "a hint is never typed, and doesn't hide the default beside it" {
  hint = each(
    "optional",
    "Optional",
    "Enter to skip",
    "blank for none",
    "leave empty to compute",
    "e.g. 0.3",
    "fast|slow",
  )
  (default, expected) = each(("", ""), ("[5]", "5"), ("(default 5)", "5"))
  prompt =
    each("Notch [{hint}] {default}: ", "Notch {default} [{hint}]: ", "Notch ({hint}) {default}: ")
  expect (prompt, typed_after_enter(prompt)) == (prompt, some(expected))
}
