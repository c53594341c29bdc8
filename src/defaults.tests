// These tests begin with the text of a prompt, and know which part of it is the default.
import ./outcome { changed_default }
import ./sessions { outcome_of }

// Each is another value. None is a unit's symbol or a range, which look the same in brackets.
const defaults = ["4", "-4", "0.4", "4e3", "4, 8, 12", "5, 8, 12", "1.2.3", "1.2.4", "fast", "slow"]

// The ways to show a default, which goes in place of the @.
const default_settings = [
  "[@]",
  "(default: @)",
  "(default @)",
  "[default=@]",
  "(defaults to @)",
  "(optional, default is @)",
]

// What else a prompt may have in brackets, none of which is its default.
const hints = ["", "(1, 2, 4)", "(0-10)", "(0.5..1.5)", "(>0)", "(optional)", "(m)", "(see page 3)"]

test "an accepted default is typed as it was, and a change is reported, however it's shown" (
  pick: u8,
  is_hint_first: Bool,
) {
  (setting, hint) = (each(default_settings), each(hints))
  prompt = if is_hint_first { "Mesh {hint} {setting}: " } else { "Mesh {setting} {hint}: " }
  before = defaults[Int(pick) % defaults.size]
  for after in defaults {
    (recorded, asked) = (prompt.replace("@", before), prompt.replace("@", after))
    outcome = outcome_of("s", "{recorded}\nGain = 1", "{asked}_\nGain = 1")
    exchange = outcome.run.ledger.exchanges[0]
    change: (Text?, Text?)? = if after == before { none } else { (before, after) }
    expect (asked, exchange.typed) == (asked, some(before))
    expect (asked, changed_default(outcome.run.ledger, exchange)) == (asked, change)
    expect outcome.verdict() == if after == before { :same } else { :different }
  }
}

fn typed_after_enter(prompt: Str) -> Text? {
  outcome_of("s", prompt, "{prompt}_").run.ledger.exchanges[0].typed
}

test "the words around a default aren't typed, and nor is a hint" {
  expect typed_after_enter("Damping [current: 0.7]: ") == "0.7"
  expect typed_after_enter("Notch frequency (Hz) [Enter to skip]: ") == ""
}

test "Enter stands for the value that's named for it, in either kind of brackets" {
  wording = each(
    "current: @",
    "currently @",
    "Enter = @",
    "Enter for @",
    "press Enter for @",
    "blank = @",
    "@, recommended",
  )
  prompt = each("Damping [#]: ", "Damping (#): ").replace("#", wording)
  (recorded, asked) = (prompt.replace("@", "0.7"), prompt.replace("@", "0.8"))
  ledger = outcome_of("s", recorded, "{asked}_").run.ledger
  change: (Text?, Text?)? = ("0.7", "0.8")
  expect (asked, ledger.exchanges[0].typed) == (asked, some("0.7"))
  expect changed_default(ledger, ledger.exchanges[0]) == change
}

test "a hint is never typed, and doesn't hide the default beside it" {
  hint = each(
    "optional",
    "Optional",
    "Enter to skip",
    "blank for none",
    "leave empty to compute",
    "e.g. 0.3",
    "fast|slow",
  )
  (default, expected) = each(("", ""), ("[5]", "5"), ("(default 5)", "5"))
  prompt =
    each("Notch [{hint}] {default}: ", "Notch {default} [{hint}]: ", "Notch ({hint}) {default}: ")
  expect (prompt, typed_after_enter(prompt)) == (prompt, some(expected))
}
