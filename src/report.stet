// The words and layout of what's printed about one session.
import ./compare { Comparison }
import ./decisions { Source }
import ./figures { Figure }
import ./ledger { Exchange, Ledger }
import ./numbers { Number }
import ./origins { told_apart }
import ./outcome { Fate, Outcome, Verdict, accepted_default, changed_default }
import ./recording { Answer, Recording }
import ./replay { Run }
import ./labels

pub fn recording_lines(recording: Recording) -> List<Text> {
  recording.answers.map(answer => "answer  {describe(answer)}")
    + told_apart(recording.figures).map(figure => "figure  {figure.label} = {figure.value}")
}

fn describe(answer: Answer) -> Text {
  is_default = answer.typed == "" and answer.question.default is not none
  note = if is_default { " (the old default)" } else { "" }
  "{answer.question.label} = {labels.listed_value(answer.value())}{note}"
}

// One entry in a session's listing. Each note goes on a line of its own.
data Item { mark: Text, text: Text, notes: List<Text> = [] }

pub fn session_lines(outcome: Outcome) -> List<Text> {
  items = answer_items(outcome)
    + outcome.run.ledger.exchanges.filter_map(unanswered_item)
    + figure_items(outcome)
  var lines: List<Text> = ["{outcome.name}: {outcome.verdict()}"]
  for item in items {
    lines.push("  {item.mark.pad_end(8)} {item.text}")
    for note in item.notes { lines.push("             {note}") }
  }

  lines
}

pub fn totals(outcomes: [Outcome], has_decisions: Bool) -> Text {
  verdicts = Verdict.all.filter(verdict => has_decisions or verdict != :accepted)
  counts = verdicts.map(
    verdict => "{outcomes.count(outcome => outcome.verdict() == verdict).with_commas()} {verdict}"
  )
  "{outcomes.size.with_noun("session", "sessions")}: {counts.join(", ")}"
}

fn answer_items(outcome: Outcome) -> List<Item> {
  // Each recorded answer has one entry, in its place, which says whether it was used.
  claim result.size == outcome.run.ledger.answers.size
  claim every at in 0..result.size {
    result[at].mark == if outcome.fates[at] is :used(_) { "used" } else { "unused" }
  }

  ledger = outcome.run.ledger
  var items = List<Item>()
  for at, answer in ledger.answers {
    mark = if outcome.fates[at] is :used(_) { "used" } else { "unused" }
    items.push(Item {
      mark,
      text: describe(answer),
      notes: fate_notes(ledger, answer, outcome.fates[at]),
    })
  }

  items
}

fn fate_notes(ledger: Ledger, answer: Answer, fate: Fate) -> List<Text> {
  match fate {
    :used(at) => use_notes(ledger, answer, ledger.exchanges[at])
    :converted(at) =>
      [why_withheld(ledger, ledger.exchanges[at])] + default_notes(ledger, ledger.exchanges[at])
    :withheld(at) => [why_withheld(ledger, ledger.exchanges[at])]
    :rejected => ["the old release refused it"]
    :not_reached => ["the replay didn't get that far"]
    :not_asked => ["the release didn't ask for it"]
    :printed => ["the release prints it, so it's compared as a figure"]
    :ignored => ["it's ignored"]
  }
}

fn use_notes(ledger: Ledger, answer: Answer, exchange: Exchange) -> List<Text> {
  var notes = List<Text>()
  label = exchange.question.label
  if label != answer.question.label { notes.push("now asked as \"{label}\"") }
  notes + default_notes(ledger, exchange)
}

fn default_notes(ledger: Ledger, exchange: Exchange) -> List<Text> {
  (before, after) = changed_default(ledger, exchange) else return []
  ["the default changed from {labels.listed_value(before)} to {labels.listed_value(after)}"]
    + acceptance_notes(accepted_default(ledger, exchange))
}

fn acceptance_notes(line: Source?) -> List<Text> {
  if line is some(source) { ["accepted by line {source.number}"] } else { [] }
}

fn why_withheld(ledger: Ledger, exchange: Exchange) -> Text {
  label = exchange.question.label
  match exchange.decision {
    :other_units(_) | :converted(_, _) => "the units differ in \"{label}\""
    :not_offered(_) => "it isn't on the menu of \"{label}\""
    :tied(a, b) => "\"{label}\" matches \"{ledger.answers[a].question.label}\" and \"{ledger.answers[b].question.label}\" about equally well"
    :contested(_, rival) => "\"{label}\" and \"{rival}\" match it about equally well"
    :reused(_) | :asked_again(_) | :new => panic("only a refusal withholds an answer")
  }
}

// Describes a live question that got no old answer.
fn unanswered_item(exchange: Exchange) -> Item? {
  mark = match exchange.decision {
    :reused(_) => return none
    :new => "new"
    :asked_again(_) => "again"
    :converted(_, _) | :other_units(_) | :not_offered(_) | :tied(_, _) | :contested(_, _) =>
      "withheld"
  }

  label = exchange.question.label
  typed = exchange.typed else return Item { mark, text: "{label}" }
  if exchange.decision is :converted(_, line) {
    return Item { mark, text: "{label} = {typed} (converted by line {line.source.number})" }
  }

  if typed != "" {
    return Item { mark, text: "{label} = {typed} (from --answer)" }
  }

  Item {
    mark,
    text: "{label} = {labels.listed_value(exchange.question.default)} (the release's default)",
  }
}

fn figure_items(outcome: Outcome) -> List<Item> {
  if not outcome.run.is_complete() {
    notes: List<Text> = if outcome.run.ending is none { [] } else { [last_words(outcome.run)] }
    return [Item { mark: "stopped", text: why_stopped(outcome.run), notes }]
  }

  held = outcome.comparisons.count(comparison => comparison.shift is :held(_))
  total = if outcome.comparisons.is_empty() {
    Item { mark: "empty", text: "the recording has no figures to compare" }
  } else {
    Item {
      mark: "held",
      text: "{held.with_commas()} of {outcome.comparisons.size.with_noun("figure", "figures")}",
    }
  }

  outcome.comparisons.filter_map(shift_item)
    + outcome.new_figures.map(figure => Item {
      mark: "extra",
      text: "{figure.label} = {figure.value}",
    })
    + outcome.remark_changes.lost.map(remark => Item { mark: "missing", text: "{remark}" })
    + outcome.remark_changes.new.map(remark => Item { mark: "extra", text: "{remark}" })
    + [total]
}

pub fn why_stopped(run: Run) -> Text {
  match run.ending else return "a question had no answer" {
    :exited(code) => "the release exited with code {code}"
    :killed(signal) => "the release was killed by signal {signal}"
    :timed_out => "the release ran out of time"
    :too_much_output => "the release printed too much"
    :answer_too_long => "an answer is longer than a terminal takes"
  }
}

pub fn last_words(run: Run) -> Text {
  if run.last_line == "" { "it gave no message" } else { "its last line was \"{run.last_line}\"" }
}

fn shift_item(comparison: Comparison) -> Item? {
  before = comparison.expected()
  text = "{before.label} = {before.value}"
  match comparison.shift {
    :held(_) => none
    :moved(after) => {
      size = if change(before, after) is some(percent) { " ({signed(percent)})" } else { "" }
      notes: List<Text> = if after.label == before.label {
        []
      } else {
        ["now printed as \"{after.label}\""]
      }

      Item {
        mark: "moved",
        text: "{text}, now {after.value}{size}",
        notes: notes + acceptance_notes(comparison.acceptance),
      }
    }
    :other_units(after) => Item { mark: "units", text: "{text}, now {after.label} = {after.value}" }
    :ambiguous => Item {
      mark: "unclear",
      text,
      notes: ["more than one pairing fits about equally well"],
    }
    :missing => Item { mark: "missing", text }
  }
}

// Returns the percentage that a figure moved by, if it's one number and wasn't zero.
pub fn change(before: Figure, after: Figure) -> F64? {
  numbers.percent_change(try Number.read(before.value), try Number.read(after.value))
}

pub fn signed(percent: F64) -> Text {
  places = if percent.abs() >= 1.0 { 1 } else if percent.abs() >= 0.01 { 2 } else { 6 }
  "{if percent > 0.0 { "+" } else { "" }}{percent.to_fixed(places)}%"
}
