// Works out what one replay showed: the fate of each answer and figure, and the verdict.
import ./compare { Comparison, Rules }
import ./decisions { Decisions, Source }
import ./figures { Figure }
import ./ledger { Decision, Exchange, Ledger, yes_or_no }
import ./numbers { Number }
import ./origins { told_apart }
import ./recording { Answer, Recording }
import ./remarks { Changes }
import ./replay { Run }
import ./report
import ./labels

// What became of a recorded answer. A number is the position of an exchange in the ledger.
pub type Fate =
  | used(Size)
  | converted(Size)
  | withheld(Size)
  | rejected     // The old release refused it.
  | not_reached  // The replay stopped early.
  | not_asked
  | printed  // The release prints this line, so it's compared as a figure.
  | ignored

pub type Outcome {
  pub readonly name: Text,
  pub readonly run: Run,
  pub readonly fates: List<Fate>,
  pub readonly comparisons: List<Comparison>,
  pub readonly new_figures: List<Figure>,
  pub readonly remark_changes: Changes,
}
  claim @fates.size == @run.ledger.answers.size
  claim every at, fate in @fates { is_true_of(fate, @run, at) }
  claim every comparison in @comparisons {
    comparison.acceptance is none or comparison.shift is :moved(_)
  }

// Whether the run bears out this fate for answer `at`.
spec fn is_true_of(fate: Fate, run: Run, at: Int) -> Bool {
  (answers, exchanges) = (run.ledger.answers, run.ledger.exchanges)
  match fate {
    :used(use) => exchanges.get(use)?.decision is some(:reused(used)) and used == at
    :converted(use) => exchanges.get(use)?.decision is some(:converted(given, _)) and given == at
    :withheld(use) => exchanges.get(use)?.decision
      is some(:other_units(_) | :not_offered(_) | :tied(_, _) | :contested(_, _))
    :rejected => answers.get(at)?.was_rejected == true
    :not_reached => run.ending != :exited(0)
    :not_asked | :printed | :ignored =>
      run.ending == :exited(0) and answers.get(at)?.was_rejected == false
  }
}

pub fn Outcome.new(name: Str, recording: Recording, take run: Run, rules: Rules) -> Outcome {
  claim result.run == run

  // An answer's fate is `used` exactly if it was typed.
  claim every at in 0..result.fates.size {
    (result.fates[at] is :used(_)) == was_typed(result.run.ledger, at)
  }

  // An answer is only excused as ignored if the user said so, and as printed if it's compared.
  claim every at, answer in result.run.ledger.answers {
    if result.fates[at] is :ignored { rules.ignores(answer.question.label) }
  }

  claim every at, answer in result.run.ledger.answers {
    if result.fates[at] is :printed {
      any comparison in result.comparisons { comparison.before == as_figure(answer) }
    }
  }

  // After a complete run, each old figure is compared unless the user left it out.
  claim if result.run.is_complete() {
    every figure in old_figures(recording, run) {
      rules.ignores(figure.label)
        or any comparison in result.comparisons { comparison.before == figure }
    }
  }

  claim every comparison in result.comparisons {
    if comparison.shift is :held(figure) {
      live_figures(recording, run).has(figure)
        and compare.holds(comparison.expected(), figure, rules)
    }
  }

  claim every comparison in result.comparisons { compare.is_backed_by(comparison, rules.decisions) }

  // A session is never the same or accepted if an old remark has gone, unless the user left it out.
  claim if result.verdict() is :same | :accepted {
    every line in recording.prose.lines {
      if line.is_remark and not rules.ignores(line.label) {
        remarks.has_come_back(line, recording.prose, run.prose)
      }
    }
  }

  // A complete run is the same if it got every answer, kept its defaults and repeated its results.
  claim if run.is_complete()
      and remarks.changes(recording.prose, run.prose, rules).lost.is_empty()
      and (every at, answer in run.ledger.answers {
        answer.was_rejected or was_typed(run.ledger, at)
      })
      and (every exchange in run.ledger.exchanges { not has_other_default(run.ledger, exchange) })
      and compare.is_each_once(old_figures(recording, run))
      and compare.is_each_once(live_figures(recording, run))
      and (any figure in old_figures(recording, run) { not rules.ignores(figure.label) })
      and (every figure in old_figures(recording, run) {
        rules.ignores(figure.label) or any new in live_figures(recording, run) {
          new.label == figure.label and compare.holds(figure, new, rules)
        }
      }) {
    result.verdict() == :same
  }

  var fates = List.filled_by(run.ledger.answers.size, at => fate_of(run, at, rules))
  if not run.is_complete() {
    return Outcome {
      name,
      run,
      fates,
      comparisons: [],
      new_figures: [],
      remark_changes: Changes {},
    }
  }

  (recorded, live) = (old_figures(recording, run), live_figures(recording, run))
  after = live.filter(figure => not rules.ignores(figure.label))
  before = recorded.filter(figure => not rules.ignores(figure.label))
  var comparisons = compare.compare(before, after, rules)
  prove every figure in after { live.has(figure) }
  prove if compare.is_each_once(recorded) { compare.is_each_once(before) }
  prove if compare.is_each_once(live) { compare.is_each_once(after) }
  prove if (every at, answer in run.ledger.answers {
    answer.was_rejected or was_typed(run.ledger, at)
  }) {
    (every fate in fates { fate is :used(_) | :rejected })
      and every exchange in run.ledger.exchanges { exchange.decision is not :converted(_, _) }
  } by {
    none_is_left_to_convert(run.ledger)
  }

  spec (first_fates, first_comparisons) = (fates, comparisons)
  prove if compare.is_each_once(recorded)
      and compare.is_each_once(live)
      and (every figure in recorded {
        rules.ignores(figure.label) or any new in live {
          new.label == figure.label and compare.holds(figure, new, rules)
        }
      }) {
    every comparison in comparisons {
      comparison.shift is :held(_) and comparison.product is none and comparison.acceptance is none
    }
  }

  // In a transcript, "Gain: 0.5" could be an answer or a result. If the release prints it, it was a
  // result.
  doubtful = unasked_answers(run.ledger.answers, fates)
  as_figures = doubtful.map(at => as_figure(run.ledger.answers[at]))
  for index, comparison in compare.compare(
    as_figures,
    compare.without_partner(after, comparisons),
    rules,
  ) {
    invariant first_fates.has(:not_asked)
      or (fates == first_fates and comparisons == first_comparisons)

    if comparison.after() is not none and fates[doubtful[index]] is :not_asked {
      fates[doubtful[index]] = :printed
      comparisons.push(comparison)
    }
  }

  remark_changes = remarks.changes(recording.prose, run.prose, rules)
  Outcome {
    name,
    run,
    fates,
    comparisons,
    new_figures: compare.without_partner(after, comparisons),
    remark_changes,
  }
}

// These return each side's figures under the names that they're listed by.
fn old_figures(recording: Recording, run: Run) -> List<Figure> {
  told_apart(recording.figures, others: run.figures)
}

fn live_figures(recording: Recording, run: Run) -> List<Figure> {
  told_apart(run.figures, others: recording.figures)
}

spec fn was_typed(ledger: Ledger, at: Int) -> Bool {
  any exchange in ledger.exchanges { exchange.decision is :reused(used) and used == at }
}

proof fn none_is_left_to_convert(ledger: Ledger) {
  require every at, answer in ledger.answers { answer.was_rejected or was_typed(ledger, at) }
  claim every exchange in ledger.exchanges { exchange.decision is not :converted(_, _) }
}

fn fate_of(run: Run, at: Size, rules: Rules) -> Fate {
  claim (result is :used(_)) == was_typed(run.ledger, at)
  claim is_true_of(result, run, at) and result is not :printed
  claim if run.ledger.answers[at].was_rejected { result is :used(_) | :rejected }
  claim if result is :ignored { rules.ignores(run.ledger.answers[at].question.label) }

  (answers, exchanges) = (run.ledger.answers, run.ledger.exchanges)
  if exchanges.find_where(exchange => exchange.decision == :reused(at)) is some(use) {
    return :used(use)
  }

  if answers[at].was_rejected { return :rejected }
  if run.ledger.conversion_of(at) is some(use) { return :converted(use) }
  label = answers[at].question.label
  refusal = exchanges.find_where(exchange => match exchange.decision {
    :tied(a, b) => answers[a].question.label == label or answers[b].question.label == label
    :reused(_) | :converted(_, _) | :asked_again(_) | :new => false
    :other_units(meant) | :not_offered(meant) | :contested(meant, _) => meant == at
  })

  if refusal is some(exchange) { return :withheld(exchange) }
  if not run.is_complete() {
    :not_reached
  } else if rules.ignores(label) {
    :ignored
  } else {
    :not_asked
  }
}

// Leaves out those with a number for a default, which were surely questions.
fn unasked_answers(answers: [Answer], fates: [Fate]) -> List<Size> {
  var unasked = List<Size>()
  for at, answer in answers {
    if fates[at] is :not_asked and Number.read(answer.question.default else "") is none {
      unasked.push(at)
    }
  }

  unasked
}

fn as_figure(answer: Answer) -> Figure {
  question = answer.question
  var label = question.label, printed = answer.typed
  if question.whole_name is some(name) {
    label.text = name
    printed = question.choices.first_where(choice => choice.text == answer.typed)?.key else printed
  }

  question.doubtful.figure(label.numbered(answer.repeats), printed)
}

// Returns the old default and the new one, if this exchange's question has had its default changed.
// A number in other units isn't comparable, so that's left to the change of units, unless it's
// converted.
pub fn changed_default(ledger: Ledger, exchange: Exchange) -> (Text?, Text?)? {
  claim (result is not none) == has_other_default(ledger, exchange)
  claim if result is some((before, after)) {
    exchange.decision.given() is some(at)
      and before == in_live_units(ledger.answers[at].question.default, exchange.decision)
      and after == exchange.question.default
  }

  shown = ledger.answers[try exchange.decision.given()].question.default
  (before, after) = (in_live_units(shown, exchange.decision), exchange.question.default)
  if stays_in_old_units(shown, exchange.decision) { return (before, after) }
  if before is some(a) and after is some(b) and is_same_value(a, b) { return none }
  if before is none and after is none { none } else { (before, after) }
}

// An old default is converted along with its answer.
fn in_live_units(default: Text?, decision: Decision) -> Text? {
  claim if decision is not :converted(_, _) { result == default }

  shown = try default
  if decision is :converted(_, line) and line.product_of(shown) is some(product) {
    product
  } else {
    shown
  }
}

// "auto" is the same in any units, but "5,000" isn't, and can't be converted.
fn stays_in_old_units(default: Text?, decision: Decision) -> Bool {
  decision is :converted(_, _)
    and default is some(shown)
    and Number.read_plain(shown) is none
    and shown.bytes.any(byte => byte.is_digit())
}

// Whether the question got an old answer or its product, and its default has come, gone or taken
// another value.
pub spec fn has_other_default(ledger: Ledger, exchange: Exchange) -> Bool {
  at = exchange.decision.given() else return false
  answer = ledger.answers.get(at) else return false
  stays_in_old_units(answer.question.default, exchange.decision)
    or match (
      in_live_units(answer.question.default, exchange.decision),
      exchange.question.default,
    ) {
      (some(before), some(after)) => not is_one_value(before, after)
      (none, none) => false
      else => true
    }
}

spec fn is_one_value(a: Str, b: Str) -> Bool {
  a == b
    or (Number.read(a) is some(x) and Number.read(b) is some(y) and numbers.is_equal(x, y))
    or (a.lower_ascii() is "y" | "yes" and b.lower_ascii() is "y" | "yes")
    or (a.lower_ascii() is "n" | "no" and b.lower_ascii() is "n" | "no")
}

// Whether the two are one value, as 0.7 and 0.70 are, or Y and yes.
pub fn is_same_value(a: Str, b: Str) -> Bool {
  claim result == is_one_value(a, b)

  a == b
    or (Number.read(a) is some(x) and Number.read(b) is some(y) and x.equals(y))
    or (yes_or_no(a) is some(choice) and yes_or_no(b) == choice)
}

// Returns the first line that accepts the change of this exchange's default.
pub fn accepted_default(ledger: Ledger, exchange: Exchange) -> Source? {
  claim (result is not none) == has_accepted_default(ledger, exchange)

  (before, after) = try changed_default(ledger, exchange)
  recorded = ledger.answers[try exchange.decision.answer()].question
  ledger.decisions.defaults.first_where(line => {
    (recorded.label.is_named(line.name) or exchange.question.label.is_named(line.name))
      and is_same_value(line.from, labels.listed_value(before))
      and is_same_value(line.to, labels.listed_value(after))
  })?.source
}

// Whether the default has changed, and a line has the question's name and both values.
pub spec fn has_accepted_default(ledger: Ledger, exchange: Exchange) -> Bool {
  at = exchange.decision.answer() else return false
  answer = ledger.answers.get(at) else return false
  has_other_default(ledger, exchange) and any line in ledger.decisions.defaults {
    (answer.question.label.is_named(line.name) or exchange.question.label.is_named(line.name))
      and is_one_value(
        line.from,
        labels.listed_value(in_live_units(answer.question.default, exchange.decision)),
      )
      and is_one_value(line.to, labels.listed_value(exchange.question.default))
  }
}

// Returns the line that covers each change, for those that have one.
pub fn Outcome.covering_lines(self) -> List<Source> {
  claim result.is_empty()
    == ((every exchange in @run.ledger.exchanges {
      exchange.decision is not :converted(_, _) and not has_accepted_default(@run.ledger, exchange)
    })
      and every comparison in @comparisons {
        comparison.product is none and comparison.acceptance is none
      })

  @run.ledger.exchanges.filter_map(converting_line)
    + @run.ledger.exchanges.filter_map(exchange => accepted_default(@run.ledger, exchange))
    + @comparisons.filter_map(comparison => comparison.product?.source)
    + @comparisons.filter_map(comparison => comparison.acceptance)
}

fn converting_line(exchange: Exchange) -> Source? {
  if exchange.decision is :converted(_, line) { line.source } else { none }
}

pub table Verdict | exit_code: u8 {
  same            | 0
  accepted        | 0
  different       | 1
  unchecked       | 3
}

pub fn Outcome.verdict(self) -> Verdict {
  // "Same" is never said of a run that broke off, compared nothing, or didn't get the old inputs.
  claim if result == :same { @run.ending == :exited(0) and @comparisons.size > 0 }
  claim if result == :same {
    every comparison in @comparisons { comparison.shift is :held(_) and comparison.product is none }
  }

  claim if result == :same {
    every fate in @fates {
      fate is not :converted(_) | :withheld(_) | :not_asked | :not_reached
    }
  }

  claim if result == :same {
    every exchange in @run.ledger.exchanges { not has_other_default(@run.ledger, exchange) }
  }

  claim if result == :same { @remark_changes.lost.is_empty() }

  // "Accepted" is only said of a complete run, in which a line covers each of those changes.
  claim if result == :accepted { @run.ending == :exited(0) and @comparisons.size > 0 }
  claim if result != :unchecked { (result != :different) == @is_all_covered() }
  claim if result == :accepted { not @is_unchanged() }

  // Neither is held back without one of those reasons.
  claim (result == :unchecked) == (@run.ending != :exited(0) or @comparisons.size == 0)
  claim if result == :different {
    (any comparison in @comparisons { comparison.shift is not :held(_) })
      or not @remark_changes.lost.is_empty()
      or (any fate in @fates { fate is :withheld(_) | :not_asked | :not_reached })
      or (any exchange in @run.ledger.exchanges { has_other_default(@run.ledger, exchange) })
  }

  if not @run.is_complete() or @comparisons.is_empty() { return :unchecked }
  is_covered = @comparisons.all(
    comparison => comparison.shift is :held(_) or comparison.acceptance is not none
  )
    and @remark_changes.lost.is_empty()
    and @fates.all(fate => fate is :used(_) | :converted(_) | :rejected | :printed | :ignored)
    and @run.ledger.exchanges.all(exchange => {
      changed_default(@run.ledger, exchange) is none
        or accepted_default(@run.ledger, exchange) is not none
    })

  if not is_covered { return :different }
  if @covering_lines().is_empty() { :same } else { :accepted }
}

spec fn Outcome.is_unchanged(self) -> Bool {
  (every comparison in @comparisons { comparison.shift is :held(_) and comparison.product is none })
    and every exchange in @run.ledger.exchanges {
      not has_other_default(@run.ledger, exchange) and exchange.decision is not :converted(_, _)
    }
}

spec fn Outcome.is_all_covered(self) -> Bool {
  (every comparison in @comparisons {
    comparison.shift is :held(_) or comparison.acceptance is not none
  })
    and @remark_changes.lost.is_empty()
    and (every fate in @fates { fate is not :withheld(_) | :not_asked | :not_reached })
    and every exchange in @run.ledger.exchanges {
      not has_other_default(@run.ledger, exchange) or has_accepted_default(@run.ledger, exchange)
    }
}

// Returns the lines of the decisions that no session had a use for.
pub fn not_needed(decisions: Decisions, outcomes: [Outcome]) -> List<Source> {
  var needed = Set<Int>()
  for outcome in outcomes {
    for source in outcome.covering_lines() { _ = needed.add(source.number) }
    ledger = outcome.run.ledger
    for line in decisions.separations {
      if ledger.has_met(line.recorded, line.live) { _ = needed.add(line.source.number) }
    }

    for source in ledger.pairs_met() { _ = needed.add(source.number) }
  }

  decisions.sources.filter(source => not needed.has(source.number))
}

pub fn exit_code(outcomes: [Outcome]) -> u8 {
  require outcomes.size > 0
  claim (result == 0) == every outcome in outcomes { outcome.verdict() is :same | :accepted }
  claim (result == 3) == any outcome in outcomes { outcome.verdict() == :unchecked }
  claim result is 0 | 1 | 3

  outcomes.map(outcome => outcome.verdict().exit_code).max() else panic("there's a session")
}
