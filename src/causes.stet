// Lists the differences in all the sessions, each with its likely cause.
import ./blame { Blame }
import ./compare { Comparison }
import ./labels { Label }
import ./ledger { Exchange, Ledger }
import ./outcome {
  Outcome, accepted_default, changed_default, has_accepted_default, has_other_default,
}
import ./prose { Line }
import ./report

// A question goes by its new label, since the recordings may come from several old releases.
pub type Cause =
  | other_units(Label)
  | other_choices(Label)
  | ambiguous(Label)
  | dropped(Label)
  | new_question(Label)
  | asked_again(Label)
  | changed_default(Label)
  | broke_off(reason: Text)
  | nothing_to_compare
  | calculation
  | calculation_where(Label, answer: Text)
  | rounding
  | printout  // Figures are printed in other units, under unclear names or not at all.
  | other_remarks
  | extra_figures
  | rewording
  | accepted

// `session` is a position among the outcomes. `effect` says what differed, in words that are the
// same for other sessions. `percent` is how far a figure moved, and `line` is the number of the
// decision that covers it.
pub data Difference {
  session: Size,
  cause: Cause,
  effect: Text,
  percent: F64? = none,
  line: Int? = none,
}

spec fn lists(found: [Difference], session: Int, cause: Cause) -> Bool {
  any difference in found { difference.session == session and difference.cause == cause }
}

spec fn lists_effect(found: [Difference], session: Int, effect: Str) -> Bool {
  any difference in found {
    difference.session == session and difference.effect == effect
  }
}

// What has to be reported of a question that got no old answer.
spec fn refusal_of(exchange: Exchange) -> Cause? {
  label = exchange.question.label
  match exchange.decision {
    :reused(_) | :converted(_, _) => none
    :other_units(_) => :other_units(label)
    :not_offered(_) => :other_choices(label)
    :tied(_, _) | :contested(_, _) => :ambiguous(label)
    :asked_again(_) => :asked_again(label)
    :new => :new_question(label)
  }
}

spec fn has_unaccepted_default(ledger: Ledger, exchange: Exchange) -> Bool {
  has_other_default(ledger, exchange) and not has_accepted_default(ledger, exchange)
}

// Whether all that went differently in one session is among the differences.
pub spec fn covers(found: [Difference], session: Int, outcome: Outcome) -> Bool {
  (ledger, ending) = (outcome.run.ledger, outcome.run.ending)
  (every exchange in ledger.exchanges {
    if refusal_of(exchange) is some(cause) { lists(found, session, cause) }
  })
    and (every exchange in ledger.exchanges {
      if has_unaccepted_default(ledger, exchange) {
        lists(found, session, :changed_default(exchange.question.label))
      }
    })
    and (every at, answer in ledger.answers {
      if outcome.fates[at] is :not_asked { lists(found, session, :dropped(answer.question.label)) }
    })
    and (every comparison in outcome.comparisons {
      comparison.shift is :held(_)
        or comparison.acceptance is not none
        or lists_effect(found, session, effect_of(comparison))
    })
    and (every remark in outcome.remark_changes.lost {
      lists_effect(found, session, loss_of(remark))
    })
    and (every source in outcome.covering_lines() {
      any difference in found {
        difference.session == session
          and difference.cause == :accepted
          and difference.line == source.number
      }
    })
    and (ending is none or ending == :exited(0) or any difference in found {
      difference.session == session and difference.cause is :broke_off(_)
    })
    and (ending != :exited(0)
      or outcome.comparisons.size > 0
      or lists(found, session, :nothing_to_compare))
}

pub fn differences(outcomes: [Outcome]) -> List<Difference> {
  claim every session, outcome in outcomes { covers(result, session, outcome) }

  blame = Blame(outcomes)
  var found = List<Difference>()
  for session, outcome in outcomes {
    invariant every done in 0..session { covers(found, done, outcomes[done]) }

    more = session_differences(session, outcome, blame)
    prove every done in 0..session + 1 { covers(found + more, done, outcomes[done]) } by {
      joining_loses_nothing(found, more, done, outcomes[done])
    }

    found.append(more)
  }

  found
}

// A session can't fail and yet be missing from the differences. `replay` claims what's required.
pub proof fn no_failure_is_silent(found: [Difference], session: Int, outcome: Outcome) {
  require covers(found, session, outcome)
  require outcome.run.ending is not none or outcome.run.ledger.has_given_up()
  claim outcome.verdict() == :same or any difference in found { difference.session == session }
}

proof fn joining_loses_nothing(a: [Difference], b: [Difference], session: Int, outcome: Outcome) {
  require covers(a, session, outcome) or covers(b, session, outcome)
  claim covers(a + b, session, outcome)
}

fn session_differences(session: Size, outcome: Outcome, blame: Blame) -> List<Difference> {
  claim covers(result, session, outcome)

  changes = question_changes(outcome) + other_changes(outcome)
  changes.map(((cause, effect)) => Difference { session, cause, effect })
    + outcome.comparisons.filter_map(comparison => figure_difference(session, comparison, blame))
    + remark_effects(outcome).map(effect => Difference { session, cause: :other_remarks, effect })
    + outcome.covering_lines().map(source => {
      Difference { session, cause: :accepted, effect: "{source}", line: source.number }
    })
}

fn remark_effects(outcome: Outcome) -> List<Text> {
  outcome.remark_changes.lost.map(loss_of)
    + outcome.remark_changes.new.map(remark => "{remark} is new")
}

fn loss_of(remark: Line) -> Text { "{remark} is missing" }

fn question_changes(outcome: Outcome) -> List<(Cause, Text)> {
  claim every exchange in outcome.run.ledger.exchanges {
    if refusal_of(exchange) is some(cause) {
      any change in result { change.0 == cause }
    }
  }

  claim every exchange in outcome.run.ledger.exchanges {
    if has_unaccepted_default(outcome.run.ledger, exchange) {
      any change in result { change.0 == :changed_default(exchange.question.label) }
    }
  }

  claim every at, answer in outcome.run.ledger.answers {
    if outcome.fates[at] is :not_asked {
      any change in result { change.0 == :dropped(answer.question.label) }
    }
  }

  ledger = outcome.run.ledger
  var changes = ledger.exchanges.flat_map(exchange => exchange_changes(ledger, exchange))
  for at, answer in ledger.answers {
    if outcome.fates[at] is :not_asked {
      changes.push((:dropped(answer.question.label), "the old answer went unused"))
    }
  }

  changes
}

fn exchange_changes(ledger: Ledger, exchange: Exchange) -> List<(Cause, Text)> {
  claim if refusal_of(exchange) is some(cause) { result.first()?.0 == cause }
  claim if has_unaccepted_default(ledger, exchange) {
    result.first()?.0 == :changed_default(exchange.question.label)
  }

  label = exchange.question.label
  instead = match exchange.typed {
    none => "the replay stopped"
    some("") => "the release's default was taken"
    some(typed) => "{typed} was entered from --answer"
  }

  match exchange.decision {
    :new => [(:new_question(label), instead)]
    :asked_again(_) => [(:asked_again(label), instead)]
    :tied(_, _) | :contested(_, _) => [
      (:ambiguous(label), "the old answer was withheld, and {instead}"),
    ]
    :not_offered(at) => [
      (:other_choices(label), "\"{ledger.answers[at].value()}\" isn't offered, and {instead}"),
    ]
    :other_units(at) => [
      (
        :other_units(label),
        "the answer to \"{ledger.answers[at].question.label}\" was withheld, and {instead}",
      ),
    ]
    :reused(at) | :converted(at, _) => {
      answer = ledger.answers[at]
      var changes = List<(Cause, Text)>()
      if changed_default(ledger, exchange) is some((before, after))
          and accepted_default(ledger, exchange) is none {
        kept = if answer.typed != "" {
          "a typed answer overrode it"
        } else if before is none {
          "only Enter was pressed, as before"
        } else {
          "the old default was entered"
        }

        changes.push(
          (
            :changed_default(label),
            "from {labels.listed_value(before)} to {labels.listed_value(after)}, and {kept}",
          )
        )
      }

      if exchange.decision is :reused(_) and label != answer.question.label {
        changes.push((:rewording, "\"{answer.question.label}\" is now \"{label}\""))
      }

      changes
    }
  }
}

fn other_changes(outcome: Outcome) -> List<(Cause, Text)> {
  claim if outcome.run.ending is some(ending) and ending != :exited(0) {
    result is [(:broke_off(_), _)]
  }

  claim if outcome.run.ending == :exited(0) and outcome.comparisons.is_empty() {
    result is [(:nothing_to_compare, _)]
  }

  run = outcome.run
  if run.ending is none { return [] }  // The question that had no answer is the cause.
  if not run.is_complete() {
    return [(:broke_off(report.why_stopped(run)), report.last_words(run))]
  }

  if outcome.comparisons.is_empty() { return [(:nothing_to_compare, "nothing was compared")] }
  outcome.new_figures.map(figure => (Cause.extra_figures, "{figure.label}"))
}

fn figure_difference(session: Size, comparison: Comparison, blame: Blame) -> Difference? {
  claim (result is none) == (comparison.shift is :held(_) or comparison.acceptance is not none)
  claim if result is some(found) {
    found.session == session and found.effect == effect_of(comparison)
  }

  if comparison.acceptance is not none { return none }
  (before, effect) = (comparison.expected(), effect_of(comparison))
  match comparison.shift {
    :held(_) => none
    :moved(after) => Difference {
      session,
      cause: blame.for_moved(session, comparison, after),
      effect,
      percent: report.change(before, after),
    }
    :missing => Difference { session, cause: blame.for_missing(session, before), effect }
    :other_units(_) | :ambiguous => Difference { session, cause: :printout, effect }
  }
}

fn effect_of(comparison: Comparison) -> Text {
  label = comparison.before.label
  match comparison.shift {
    :held(_) => ""
    :moved(after) => "{after.label} moved"
    :missing => "{label} is missing"
    :other_units(after) => "{label} is now {after.label}"
    :ambiguous => "{label} has no clear match"
  }
}
