// Lists the differences in all the sessions, each with its likely cause.
import ./blame { Blame }
import ./compare { Comparison }
import ./labels { Label }
import ./ledger { Exchange, Ledger }
import ./outcome { Outcome, changed_default }
import ./report { or_nothing }

// A question goes by its new label, since the recordings may come from several old releases.
pub type Cause =
  | other_units(Label)
  | other_choices(Label)
  | ambiguous(Label)
  | dropped(Label)
  | new_question(Label)
  | asked_again(Label)
  | changed_default(Label)
  | broke_off(reason: Text)
  | nothing_to_compare
  | calculation
  | calculation_where(Label, answer: Text)
  | rounding
  | printout  // Figures are printed in other units, under unclear names or not at all.
  | extra_figures
  | rewording

// `session` is a position among the outcomes. `effect` says what differed, in words that are the
// same for other sessions. `percent` is how far a figure moved.
pub data Difference { session: Size, cause: Cause, effect: Text, percent: F64? = none }

pub fn differences(outcomes: [Outcome]) -> List<Difference> {
  blame = Blame(outcomes)
  var found = List<Difference>()
  for session, outcome in outcomes {
    for (cause, effect) in question_changes(outcome) + other_changes(outcome) {
      found.push(Difference { session, cause, effect })
    }

    for comparison in outcome.comparisons {
      if figure_difference(session, comparison, blame) is some(difference) {
        found.push(difference)
      }
    }
  }

  found
}

fn question_changes(outcome: Outcome) -> List<(Cause, Text)> {
  ledger = outcome.run.ledger
  var changes = ledger.exchanges.flat_map(exchange => exchange_changes(ledger, exchange))
  for at, answer in ledger.answers {
    if outcome.fates[at] is :not_asked {
      changes.push((:dropped(answer.question.label), "the old answer went unused"))
    }
  }

  changes
}

fn exchange_changes(ledger: Ledger, exchange: Exchange) -> List<(Cause, Text)> {
  label = exchange.question.label
  instead = match exchange.typed {
    none => "the replay stopped"
    some("") => "the release's default was taken"
    some(typed) => "{typed} was entered from --answer"
  }

  match exchange.decision {
    :new => [(:new_question(label), instead)]
    :asked_again(_) => [(:asked_again(label), instead)]
    :tied(_, _) | :contested(_, _) => [
      (:ambiguous(label), "the old answer was withheld, and {instead}"),
    ]
    :not_offered(at) => [
      (:other_choices(label), "\"{ledger.answers[at].value()}\" isn't offered, and {instead}"),
    ]
    :other_units(at) => [
      (
        :other_units(label),
        "the answer to \"{ledger.answers[at].question.label}\" was withheld, and {instead}",
      ),
    ]
    :reused(at) => {
      answer = ledger.answers[at]
      var changes = List<(Cause, Text)>()
      if changed_default(ledger, exchange) is some((before, after)) {
        kept = if answer.typed != "" {
          "a typed answer overrode it"
        } else if before is none {
          "only Enter was pressed, as before"
        } else {
          "the old default was entered"
        }

        changes.push(
          (:changed_default(label), "from {or_nothing(before)} to {or_nothing(after)}, and {kept}")
        )
      }

      if label != answer.question.label {
        changes.push((:rewording, "\"{answer.question.label}\" is now \"{label}\""))
      }

      changes
    }
  }
}

fn other_changes(outcome: Outcome) -> List<(Cause, Text)> {
  run = outcome.run
  if run.ending is none { return [] }  // The question that had no answer is the cause.
  if not run.is_complete() {
    return [(:broke_off(report.why_stopped(run)), report.last_words(run))]
  }

  if outcome.comparisons.is_empty() { return [(:nothing_to_compare, "nothing was compared")] }
  outcome.new_figures.map(figure => (Cause.extra_figures, "{figure.label}"))
}

fn figure_difference(session: Size, comparison: Comparison, blame: Blame) -> Difference? {
  claim (result is none) == (comparison.shift is :held(_))

  before = comparison.before
  match comparison.shift {
    :held(_) => none
    :moved(after) => Difference {
      session,
      cause: blame.for_moved(session, before, after),
      effect: "{after.label} moved",
      percent: report.change(before, after),
    }
    :missing => Difference {
      session,
      cause: blame.for_missing(session, before),
      effect: "{before.label} is missing",
    }
    :other_units(after) => Difference {
      session,
      cause: :printout,
      effect: "{before.label} is now {after.label}",
    }
    :ambiguous => Difference {
      session,
      cause: :printout,
      effect: "{before.label} has no clear match",
    }
  }
}
