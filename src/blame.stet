// Works out the likely cause of a figure's change, by setting the sessions in which it changed
// against those in which it didn't. A changed default is never a suspect, as the old value is
// typed. Nor is a converted answer.
import ./causes { Cause }
import ./compare { Comparison }
import ./figures { Figure }
import ./labels { Label }
import ./ledger { Exchange, yes_or_no }
import ./numbers { Number }
import ./outcome { Outcome }

// `lost` has the old answers that didn't reach the release, each with the reason. `facts` has what
// else could set this session apart: its new questions, and the answers that it gave.
data Inputs { lost: List<(Cause, Text)>, facts: Set<Cause> }

fn Inputs.of(outcome: Outcome) -> Inputs {
  (answers, exchanges) = (outcome.run.ledger.answers, outcome.run.ledger.exchanges)
  var inputs = Inputs { lost: [], facts: Set() }
  for exchange in exchanges {
    if exchange.decision is :new { _ = inputs.facts.add(:new_question(exchange.question.label)) }
  }

  for at, answer in answers {
    value = plain(answer.value())
    match outcome.fates[at] {
      :used(use) => _ = inputs.facts.add(:calculation_where(exchanges[use].question.label, value))
      :withheld(use) => inputs.lost.push((why_withheld(exchanges[use]), value))
      :not_asked => inputs.lost.push((:dropped(answer.question.label), value))
      :converted(_) | :rejected | :not_reached | :printed | :ignored => {}
    }
  }

  inputs
}

fn why_withheld(exchange: Exchange) -> Cause {
  label = exchange.question.label
  match exchange.decision {
    :other_units(_) => :other_units(label)
    :not_offered(_) => :other_choices(label)
    :tied(_, _) | :contested(_, _) => :ambiguous(label)
    :reused(_) | :converted(_, _) | :asked_again(_) | :new =>
      panic("only a refusal withholds an answer")
  }
}

fn plain(value: Str) -> Text {
  if yes_or_no(value) else return value { "yes" } else { "no" }
}

// The sessions in which one figure changed, and those in which it didn't.
data Split { changed: List<Size> = [], steady: List<Size> = [] }

fn Split.add(edit self, session: Size, has_changed: Bool) {
  if has_changed { @changed.push(session) } else { @steady.push(session) }
}

// For each figure, the cause in each session that has a suspect. A figure that moved goes by its
// new label, and one that's missing by its old one.
pub type Blame { moved: Map<Label, Map<Size, Cause>>, missing: Map<Label, Map<Size, Cause>> }

pub fn Blame.new(outcomes: [Outcome]) -> Blame {
  var values = Map<Label, Split>(), presence = Map<Label, Split>()
  for session, outcome in outcomes {
    for comparison in outcome.comparisons {
      before = comparison.before
      presence.get_or_insert(before.label, Split {}).add(session, comparison.shift is :missing)
      if comparison.shift is :held(after) | :moved(after) {
        has_moved = comparison.shift is :moved(_) and not is_rounding(comparison, after)
        values.get_or_insert(after.label, Split {}).add(session, has_moved)
      }
    }
  }

  // A figure that's missing everywhere has simply been taken out.
  presence.retain((_, split) => not split.steady.is_empty())
  inputs = outcomes.map(outcome => Inputs.of(outcome))
  Blame {
    moved: Map.of_pairs(values.map((label, split) => (label, suspects(split, inputs)))),
    missing: Map.of_pairs(presence.map((label, split) => (label, suspects(split, inputs)))),
  }
}

pub fn Blame.for_moved(self, session: Size, comparison: Comparison, after: Figure) -> Cause {
  if is_rounding(comparison, after) {
    :rounding
  } else {
    @moved.get(after.label)?.get(session) else :calculation
  }
}

pub fn Blame.for_missing(self, session: Size, before: Figure) -> Cause {
  @missing.get(before.label)?.get(session) else :printout
}

fn is_rounding(comparison: Comparison, after: Figure) -> Bool {
  Number.read(comparison.expected().value) is some(a)
    and Number.read(after.value) is some(b)
    and a.is_rounding_of(b, comparison.product?.precision)
}

fn suspects(split: Split, inputs: [Inputs]) -> Map<Size, Cause> {
  var found = lost_suspects(split, inputs)
  rest = split.changed.filter(session => not found.has(session))
  if dividing_fact(Split { changed: rest, steady: split.steady }, inputs) is some(fact) {
    for session in rest { found[session] = fact }
  }

  found
}

// A lost answer is cleared if the figure was steady when that same value was lost. It's also
// cleared if that was so of two values, since only one can be what the release used in its place.
// Of those that are left, a session's suspect is the one that would explain the most sessions.
fn lost_suspects(split: Split, inputs: [Inputs]) -> Map<Size, Cause> {
  var harmless = Map<Cause, Set<Text>>(), reach = Map<Cause, Int>(), found = Map<Size, Cause>()
  for session in split.steady {
    for (cause, value) in inputs[session].lost {
      _ = harmless.get_or_insert(cause, Set()).add(value)
    }
  }

  for session in split.changed {
    for (cause, _) in inputs[session].lost { reach.increment(cause) }
  }

  for session in split.changed {
    left = inputs[session].lost.filter(((cause, value)) => {
      not (harmless.get(cause) is some(values) and (values.size > 1 or values.has(value)))
    })

    if left.min_by(((cause, _)) => -(reach.get(cause) else 0)) is some((cause, _)) {
      found[session] = cause
    }
  }

  found
}

// Returns what all of the changed sessions have and none of the steady ones do. Something always
// sets a single session apart, so an answer only counts if two sessions share it.
fn dividing_fact(split: Split, inputs: [Inputs]) -> Cause? {
  if split.steady.is_empty() { return none }
  inputs[try split.changed.first()].facts.keys().first_where(fact => {
    (fact is :new_question(_) or split.changed.size > 1)
      and not split.steady.any(session => inputs[session].facts.has(fact))
      and split.changed.all(session => inputs[session].facts.has(fact))
  })
}
