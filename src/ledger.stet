// Decides what to type at each live question, and keeps account of the recorded answers. This is
// the only place where an old answer is handed out.
import ./conversions { Conversion }
import ./decisions { Decisions, Separation, Source }
import ./labels { Label }
import ./likeness { Likeness, Topic, likeness, margin, paired, same_label }
import ./matching
import ./measures { answer_has_other_units, closings_agree, keeps_units }
import ./numbers { Number }
import ./questions { Question }
import ./recording { Answer }

// What was made of a live question. Each number is the position of a recorded answer.
pub type Decision =
  | reused(Size)
  | converted(Size, Conversion)  // Its product is typed, and the answer itself stays unused.
  | other_units(Size)
  | not_offered(Size)  // The menu no longer has the old choice.
  | tied(Size, Size)
  | contested(Size, rival: Text)
  | asked_again(Size)
  | new

// The recorded answer that fitted best, whether or not it was used.
pub fn Decision.answer(self) -> Size? {
  match self {
    :reused(at)
      | :converted(at, _)
      | :other_units(at)
      | :not_offered(at)
      | :tied(at, _)
      | :contested(at, _)
      | :asked_again(at) => at
    :new => none
  }
}

// The recorded answer that reached the release, as it was or as a product.
pub fn Decision.given(self) -> Size? {
  if self is :reused(at) | :converted(at, _) { at } else { none }
}

// `typed` is none if there was nothing to type, and "" if the release's default was taken.
pub data Exchange { question: Question, topic: Topic, decision: Decision, typed: Text? }

// `topics` has the label of each answer. `live` has the questions that the release is known to ask,
// from this run and any that was abandoned. `exchanges` is this run's. `supplied` has the user's
// own values, each after some words of its question, for where there's no old answer to type.
// `pairs_met_before` has the `pair` lines whose questions met under a ledger that this one
// replaced.
pub type Ledger {
  pub readonly answers: List<Answer>,
  topics: List<Topic>,
  pub readonly supplied: List<(Text, Text)>,
  pub readonly decisions: Decisions,
  pairs_met_before: List<Source>,
  live: List<Topic> = [],
  pub readonly exchanges: List<Exchange> = [],
}
  // The scores below are those of the questions themselves, and every question that was asked is
  // among the rivals.
  claim @topics.size == @answers.size
  claim every at in 0..@topics.size { @topics[at].label == @answers[at].question.label }
  claim every topic in @topics {
    every line in @decisions.separations {
      if topic.label.is_named(line.recorded) { topic.separate_from.has(line.live) }
    }
  }
  // A question is paired just as the lines say.
  claim every topic in @topics {
    every line in @decisions.pairings {
      if topic.label.is_named(line.recorded) { topic.paired_with.has(line.live) }
    }
  }
  claim every topic in @topics {
    every name in topic.paired_with {
      any line in @decisions.pairings { topic.label.is_named(line.recorded) and line.live == name }
    }
  }
  claim every exchange in @exchanges {
    exchange.topic.label == exchange.question.label
      and any known in @live { known.label == exchange.question.label }
  }
  // An answer only goes to a question with its units, and is typed as it was.
  claim every exchange in @exchanges {
    if exchange.decision is :reused(at) {
      at < @answers.size
        and @answers[at].question.label.units == exchange.question.label.units
        and not @answers[at].was_rejected
        and @answers[at].question.round <= exchange.question.round
        and exchange.typed is not none
        and exchange.typed == @answers[at].keys_for(exchange.question)
    }
  }
  // Nor does one "in kWe" go to a question "in MWe", though those aren't known units.
  claim every exchange in @exchanges {
    if exchange.decision is :reused(at) {
      at < @answers.size and closings_agree(@answers[at].question, exchange.question)
    }
  }
  // It only reaches other units as its product, by a line of the decisions that covers it.
  claim every exchange in @exchanges {
    if exchange.decision is :converted(at, line) {
      at < @answers.size
        and @decisions.conversions.has(line)
        and not @answers[at].was_rejected
        and @answers[at].question.round <= exchange.question.round
        and exchange.typed is not none
        and exchange.typed == line.keys_for(@answers[at], exchange.question)
    }
  }
  // An answer only goes to a question that's paired with its own or whose words are close enough,
  // even if it has no rival.
  claim every exchange in @exchanges {
    if exchange.decision.given() is some(at) {
      at < @topics.size and likeness(exchange.topic, @topics[at]).is_plausible
    }
  }
  // No other recorded question that could be meant fits about as well as the one that's reused.
  claim every exchange in @exchanges {
    if exchange.decision.given() is some(at) {
      at < @topics.size and every other in 0..@answers.size {
        if other != at and could_be_meant(@answers[other], exchange.question) {
          likeness(exchange.topic, @topics[other]).points + margin
            <= likeness(exchange.topic, @topics[at]).points
        }
      }
    }
  }
  // No other live question, earlier or later, fits a reused answer about as well.
  claim every exchange in @exchanges {
    if exchange.decision.given() is some(at) {
      at < @topics.size and every other in @live {
        other.label == exchange.topic.label
          or likeness(other, @topics[at]).points + margin
            <= likeness(exchange.topic, @topics[at]).points
      }
    }
  }
  // No answer is used or converted twice.
  claim every later in 0..@exchanges.size {
    every earlier in 0..later {
      not (@exchanges[later].decision.given() is some(at)
        and @exchanges[earlier].decision.given() == at)
    }
  }

// Neither an answer nor its product goes to another question that a line separates from its own.
pub proof fn separation_holds(ledger: Ledger, exchange: Exchange, at: Size, line: Separation) {
  require ledger.exchanges.has(exchange), exchange.decision.given() == at
  require ledger.decisions.separations.has(line), exchange.question.label.is_named(line.live)
  claim ledger.answers[at].question.label == exchange.question.label
    or not ledger.answers[at].question.label.is_named(line.recorded)
}

// Two questions count as paired exactly if a line has both of their names.
pub proof fn only_a_line_pairs(ledger: Ledger, recorded: Topic, live: Label) {
  require ledger.topics.has(recorded)
  claim if recorded.label.name() returns before and live.name() returns after {
    recorded.is_paired_with(live)
      == any line in ledger.decisions.pairings { line.recorded == before and line.live == after }
  }
}

// Whether the old release took the answer, in the question's round, and it isn't a case of a yes or
// no against a number.
spec fn could_be_meant(answer: Answer, question: Question) -> Bool {
  (value, default) = (answer.value(), question.default else "")
  not answer.was_rejected
    and answer.question.round == question.round
    and (answer.question == question
      or (yes_or_no(value) is none and yes_or_no(default) is none)
      or (Number.read(value) is none and Number.read(default) is none))
}

// Whether the question is answer `at`'s own, apart from its default, and is the only one like it in
// its round, both in the recording and so far in this run.
spec fn Ledger.is_unchanged(self, at: Int, question: Question) -> Bool {
  answer = @answers.get(at) else return false
  answer.question.label == question.label
    and keeps_units(answer, question)
    and could_be_meant(answer, question)
    and (every other, rival in @answers {
      other == at
        or rival.was_rejected
        or rival.question.label != question.label
        or rival.question.round != question.round
    })
    and every exchange in @exchanges {
      exchange.question.label != question.label or exchange.question.round < question.round
    }
}

pub fn Ledger.new(
  answers: [Answer],
  supplied: [(Text, Text)] = [],
  take decisions: Decisions = Decisions {},
  take pairs_met_before: List<Source> = [],
) -> Ledger {
  claim result.answers == answers and result.exchanges.is_empty()

  Ledger {
    answers: copy answers,
    supplied: copy supplied,
    decisions,
    pairs_met_before,
    topics: answers.map(answer => {
      label = answer.question.label
      Topic(label, decisions.separate_from(label), decisions.paired_with(label))
    }),
  }
}

// Whether two questions with these names have both come up, in this run or one that was abandoned.
pub fn Ledger.has_met(self, recorded_name: Str, live_name: Str) -> Bool {
  @topics.any(recorded => {
    recorded.label.is_named(recorded_name)
      and @live.any(known => known.label.is_named(live_name) and known.label != recorded.label)
  })
}

// Returns the `pair` lines whose questions have met in this session.
pub fn Ledger.pairs_met(self) -> List<Source> {
  met = @decisions.pairings.filter(line => @has_met(line.recorded, line.live))
  @pairs_met_before + met.map(line => line.source)
}

pub spec fn Ledger.has_given_up(self) -> Bool {
  @exchanges.last() is some(last) and last.typed is none
}

pub type Reply =
  | enter(Text)
  | give_up
  // The question is a rival for an answer that an earlier one was matched with. The run has been
  // struck from the ledger, and a new one will be answered knowing of both.
  | start_over

pub fn Ledger.reply(edit self, question: Question) -> Reply {
  // Whatever is typed is on the record, and is the old answer, its product, the user's value or
  // just Enter.
  claim if result is :enter(text) {
    @exchanges.last() is some(last)
      and last.question == question
      and last.typed == some(text)
      and (last.decision is :reused(_) | :converted(_, _)
        or text == ""
        or @supplied.any(((_, value)) => value == text))
  }

  // A question that hasn't changed gets its old answer, whatever else is asked or was recorded.
  claim every at, answer in old @answers {
    if (old self).is_unchanged(at, question) and answer.keys_for(question) is some(keys) {
      result == :start_over
        or (result == :enter(keys) and @exchanges.last()?.decision == :reused(at))
    }
  }

  // Nobody can tell which of two answers to the very same question is meant, whatever the scores.
  claim if result != :start_over
      and @exchanges.last()?.decision is some(:reused(_) | :converted(_, _)) {
    every later in 0..@answers.size {
      every earlier in 0..later {
        not (@answers[earlier].question == question
          and not @answers[earlier].was_rejected
          and @answers[later].question == question
          and not @answers[later].was_rejected)
      }
    }
  }

  // It only starts over the first time that it sees a question, so it can't do so for ever.
  claim (old @live).all(known => @live.has(known))
    and @live.any(known => known.label == question.label)
  claim if result == :start_over {
    @exchanges.is_empty() and (old @live).all(known => known.label != question.label)
  }

  // Otherwise the record gains this question, and loses nothing.
  claim if result != :start_over {
    @exchanges.last() is some(last)
      and @exchanges == old @exchanges + [last]
      and last.question == question
      and (last.typed is none) == (result == :give_up)
  }

  claim @answers == old @answers

  topic = Topic(question.label)
  if not @live.any(known => known.label == topic.label) {
    if @exchanges.any(exchange => @is_contested_by(topic, exchange)) {
      @exchanges.clear()
      @live.push(topic)
      return :start_over
    }

    @live.push(topic)
  }

  decision = @decide(question, topic)
  is_repeat = @exchanges.last()?.question.label == question.label
  typed: Text? = match decision {
    :reused(at) => @answers[at].keys_for(question)
    :converted(at, line) => line.keys_for(@answers[at], question)
    :asked_again(_) => none
    else => if is_repeat { none } else { @fallback(question) }
  }

  @exchanges.push(Exchange { question, topic, decision, typed })
  if typed is some(text) { :enter(text) } else { :give_up }
}

fn Ledger.fallback(self, question: Question) -> Text? {
  for _, (name, value) in reverse @supplied {
    if question.label.is_covered_by(name) { return value }
  }

  if question.default is none { none } else { "" }
}

fn Ledger.is_contested_by(self, topic: Topic, exchange: Exchange) -> Bool {
  claim if not result and exchange.decision.given() is some(at) {
    likeness(topic, @topics[at]).points + margin <= likeness(exchange.topic, @topics[at]).points
  }

  recorded = @topics[exchange.decision.answer() else return false]
  not matching.leads(likeness(exchange.topic, recorded).points, likeness(topic, recorded).points)
}

fn Ledger.decide(self, question: Question, topic: Topic) -> Decision {
  proved require topic.label == question.label and any known in @live { known.label == topic.label }

  // No other recorded question that could be meant fits about as well as the one that's reused.
  claim if result.given() is some(at) {
    at < @answers.size and @is_candidate(at, question) and every other in 0..@answers.size {
      other == at
        or not @is_candidate(other, question)
        or likeness(topic, @topics[other]).points + margin <= likeness(topic, @topics[at]).points
    }
  }

  claim if result.given() is some(at) {
    every other in @live {
      other.label == topic.label
        or likeness(other, @topics[at]).points + margin <= likeness(topic, @topics[at]).points
    }
  }

  claim if result.given() is some(at) { likeness(topic, @topics[at]).is_plausible }
  claim if result is :reused(at) { @answers[at].question.label.units == question.label.units }
  claim if result is :reused(at) { closings_agree(@answers[at].question, question) }

  claim if result.given() is some(at) {
    @exchanges.all(exchange => exchange.decision.given() != at)
  }

  claim if result.given() is some(at) {
    not @answers[at].was_rejected and @answers[at].question.round <= question.round
  }

  claim if result is :reused(at) { @answers[at].keys_for(question) is not none }
  claim if result is :converted(at, line) {
    @decisions.conversions.has(line) and line.keys_for(@answers[at], question) is not none
  }

  // An answer that clearly leads both ways is only withheld for its units, its menu or an earlier
  // use.
  claim every at, answer in @answers {
    score = likeness(topic, @topics[at])
    if could_be_meant(answer, question)
        and score.is_plausible
        and score.points >= margin
        and (every other in 0..@answers.size {
          other == at
            or not @is_candidate(other, question)
            or likeness(topic, @topics[other]).points + margin <= score.points
        })
        and (every other in @live {
          other.label == topic.label or likeness(other, @topics[at]).points + margin <= score.points
        })
        and keeps_units(answer, question)
        and answer.keys_for(question) is not none
        and @exchanges.all(exchange => exchange.decision.given() != at) {
      result == :reused(at)
    }
  }

  claim every at, answer in @answers {
    if @is_unchanged(at, question) and answer.keys_for(question) is not none {
      result == :reused(at)
    }
  }

  // A paired question gets its answer, whatever its words, and whatever other rewordings there are.
  // Only the very same label or another pair can be a rival.
  claim every at, answer in @answers {
    recorded = @topics[at]
    if recorded.is_paired_with(question.label)
        and not recorded.is_separate_from(question.label)
        and (every other, rival in @topics {
          other == at
            or not @is_candidate(other, question)
            or (rival.label != question.label and not rival.is_paired_with(question.label))
        })
        and (every rival in @live {
          rival.label == question.label
            or (rival.label != recorded.label and not recorded.is_paired_with(rival.label))
        })
        and could_be_meant(answer, question)
        and keeps_units(answer, question)
        and answer.keys_for(question) is not none
        and @exchanges.all(exchange => exchange.decision.given() != at) {
      result == :reused(at)
    }
  }

  var scores = List<Likeness>()
  for at, recorded in @topics {
    invariant scores.size == at and every done in 0..at {
      if @is_candidate(done, question) {
        scores[done] == likeness(topic, @topics[done])
      } else {
        scores[done] == Likeness { points: 0, is_plausible: false }
      }
    }

    scores.push(
      if @is_candidate(at, question) {
        likeness(topic, recorded)
      } else {
        Likeness { points: 0, is_plausible: false }
      }
    )
  }

  // Nothing scores as well as the very same label, so no other question can have had its answer.
  prove every at in 0..@answers.size {
    if @is_unchanged(at, question) {
      scores[at] == Likeness { points: same_label, is_plausible: true }
        and (every other in 0..scores.size {
          other == at or scores[other].points + margin <= same_label
        })
    }
  }

  prove every at in 0..@answers.size {
    if @is_unchanged(at, question) { @exchanges.all(exchange => exchange.decision.given() != at) }
  }

  // Among the recorded questions, a pair leads all but the very same label and another pair.
  prove every at, recorded in @topics {
    if @is_candidate(at, question)
        and recorded.is_paired_with(question.label)
        and not recorded.is_separate_from(question.label) {
      scores[at].is_plausible and scores[at].points >= paired
    }
  }

  prove every at, recorded in @topics {
    if not @is_candidate(at, question)
        or (recorded.label != question.label and not recorded.is_paired_with(question.label)) {
      scores[at].points + margin <= paired
    }
  }

  match matching.find(topic, scores, @topics, @live) {
    :unmatched => :new
    :tied(at, rival) => :tied(at, rival)
    :contested(at, rival) => :contested(at, "{@live[rival].label}")
    :clear(at) if @conversion_of(at) is not none => :asked_again(at)
    :clear(at) if answer_has_other_units(@answers[at], question) => @convert(at, question)
    :clear(at) if @answers[at].keys_for(question) is none => :not_offered(at)
    :clear(at) if @exchanges.any(exchange => exchange.decision == :reused(at)) => :asked_again(at)
    :clear(at) => :reused(at)
  }
}

// An answer that has already been used or withheld in this run isn't converted as well.
fn Ledger.convert(self, at: Size, question: Question) -> Decision {
  if @exchanges.any(exchange => exchange.decision.answer() == at) { return :other_units(at) }
  covering =
    @decisions.conversions.first_where(line => line.keys_for(@answers[at], question) is not none)
  if covering is some(line) { :converted(at, line) } else { :other_units(at) }
}

// Returns the position of the exchange at which this answer's product was typed.
pub fn Ledger.conversion_of(self, at: Size) -> Size? {
  @exchanges.find_where(exchange => exchange.decision is :converted(given, _) and given == at)
}

// "Use a notch filter?" and "Notch filter depth" have much the same words, but a yes or no is never
// the answer to a question whose default is a number, nor the other way around.
fn Ledger.is_candidate(self, at: Size, question: Question) -> Bool {
  claim if could_be_meant(@answers[at], question) { result }
  claim if result {
    not @answers[at].was_rejected and @answers[at].question.round <= question.round
  }

  // An earlier round's answer never competes with one that was given to that question in this
  // round.
  claim every later in @answers {
    if result
        and later.question.label == @answers[at].question.label
        and later.question.round == question.round {
      @answers[at].question.round == question.round
    }
  }

  answer = @answers[at]
  (value, default) = (answer.value(), question.default else "")
  is_other_kind = (yes_or_no(value) is not none and is_number(default))
    or (is_number(value) and yes_or_no(default) is not none)
  not answer.was_rejected
    and (answer.question == question or not is_other_kind)
    and @is_for_round(answer.question, question.round)
}

// In a session that went round more than once, each round has its own answers. If the release goes
// round more often, the last of them is found to have been used.
fn Ledger.is_for_round(self, recorded: Question, round: Int) -> Bool {
  recorded.round == round
    or (recorded.round < round
      and not @answers.any(
        later => later.question.label == recorded.label and later.question.round > recorded.round
      ))
}

fn is_number(value: Str) -> Bool { Number.read(value) is not none }

pub fn yes_or_no(value: Str) -> Bool? {
  match value.lower_ascii() {
    "y" | "yes" => true
    "n" | "no" => false
    else => none
  }
}
