// Decides what to type at each live question, and keeps account of the recorded answers. This is
// the only place where an old answer is handed out.
import ./likeness { Likeness, Topic, likeness, margin }
import ./matching
import ./mentions
import ./numbers { Number }
import ./recording { Answer }
import ./transcript { Question }

// What was made of a live question. Each number is the position of a recorded answer.
pub type Decision =
  | reused(Size)
  | other_units(Size)
  | not_offered(Size)  // The menu no longer has the old choice.
  | tied(Size, Size)
  | contested(Size, rival: Text)
  | asked_again(Size)
  | new

// The recorded answer that fitted best, whether or not it was used.
pub fn Decision.answer(self) -> Size? {
  match self {
    :reused(at)
      | :other_units(at)
      | :not_offered(at)
      | :tied(at, _)
      | :contested(at, _)
      | :asked_again(at) => at
    :new => none
  }
}

// `typed` is none if there was nothing to type, and "" if the release's default was taken.
pub data Exchange { question: Question, topic: Topic, decision: Decision, typed: Text? }

// `topics` has the label of each answer. `live` has the questions that the release is known to ask,
// from this run and any that was abandoned. `exchanges` is this run's. `supplied` has the user's
// own values, each after some words of its question, for where there's no old answer to type.
pub type Ledger {
  pub readonly answers: List<Answer>,
  topics: List<Topic>,
  supplied: List<(Text, Text)>,
  live: List<Topic> = [],
  pub readonly exchanges: List<Exchange> = [],
}
  claim @topics.size == @answers.size
  // An answer only goes to a question with its units, and is typed as it was.
  claim every exchange in @exchanges {
    if exchange.decision is :reused(at) {
      at < @answers.size
        and @answers[at].question.label.units == exchange.question.label.units
        and exchange.typed is not none
        and exchange.typed == @answers[at].keys_for(exchange.question)
    }
  }
  // No other live question, earlier or later, fits a reused answer about as well.
  claim every exchange in @exchanges {
    if exchange.decision is :reused(at) {
      at < @topics.size and every other in @live { is_behind(other, exchange.topic, @topics[at]) }
    }
  }
  // No answer is used twice.
  claim every later in 0..@exchanges.size {
    every earlier in 0..later {
      not (@exchanges[later].decision is :reused(at)
        and @exchanges[earlier].decision == :reused(at))
    }
  }

spec fn is_behind(other: Topic, asked: Topic, recorded: Topic) -> Bool {
  other.label == asked.label
    or likeness(other, recorded).points + margin <= likeness(asked, recorded).points
}

pub fn Ledger.new(answers: [Answer], supplied: [(Text, Text)] = []) -> Ledger {
  Ledger {
    answers: copy answers,
    supplied: copy supplied,
    topics: answers.map(answer => Topic(answer.question.label)),
  }
}

pub type Reply =
  | enter(Text)
  | give_up
  // The question is a rival for an answer that an earlier one was matched with. The run has been
  // struck from the ledger, and a new one will be answered knowing of both.
  | start_over

pub fn Ledger.reply(edit self, question: Question) -> Reply {
  // Whatever is typed is on the record, and is the old answer, the user's value or just Enter.
  claim if result is :enter(text) {
    @exchanges.last() is some(last)
      and last.question == question
      and last.typed == some(text)
      and (last.decision is :reused(_)
        or text == ""
        or @supplied.any(((_, value)) => value == text))
  }

  claim @answers == old @answers

  topic = Topic(question.label)
  if not @live.any(known => known.label == topic.label) {
    if @exchanges.any(exchange => @is_contested_by(topic, exchange)) {
      @exchanges.clear()
      @live.push(topic)
      return :start_over
    }

    @live.push(topic)
  }

  decision = @decide(question, topic)
  is_repeat = @exchanges.last()?.question.label == question.label
  typed: Text? = match decision {
    :reused(at) => @answers[at].keys_for(question)
    :asked_again(_) => none
    else => if is_repeat { none } else { @fallback(question, topic) }
  }

  @exchanges.push(Exchange { question, topic, decision, typed })
  if typed is some(text) { :enter(text) } else { :give_up }
}

fn Ledger.fallback(self, question: Question, topic: Topic) -> Text? {
  for _, (name, value) in reverse @supplied {
    if topic.is_covered_by(name) { return value }
  }

  if question.default is none { none } else { "" }
}

fn Ledger.is_contested_by(self, topic: Topic, exchange: Exchange) -> Bool {
  recorded = @topics[exchange.decision.answer() else return false]
  not matching.leads(likeness(exchange.topic, recorded).points, likeness(topic, recorded).points)
}

fn Ledger.decide(self, question: Question, topic: Topic) -> Decision {
  // No other recorded question that could be meant fits about as well as the one that's reused.
  claim if result is :reused(at) {
    at < @answers.size and @is_candidate(at, question) and every other in 0..@answers.size {
      other == at
        or not @is_candidate(other, question)
        or likeness(topic, @topics[other]).points + margin <= likeness(topic, @topics[at]).points
    }
  }

  claim if result is :reused(at) { @answers[at].question.label.units == question.label.units }
  claim if result is :reused(at) { @answers[at].keys_for(question) is not none }

  var scores = List<Likeness>()
  for at, recorded in @topics {
    invariant scores.size == at and every done in 0..at {
      if @is_candidate(done, question) {
        scores[done] == likeness(topic, @topics[done])
      } else {
        not scores[done].is_plausible
      }
    }

    scores.push(
      if @is_candidate(at, question) {
        likeness(topic, recorded)
      } else {
        Likeness { points: 0, is_plausible: false }
      }
    )
  }

  match matching.find(topic, scores, @topics, @live) {
    :unmatched => :new
    :tied(at, rival) => :tied(at, rival)
    :contested(at, rival) => :contested(at, "{@live[rival].label}")
    :clear(at) if has_other_units(@answers[at], question) => :other_units(at)
    :clear(at) if @answers[at].keys_for(question) is none => :not_offered(at)
    :clear(at) if @exchanges.any(exchange => exchange.decision == :reused(at)) => :asked_again(at)
    :clear(at) => :reused(at)
  }
}

// "Use a notch filter?" and "Notch filter depth" have much the same words, but a yes or no is never
// the answer to a question whose default is a number, nor the other way around.
fn Ledger.is_candidate(self, at: Size, question: Question) -> Bool {
  answer = @answers[at]
  (value, default) = (answer.value(), question.default else "")
  is_other_kind = (yes_or_no(value) is not none and is_number(default))
    or (is_number(value) and yes_or_no(default) is not none)
  not answer.was_rejected
    and (answer.question == question or not is_other_kind)
    and @is_for_round(answer.question, question.round)
}

// In a session that went round more than once, each round has its own answers. If the release goes
// round more often, the last of them is found to have been used.
fn Ledger.is_for_round(self, recorded: Question, round: Int) -> Bool {
  recorded.round == round
    or (recorded.round < round
      and not @answers.any(
        later => later.question.label == recorded.label and later.question.round > recorded.round
      ))
}

fn has_other_units(answer: Answer, question: Question) -> Bool {
  (before, after) = (answer.question.doubtful_units, question.doubtful_units)
  answer.question.label.units != question.label.units
    or (before != "" and after != "" and before != after and is_number(answer.value()))
    or (mentions.in_doubtful(before) != mentions.in_doubtful(after)
      and numbers.number_at(answer.value(), 0) is not none)
}

fn is_number(value: Str) -> Bool { Number.read(value) is not none }

pub fn yes_or_no(value: Str) -> Bool? {
  match value.lower_ascii() {
    "y" | "yes" => true
    "n" | "no" => false
    else => none
  }
}
