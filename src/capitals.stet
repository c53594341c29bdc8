// "[A]" could be amperes or a default, and one prompt doesn't say which. It's a default if the
// release shows another capital there, so this reads both sides again as the questions come.
import ./decisions { Decisions, Pairing, Source }
import ./ledger { Ledger }
import ./likeness { Likeness, Topic, likeness, paired }
import ./matching { leads }
import ./questions { Asked, Question }
import ./recording { Answer }

// The positions of a recorded answer and a live question. `lines` has any `pair` lines for them.
data Link { answer: Size, asked: Size, score: Likeness, is_separate: Bool, lines: List<Source> }

// `live` has the questions of this run and any that was abandoned. In each of the `links`, both
// capitals are defaults.
pub type Capitals { decisions: Decisions, live: List<Asked> = [], links: List<Link> = [] }

pub fn Capitals.new(take decisions: Decisions) -> Capitals { Capitals { decisions } }

// Whether they're the recorded answers, each as it was or with its capital for a default.
pub spec fn is_reading_of(answers: [Answer], recorded: [Answer]) -> Bool {
  answers.size == recorded.size and every at, answer in recorded {
    answers[at] == answer
      or (answer.lettered is some(lettered)
        and answers[at] == Answer { ..answer, question: lettered.question })
  }
}

// Returns none if the question changes how an answer, an earlier question or a `pair` line is read.
// The ledger is then a new one, and the run has to start over.
pub fn Capitals.read(
  edit self,
  asked: Asked,
  recorded: [Answer],
  edit ledger: Ledger,
) -> Question? {
  claim ledger.answers == old ledger.answers or is_reading_of(ledger.answers, recorded)

  // It only starts over the first time that it sees a question, so it can't do so for ever.
  claim @live.has(asked) and (old @live).all(known => @live.has(known))
  claim if result is none { not (old @live).has(asked) }

  if @live.find(asked) is some(at) { return @question(at) }
  earlier = List.filled_by(@live.size, at => @question(at))
  @live.push(asked)
  @links = lettered_links(recorded, @live, @decisions)
  answers = @answers(recorded)
  pairings = @pairings(answers)
  if answers == ledger.answers
      and pairings == ledger.decisions.pairings
      and earlier == List.filled_by(earlier.size, at => @question(at)) {
    return @question(earlier.size)
  }

  // The next run may stop before it gets this far, but these pairs have still met.
  met = ledger.pairs_met() + recorded.flat_map(
    answer => pairing_lines(answer, asked, recorded, @live, @decisions.pairings)
  )
  ledger = Ledger.new(answers, ledger.supplied, Decisions { ..@decisions, pairings }, met)
  none
}

fn Capitals.question(self, at: Size) -> Question {
  if @links.any(link => link.asked == at) { @live[at].as_lettered() } else { @live[at].question }
}

// An answer that the old release refused is read as its correction is.
fn Capitals.answers(self, recorded: [Answer]) -> List<Answer> {
  claim is_reading_of(result, recorded)

  recorded.map(answer => {
    is_linked = @links.any(link => recorded[link.answer].question == answer.question)
    if is_linked and answer.lettered is some(lettered) {
      Answer { ..answer, question: lettered.question }
    } else {
      answer
    }
  })
}

// "Class (A)" becomes "Class" once its capital is a default, so its line is repeated in those
// names.
fn Capitals.pairings(self, answers: [Answer]) -> List<Pairing> {
  var lines = copy @decisions.pairings
  for link in @links {
    (before, after) = (answers[link.answer].question, @question(link.asked))
    for source in link.lines {
      lines.push_unique(Pairing { source, recorded: before.label.name(), live: after.label.name() })
    }
  }

  lines
}

// Returns the matches whose capital has changed, and their rivals. Those are read the same way, or
// else the amperes would break the tie.
fn lettered_links(recorded: [Answer], live: [Asked], decisions: Decisions) -> List<Link> {
  may_change = live.map(asked => {
    asked.lettered is not none and recorded.all(answer => answer.question != asked.question)
  })

  if not may_change.has(true) { return [] }
  close = close_links(recorded, live, decisions).filter(link => {
    answer = recorded[link.answer]
    may_change[link.asked]
      and answer.lettered is not none
      and live.all(asked => asked.question != answer.question)
  })

  changed = close.filter(link => {
    link.score.is_plausible
      and recorded[link.answer].lettered?.letter != live[link.asked].lettered?.letter
  })

  close.filter(link => changed.any(other => link.is_rival_of(other)))
}

// Returns the links with a capital that no rival clearly leads, taking each capital for a default.
// A separated link is no rival. But it's still scored, so that it keeps the names that separate it.
fn close_links(recorded: [Answer], live: [Asked], decisions: Decisions) -> List<Link> {
  questions = live.map(asked => asked.as_lettered())
  topics = questions.map(question => Topic(question.label))
  var links = List<Link>()
  for at, answer in recorded {
    before = answer.lettered?.question else answer.question
    topic = Topic(before.label)
    decided = Topic(before.label, decisions.separate_from(before.label))
    for asked, question in questions {
      if answer.was_rejected or question.round != before.round { continue }
      if answer.lettered is none and live[asked].lettered is none { continue }
      lines = pairing_lines(answer, live[asked], recorded, live, decisions.pairings)
      score = if lines.is_empty() {
        likeness(topics[asked], topic)
      } else {
        Likeness { points: paired, is_plausible: true }
      }

      is_separate = decided.is_separate_from(question.label)
      if score.points > 0 {
        links.push(Link { answer: at, asked, score, is_separate, lines })
      }
    }
  }

  links.filter(link => {
    not links.any(other => {
      link.is_rival_of(other)
        and not other.is_separate
        and leads(other.score.points, link.score.points)
    })
  })
}

// Returns the lines that pair the two. If that makes their capitals a changed default, it can
// change their names in the listing, so a line may have either name of each.
fn pairing_lines(
  answer: Answer,
  asked: Asked,
  recorded: [Answer],
  live: [Asked],
  pairings: [Pairing],
) -> List<Source> {
  if pairings.is_empty() { return [] }
  var old_names: List<Text> = [answer.question.label.name()]
  var new_names: List<Text> = [asked.question.label.name()]
  if answer.lettered is some(before)
      and asked.lettered is some(after)
      and before.letter != after.letter {
    old_names.push(before.question.label.name())
    new_names.push(after.question.label.name())
  }

  lines = pairings.filter(line => old_names.has(line.recorded) and new_names.has(line.live))
  if lines.is_empty() { return [] }

  // A question that has kept its label comes ahead of any pair.
  is_overruled = recorded.any(other => has_same_label(other, asked))
    or live.any(other => has_same_label(answer, other))
  if is_overruled { [] } else { lines.map(line => line.source) }
}

// Whether they have one label, with their capitals read either as units or as defaults.
fn has_same_label(answer: Answer, asked: Asked) -> Bool {
  answer.question.label == asked.question.label
    or (answer.lettered?.question else answer.question).label == asked.as_lettered().label
}

fn Link.is_rival_of(self, other: Link) -> Bool { @answer == other.answer or @asked == other.asked }
