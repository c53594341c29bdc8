// Counts how often each question has come up and been followed by results.
import ./labels { Label }
import ./questions { Question }

pub type Rounds { finished: Map<Label, Int>, since_results: Set<Label> }

pub fn Rounds.new() -> Rounds { Rounds { finished: Map(), since_results: Set() } }

// Notes that the question was asked, and sets its round.
pub fn Rounds.count(edit self, edit question: Question) {
  _ = @since_results.add(question.label)
  question.round = @finished.get(question.label) else 0
}

pub fn Rounds.note_results(edit self) {
  for label in replace(edit @since_results, Set()) { @finished.increment(label) }
}
