// Plays one recording against the release.
import ./figures { Figure }
import ./capitals { Capitals, is_reading_of }
import ./decisions { Decisions }
import ./ledger { Ledger }
import ./prose { Prose }
import ./recording { Recording }
import ./release { Ending, Limits, Release }
import ./transcript { Transcript }

// `ending` is none if the replay gave up at a question, which is the ledger's last. `last_line` is
// the last thing printed since the last answer, which often says what went wrong.
pub data Run {
  ledger: Ledger,
  figures: List<Figure>,
  prose: Prose,
  ending: Ending?,
  last_line: Text,
}

pub fn Run.is_complete(self) -> Bool { @ending == :exited(0) }

// The time limit is for the whole session, however often it has to start over.
pub fn replay(
  recording: Recording,
  command: Command,
  limits: Limits,
  supplied: [(Text, Text)] = [],
  decisions: Decisions = Decisions {},
) -> Run {
  // The listing is made from the ledger, so that has to have every recorded answer.
  claim if succeeds { is_reading_of(result.ledger.answers, recording.answers) }
  claim if succeeds { result.ending is not none or result.ledger.has_given_up() }

  deadline = Clock.monotonic() + limits.time
  var ledger = Ledger.new(recording.answers, supplied, decisions)
  var capitals = Capitals.new(decisions)
  loop {
    remaining = Limits { ..limits, time: deadline - Clock.monotonic() }
    if attempt(recording, edit ledger, edit capitals, command, remaining) is some(run) {
      return run
    }
  }
}

// Returns none if the run has to start over.
fn attempt(
  recording: Recording,
  edit ledger: Ledger,
  edit capitals: Capitals,
  command: Command,
  limits: Limits,
) -> Run? {
  // Nothing is typed but the ledger's reply to the latest question, or Enter at a pause.
  claim before Release.enter(_, text) {
    if last Transcript.is_pause returned true {
      text == ""
    } else {
      last Ledger.reply returned reply and reply == :enter(text)
    }
  }

  // An answer that's on the record as typed has gone to the terminal.
  claim after Ledger.reply(_, _) returned :enter(keys) { Release.enter(text: keys) called }

  claim ledger.answers == old ledger.answers or is_reading_of(ledger.answers, recording.answers)
  claim if succeeds and result is some(run) {
    run.ledger.answers == ledger.answers and (run.ending is not none or run.ledger.has_given_up())
  }

  var release = Release.start(command, limits), seen = Transcript.new(recording.hints)
  loop {
    turn = release.next_turn()
    ending: Ending? = match turn.event {
      :ended(ending) => {
        // Reading a flood would use up the other sessions' time, and its figures aren't compared.
        if ending == :exited(0) {
          for line in turn.lines { seen.print(line) }
        }

        ending
      }
      :question(prompt) if seen.is_pause(prompt) => {
        release.enter("")
        for line in turn.lines { seen.print(line) }
        seen.pause(prompt)
        continue
      }
      :question(prompt) => {
        asked = seen.ask(turn.lines, prompt)
        question = try capitals.read(asked, recording.answers, edit ledger)
        match ledger.reply(question) {
          :enter(text) => {
            release.enter(text)
            seen.answer(question, text)
            continue
          }
          :start_over => return none
          :give_up => none
        }
      }
    }

    last_line = (turn.lines.last_where(line => not line.is_blank()) else "").trim()
    return Run { ledger, figures: seen.figures(), prose: seen.output.prose, ending, last_line }
  }
}
