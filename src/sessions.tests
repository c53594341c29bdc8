// Builds the outcome of a replay from two transcripts, with no child process.
import ./compare { Rules }
import ./capitals { Capitals }
import ./decisions { Decisions }
import ./ledger { Ledger }
import ./numbers { Tolerance }
import ./outcome { Outcome, Verdict }
import ./recording { Recording }
import ./replay { Run }
import ./report
import ./transcript { Transcript }

// The release waits at each of its lines that ends with an underscore. `decided` is the text of a
// file of decisions.
pub fn outcome_of(
  name: Str,
  log: Str,
  release: Str,
  ignored: List<Text> = [],
  decided: Str = "",
) -> Outcome {
  decisions = Decisions.read(decided) catch _ { panic("a mistake in the decisions") }
  recording = Recording.read(log.lines().map(line => copy line))
  rules = Rules { tolerance: Tolerance.read("1%") else panic("a tolerance"), ignored, decisions }
  var ledger = Ledger.new(recording.answers, decisions: decisions)
  var capitals = Capitals.new(decisions)
  loop {
    if play(recording, edit ledger, edit capitals, release) is some(run) {
      return Outcome(name, recording, run, rules)
    }
  }
}

// Returns what was typed at each question, with "!" where the replay gave up.
pub fn typed_in(outcome: Outcome) -> List<Text> {
  outcome.run.ledger.exchanges.map(exchange => exchange.typed else "!")
}

pub fn typed_for(log: Str, release: Str) -> List<Text> { typed_in(outcome_of("s", log, release)) }

// The old session typed y at each of the log's underscores, so one text can stand for both sides.
pub fn verdict_of(log: Str, release: Str) -> Verdict {
  outcome_of("s", log.replace("_", "y"), release).verdict()
}

// The same goes for this log, unless another answer is given.
pub fn listing_of(log: Str, release: Str, answer: Str = "y") -> List<Text> {
  report.session_lines(outcome_of("s", log.replace("_", answer), release))
}

// Whether an answer under the first name is typed under the second.
pub fn is_typed(recorded: Str, asked: Str) -> Bool {
  outcome_of("s", "{recorded}: 7", "{asked}: _").run.ledger.exchanges[0].typed == "7"
}

// Whether a figure under the first name holds under the second.
pub fn holds(recorded: Str, printed: Str) -> Bool {
  outcome =
    outcome_of("s", "Go? y\n== Results ==\n{recorded}: 7", "Go? _\n== Results ==\n{printed}: 7")
  outcome.verdict() == :same
}

fn play(recording: Recording, edit ledger: Ledger, edit capitals: Capitals, release: Str) -> Run? {
  var seen = Transcript.new(recording.hints), printed = List<Text>()
  for line in release.lines() {
    prompt = line.strip_suffix("_") else {
      printed.push(line)
      continue
    }

    if seen.is_pause(prompt) {
      for earlier in replace(edit printed, []) { seen.print(earlier) }
      seen.pause(prompt)
      continue
    }

    asked = seen.ask(replace(edit printed, []), prompt)
    question = try capitals.read(asked, recording.answers, edit ledger)
    match ledger.reply(question) {
      :enter(text) => seen.answer(question, text)
      :give_up => return Run {
        ledger,
        figures: [],
        prose: seen.output.prose,
        ending: none,
        last_line: "",
      }
      :start_over => return none
    }
  }

  for line in printed { seen.print(line) }
  Run {
    ledger,
    figures: seen.figures(),
    prose: seen.output.prose,
    ending: :exited(0),
    last_line: "",
  }
}
