// The command line, the files that it names and the exit code.
import cli
import error
import exec
import io
import printf
import settings { SizeBase }
import system
import tasks
import unix { Stderr, Terminal }
import ./compare { Rules }
import ./decisions { Decisions }
import ./numbers { Tolerance }
import ./outcome { Outcome, exit_code, not_needed }
import ./recording { Recording }
import ./release { Limits }
import ./replay { replay }
import ./report
import ./screen
import ./summary

// The claims on what's typed are on `attempt`, so nothing else may type.
claim never uses release.Release.enter except [replay.attempt]

// Replays recorded tuning sessions against a new release, and reports what changed.
type Action =
  | replay(sessions: Sessions, Options)  // replay each recording, or all those in a folder
  | show(session: cli.File)              // print how a recording is read, and run nothing

Action is cli.Cli

type Sessions = List<cli.File> where it.size > 0
type Jobs = Int where it >= 1

data Options {
  release: cli.Setting,     // the calculator to run
  args: List<cli.AnyText>,  // an argument for the calculator
  tolerance: Tolerance?,    // how far a figure may move, as 0.5% or 0.01 (default: 0.1%)
  // the same, for figures that have these words in their name
  tolerance_for: List<(Text, Tolerance)>,
  ignore: List<Text>,  // leave out figures and remarks that have these words
  // type this at a question with these words, if it gets no old answer
  answers: List<(Text, Text)>,
  renames: List<(Text, Text)>,  // replace this wording in the recordings' questions and figures
  decisions: cli.File?,         // the team's decisions about this release, one on each line
  jobs: Jobs = 1,               // how many sessions to run at once
  timeout: Duration = 60s,      // how long a session may take
  max_output: ByteCount?,       // how much a session may print (default: 16M)
}
  where timeout > 0s, "--timeout has to be above zero",
    renames.all(((before, _)) => before != ""), "--rename needs the old wording",
    answers.all(((_, value)) => value.bytes.all(byte => byte >= ' ' and byte != 127)),
    "--answer can't have control characters"

Options is cli.Cli {
  release as "-r --release PROGRAM",
  args as "--arg WORD",
  tolerance as "-t --tolerance AMOUNT",
  tolerance_for as "--tolerance-for WORDS=AMOUNT",
  ignore as "--ignore WORDS",
  answers as "--answer WORDS=VALUE",
  renames as "--rename OLD=NEW",
  decisions as "--decisions FILE",
  jobs as "-j --jobs N",
  max_output as "--max-output SIZE"
}

data ByteCount { bytes: Size }

ByteCount is Shown {
  fn text(self) -> Text { "{@bytes}" }
}

ByteCount is FromText {
  misfit = "must be a size such as 500K or 16M"

  fn read(text: Str) -> ByteCount? {
    ByteCount { bytes: try Size.of(try SizeBase.binary.parse_size(text)) }
  }
}

data Session { name: Text, recording: Recording }

fn read_recording(path: Path) -> Recording { Recording.read(screen.lines_of_log(io.read(path))) }

// A folder stands for all the files in and below it, apart from hidden ones.
fn read_sessions(file: cli.File) -> List<Session> {
  if io.stat(file.path())?.kind != :folder {
    return [Session { name: file.text(), recording: read_recording(file.path()) }]
  }

  var sessions = List<Session>()
  for entry in io.walk(file.path(), enter: below => not is_hidden(below)) {
    if entry.stat.kind is :folder or is_hidden(entry.name) { continue }
    name = "{file.text().trim_suffix("/")}/{entry.name}"
    sessions.push(Session { name, recording: read_recording(entry.path) })
  }

  if sessions.is_empty() { fail error.other("{file.text()} has no recordings in it") }
  sessions
}

fn is_hidden(path: Str) -> Bool { path.starts_with(".") or path.contains("/.") }

fn read_decisions(file: cli.File) -> Decisions {
  text = io.read_text(file.path())
  Decisions.read(text) catch mistake {
    message = system.unquoted_line(mistake.problem.message)
    fail error.other("{file.text()}: line {mistake.line}: {message}")
  }
}

// File names and the release's output could otherwise take over the user's terminal.
fn print(lines: [Text]) {
  for line in lines { Console.print(printf.replace_control_chars(line)) }
}

fn show_progress(text: Str) {
  if Terminal.is_terminal(:error) { _ = Stderr.write("\u{1b}[K{text}\r") }
}

fn replay_all(files: [cli.File], options: Options) -> u8 {
  decisions = if options.decisions is some(file) { read_decisions(file) } else { Decisions {} }
  var sessions = List<Session>()
  for file in files { sessions.append(read_sessions(file)) }
  for edit session in sessions { session.recording.rename(options.renames) }
  command = exec.any_program(options.release.setting(), options.args.map(arg => arg.text()))
  limits = Limits { time: options.timeout, output_bytes: options.max_output?.bytes else (16 << 20) }
  tolerance = options.tolerance else Tolerance.read("0.1%") else panic("it's a percentage")
  rules = Rules { tolerance, special: options.tolerance_for, ignored: options.ignore, decisions }

  runs = tasks.map(List.filled_by(sessions.size, at => at), max_tasks: options.jobs, at => {
    show_progress("replaying {at + 1} of {sessions.size}")
    replay(sessions[at].recording, command, limits, options.answers, decisions)
  })

  // Comparing waits till now, so that a large table can't use up another session's time.
  show_progress("")
  var outcomes = List<Outcome>()
  for at, played in take runs {
    outcomes.push(Outcome(sessions[at].name, sessions[at].recording, played, rules))
  }

  for outcome in outcomes { print(report.session_lines(outcome) + [""]) }
  print(summary.lines(outcomes))
  print(not_needed(decisions, outcomes).map(source => "Not needed: {source}"))
  print([report.totals(outcomes, has_decisions: options.decisions is not none)])
  exit_code(outcomes)
}

fn run(action: Action) -> u8 {
  match action {
    :replay(files, options) => replay_all(files, options)
    :show(file) => {
      print(report.recording_lines(read_recording(file.path())))
      0
    }
  }
}

pub fn main() -> u8 {
  action = cli.read<Action>("reprise") catch e { return cli.report(e) }
  run(action) catch e { io.report(2, "reprise: {e}") }
}
