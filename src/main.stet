// The command line, the files that it names and the exit code.
import cli
import io
import ./recording { Recording }
import ./report
import ./screen

// Replays recorded tuning sessions against a new release, and reports what changed.
type Command =
  | show(session: cli.File)  // print how a recording is read, and run nothing

Command is cli.Cli

fn read_recording(path: Path) -> Recording { Recording.read(screen.lines_of_log(io.read(path))) }

fn main() -> u8 {
  command = cli.read<Command>("reprise") catch e { return cli.report(e) }
  match command {
    :show(session) => {
      recording = read_recording(session.path()) catch e { return io.report(2, "reprise: {e}") }
      for line in report.recording_lines(recording) { Console.print(line) }
      0
    }
  }
}
