import exec { FakeExec, FakeStreams, Script, ScriptStep, Scripts }
import system { Disks, FakeDisk }
import unix { FakeProcess }
import ./machine { ask }

// This disk has no /proc, so questions are recognized by the silence after them.
with Fs, Disk, Disks, FileInfo, FileControl = FakeDisk.new(),
  Exec, Scripts = FakeExec.new(),
  Net = FakeStreams.new(),
  Process = FakeProcess.new()

fn run_against(log: Str, steps: List<ScriptStep>, code: Int = 0) -> Run {
  Exec.register("tune", Script { steps, code })
  recording = Recording.read(log.lines().map(line => copy line))
  replay(recording, exec.any_program("tune"), Limits { time: 1m, output_bytes: 1000 })
}

test "old answers are typed, and the figures are collected" {
  run = run_against(
    "Blades: 3\nDamping [0.7]: ",
    ask("Damping [0.8]: ") + ask("How many blades?\r\n> ") + [:sleep(5s), :stdout("Gain: 2 s")],
  )

  expect Exec.stdin_of(0) == "0.7\r3\r"
  expect run.is_complete() and run.figures.map(f => "{f.label} {f.value}") == ["Gain (s) 2"]
}

test "the release is run again when a later question is the better match" {
  run = run_against("Filter order: 2", ask("Speed filter order [1]: ") + ask("Filter order: "))
  expect Exec.calls.size == 2 and Exec.stdin_of(1) == "\r2\r" and run.is_complete()
}

test "a pause gets Enter, and isn't a question in either release" {
  run = run_against(
    "Press Enter to start: \nBlades: 3",
    ask("Blades: ") + ask("Gain = 2\r\nPress Enter..."),
  )
  expect Exec.stdin_of(0) == "3\r\r" and run.is_complete() and run.figures.size == 1
  expect run.ledger.answers.size == 1 and run.ledger.exchanges.size == 1
}

test "a question with no answer and no default stops the run" {
  run = run_against("Power (kW): 5000", ask("Power (MW): "))
  expect run.ending is none and Exec.stdin_of(0) == ""
}

test "a failure is kept with the release's last words" {
  run = run_against("Blades: 3", ask("Blades: ") + [:stdout("No license\r\n")], code: 4)
  expect run.ending == :exited(4) and run.last_line == "No license" and not run.is_complete()
}

test "a release that hangs is stopped" {
  expect run_against("Blades: 3", [:sleep(1h)]).ending == :timed_out
}

test "a release that floods the terminal is stopped" {
  expect run_against("Blades: 3", [:stdout("x".repeat(1001)), :sleep(1h)]).ending
    == :too_much_output
}

test "no time is spent on reading a flood for figures" {
  run = run_against("Blades: 3", [:stdout("Gain = 1\r\n".repeat(200)), :sleep(1h)])
  expect run.ending == :too_much_output and run.figures.is_empty()
}

test "an answer that the terminal would cut short isn't typed" {
  expect run_against("Name: {"x".repeat(4096)}", ask("Name: ")).ending == :answer_too_long
  expect Exec.stdin_of(0) == ""
}
