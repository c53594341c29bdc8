// Runs the real main on a simulated machine, where the release is a script named "tune". To try
// many cases quickly, use sessions.tests instead.
import exec { Script, ScriptStep }
import server/scenarios { CommandResult, run_command }
import ./main

pub fn with_tool(scene: fn()) { scenarios.run(main.main, autostart: false, scene) }

// A real terminal echoes the line break, and the fake one doesn't.
pub fn ask(prompt: Str) -> List<ScriptStep> {
  [:stdout(prompt), :read_until("\r"), :stdout("\r\n")]
}

// The release waits at each of its lines that ends with an underscore.
pub fn script_of(release: Str) -> Script {
  steps = release.lines().flat_map(line => if line.strip_suffix("_") is some(prompt) {
    ask(prompt)
  } else {
    [:stdout("{line}\r\n")]
  })

  Script { steps }
}

pub fn run_replay(log: Str, options: Str = "") -> CommandResult {
  scenarios.write_file("old.txt", log)
  run_command("replay -r tune old.txt {options}".trim())
}

// Each of the logs comes after its file's name.
pub fn run_with_decisions(decided: Str, logs: [(Str, Str)], options: Str = "") -> CommandResult {
  scenarios.write_file("decisions.txt", decided)
  for (name, log) in logs { scenarios.write_file(name, log) }
  names = logs.map(log => log.0).join(" ")
  run_command("replay -r tune --decisions decisions.txt {options} {names}")
}
