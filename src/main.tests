// These tests run the real main on a simulated machine.
import server/scenarios { CommandResult, run_command }

const session = """
  == Rotor ==
  Rotor diameter (m) [120]: 126
  Damping ratio [0.7]:
  == Results ==
  Gain: 0.52 s
  """

fn with_tool(scene: fn()) {
  scenarios.run(main, autostart: false, files: [("old.log", session)], scene)
}

test "show prints how a recording is read" with scenarios {
  with_tool(() => {
    expect run_command("show old.log").stdout.lines() == [
      "answer  Rotor / Rotor diameter (m) = 126",
      "answer  Rotor / Damping ratio = 0.7 (the old default)",
      "figure  Results / Gain (s) = 0.52",
    ]
    expect run_command("show x")
      == CommandResult { exit_code: 2, stderr: "reprise: \"x\": no such file or folder\n" }
  })
}
