// These tests run the real main on a simulated machine.
import exec { Script, ScriptStep }
import server/scenarios { CommandResult, run_command }

const session = """
  == Rotor ==
  Rotor diameter (m) [120]: 126
  Damping ratio [0.7]:
  == Results ==
  Gain: 0.52 s
  """

fn with_tool(scene: fn()) {
  scenarios.run(
    main,
    autostart: false,
    files: [
      ("old.log", session),
      ("all/2019/a.log", session),
      ("all/b.log", session.replace("126", "154").replace("0.52", "0.53")),
      ("all/c.log", "Blades: 3"),
      ("all/.git/config", "bare = false"),
      ("none/.keep", ""),
      ("greek.log", session.replace("Damping ratio", "Zeta").replace("Gain", "Kappa")),
      ("feet.log", session.replace("Rotor diameter (m)", "Span (ft)")),
    ],
    scene,
  )
}

fn ask(prompt: Str) -> List<ScriptStep> { [:stdout(prompt), :read_until("\r"), :stdout("\r\n")] }

// It takes ten seconds, and always gives the same gain.
fn calculator() -> Script {
  steps = ask("== Rotor ==\r\nDamping factor [0.7]: ")
    + ask("Diameter of the rotor in m [120]: ")
    + [:sleep(10s), :stdout("== Results ==\r\nGain: 0.52 s\r\n")]
  Script { steps }
}

fn verdicts(result: CommandResult) -> List<Text> {
  result.stdout.lines().filter(line => line.contains(".log: ")).map(line => copy line)
}

test "show prints how a recording is read" with scenarios {
  with_tool(() => {
    expect run_command("show old.log").stdout.lines() == [
      "answer  Rotor / Rotor diameter (m) = 126",
      "answer  Rotor / Damping ratio = 0.7 (the old default)",
      "figure  Results / Gain (s) = 0.52",
    ]
    expect run_command("show x")
      == CommandResult { exit_code: 2, stderr: "reprise: \"x\": no such file or folder\n" }
  })
}

test "a session is replayed against the release" with scenarios {
  with_tool(() => {
    Exec.register("tune", calculator())
    result = run_command("replay --release tune old.log")
    expect result.exit_code == 0 and Exec.stdin_of(0) == "0.7\r126\r"
    expect result.stdout.lines().last() == "1 session: 1 same, 0 different, 0 unchecked"
  })
}

test "a folder's sessions run at the same time, and are listed in order" with scenarios {
  with_tool(() => {
    Exec.register("tune", calculator())
    start = Clock.monotonic()
    result = run_command("replay -r tune --jobs 3 all/")
    expect Clock.monotonic() - start < 20s and result.exit_code == 3
    expect verdicts(result)
      == ["all/2019/a.log: same", "all/b.log: different", "all/c.log: unchecked"]
    expect Set.of([Exec.stdin_of(0), Exec.stdin_of(1), Exec.stdin_of(2)])
      == Set.of(["0.7\r126\r", "0.7\r154\r", "\r\r"])
  })
}

test "options set the tolerance and the limits" with scenarios {
  (options, exit_code) = each(
    ("", 1),
    ("-t 2%", 0),
    ("-t 0.009", 1),
    ("--tolerance-for gain=0.01", 0),
    ("--tolerance-for mass=0.01", 1),
    ("--ignore gain", 3),
    ("-t 2% --timeout 5s", 3),
    ("-t 2% --max-output 20", 3),
    ("-t -1%", 2),
    ("--timeout 0s", 2),
    ("--jobs 0", 2),
  )

  with_tool(() => {
    Exec.register("tune", calculator())
    expect run_command("replay -r tune all/b.log {options}".trim()).exit_code == exit_code
  })
}

test "a supplied value is only typed where there's no old answer" with scenarios {
  with_tool(() => {
    Exec.register("tune", calculator())
    result = run_command(
      "replay -r tune --answer diameter=80 --answer rotor=90 --answer damping=1 old.log all/c.log"
    )
    expect Exec.stdin_of(0) == "0.7\r126\r" and Exec.stdin_of(1) == "1\r90\r"
    expect result.stdout.contains("new      Rotor / Damping factor = 1 (from --answer)")
    expect run_command("replay -r tune --answer rotor=1\u{3} old.log").exit_code == 2
  })
}

test "a rename bridges a rewording, but not a change of units" with scenarios {
  with_tool(() => {
    Exec.register("tune", calculator())
    renames = "--rename Zeta=Damping --rename Kappa=Gain --rename Span=Diameter"
    expect run_command("replay -r tune greek.log").exit_code == 1
    expect run_command("replay -r tune {renames} greek.log").exit_code == 0
    expect run_command("replay -r tune {renames} feet.log").stdout.contains("the units differ")
    expect run_command("replay -r tune --rename =x greek.log").exit_code == 2
  })
}

test "nothing is run if a recording is missing" with scenarios {
  with_tool(() => {
    Exec.register("tune", calculator())
    expect run_command("replay -r tune old.log x").exit_code == 2
    expect run_command("replay -r tune old.log none")
      == CommandResult { exit_code: 2, stderr: "reprise: \"none\" has no recordings in it\n" }
    expect Exec.calls.is_empty()
  })
}

test "a release that can't be started is an error, and not a verdict" with scenarios {
  with_tool(() => {
    Exec.only_scripts = true
    result = run_command("replay -r tune all")
    expect result.exit_code == 2 and result.stdout == ""
  })
}
