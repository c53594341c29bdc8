// These tests cover the commands, their options and files, and the exit codes.
import exec { Script }
import server/scenarios { CommandResult, run_command, write_file }
import ./machine { ask, run_replay, run_with_decisions, script_of, with_tool }

const session = """
  == Rotor ==
  Rotor diameter (m) [120]: 126
  Damping ratio [0.7]:
  == Results ==
  Gain: 0.52 s
  """

fn with_sessions(scene: fn()) {
  with_tool(() => {
    write_file("old.log", session)
    write_file("all/2019/a.log", session)
    write_file("all/b.log", session.replace("126", "154").replace("0.52", "0.53"))
    write_file("all/c.log", "Blades: 3")
    write_file("all/.git/config", "bare = false")
    write_file("none/.keep", "")
    write_file("greek.log", session.replace("Damping ratio", "Zeta").replace("Gain", "Kappa"))
    write_file("feet.log", session.replace("Rotor diameter (m)", "Span (ft)"))
    scene()
  })
}

// It takes ten seconds, and always gives the same gain.
fn calculator() -> Script {
  steps = ask("== Rotor ==\r\nDamping factor [0.7]: ")
    + ask("Diameter of the rotor in m [120]: ")
    + [:sleep(10s), :stdout("== Results ==\r\nGain: 0.52 s\r\n")]
  Script { steps }
}

fn verdicts(result: CommandResult) -> List<Text> {
  result.stdout.lines().filter(line => line.contains(".log: ")).map(line => copy line)
}

test "show prints how a recording is read" with scenarios {
  with_sessions(() => {
    expect run_command("show old.log").stdout.lines() == [
      "answer  Rotor / Rotor diameter (m) = 126",
      "answer  Rotor / Damping ratio = 0.7 (the old default)",
      "figure  Results / Gain (s) = 0.52",
    ]
    expect run_command("show x")
      == CommandResult { exit_code: 2, stderr: "reprise: \"x\": no such file or folder\n" }
  })
}

test "a session is replayed against the release" with scenarios {
  with_sessions(() => {
    Exec.register("tune", calculator())
    result = run_command("replay --release tune old.log")
    expect result.exit_code == 0 and Exec.stdin_of(0) == "0.7\r126\r"
    expect result.stdout.lines().last() == "1 session: 1 same, 0 different, 0 unchecked"
  })
}

test "a folder's sessions run at the same time, and are listed in order" with scenarios {
  with_sessions(() => {
    Exec.register("tune", calculator())
    start = Clock.monotonic()
    result = run_command("replay -r tune --jobs 3 all/")
    expect Clock.monotonic() - start < 20s and result.exit_code == 3
    expect verdicts(result)
      == ["all/2019/a.log: same", "all/b.log: different", "all/c.log: unchecked"]
    expect Set.of([Exec.stdin_of(0), Exec.stdin_of(1), Exec.stdin_of(2)])
      == Set.of(["0.7\r126\r", "0.7\r154\r", "\r\r"])
  })
}

test "options set the tolerance and the limits" with scenarios {
  (options, exit_code) = each(
    ("", 1),
    ("-t 2%", 0),
    ("-t 0.009", 1),
    ("--tolerance-for gain=0.01", 0),
    ("--tolerance-for mass=0.01", 1),
    ("--ignore gain", 3),
    ("-t 2% --timeout 5s", 3),
    ("-t 2% --max-output 20", 3),
    ("-t -1%", 2),
    ("--timeout 0s", 2),
    ("--jobs 0", 2),
  )

  with_sessions(() => {
    Exec.register("tune", calculator())
    expect run_command("replay -r tune all/b.log {options}".trim()).exit_code == exit_code
  })
}

test "a supplied value is only typed where there's no old answer" with scenarios {
  with_sessions(() => {
    Exec.register("tune", calculator())
    result = run_command(
      "replay -r tune --answer diameter=80 --answer rotor=90 --answer damping=1 old.log all/c.log"
    )
    expect Exec.stdin_of(0) == "0.7\r126\r" and Exec.stdin_of(1) == "1\r90\r"
    expect result.stdout.contains("new      Rotor / Damping factor = 1 (from --answer)")
    expect run_command("replay -r tune --answer rotor=1\u{3} old.log").exit_code == 2
  })
}

test "a rename bridges a rewording, but not a change of units" with scenarios {
  with_sessions(() => {
    Exec.register("tune", calculator())
    renames = "--rename Zeta=Damping --rename Kappa=Gain --rename Span=Diameter"
    expect run_command("replay -r tune greek.log").exit_code == 1
    expect run_command("replay -r tune {renames} greek.log").exit_code == 0
    expect run_command("replay -r tune {renames} feet.log").stdout.contains("the units differ")
    expect run_command("replay -r tune --rename =x greek.log").exit_code == 2
  })
}

test "nothing is run if a recording is missing" with scenarios {
  with_sessions(() => {
    Exec.register("tune", calculator())
    expect run_command("replay -r tune old.log x").exit_code == 2
    expect run_command("replay -r tune old.log none")
      == CommandResult { exit_code: 2, stderr: "reprise: \"none\" has no recordings in it\n" }
    expect Exec.calls.is_empty()
  })
}

test "a release that can't be started is an error, and not a verdict" with scenarios {
  with_sessions(() => {
    Exec.only_scripts = true
    result = run_command("replay -r tune all")
    expect result.exit_code == 2 and result.stdout == ""
  })
}

test "nothing is run if the decisions can't be read" with scenarios {
  with_sessions(() => {
    Exec.register("tune", calculator())
    expect run_command("replay -r tune --decisions x old.log")
      == CommandResult { exit_code: 2, stderr: "reprise: \"x\": no such file or folder\n" }
    expect run_command("replay -r tune --decisions all old.log").exit_code == 2
    stderr = """
      reprise: "decisions.txt": line 2: expected separate "RECORDED QUESTION" from "LIVE QUESTION"

      """
    expect run_with_decisions("\nseparate a from b", [("a.txt", session)])
      == CommandResult { exit_code: 2, stderr }
    expect Exec.calls.is_empty()
  })
}

test "a figure's own tolerance takes the place of the general one" with scenarios {
  log = "Blades [3]: 3\n== Results ==\nGain: 1.00\nPhase margin: 50.0 deg"
  release = "Blades [3]: _\n== Results ==\nGain: 1.02\nPhase margin: 50.6 deg"
  stdout = """
    old.txt: different
      used     Blades = 3
      moved    Results / Phase margin (deg) = 50.0, now 50.6 (+1.2%)
      held     1 of 2 figures

    Differences by likely cause

    1. The calculation changed
       - Results / Phase margin (deg) moved by +1.2% (1 session)
       in old.txt

    1 session: 0 same, 1 different, 0 unchecked

    """
  with_tool(() => {
    Exec.register("tune", script_of(release))
    expect run_replay(log, "--tolerance 2% --tolerance-for 'phase margin=0.5'")
      == CommandResult { exit_code: 1, stdout }
  })
}

test "a renamed question is listed under its new name" with scenarios {
  log = "Zeta [0.7]: 0.6\n== Results ==\nKappa: 0.6"
  release = "Damping [0.7]: _\n== Results ==\nGain: 0.6"
  stdout = """
    old.txt: same
      used     Damping = 0.6
      held     1 of 1 figure

    1 session: 1 same, 0 different, 0 unchecked

    """
  with_tool(() => {
    Exec.register("tune", script_of(release))
    expect run_replay(log, "--rename Zeta=Damping --rename Kappa=Gain")
      == CommandResult { exit_code: 0, stdout }
    expect Exec.stdin_of(0) == "0.6\r"
  })
}

test "a folder stands for the files in and below it that aren't hidden" with scenarios {
  lines = "Damping [0.7]: _\n== Results ==\nGain: @"
  stdout = """
    logs/2021/a.txt: same
      used     Damping = 0.5
      held     1 of 1 figure

    logs/b.txt: same
      used     Damping = 0.6
      held     1 of 1 figure

    2 sessions: 2 same, 0 different, 0 unchecked

    """
  with_tool(() => {
    scenarios.write_file("logs/2021/a.txt", lines.replace("_", "0.5").replace("@", "0.5"))
    scenarios.write_file("logs/b.txt", lines.replace("_", "0.6").replace("@", "0.6"))
    scenarios.write_file("logs/.draft.txt", "Damping [0.7]: 9")
    Exec.register("tune", script_of(lines.replace("@", "0.6")))
    Exec.register_once("tune", script_of(lines.replace("@", "0.5")))
    expect run_command("replay -r tune --jobs 2 logs") == CommandResult { exit_code: 0, stdout }
  })
}

test "a release that fails is unchecked, and its last line is quoted" with scenarios {
  log = "Blades [3]: 2\nDamping [0.7]: 0.6\n== Results ==\nGain: 0.6"
  release = "Blades [3]: _\nSolver crashed"
  stdout = """
    old.txt: unchecked
      used     Blades = 2
      unused   Damping = 0.6
                 the replay didn't get that far
      stopped  the release exited with code 4
                 its last line was "Solver crashed"

    Differences by likely cause

    1. The replay broke off: the release exited with code 4
       - its last line was "Solver crashed" (1 session)
       in old.txt

    1 session: 0 same, 0 different, 1 unchecked

    """
  with_tool(() => {
    Exec.register("tune", Script { ..script_of(release), code: 4 })
    expect run_replay(log) == CommandResult { exit_code: 3, stdout }
  })
}

test "a release that hangs is unchecked" with scenarios {
  log = "Damping [0.7]: 0.6\n== Results ==\nGain: 0.6"
  stdout = """
    old.txt: unchecked
      unused   Damping = 0.6
                 the replay didn't get that far
      stopped  the release ran out of time
                 it gave no message

    Differences by likely cause

    1. The replay broke off: the release ran out of time
       - it gave no message (1 session)
       in old.txt

    1 session: 0 same, 0 different, 1 unchecked

    """
  with_tool(() => {
    Exec.register("tune", Script { steps: [:sleep(30s)] })
    expect run_replay(log, "--timeout 1s") == CommandResult { exit_code: 3, stdout }
  })
}
