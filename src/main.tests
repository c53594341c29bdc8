// These tests run the real main on a simulated machine.
import exec { Script }
import server/scenarios { CommandResult, run_command, write_file }
import ./machine { ask, run_replay, run_with_decisions, script_of, with_tool }

const session = """
  == Rotor ==
  Rotor diameter (m) [120]: 126
  Damping ratio [0.7]:
  == Results ==
  Gain: 0.52 s
  """

fn with_sessions(scene: fn()) {
  with_tool(() => {
    write_file("old.log", session)
    write_file("all/2019/a.log", session)
    write_file("all/b.log", session.replace("126", "154").replace("0.52", "0.53"))
    write_file("all/c.log", "Blades: 3")
    write_file("all/.git/config", "bare = false")
    write_file("none/.keep", "")
    write_file("greek.log", session.replace("Damping ratio", "Zeta").replace("Gain", "Kappa"))
    write_file("feet.log", session.replace("Rotor diameter (m)", "Span (ft)"))
    scene()
  })
}

// It takes ten seconds, and always gives the same gain.
fn calculator() -> Script {
  steps = ask("== Rotor ==\r\nDamping factor [0.7]: ")
    + ask("Diameter of the rotor in m [120]: ")
    + [:sleep(10s), :stdout("== Results ==\r\nGain: 0.52 s\r\n")]
  Script { steps }
}

fn verdicts(result: CommandResult) -> List<Text> {
  result.stdout.lines().filter(line => line.contains(".log: ")).map(line => copy line)
}

test "show prints how a recording is read" with scenarios {
  with_sessions(() => {
    expect run_command("show old.log").stdout.lines() == [
      "answer  Rotor / Rotor diameter (m) = 126",
      "answer  Rotor / Damping ratio = 0.7 (the old default)",
      "figure  Results / Gain (s) = 0.52",
    ]
    expect run_command("show x")
      == CommandResult { exit_code: 2, stderr: "reprise: \"x\": no such file or folder\n" }
  })
}

test "a session is replayed against the release" with scenarios {
  with_sessions(() => {
    Exec.register("tune", calculator())
    result = run_command("replay --release tune old.log")
    expect result.exit_code == 0 and Exec.stdin_of(0) == "0.7\r126\r"
    expect result.stdout.lines().last() == "1 session: 1 same, 0 different, 0 unchecked"
  })
}

test "a folder's sessions run at the same time, and are listed in order" with scenarios {
  with_sessions(() => {
    Exec.register("tune", calculator())
    start = Clock.monotonic()
    result = run_command("replay -r tune --jobs 3 all/")
    expect Clock.monotonic() - start < 20s and result.exit_code == 3
    expect verdicts(result)
      == ["all/2019/a.log: same", "all/b.log: different", "all/c.log: unchecked"]
    expect Set.of([Exec.stdin_of(0), Exec.stdin_of(1), Exec.stdin_of(2)])
      == Set.of(["0.7\r126\r", "0.7\r154\r", "\r\r"])
  })
}

test "options set the tolerance and the limits" with scenarios {
  (options, exit_code) = each(
    ("", 1),
    ("-t 2%", 0),
    ("-t 0.009", 1),
    ("--tolerance-for gain=0.01", 0),
    ("--tolerance-for mass=0.01", 1),
    ("--ignore gain", 3),
    ("-t 2% --timeout 5s", 3),
    ("-t 2% --max-output 20", 3),
    ("-t -1%", 2),
    ("--timeout 0s", 2),
    ("--jobs 0", 2),
  )

  with_sessions(() => {
    Exec.register("tune", calculator())
    expect run_command("replay -r tune all/b.log {options}".trim()).exit_code == exit_code
  })
}

test "a supplied value is only typed where there's no old answer" with scenarios {
  with_sessions(() => {
    Exec.register("tune", calculator())
    result = run_command(
      "replay -r tune --answer diameter=80 --answer rotor=90 --answer damping=1 old.log all/c.log"
    )
    expect Exec.stdin_of(0) == "0.7\r126\r" and Exec.stdin_of(1) == "1\r90\r"
    expect result.stdout.contains("new      Rotor / Damping factor = 1 (from --answer)")
    expect run_command("replay -r tune --answer rotor=1\u{3} old.log").exit_code == 2
  })
}

test "a rename bridges a rewording, but not a change of units" with scenarios {
  with_sessions(() => {
    Exec.register("tune", calculator())
    renames = "--rename Zeta=Damping --rename Kappa=Gain --rename Span=Diameter"
    expect run_command("replay -r tune greek.log").exit_code == 1
    expect run_command("replay -r tune {renames} greek.log").exit_code == 0
    expect run_command("replay -r tune {renames} feet.log").stdout.contains("the units differ")
    expect run_command("replay -r tune --rename =x greek.log").exit_code == 2
  })
}

test "nothing is run if a recording is missing" with scenarios {
  with_sessions(() => {
    Exec.register("tune", calculator())
    expect run_command("replay -r tune old.log x").exit_code == 2
    expect run_command("replay -r tune old.log none")
      == CommandResult { exit_code: 2, stderr: "reprise: \"none\" has no recordings in it\n" }
    expect Exec.calls.is_empty()
  })
}

test "a release that can't be started is an error, and not a verdict" with scenarios {
  with_sessions(() => {
    Exec.only_scripts = true
    result = run_command("replay -r tune all")
    expect result.exit_code == 2 and result.stdout == ""
  })
}

test "an option may name a question or a figure with the units among its words" with scenarios {
  release = "Delay_ms: _\nRest hours: _\n== Results ==\nElapsed seconds = 9\nKp = 2 s"
  with_tool(() => {
    scenarios.write_file("old.txt", "Lag_ms: 5\n== Results ==\nElapsed seconds = 1\nKp = 2 s")
    Exec.register("tune", script_of(release))
    command = "replay -r tune old.txt --rename Lag_ms=Delay_ms --answer rest-hours=8 --ignore"
    expect run_command("{command} elapsed-seconds").exit_code == 0 and Exec.stdin_of(0) == "5\r8\r"
    expect run_command("{command} elapsed-hours").exit_code == 1
    expect run_command("{command} seconds").stdout.contains("1 of 2 figures")
  })
}

test "a loop that became unstable is different" with scenarios {
  log = "Gain [1]: 2\n== Results ==\nKp = 1.5\nThe loop is stable"
  release = "Gain [1]: _\n== Results ==\nKp = 1.5\nThe loop is UNSTABLE"
  stdout = """
    old.txt: different
      used     Gain = 2
      missing  Results / "The loop is stable"
      extra    Results / "The loop is UNSTABLE"
      held     1 of 1 figure

    Differences by likely cause

    1. The results say something else
       - Results / "The loop is stable" is missing (1 session)
       - Results / "The loop is UNSTABLE" is new (1 session)
       in old.txt

    1 session: 0 same, 1 different, 0 unchecked

    """
  with_tool(() => {
    Exec.register("tune", script_of(release))
    expect run_replay(log) == CommandResult { exit_code: 1, stdout }
    expect Exec.stdin_of(Exec.calls.size - 1) == "2\r"
  })
}

test "a bare word in the results is compared, and an ignored remark isn't" with scenarios {
  log = "Gain [1]: 2\n== Results ==\nPrinted on Monday\nKp = 1.5\nAll limits are met.\nSTABLE"
  release = """
    Gain [1]: _
    == Results ==
    Printed on Friday
    Kp = 1.5
    all limits are met
    UNSTABLE
    """
  stdout = """
    old.txt: different
      used     Gain = 2
      missing  Results / "STABLE"
      extra    Results / "UNSTABLE"
      held     1 of 1 figure

    Differences by likely cause

    1. The results say something else
       - Results / "STABLE" is missing (1 session)
       - Results / "UNSTABLE" is new (1 session)
       in old.txt

    1 session: 0 same, 1 different, 0 unchecked

    """
  with_tool(() => {
    Exec.register("tune", script_of(release))
    expect run_replay(log, "--ignore printed") == CommandResult { exit_code: 1, stdout }
    expect Exec.stdin_of(Exec.calls.size - 1) == "2\r"
  })
}

test "a choice is followed in a prompt with no brackets" with scenarios {
  log = "Controller, 1=PI, 2=PID: 2\n== Results ==\nKd = 0.2"
  release = "Controller, 1=PID, 2=PI: _\n== Results ==\nKd = 0.2"
  stdout = """
    old.txt: same
      used     Controller = PID
      held     1 of 1 figure

    1 session: 1 same, 0 different, 0 unchecked

    """
  with_tool(() => {
    Exec.register("tune", script_of(release))
    expect run_replay(log) == CommandResult { exit_code: 0, stdout }
    expect Exec.stdin_of(Exec.calls.size - 1) == "1\r"
  })
}

test "an accepted class A is entered when the default becomes B" with scenarios {
  log = "Turbulence class [A]: \nRated current [A]: 1200\n== Results ==\nReference intensity = 0.16"
  release = """
    Turbulence class [B]: _
    Rated current [kA]: _
    == Results ==
    Reference intensity = 0.16
    """
  stdout = """
    old.txt: different
      used     Turbulence class = A (the old default)
                 the default changed from A to B
      unused   Rated current (A) = 1200
                 the units differ in "Rated current (kA)"
      withheld Rated current (kA) = 1.2 (from --answer)
      held     1 of 1 figure

    Differences by likely cause

    1. The default changed in "Turbulence class"
       - from A to B, and the old default was entered (1 session)
       in old.txt

    2. The units changed in "Rated current (kA)"
       - the answer to "Rated current (A)" was withheld, and 1.2 was entered from --answer (1 session)
       in old.txt

    1 session: 0 same, 1 different, 0 unchecked

    """
  with_tool(() => {
    Exec.register("tune", script_of(release))
    expect run_replay(log, "--answer rated-current=1.2") == CommandResult { exit_code: 1, stdout }
    expect Exec.stdin_of(Exec.calls.size - 1) == "A\r1.2\r"
  })
}

test "a typed class is entered when the default becomes A" with scenarios {
  log = "Turbulence class [B]: C\n== Results ==\nReference intensity = 0.12"
  release = "Turbulence class [A]: _\n== Results ==\nReference intensity = 0.12"
  stdout = """
    old.txt: different
      used     Turbulence class = C
                 the default changed from B to A
      held     1 of 1 figure

    Differences by likely cause

    1. The default changed in "Turbulence class"
       - from B to A, and a typed answer overrode it (1 session)
       in old.txt

    1 session: 0 same, 1 different, 0 unchecked

    """
  with_tool(() => {
    Exec.register("tune", script_of(release))
    expect run_replay(log) == CommandResult { exit_code: 1, stdout }
    expect Exec.stdin_of(Exec.calls.size - 1) == "C\r"
  })
}

test "\"Press Enter to calculate\" doesn't stop an unchanged release" with scenarios {
  lines = "Gain [1]: _\nPress Enter to calculate_\n== Results ==\nKp = 1.5"
  with_tool(() => {
    Exec.register("tune", script_of(lines))
    expect run_replay(lines.replace("_", "")).exit_code == 0 and Exec.stdin_of(0) == "1\r\r"
  })
}

test "a reordered menu after the results isn't a changed calculation" with scenarios {
  log = """
    Gain [1]: 2
    Press Enter to calculate
    == Results ==
    Kp = 1.5
    Next:
      1) Tune region 2
      2) Tune region 3
      3) Quit
    What would you like to do? 3
    """
  release = """
    Gain [1]: _
    Press Enter to calculate_
    == Results ==
    Kp = 1.5
    Next:
      1) Quit
      2) Tune region 2
      3) Tune region 3
    What would you like to do? _
    """
  stdout = """
    old.txt: same
      used     Gain = 2
      used     What would you like to do = Quit
      held     4 of 4 figures

    1 session: 1 same, 0 different, 0 unchecked

    """
  with_tool(() => {
    Exec.register("tune", script_of(release))
    expect run_replay(log) == CommandResult { exit_code: 0, stdout }
    expect Exec.stdin_of(Exec.calls.size - 1) == "2\r\r1\r"
  })
}

test "nothing is run if the decisions can't be read" with scenarios {
  with_sessions(() => {
    Exec.register("tune", calculator())
    expect run_command("replay -r tune --decisions x old.log")
      == CommandResult { exit_code: 2, stderr: "reprise: \"x\": no such file or folder\n" }
    expect run_command("replay -r tune --decisions all old.log").exit_code == 2
    stderr = """
      reprise: "decisions.txt": line 2: expected separate "RECORDED QUESTION" from "LIVE QUESTION"

      """
    expect run_with_decisions("\nseparate a from b", [("a.txt", session)])
      == CommandResult { exit_code: 2, stderr }
    expect Exec.calls.is_empty()
  })
}

test "an option for the input isn't applied to the output" with scenarios {
  log = "Blades [3]: 3\n== Results ==\nInput power: 5 kW\nOutput power: 4 kW"
  release = """
    Blades [3]: _
    Input file [in.csv]: _
    Output file [out.csv]: _
    == Results ==
    Input power: 6 kW
    Output power: 4 kW
    """
  stdout = """
    old.txt: same
      used     Blades = 3
      new      Input file = wind.csv (from --answer)
      new      Output file = out.csv (the release's default)
      held     1 of 1 figure

    Differences by likely cause

    1. "Input file" has no recorded answer
       - wind.csv was entered from --answer (1 session)
       in old.txt

    2. "Output file" has no recorded answer
       - the release's default was taken (1 session)
       in old.txt

    1 session: 1 same, 0 different, 0 unchecked

    """
  options = "--answer 'input file=wind.csv' --ignore 'input power'"
  with_tool(() => {
    Exec.register("tune", script_of(release))
    expect run_replay(log, options) == CommandResult { exit_code: 0, stdout }
    expect Exec.stdin_of(Exec.calls.size - 1) == "3\rwind.csv\r\r"
  })
}

test "each loop's gain is compared with its own" with scenarios {
  first = """
    == Pitch loop ==
    Damping [0.7]: 0.6
    -- Results --
    Gain: 0.5
    == Torque loop ==
    Damping [0.7]: 0.9
    -- Results --
    Gain: 2.0
    """
  second = """
    == Torque loop ==
    Damping [0.7]: 0.9
    -- Results --
    Gain: 2.0
    == Pitch loop ==
    Damping [0.7]: 0.6
    -- Results --
    Gain: 9.9
    """
  release = """
    == Pitch loop ==
    Damping [0.7]: _
    -- Results --
    Gain: 9.9
    == Torque loop ==
    Damping [0.7]: _
    -- Results --
    Gain: 2.0
    """
  stdout = """
    a.txt: different
      used     Pitch loop / Damping = 0.6
      used     Torque loop / Damping = 0.9
      moved    Pitch loop / Results / Gain = 0.5, now 9.9 (+1880.0%)
      held     1 of 2 figures

    b.txt: same
      used     Torque loop / Damping = 0.9
      used     Pitch loop / Damping = 0.6
      held     2 of 2 figures

    Differences by likely cause

    1. The calculation changed
       - Pitch loop / Results / Gain moved by +1880.0% (1 session)
       in a.txt

    2 sessions: 1 same, 1 different, 0 unchecked

    """
  with_tool(() => {
    Exec.register("tune", script_of(release))
    scenarios.write_file("a.txt", first)
    scenarios.write_file("b.txt", second)
    expect run_command("replay -r tune a.txt b.txt") == CommandResult { exit_code: 1, stdout }
  })
}

test "a prompt with no words is in the units of the line above" with scenarios {
  log = "Hub height (m)\n>> 90\nRated power (kW)\n>> 3300\n== Results ==\nKp = 1.5"
  release = "Hub height (m)\n>> _\nRated power (MW)\n>> _\n== Results ==\nKp = 1.5"
  stdout = """
    old.txt: unchecked
      used     Hub height (m) = 90
      unused   Rated power (kW) = 3300
                 the units differ in "Rated power (MW)"
      withheld Rated power (MW)
      stopped  a question had no answer

    Differences by likely cause

    1. The units changed in "Rated power (MW)"
       - the answer to "Rated power (kW)" was withheld, and the replay stopped (1 session)
       in old.txt

    1 session: 0 same, 0 different, 1 unchecked

    """
  with_tool(() => {
    Exec.register("tune", script_of(release))
    expect run_replay(log) == CommandResult { exit_code: 3, stdout }
    expect Exec.stdin_of(Exec.calls.size - 1) == "90\r"
  })
}

test "a scaled unit and a rate get neither the old answer nor its product" with scenarios {
  log = """
    Rated torque (Nm): 43000
    Rated power (1e3 kW): 3.3
    Pitch gain for each kW: 3
    == Results ==
    Kp = 1.5
    """
  release = """
    Rated torque (1e3 Nm): _
    Rated power (MW): _
    Pitch gain for each MW: _
    == Results ==
    Kp = 1.5
    """
  stdout = """
    old.txt: different
      unused   Rated torque (N·m) = 43000
                 the units differ in "Rated torque, 1e3 (N·m)"
      unused   Rated power, 1e3 (kW) = 3.3
                 the units differ in "Rated power (MW)"
      unused   Pitch gain for each (kW) = 3
                 the units differ in "Pitch gain for each (MW)"
      withheld Rated torque, 1e3 (N·m) = 43 (from --answer)
      withheld Rated power (MW) = 3.3 (from --answer)
      withheld Pitch gain for each (MW) = 3000 (from --answer)
      held     1 of 1 figure

    Differences by likely cause

    1. The units changed in "Rated torque, 1e3 (N·m)"
       - the answer to "Rated torque (N·m)" was withheld, and 43 was entered from --answer (1 session)
       in old.txt

    2. The units changed in "Rated power (MW)"
       - the answer to "Rated power, 1e3 (kW)" was withheld, and 3.3 was entered from --answer (1 session)
       in old.txt

    3. The units changed in "Pitch gain for each (MW)"
       - the answer to "Pitch gain for each (kW)" was withheld, and 3000 was entered from --answer (1 session)
       in old.txt

    Not needed: line 1: convert "kW" to "MW" by 0.001
    1 session: 0 same, 0 accepted, 1 different, 0 unchecked

    """
  options = "--answer 'rated torque=43' --answer 'rated power=3.3' --answer 'pitch gain=3000'"
  with_tool(() => {
    Exec.register("tune", script_of(release))
    expect run_with_decisions(`convert "kW" to "MW" by 0.001`, [("old.txt", log)], options)
      == CommandResult { exit_code: 1, stdout }
    expect Exec.stdin_of(Exec.calls.size - 1) == "43\r3.3\r3000\r"
  })
}

test "a result that turns into its opposite is different" with scenarios {
  log = """
    Blades [3]: 3
    == Results ==
    Kp = 1.5
    Peak rotor thrust is within the limit of 800 kN
    Dominant pole at −0.35 rad/s
    Thrust <= limit
    """
  release = """
    Blades [3]: _
    == Results ==
    Kp = 1.5
    Peak rotor thrust exceeds the limit of 800 kN
    Dominant pole at -0.35 rad/s
    Thrust >= limit
    """
  stdout = """
    old.txt: different
      used     Blades = 3
      missing  Results / Peak rotor thrust is within the limit of (kN) = 800
      extra    Results / Peak rotor thrust exceeds the limit of (kN) = 800
      missing  Results / "Thrust <= limit"
      extra    Results / "Thrust >= limit"
      held     2 of 3 figures

    Differences by likely cause

    1. The results are printed differently
       - Results / Peak rotor thrust is within the limit of (kN) is missing (1 session)
       in old.txt

    2. The results say something else
       - Results / "Thrust <= limit" is missing (1 session)
       - Results / "Thrust >= limit" is new (1 session)
       in old.txt

    3. New figures are printed
       - Results / Peak rotor thrust exceeds the limit of (kN) (1 session)
       in old.txt

    1 session: 0 same, 1 different, 0 unchecked

    """
  with_tool(() => {
    Exec.register("tune", script_of(release))
    expect run_replay(log) == CommandResult { exit_code: 1, stdout }
  })
}

test "a default that's marked (Default) or [Y|n] is entered, and its change reported"
    with scenarios {
  log = "Controller:\n1) PI (Default)\n2) PID\nChoice: \nUse filter? [Y|n] \n"
    + "== Results ==\nKp = 1.5"
  release = """
    Controller:
    1) PI
    2) PID (Default)
    Choice: _
    Use filter? [y|N] _
    == Results ==
    Kp = 1.5
    """
  stdout = """
    old.txt: different
      used     Controller = PI (the old default)
                 the default changed from PI to PID
      used     Use filter = y (the old default)
                 the default changed from y to n
      held     1 of 1 figure

    Differences by likely cause

    1. The default changed in "Controller"
       - from PI to PID, and the old default was entered (1 session)
       in old.txt

    2. The default changed in "Use filter"
       - from y to n, and the old default was entered (1 session)
       in old.txt

    1 session: 0 same, 1 different, 0 unchecked

    """
  with_tool(() => {
    Exec.register("tune", script_of(release))
    expect run_replay(log) == CommandResult { exit_code: 1, stdout }
    expect Exec.stdin_of(Exec.calls.size - 1) == "1\ry\r"
  })
}

test "what ls printed isn't a figure" with scenarios {
  log = "$ ./tune\nBlades [3]: 3\n== Results ==\nKp = 1.5\n$ ls\na.txt  notes\n$ exit"
  release = "Blades [3]: _\n== Results ==\nKp = 1.5"
  stdout = """
    old.txt: same
      used     Blades = 3
      held     1 of 1 figure

    1 session: 1 same, 0 different, 0 unchecked

    """
  with_tool(() => {
    Exec.register("tune", script_of(release))
    expect run_replay(log) == CommandResult { exit_code: 0, stdout }
  })
}

const corrected_session = "== Rotor ==\nDiameter (metres) [120]: 12b\nInvalid number, try again\n"
  + "Diameter (metres) [120]: 126\nBlades [3]: \n== Results ==\nWind (m/s)  Pitch (deg)\n"
  + "12  4.0\n16  12.0"

test "show lists a refused answer and a table's cells" with scenarios {
  stdout = """
    answer  Rotor / Diameter (m) = 12b
    answer  Rotor / Diameter (m) = 126
    answer  Rotor / Blades = 3 (the old default)
    figure  Results / Pitch at Wind 12 m/s (deg) = 4.0
    figure  Results / Pitch at Wind 16 m/s (deg) = 12.0

    """
  with_tool(() => {
    scenarios.write_file("old.txt", corrected_session)
    expect run_command("show old.txt") == CommandResult { exit_code: 0, stdout }
  })
}

test "a refused answer is unused, and a table's rows are compared in any order" with scenarios {
  release = """
    == Rotor ==
    Blades [3]: _
    Diameter (m) [120]: _
    == Results ==
    Wind (m/s)  Pitch (deg)
    16  12.0
    12  5.0
    """
  stdout = """
    old.txt: different
      unused   Rotor / Diameter (m) = 12b
                 the old release refused it
      used     Rotor / Diameter (m) = 126
      used     Rotor / Blades = 3 (the old default)
      moved    Results / Pitch at Wind 12 m/s (deg) = 4.0, now 5.0 (+25.0%)
      held     1 of 2 figures

    Differences by likely cause

    1. The calculation changed
       - Results / Pitch at Wind 12 m/s (deg) moved by +25.0% (1 session)
       in old.txt

    1 session: 0 same, 1 different, 0 unchecked

    """
  with_tool(() => {
    Exec.register("tune", script_of(release))
    expect run_replay(corrected_session) == CommandResult { exit_code: 1, stdout }
    expect Exec.stdin_of(0) == "3\r126\r"
  })
}

test "a figure's own tolerance takes the place of the general one" with scenarios {
  log = "Blades [3]: 3\n== Results ==\nGain: 1.00\nPhase margin: 50.0 deg"
  release = "Blades [3]: _\n== Results ==\nGain: 1.02\nPhase margin: 50.6 deg"
  stdout = """
    old.txt: different
      used     Blades = 3
      moved    Results / Phase margin (deg) = 50.0, now 50.6 (+1.2%)
      held     1 of 2 figures

    Differences by likely cause

    1. The calculation changed
       - Results / Phase margin (deg) moved by +1.2% (1 session)
       in old.txt

    1 session: 0 same, 1 different, 0 unchecked

    """
  with_tool(() => {
    Exec.register("tune", script_of(release))
    expect run_replay(log, "--tolerance 2% --tolerance-for 'phase margin=0.5'")
      == CommandResult { exit_code: 1, stdout }
  })
}

test "a renamed question is listed under its new name" with scenarios {
  log = "Zeta [0.7]: 0.6\n== Results ==\nKappa: 0.6"
  release = "Damping [0.7]: _\n== Results ==\nGain: 0.6"
  stdout = """
    old.txt: same
      used     Damping = 0.6
      held     1 of 1 figure

    1 session: 1 same, 0 different, 0 unchecked

    """
  with_tool(() => {
    Exec.register("tune", script_of(release))
    expect run_replay(log, "--rename Zeta=Damping --rename Kappa=Gain")
      == CommandResult { exit_code: 0, stdout }
    expect Exec.stdin_of(0) == "0.6\r"
  })
}

test "a folder stands for the files in and below it that aren't hidden" with scenarios {
  lines = "Damping [0.7]: _\n== Results ==\nGain: @"
  stdout = """
    logs/2021/a.txt: same
      used     Damping = 0.5
      held     1 of 1 figure

    logs/b.txt: same
      used     Damping = 0.6
      held     1 of 1 figure

    2 sessions: 2 same, 0 different, 0 unchecked

    """
  with_tool(() => {
    scenarios.write_file("logs/2021/a.txt", lines.replace("_", "0.5").replace("@", "0.5"))
    scenarios.write_file("logs/b.txt", lines.replace("_", "0.6").replace("@", "0.6"))
    scenarios.write_file("logs/.draft.txt", "Damping [0.7]: 9")
    Exec.register("tune", script_of(lines.replace("@", "0.6")))
    Exec.register_once("tune", script_of(lines.replace("@", "0.5")))
    expect run_command("replay -r tune --jobs 2 logs") == CommandResult { exit_code: 0, stdout }
  })
}

test "each of two rounds gets its own answers" with scenarios {
  log = "Damping [0.7]: 0.5\n== Results ==\nGain: 0.5\nRun again? [y/N] y\nDamping [0.7]: 0.9\n"
    + "== Results ==\nGain: 0.9\nRun again? [y/N] "
  release = """
    Damping [0.7]: _
    == Results ==
    Gain: 0.5
    Run again? [y/N] _
    Damping [0.7]: _
    == Results ==
    Gain: 0.9
    Run again? [y/N] _
    """
  stdout = """
    old.txt: same
      used     Damping = 0.5
      used     Run again = y
      used     Damping = 0.9
      used     Run again = n (the old default)
      held     1 of 1 figure

    1 session: 1 same, 0 different, 0 unchecked

    """
  with_tool(() => {
    Exec.register("tune", script_of(release))
    expect run_replay(log) == CommandResult { exit_code: 0, stdout }
    expect Exec.stdin_of(0) == "0.5\ry\r0.9\rn\r"
  })
}

test "a release that fails is unchecked, and its last line is quoted" with scenarios {
  log = "Blades [3]: 2\nDamping [0.7]: 0.6\n== Results ==\nGain: 0.6"
  release = "Blades [3]: _\nSolver crashed"
  stdout = """
    old.txt: unchecked
      used     Blades = 2
      unused   Damping = 0.6
                 the replay didn't get that far
      stopped  the release exited with code 4
                 its last line was "Solver crashed"

    Differences by likely cause

    1. The replay broke off: the release exited with code 4
       - its last line was "Solver crashed" (1 session)
       in old.txt

    1 session: 0 same, 0 different, 1 unchecked

    """
  with_tool(() => {
    Exec.register("tune", Script { ..script_of(release), code: 4 })
    expect run_replay(log) == CommandResult { exit_code: 3, stdout }
  })
}

test "a release that hangs is unchecked" with scenarios {
  log = "Damping [0.7]: 0.6\n== Results ==\nGain: 0.6"
  stdout = """
    old.txt: unchecked
      unused   Damping = 0.6
                 the replay didn't get that far
      stopped  the release ran out of time
                 it gave no message

    Differences by likely cause

    1. The replay broke off: the release ran out of time
       - it gave no message (1 session)
       in old.txt

    1 session: 0 same, 0 different, 1 unchecked

    """
  with_tool(() => {
    Exec.register("tune", Script { steps: [:sleep(30s)] })
    expect run_replay(log, "--timeout 1s") == CommandResult { exit_code: 3, stdout }
  })
}
