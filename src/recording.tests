fn read(log: Str) -> Recording { Recording.read(log.lines().map(line => copy line)) }

fn answers_in(log: Str) -> List<Text> {
  read(log).answers.map(answer => "{answer.question.label} = {answer.value()}")
}

test "answers are found with their sections, units and accepted defaults" {
  log = """
    ann@rig:~$ ./tune
    *** Tuner 2.1 ***
    Note: press Enter for a default

    Geometry (m)
    ------------
    1. Rotor diameter [120]: 126
    2. Tilt (deg) [5]:
    Swept area = 12469 m2

    Pitch
    -----
    Gain scheduling? [Y/n]
    Damping ratio: 0.7

    Results
    -------
    Kp (s): 0.52
    Save? [y/N] y
    """
  expect answers_in(log) == [
    "Geometry (m) / Rotor diameter (m) = 126",
    "Geometry (m) / Tilt (deg) = 5",
    "Pitch / Gain scheduling = y",
    "Pitch / Damping ratio = 0.7",
    "Save = y",
  ]
}

test "an answer may be on the line after its question" {
  expect answers_in("Blades:\n3\nSite name\n> North Sea\nHeight (m) [90]\n>\n")
    == ["Blades = 3", "Site name = North Sea", "Height (m) = 90"]
  expect answers_in("Enter the number of blades\n3\n== Results ==\nBest gain\n2")
    == ["Enter the number of blades = 3"]
}

test "a heading that mentions a unit is still a heading" {
  expect answers_in("Filter A:\nOrder: 2\nOperating hours:\nShare: 1\nAngles - degrees:\nTilt: 5")
    == ["Filter A / Order = 2", "Operating hours / Share = 1", "Angles - degrees / Tilt (deg) = 5"]
}

test "a question that mentions a unit keeps its menu" {
  expect answers_in("1) Linear\n2) Cubic\nPolynomial degree [1]: 2") == ["Polynomial (deg) = Cubic"]
}

test "the shell's lines are left out" {
  log =
    "Last login: Tue Mar 3\nann@ws-12:~$ ./tune\nBlades: 3\nRESULTS\n[ann@ws-12 tune]$ exit\n$ cd 2"
  expect answers_in(log) == ["Blades = 3"] and figures_in(log) == []
}

test "an answer that the old release refused is marked" {
  recording = read("Blades: 30\nError: 2 or 3\nBlades: 3\nGain: 1\nGain: 2\nToo high\nTilt: 5\n")
  expect recording.answers.map(answer => answer.was_rejected) == [true, false, false, false, false]
}

test "any lines can be read" (picks: List<u8>) {
  pieces = [
    "\n", "\n", "==", "Results", ": ", "?", "> ", "5", " ", "[", "]", "-----", "é", "1) ", "=",
  ]
  _ = read(picks.map(pick => pieces[pick % 15]).join(""))
}

fn figures_in(log: Str) -> List<Text> {
  read(log).figures.map(figure => "{figure.label} = {figure.value}")
}

test "figures are found in lists, tables and sentences" {
  log = """
    Blades: 3
    Swept area = 12469 m2
    Took 3 passes
    == Results ==
    Kp (s): 0.52
    Limit: NaN rpm
    Stable:  yes
    Poles:   2
    -- Filter --
    a = 0.5, b = 0.25
    Notch 1 depth     3 dB
    The phase margin is 45.2 deg
    -- Schedule --
    Wind (m/s) | Kp (s) | Ki
    -----------+--------+-----
    12         | 0.52   | 0.21
    14         | 0.48   | n/a
    """
  expect figures_in(log) == [
    "Swept area (m^2) = 12469",
    "Results / Kp (s) = 0.52",
    "Results / Limit (rpm) = NaN",
    "Results / Stable = yes",
    "Results / Poles = 2",
    "Results / Filter / a = 0.5",
    "Results / Filter / b = 0.25",
    "Results / Filter / Notch 1 depth (dB) = 3",
    "Results / Filter / The phase margin is (deg) = 45.2",
    "Results / Schedule / Kp at Wind 12 m/s (s) = 0.52",
    "Results / Schedule / Ki at Wind 12 m/s = 0.21",
    "Results / Schedule / Kp at Wind 14 m/s (s) = 0.48",
    "Results / Schedule / Ki at Wind 14 m/s = n/a",
  ]
}

test "a figure that's worked out again replaces the earlier one" {
  expect figures_in("Go? y\nPole = 1\nPole = 2\nPole = 3\nAgain? y\nPole = 4\nPole = 5\n")
    == ["Pole = 4", "Pole #2 = 5"]
}

test "a figure's name may end in a doubtful word, or be nothing but a unit" {
  log = "Go? y\n== Results ==\nPitch min = 2 deg\nK = 3\nRPM = 12\nConverged in 9 passes"
  expect figures_in(log) == [
    "Results / Pitch min (deg) = 2",
    "Results / K = 3",
    "Results / Value (rpm) = 12",
    "Results / Converged in = 9 passes",
  ]
}

test "a question after the results is one if it's written as the earlier ones were" {
  prompt = each("@[3]: 2", "@: [2]", "@\n> 2")
  log = "{prompt.replace("@", "Blades")}\n== Results ==\nKp = 1\n{prompt.replace("@", "Copies")}"
  expect answers_in(log) == ["Blades = 2", "Copies = 2"]
}

test "a default at the end of a line is a question's if it was waited at" {
  expect answers_in("Go? y\n== Results ==\nCopies: {each("[2] ", "[1] 2")}")
    == ["Go = y", "Copies = 2"]
}
