import ./causes
import ./sessions { outcome_of }

test "sessions that differ for one reason are in one group" {
  log = "Damping [0.7]: _\nBlades: 3\nGain = 1.0"
  release = "Number of blades: _\nDamping [0.8]: _\nGain = _\nMass = 4"
  outcomes = [
    outcome_of("a", log.replace("_", ""), release.replace("= _", "= 1.1")),
    outcome_of("b", log.replace("_", "0.5"), release.replace("= _", "= 1.0")),
    outcome_of("c", log.replace("_", ""), release.replace("= _", "= 0.8")),
    outcome_of("d", "Power (kW): 5000\nGain = 1.0", "Power (MW): _"),
  ]

  expect lines(outcomes).join("\n") == """
    Differences by likely cause

    1. The default changed in "Damping"
       - from 0.7 to 0.8, and the old default was entered (2 sessions)
       - from 0.7 to 0.8, and a typed answer overrode it (1 session)
       in a, b, c

    2. The calculation changed where "Damping" is 0.7
       - Gain moved by -20.0% to +10.0% (2 sessions)
       in a, c

    3. The units changed in "Power (MW)"
       - the answer to "Power (kW)" was withheld, and the replay stopped (1 session)
       in d

    4. Questions were reworded, and got their old answers
       - "Blades" is now "Number of blades" (3 sessions)
       in a, b, c

    5. New figures are printed
       - Mass (3 sessions)
       in a, b, c

    """
}

test "a session is in the summary for a reason that matters, unless it's the same" {
  blades =
    each("Blades [3]: _", "Blades [2]: _", "Blade count [3]: _", "Blades [3]: _\nBlades [3]: _", "")
  power = each(
    "Power (kW): _",
    "Power (MW): _",
    "Power (MW) [5]: _",
    "Gross power (kW) [1]: _\nNet power (kW) [1]: _",
  )
  gain = each("Gain = 1 s", "Gain = 2 s", "Gain = 1 ms", "Pitch gain = 1 s\nYaw gain = 1 s", "")
  outcome =
    outcome_of("s", "Blades [3]: \nPower (kW): 5000\nGain = 1 s", "{blades}\n{power}\n{gain}")
  matters =
    causes.differences([outcome]).any(found => found.cause is not :rewording | :extra_figures)
  expect matters == (outcome.verdict() != :same)
}

test "a long list of sessions is wrapped" {
  outcomes = List.filled_by(
    30,
    at => outcome_of("session-{at}", "Go? y\nGain = 1", "Go? _\nGain = {min(at, 1) + 1}"),
  )
  names = lines(outcomes).filter(line => line.contains("session-"))
  expect names.all(line => line.size <= line_width) and names.join("").count("session-") == 29
}

expect lines([outcome_of("s", "Go? y\nGain = 1", "Go? _\nGain = 1")]) == []

test "a new question that can't be ruled out is mentioned" {
  written = lines([outcome_of("s", "Go? y\nGain = 1", "Go? _\nTilt [5]: _\nGain = 2")])
  expect written.any(line => line.contains("could also be the default of a new question"))
}

test "an old default that was never shown isn't said to have been entered" {
  written = lines([outcome_of("s", "Tilt (deg): \nGain = 1", "Tilt (deg) [5]: _\nGain = 1")])
  expect written[3] == "   - from (nothing) to 5, and only Enter was pressed, as before (1 session)"
}
