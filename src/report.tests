import ./sessions { listing_of }

test "a listing has every answer, and what differed" {
  log = """
    Blades [3]: 2
    Damping ratio [0.7]:
    Rated power (kW): 5000
    Site name: Horns Rev
    == Results ==
    Proportional gain: 0.50
    Mass: 4000 kg
    Margin: 45 deg
    Cost: 7
    """
  release = """
    Damping factor [0.8]: _
    Blades [3]: _
    Rated power (MW) [3]: _
    Tilt (deg) [5]: _
    == Results ==
    Gain Kp: 0.55
    Mass: 4 t
    Margin: 45.1 deg
    Noise: 98 dB
    """
  expect listing_of(log, release).join("\n") == """
    s: different
      used     Blades = 2
      used     Damping ratio = 0.7 (the old default)
                 now asked as "Damping factor"
                 the default changed from 0.7 to 0.8
      unused   Rated power (kW) = 5000
                 the units differ in "Rated power (MW)"
      unused   Site name = Horns Rev
                 the release didn't ask for it
      withheld Rated power (MW) = 3 (the release's default)
      new      Tilt (deg) = 5 (the release's default)
      moved    Results / Proportional gain = 0.50, now 0.55 (+10.0%)
                 now printed as "Results / Gain Kp"
      units    Results / Mass (kg) = 4000, now Results / Mass (t) = 4
      missing  Results / Cost = 7
      extra    Results / Noise (dB) = 98
      held     1 of 4 figures
    """
}

test "a session that stops still lists every answer" {
  log = "Pitch gain: 1\nTorque gain: 2\nBlades: 0\nInvalid\nBlades: 3"
  expect listing_of(log, "Gain: _").join("\n") == """
    s: unchecked
      unused   Pitch gain = 1
                 "Gain" matches "Pitch gain" and "Torque gain" about equally well
      unused   Torque gain = 2
                 "Gain" matches "Pitch gain" and "Torque gain" about equally well
      unused   Blades = 0
                 the old release refused it
      unused   Blades = 3
                 the replay didn't get that far
      withheld Gain
      stopped  a question had no answer
    """
}

expect [12.34, -0.123, 0.00012].map(signed) == ["+12.3%", "-0.12%", "+0.000120%"]
