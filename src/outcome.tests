import ./sessions { outcome_of, verdict_of }

const log = "Blades [3]: \nPower (kW): 5000\n== Results ==\nGain: 1.00"

test "rewordings, new questions and small moves leave a session the same" {
  release = "Rated power in kW: _\nHow many blades [3.0]? _\nTilt [5]: _\nGain: 1.01\nMass: 4"
  outcome = outcome_of("s", log, release)
  expect outcome.verdict() == :same and outcome.fates == [:used(1), :used(0)]
  expect outcome.new_figures.map(figure => figure.label.text) == ["Mass"]
}

test "each kind of difference changes the verdict" {
  release = each(
    "Blades [3]: _\nPower (kW): _\nGain: 1.02",
    "Blades [3]: _\nPower (kW): _",
    "Blades [2]: _\nPower (kW): _\nGain: 1.00",
    "Blades: _\nPower (kW): _\nGain: 1.00",
    "Blades [3]: _\nPower (kW) [3000]: _\nGain: 1.00",
    "Blades [3]: _\nPower (MW) [5]: _\nGain: 1.00",
    "Blades [3]: _\nGain: 1.00",
  )

  expect verdict_of(log, release) == :different
}

test "a session that stops or has no figures is unchecked" {
  outcome = outcome_of("s", log, "Power (MW): _")
  expect outcome.verdict() == :unchecked and outcome.fates == [:not_reached, :withheld(0)]
  expect verdict_of("Blades: 3", "Blades: _") == :unchecked
  expect verdict_of("", "Gain: 1") == :unchecked
}

test "all of the answers in a tie are withheld" {
  expect outcome_of("s", "Gain: 1\nGain: 2\nGain: 3", "Gain: _").fates
    == [:withheld(0), :withheld(0), :withheld(0)]
}

test "results with no heading are still compared" {
  outcome = outcome_of("s", "Blades: 3\nGain: 1.0 s\nMass: 4", "Blades: _\nGain: 1.5 s")
  expect outcome.fates == [:used(0), :printed, :not_asked]
  expect outcome.comparisons.size == 1 and outcome.comparisons[0].shift is :moved(_)
}

test "what's ignored makes no difference" {
  outcome = outcome_of(
    "s",
    "Date: 1\nGo? y\nGain = 1\nRun time = 5 s",
    "Go? _\nGain = 1\nRun time = 9 s",
    ["date", "time"],
  )
  expect outcome.verdict() == :same and outcome.fates == [:ignored, :used(0)]
}
