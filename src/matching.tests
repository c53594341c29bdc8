import ./labels { Label }

fn topics(texts: [Str]) -> List<Topic> { texts.map(text => Topic(Label { text })) }

// Matches the first of the live labels.
fn match_first(recorded_texts: [Str], live_texts: [Str]) -> Match {
  (recorded, live) = (topics(recorded_texts), topics(live_texts))
  find(live[0], recorded.map(topic => likeness(live[0], topic)), recorded, live)
}

test "a label has to lead both ways" {
  expect match_first(["Hub height", "Rated power"], ["Nominal power"]) == :clear(1)
  expect match_first(["Hub height"], ["Nominal power"]) == :unmatched
  expect match_first([], ["Nominal power"]) == :unmatched
  expect match_first(["Speed filter order", "Power filter order"], ["Filter order"]) == :tied(0, 1)
  expect match_first(["Gain", "Gain"], ["Gain"]) == :tied(0, 1)
  expect match_first(["Filter order"], ["Speed filter order", "Power filter order"])
    == :contested(0, 1)
  expect match_first(["Filter order"], ["Speed filter order", "Filter order"]) == :unmatched
  expect match_first(["Filter order"], ["Filter order", "Speed filter order"]) == :clear(0)
}
