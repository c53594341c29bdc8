// Takes "Section/Words".
fn topic(name: Str) -> Topic {
  (section, text) = name.cut('/')
  Topic(Label { section, text: text else panic("no slash") })
}

fn is_plausible(pair: Str) -> Bool {
  (a, some(b)) = pair.cut_text(" ~ ") else panic("no pair")
  likeness(topic(a), topic(b)).is_plausible
}

test "rewordings are recognized" {
  expect is_plausible(
    each(
      "/Rotor diameter ~ /What is the diameter of the rotor",
      "/Rated power ~ /Nominal electrical power",
      "/Number of blades ~ /How many blades",
      "/Pitch rate limit ~ /Max. pitch rate",
      "/Gear ratio ~ /Gearbox ratio",
      "/Cut-in wind speed ~ /Cut in speed",
      "/Use gain scheduling ~ /Enable gain scheduling",
      "Pitch/Damping ratio ~ Loops/Desired pitch damping factor",
    )
  )
}

test "questions about different things are never taken for each other" {
  expect not is_plausible(
    each(
      "/Minimum blade pitch angle ~ /Maximum blade pitch angle",
      "/Minimum rotor speed ~ /Rotor speed",
      "/Cut-in wind speed at hub height ~ /Cut-out wind speed at hub height",
      "/Rated rotor shaft speed in region 3 ~ /Rated generator shaft speed in region 3",
      "/Rotor to generator ratio ~ /Generator to rotor ratio",
      "/Enable the tower damper ~ /Disable the tower damper",
      "/Notch 1 center frequency ~ /Notch 2 center frequency",
      "/Filter A corner frequency ~ /Filter B corner frequency",
      "/Speed filter frequency ~ /Power filter frequency",
      "Pitch/Damping ratio ~ Torque/Damping ratio",
      "Rotor/Rated power ~ Generator/Rated power",
      "Notch 1/Depth ~ Notch 2/Depth",
      "/Hub height ~ /Air density",
      "/Pitch gain for wind < 12 ~ /Pitch gain for wind > 12",
    )
  )
}

const vocabulary = ["rotor", "speed", "pitch", "filter", "gain", "rated", "mass", "1", "the", "hub"]

fn phrase(picks: [u8]) -> Text {
  picks.first_items(6).map(pick => vocabulary[pick % 10]).join(" ")
}

test "the same keywords lead any others" (
  text: List<u8>,
  section: List<u8>,
  other_text: List<u8>,
  other_section: List<u8>,
) {
  a = topic("{phrase(section)}/{phrase(text)}")
  b = topic("{phrase(other_section)}/{phrase(other_text)}")
  reworded = topic("{phrase(section)}/{phrase(text)}!")
  expect likeness(a, b) == likeness(b, a)
  if not is_same_set(a.wording.words, b.wording.words)
      or not is_same_set(a.wording.section, b.wording.section) {
    expect likeness(a, b).points + margin <= likeness(a, reworded).points
  }
}
