import ./likeness { likeness }

fn tolerance(text: Str) -> Tolerance { Tolerance.read(text) else panic("not a tolerance") }

fn shifts(before: Str, after: Str, special: List<(Text, Tolerance)> = []) -> Text {
  rules = Rules { tolerance: tolerance("1%"), special }
  compare(figures_in(before), figures_in(after), rules)
    .map(comparison => match comparison.shift {
      :held(_) => "held"
      :moved(_) => "moved"
      :other_units(_) => "units"
      :ambiguous => "ambiguous"
      :missing => "missing"
    })
    .join(" ")
}

fn figures_in(text: Str) -> List<Figure> { text.lines().flat_map(figures.named_figures) }

test "figures are compared whatever their order and wording" {
  expect shifts("Kp: 1.00 s\nKi: 2", "Integral gain: 2.03\nProportional gain (seconds): 1.01")
    == "held moved"
}

test "a figure that can't be compared never holds" {
  expect shifts("Torque: 4 kNm", "Torque: 4 MNm") == "units"
  expect shifts("Torque: 4", "Thrust: 4") == "missing"
  expect shifts("Margin: 4", "Gain margin: 4\nPhase margin: 4") == "ambiguous"
  expect shifts("Gain: 4", each("Gain: NaN", "Gain: 4 5", "Gain: 4 furlongs")) == "moved"
}

test "every number and word of a value counts" {
  expect shifts("Poles: 1.0 and 200", "Poles: 1  and 201") == "held"
  expect shifts("Poles: 1.0 and 200", "Poles: 1 and 203") == "moved"
  expect shifts("Stable: yes\nMode: PI", "Stable: no\nMode: PI") == "moved held"
}

test "a named figure can have its own tolerance" {
  special: List<(Text, Tolerance)> = [("gain", tolerance("0")), ("pitch gain", tolerance("0.5"))]
  expect shifts(
    "Pitch gain: 1\nYaw gain: 1\nMass: 1",
    "Pitch gain: 1.5\nYaw gain: 1.001\nMass: 1.001",
    special,
  ) == "held moved held"
}

// Sets every figure that's left over against every other.
fn slow_pair_up(before: [Label], after: [Label]) -> List<Partner> {
  var partners = before.map(label => if after.find(label) is some(at) {
    Partner.at(at)
  } else {
    Partner.missing
  })

  left_over = List.filled_by(before.size, at => at).filter(at => partners[at] is :missing)
  recorded = left_over.map(at => Topic(before[at]))
  live = after.filter(label => not before.has(label)).map(label => Topic(label))
  for topic in live {
    match matching.find(topic, recorded.map(other => likeness(topic, other)), recorded, live) {
      :clear(at) =>
        partners[left_over[at]] = :at(after.find(topic.label) else panic("it's one of them"))
      :tied(at, _) | :contested(at, _) => {
        if partners[left_over[at]] is :missing { partners[left_over[at]] = :ambiguous }
      }
      :unmatched => {}
    }
  }

  partners
}

fn labels_from(picks: [u8]) -> List<Label> {
  sections = ["Results", "Summary", "Pitch", "Case 1"]
  names = [
    "Gain", "The gain", "Pitch gain", "Gain margin", "Phase margin", "Filter gain", "Mass", "Gains",
  ]
  rows = ["", "", "", " 1", " at wind 1", " at wind 2", " at wind", " 2"]
  Set.of(picks.first_items(12).map(pick => Label {
    section: sections[pick % 4],
    text: names[pick / 4 % 8] + rows[pick / 32],
  })).keys()
}

fn figure_named(label: Label) -> Figure { Figure { label, value: "1" } }

test "figures are paired as if each were set against every other" (
  old_picks: List<u8>,
  new_picks: List<u8>,
) {
  (before, after) = (labels_from(old_picks), labels_from(new_picks))
  expect pair_up(before.map(figure_named), after.map(figure_named)) == slow_pair_up(before, after)
}
