// Compares the final figures of an old session with those of its replay.
import ./decisions { Decisions, Source }
import ./figures { Figure }
import ./labels { Label }
import ./likeness { Topic }
import ./matching
import ./measures
import ./numbers { Number, Template, Tolerance }
import ./origins
import ./sentences

// `special` has tolerances for the figures with certain names, of which the last that fits counts.
pub data Rules {
  tolerance: Tolerance,
  special: List<(Text, Tolerance)> = [],
  ignored: List<Text> = [],
  decisions: Decisions = Decisions {},
}

pub fn Rules.ignores(self, label: Label) -> Bool {
  claim if @ignored.is_empty() { not result }

  @ignored.any(name => label.is_covered_by(name))
}

pub fn Rules.tolerance_for(self, before: Label, after: Label) -> Tolerance {
  claim result == @tolerance or any rule in @special { rule.1 == result }

  rule = @special.last_where(((name, _)) => before.is_covered_by(name) or after.is_covered_by(name))
  if rule is some((_, tolerance)) { tolerance } else { @tolerance }
}

// What became of an old figure. Each case holds the new one.
pub type Shift = held(Figure) | moved(Figure) | other_units(Figure) | ambiguous | missing

// An old figure's value in the new one's units, and the line that converted it. `precision` is what
// its last printed digit is worth in those units.
pub data Product { value: Text, precision: Number, source: Source }

// `before` is as it was recorded. `acceptance` is the line of the decisions that covers a move.
pub data Comparison {
  before: Figure,
  shift: Shift,
  product: Product? = none,
  acceptance: Source? = none,
}

pub fn Comparison.after(self) -> Figure? {
  if @shift is :held(figure) | :moved(figure) | :other_units(figure) { figure } else { none }
}

// Returns the old figure as it's compared and listed, which is under its new name once converted.
pub fn Comparison.expected(self) -> Figure {
  if @product is some(product) and @after() is some(after) {
    Figure { ..after, value: product.value }
  } else {
    @before
  }
}

// Whether lines of the decisions bear out its product and its acceptance, where it has those.
pub spec fn is_backed_by(comparison: Comparison, decisions: Decisions) -> Bool {
  before = comparison.before
  (if comparison.product is some(product) {
    comparison.shift is :held(after) | :moved(after) and any line in decisions.conversions {
      line.source == product.source
        and line.covers_figure(before, after)
        and line.product_of(before.value) == product.value
    }
  })
    and if comparison.acceptance is some(source) {
      comparison.shift is :moved(after)
        and Number.read(comparison.expected().value) is some(from)
        and Number.read(after.value) is some(to)
        and any line in decisions.moves {
          line.source == source
            and (before.label.is_named(line.name) or after.label.is_named(line.name))
            and numbers.is_move_in(line.range, from, to)
        }
    }
}

pub fn compare(before: [Figure], after: [Figure], rules: Rules) -> List<Comparison> {
  // No old figure is skipped, and one only holds if the release printed it within tolerance.
  claim result.size == before.size
  claim every at in 0..before.size { result[at].before == before[at] }
  claim every comparison in result {
    if comparison.shift is :held(figure) {
      after.has(figure) and holds(comparison.expected(), figure, rules)
    }
  }

  claim every comparison in result { is_backed_by(comparison, rules.decisions) }

  // A figure that's printed under its old label, and is within tolerance, always holds.
  claim if is_each_once(before) and is_each_once(after) {
    every at, figure in before {
      every new in after {
        if new.label == figure.label and holds(figure, new, rules) {
          result[at].shift == :held(new) and result[at].product is none
        }
      }
    }
  }

  partners = pair_up(before, after)
  var comparisons = List<Comparison>()
  for at, figure in before {
    invariant comparisons.size == at and every done in 0..at {
      if partners[done] is :at(new)
          and new < after.size
          and holds(before[done], after[new], rules) {
        comparisons[done].shift == :held(after[new]) and comparisons[done].product is none
      }
    }

    comparisons.push(match partners[at] {
      :at(new) => compare_pair(figure, after[new], rules)
      :ambiguous => Comparison { before: figure, shift: :ambiguous }
      :missing => Comparison { before: figure, shift: :missing }
    })
  }

  comparisons
}

fn compare_pair(before: Figure, after: Figure, rules: Rules) -> Comparison {
  claim result.before == before and is_backed_by(result, rules.decisions)
  claim if result.shift is :held(figure) {
    figure == after and holds(result.expected(), after, rules)
  }

  claim if holds(before, after, rules) { result == Comparison { before, shift: :held(after) } }

  var comparison = Comparison { before, shift: :held(after) }
  if measures.figure_has_other_units(before, after) {
    product = converted(before, after, rules.decisions)
      else return Comparison { before, shift: :other_units(after) }
    comparison.product = product
  }

  expected = comparison.expected()
  if not holds(expected, after, rules) {
    comparison.shift = :moved(after)
    comparison.acceptance = accepted_move(before.label, expected.value, after, rules.decisions)
  }

  comparison
}

fn converted(before: Figure, after: Figure, decisions: Decisions) -> Product? {
  conversion = try decisions.conversions.first_where(line => line.covers_figure(before, after))
  Product {
    value: try conversion.product_of(before.value),
    precision: numbers.precision_of(before.value).times(conversion.factor),
    source: conversion.source,
  }
}

// Returns the first line that accepts the move.
fn accepted_move(old_label: Label, old_value: Str, after: Figure, decisions: Decisions) -> Source? {
  if decisions.moves.is_empty() { return none }
  (from, to) = (try Number.read(old_value), try Number.read(after.value))
  (old_name, new_name) = (old_label.name(), after.label.name())
  decisions.moves.first_where(line => {
    (line.name == old_name or line.name == new_name) and line.range.has_move(from, to)
  })?.source
}

pub spec fn is_each_once(figures: [Figure]) -> Bool {
  every later in 0..figures.size {
    every earlier in 0..later { figures[earlier].label != figures[later].label }
  }
}

pub fn holds(before: Figure, after: Figure, rules: Rules) -> Bool {
  claim result
    == (before.label.units == after.label.units
      and (before.closing_unit == after.closing_unit
        or before.closing_unit == ""
        or after.closing_unit == "")
      and sentences.may_match(before, after)
      and is_near(
        Template.of(before.value),
        Template.of(after.value),
        rules.tolerance_for(before.label, after.label),
      ))

  not measures.figure_has_other_units(before, after)
    and sentences.may_match(before, after)
    and agree(
      Template.of(before.value),
      Template.of(after.value),
      rules.tolerance_for(before.label, after.label),
    )
}

// Any words in a value have to be the same, and each of its numbers within tolerance.
pub spec fn is_near(before: Template, after: Template, tolerance: Tolerance) -> Bool {
  before.shape == after.shape
    and before.numbers.size == after.numbers.size
    and every at in 0..before.numbers.size {
      numbers.is_within(tolerance, before.numbers[at], after.numbers[at])
    }
}

fn agree(before: Template, after: Template, tolerance: Tolerance) -> Bool {
  claim result == is_near(before, after, tolerance)

  if before.shape != after.shape or before.numbers.size != after.numbers.size { return false }
  for at, number in before.numbers {
    if not tolerance.allows(number, after.numbers[at]) { return false }
  }

  true
}

type Partner = at(Size) | ambiguous | missing

// Figures are matched as questions are. Unchanged labels are paired first, to keep large tables
// quick.
fn pair_up(before: [Figure], after: [Figure]) -> List<Partner> {
  claim result.size == before.size
  claim every at, figure in before {
    if is_unchanged(before, at, after) {
      result[at] is :at(new) and new < after.size and after[new].label == figure.label
    }
  }

  var unpaired = Map<Label, Size>()
  for at, figure in after {
    invariant every done in after[..at] { unpaired.has(done.label) }

    unpaired[figure.label] = at
  }

  var partners = List.filled(before.size, Partner.missing), left_over = List<Size>()
  for at, figure in before {
    invariant every known, new in unpaired { new < after.size and after[new].label == known }
    invariant every known in after {
      unpaired.has(known.label) or any done in 0..at { before[done].label == known.label }
    }

    invariant every left in left_over { left < at and not is_unchanged(before, left, after) }
    invariant every done in 0..at {
      if is_unchanged(before, done, after) {
        partners[done] is :at(new) and new < after.size and after[new].label == before[done].label
      }
    }

    if unpaired.get(figure.label) is some(new) and sentences.may_match(figure, after[new]) {
      partners[at] = :at(new)
      _ = unpaired.swap_remove(figure.label)
    } else {
      left_over.push(at)
    }
  }

  spare = unpaired.values()
  for new, found in match_rewordings(left_over.map(at => before[at]), spare.map(at => after[at])) {
    match found {
      :clear(at) => partners[left_over[at]] = :at(spare[new])
      :tied(at, _) | :contested(at, _) => {
        if partners[left_over[at]] is :missing { partners[left_over[at]] = :ambiguous }
      }
      :unmatched => {}
    }
  }

  partners
}

// Whether figure `at` is the first with its label, and is printed under that in the same words.
spec fn is_unchanged(before: [Figure], at: Int, after: [Figure]) -> Bool {
  figure = before.get(at) else return false
  (every earlier in 0..at { before[earlier].label != figure.label })
    and (any new in after { new.label == figure.label })
    and every new in after {
      new.label != figure.label or sentences.may_match(figure, new)
    }
}

fn match_rewordings(before: [Figure], after: [Figure]) -> List<matching.Match> {
  titles = origins.titles_with_namesakes(before, after)
  has_sentence = [before, after].any(side => side.any(figure => figure.sentence is not none))
  old_essences = before.map(figure => Essence.of(figure, titles, has_sentence))
  new_essences = after.map(figure => Essence.of(figure, titles, has_sentence))
  matching.find_all(
    before.map(figure => Topic(figure.label)),
    after.map(figure => Topic(figure.label)),
    (at, new) => old_essences[at].is_kept_in(new_essences[new]),
  )
}

// What no rewording may change. `title` is that of the figure's origin, if a figure there has a
// namesake. `said` is only worked out if some figure is in a sentence.
data Essence { title: Text?, is_in_sentence: Bool, said: List<Text> }

fn Essence.of(figure: Figure, titles: Set<Text>, has_sentence: Bool) -> Essence {
  title = origins.title_of(figure)
  Essence {
    title: if titles.has(title) { title } else { none },
    is_in_sentence: figure.sentence is not none,
    said: if has_sentence { sentences.said_by(figure) } else { [] },
  }
}

fn Essence.is_kept_in(self, other: Essence) -> Bool {
  @title == other.title and (not (@is_in_sentence or other.is_in_sentence) or @said == other.said)
}

// Returns the new figures that no old one was compared with.
pub fn without_partner(after: [Figure], comparisons: [Comparison]) -> List<Figure> {
  claim every figure in result { after.has(figure) }

  taken = Set.of(comparisons.filter_map(comparison => comparison.after()?.label))
  after.filter(figure => not taken.has(figure.label))
}
