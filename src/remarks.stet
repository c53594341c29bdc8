// Compares what the results say in words, such as "The loop is stable".
import ./compare { Rules }
import ./prose { Line, Place, Prose }

pub data Changes { lost: List<Line> = [], new: List<Line> = [] }

// Whether the release printed the remark's words, or showed that it's a part of a question.
pub spec fn has_come_back(remark: Line, before: Prose, after: Prose) -> Bool {
  (any line in after.lines { line.words == remark.words })
    or after.has_asked(remark)
    or is_rewrapped(before, after)
}

pub fn changes(before: Prose, after: Prose, rules: Rules) -> Changes {
  claim every line in before.lines {
    if line.is_remark and not rules.ignores(line.label) {
      result.lost.has(line) or has_come_back(line, before, after)
    }
  }

  claim every line in result.lost {
    before.lines.has(line) and line.is_remark and not rules.ignores(line.label)
  }

  claim if before.lines == after.lines { result.lost.is_empty() }

  if before.lines == after.lines or is_rewrapped(before, after) { return Changes {} }
  (gone, come) = (
    unpaired(before.lines, after.lines, in_place: true),
    unpaired(after.lines, before.lines, in_place: true),
  )

  // A remark may move. But if "stable" and "unstable" change places, neither is still said.
  (swapped_out, swapped_in) = (places_of_moved(come, gone), places_of_moved(gone, come))
  lost = changed(gone, come, swapped_out).filter(line => not after.has_asked(line))
  Changes {
    lost: lost.filter(line => not rules.ignores(line.label)),
    new: changed(come, gone, swapped_in).filter(line => not rules.ignores(line.label)),
  }
}

// Whether the remarks only differ in where their lines break, as on a terminal of another width.
pub fn is_rewrapped(before: Prose, after: Prose) -> Bool {
  (first, second) = (remark_words(before.lines), remark_words(after.lines))
  first != second and first.join(" ") == second.join(" ")
}

fn remark_words(lines: [Line]) -> List<Text> {
  lines.filter(line => line.is_remark).map(line => line.words)
}

// Returns the places of the remarks that the other side makes too.
fn places_of_moved(lines: [Line], others: [Line]) -> Set<Place> {
  elsewhere = Set.of(remark_words(others))
  Set.of(lines.filter(line => line.is_remark and elsewhere.has(line.words)).map(line => line.place))
}

// Returns the remarks that have no partner, or whose place is taken. A heading gets its partner
// first, so that it can't stand in for a remark with the same words.
fn changed(lines: [Line], others: [Line], taken: Set<Place>) -> List<Line> {
  claim every line in lines {
    not line.is_remark or result.has(line) or any other in others { other.words == line.words }
  }

  claim every line in result { lines.has(line) and line.is_remark }

  free = lines.filter(line => not line.is_remark)
    + lines.filter(line => line.is_remark and not taken.has(line.place))
  left = unpaired(free, others, in_place: false) + lines.filter(line => taken.has(line.place))
  left.filter(line => line.is_remark)
}

// Returns the lines that are left when each of the others has taken one with its words.
fn unpaired(lines: [Line], others: [Line], in_place: Bool) -> List<Line> {
  claim every line in lines {
    result.has(line) or any other in others { other.words == line.words }
  }

  claim every line in result { lines.has(line) }

  var counts = Map<Identity, Int>(), left = List<Line>()
  for other in others { counts.increment(identity(other, in_place)) }
  for line in lines {
    if edit counts.get(identity(line, in_place)) is some(count) and count > 0 {
      count -= 1
    } else {
      left.push(line)
    }
  }

  left
}

data Identity { words: Text, place: Place? = none, is_remark: Bool = false }

fn identity(line: Line, in_place: Bool) -> Identity {
  if not in_place { return Identity { words: line.words } }
  Identity { words: line.words, place: line.place, is_remark: line.is_remark }
}
