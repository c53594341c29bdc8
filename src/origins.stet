// Knows whose results a figure is among, since each section may print its own under one heading.
import ./figures { Figure }
import ./labels { Label }
import ./words { Wording }

// `above` is the section that a results heading is in. `beside` is the title of one that it
// follows, as "== Results ==" follows "== Pitch ==".
pub data Origin { above: Text, beside: Text }

// Each origin is known by its position in `all`. `latest` has the last one in each section, with
// the title that it last followed. `owners` has the first one to come after each heading.
pub type Origins {
  all: List<Origin> = [],
  latest: Map<Text, (Size, Text)>,
  owners: Map<Origin, Size>,
  pub readonly titles_since_results: List<Text> = [],
}

pub fn Origins.new() -> Origins { Origins { latest: Map(), owners: Map() } }

pub fn Origins.note_heading(edit self, title: Str) { @titles_since_results.push(title) }

// Returns the origin of the results that are being printed in this place. Results that only follow
// a section may well be the whole session's, unless its counterpart had some too.
pub fn Origins.note_results(edit self, place: Origin) -> Size {
  var owner: Size = @all.size, title = copy place.beside
  if @latest.get(place.above) is some((last, last_title)) {
    if title == "" { title = last_title }
    earlier: List<Text> = if title == last_title { [] } else { [@all[last].beside, last_title] }
    if earlier.first_where(other => are_counterparts(title, other)) is some(counterpart) {
      @all[last].beside = counterpart
      owner = @owners.get(place) else owner
    } else {
      owner = last
    }
  }

  if owner == @all.size { @all.push(place) }
  @latest[place.above] = (owner, title)
  for beside in replace(edit @titles_since_results, []) {
    _ = @owners.get_or_insert(Origin { ..place, beside }, owner)
  }

  owner
}

// Whether two titles are of a kind, as "Pitch" and "Yaw" are, or "Inner loop" and "Outer loop".
fn are_counterparts(a: Str, b: Str) -> Bool {
  (first, second) = (as_section(a), as_section(b))
  a != b
    and (words.contradict(first, second) or first.section.any(word => second.section.has(word)))
}

fn as_section(title: Str) -> Wording {
  Wording { words: [], section: words.keywords(title), section_parts: words.parts_of(title) }
}

// Returns each origin as a section, such as "Pitch loop". One that repeats another is numbered.
pub fn Origins.sections(self) -> List<Text> {
  var counts = Map<Text, Int>(), repeats = Map<Text, Int>(), sections = List<Text>()
  for origin in @all { counts.increment(origin.above) }
  for origin in @all {
    whole = joined(origin.above, origin.beside)
    is_enough = (origin.above != "" and counts.get(origin.above) == 1) or counts.has(whole)
    text = if is_enough { origin.above } else { whole }
    sections.push(Label { text }.numbered(repeats.get(text) else 0).text.trim())
    repeats.increment(text)
  }

  sections
}

fn joined(outer: Str, inner: Str) -> Text { [outer, inner].filter(part => part != "").join(" / ") }

// Puts its origin into the label of each figure that has a namesake from another origin. `others`
// are those that they'll be compared with, and count too, so that both sides get the same names.
pub fn told_apart(figures: [Figure], others: [Figure] = []) -> List<Figure> {
  // No figure is lost, or takes another value or other units.
  claim result.size == figures.size
  claim every at, figure in figures {
    result[at].value == figure.value
      and result[at].label.units == figure.label.units
      and result[at].closing_unit == figure.closing_unit
  }

  shared = shared_labels(figures).union(shared_labels(others))
  if shared.is_empty() { return figures }
  var named = List<Figure>(), taken = Set.of(figures.map(figure => figure.label))
  for figure in figures {
    var apart = Figure { ..figure, has_namesake: shared.has(figure.label) }
    if apart.has_namesake and figure.origin != "" {
      label = Label { ..figure.label, section: joined(figure.origin, figure.label.section) }
      var earlier = 0
      while not taken.add(label.numbered(earlier)) { earlier += 1 }
      apart.label = label.numbered(earlier)
    }

    named.push(apart)
  }

  named
}

fn shared_labels(figures: [Figure]) -> Set<Label> {
  var first_origins = Map<Label, Text>(), shared = Set<Label>()
  if figures.all(figure => figure.origin == figures[0].origin) { return shared }
  for figure in figures {
    if first_origins.get_or_insert(figure.label, figure.origin) != figure.origin {
      _ = shared.add(figure.label)
    }
  }

  shared
}

// Returns the titles of the origins that both sides have, and in which a figure has a namesake.
pub fn titles_with_namesakes(before: [Figure], after: [Figure]) -> Set<Text> {
  namesakes = (before + after).filter(figure => figure.has_namesake)
  Set.of(namesakes.map(title_of))
    .intersection(Set.of(before.map(title_of)))
    .intersection(Set.of(after.map(title_of)))
}

// Leaves out the headings above the nearest, since a banner may change between releases.
pub fn title_of(figure: Figure) -> Text {
  figure.origin.split_text(" / ").last() else panic("a split has a part")
}
