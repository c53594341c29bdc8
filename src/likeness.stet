// Scores how alike two labels are, by their words, section and units.
import ./labels { Label }
import ./words { Wording }

// A match has to lead every rival by this many points. The scores below are chosen so that the same
// keywords, section and units lead any other rewording by that. A pair in the decisions leads those
// too, and the very same label leads even a pair.
pub const margin = 10

const same_words = 75
const most_for_other_words = 64
const same_section = 25
const most_for_other_section = 15
const same_units = 10

// One changed word in four is a rewording, but one in three is more likely another question.
const min_percent_of_words = 71

// A label with its keywords, so that they're worked out only once. For a recorded question,
// `separate_from` has the names of the live ones that the team has decided it doesn't match, and
// `paired_with` has those that it's now asked as.
pub type Topic {
  pub readonly label: Label,
  wording: Wording,
  pub readonly separate_from: List<Text>,
  pub readonly paired_with: List<Text>,
}

pub fn Topic.new(label: Label, separate_from: [Text] = [], paired_with: [Text] = []) -> Topic {
  claim result.label == label and result.separate_from == separate_from
  claim result.paired_with == paired_with

  (section, section_parts) = (words.keywords(label.section), words.parts_of(label.section))
  wording = Wording { words: words.keywords(label.text), section, section_parts }
  Topic { label, wording, separate_from, paired_with }
}

// An unchanged question always gets its old answer, so none is separate from itself.
pub fn Topic.is_separate_from(self, live: Label) -> Bool {
  not @separate_from.is_empty() and @label != live and @separate_from.has(live.name())
}

pub fn Topic.is_paired_with(self, live: Label) -> Bool {
  not @paired_with.is_empty() and @paired_with.has(live.name())
}

// Two topics that both have some are nothing alike, unless these are the same.
pub fn Topic.identifiers(self) -> List<Text> { @wording.identifiers() }

pub const paired = same_words + same_section + same_units + margin
pub const same_label = paired + margin

pub type Points = Int where 0 <= it <= same_label

// `is_plausible` says whether the words are close enough for a match. A label that falls short can
// still be a rival.
pub data Likeness { points: Points, is_plausible: Bool }

// `a` is the live one, and `b` the recorded one.
pub fn likeness(a: Topic, b: Topic) -> Likeness {
  claim if a.label == b.label { result.points == same_label and result.is_plausible }
  claim if a.label != b.label { result.points + margin <= same_label }
  claim if b.is_separate_from(a.label) { result.points == 0 and not result.is_plausible }

  // A pair comes ahead of any other rewording.
  claim if a.label != b.label and not b.is_paired_with(a.label) { result.points + margin <= paired }
  claim if a.label != b.label and b.is_paired_with(a.label) and not b.is_separate_from(a.label) {
    result.points == paired and result.is_plausible
  }

  // Unless they're paired, labels never match on their section and units alone, nor if their words
  // rule each other out.
  claim if result.is_plausible and a.label != b.label and not b.is_paired_with(a.label) {
    not words.contradict(a.wording, b.wording)
      and (a.wording.words.is_empty() or a.wording.words.any(word => b.wording.words.has(word)))
  }

  if a.label == b.label { return Likeness { points: same_label, is_plausible: true } }
  if b.is_separate_from(a.label) { return Likeness { points: 0, is_plausible: false } }
  if b.is_paired_with(a.label) { return Likeness { points: paired, is_plausible: true } }
  (x, y) = (a.wording, b.wording)
  word_percent = overlap(x.words, y.words, x.section, y.section)
  if word_percent == 0 or words.contradict(x, y) {
    return Likeness { points: 0, is_plausible: false }
  }

  word_points = if is_same_set(x.words, y.words) {
    same_words
  } else {
    most_for_other_words * word_percent / 100
  }

  section_points = if is_same_set(x.section, y.section) {
    same_section
  } else {
    most_for_other_section * overlap(x.section, y.section) / 100
  }

  unit_points = if a.label.units == b.label.units { same_units } else { 0 }
  Likeness {
    points: word_points + section_points + unit_points,
    is_plausible: word_percent >= min_percent_of_words,
  }
}

// Two labels that only differ in fillers or synonyms are a tie for any third, unless the team has
// settled it.
pub proof fn paraphrases_tie(a: Topic, b: Topic, third: Topic) {
  require a.wording == b.wording, a.label.units == b.label.units
  require third.label != a.label, third.label != b.label
  require a.is_separate_from(third.label) == b.is_separate_from(third.label)
  require third.is_separate_from(a.label) == third.is_separate_from(b.label)
  require a.is_paired_with(third.label) == b.is_paired_with(third.label)
  require third.is_paired_with(a.label) == third.is_paired_with(b.label)
  claim likeness(third, a) == likeness(third, b) and likeness(a, third) == likeness(b, third)
}

// A label that has kept its keywords, section and units leads one that hasn't, unless the team has
// decided otherwise.
pub proof fn paraphrase_leads(a: Topic, same: Topic, other: Topic) {
  require same.wording == a.wording, same.label.units == a.label.units, other.label != a.label
  require not same.is_separate_from(a.label), not other.is_paired_with(a.label)
  require not is_same_set(a.wording.words, other.wording.words)
    or not is_same_set(a.wording.section, other.wording.section)
    or other.label.units != a.label.units
  claim likeness(a, same).is_plausible
  claim likeness(a, other).points + margin <= likeness(a, same).points
}

// A question's pairs don't change its score against any question that they don't name.
pub proof fn pairs_leave_others_alone(live: Topic, recorded: Topic) {
  require not recorded.paired_with.has(live.label.name())
  claim likeness(live, recorded) == likeness(live, Topic { ..recorded, paired_with: [] })
}

fn is_same_set(a: [Text], b: [Text]) -> Bool {
  a.all(word => b.has(word)) and b.all(word => a.has(word))
}

type Percent = Int where 0 <= it <= 100

// Returns the mean of the share of all the words that are common, and the share of
// the shorter wording's. So an added word costs less than a changed one. A word that has moved
// between a question and its section costs nothing.
fn overlap(a: [Text], b: [Text], a_section: [Text] = [], b_section: [Text] = []) -> Percent {
  if is_same_set(a, b) { return 100 }
  common = a.count(word => b.has(word))
  if common == 0 { return 0 }
  only_a = a.count(word => not b.has(word) and not b_section.has(word))
  only_b = b.count(word => not a.has(word) and not a_section.has(word))
  of_all = 200 * common / (2 * common + only_a + only_b)
  of_shorter = 100 * common / (common + min(only_a, only_b))
  (of_all + of_shorter) / 2
}
