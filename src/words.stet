// Reduces a wording to the words that carry its meaning, and knows which of those rule each other
// out. The vocabulary is that of turbine control.
import unicode
import ./numbers { Number }

const fillers: Set<Text> = word_set(
  "a an the of for at in on with by is are be do does you your we it this that what which how many"
    + " please enter give specify input choose select provide set want would like should use using"
    + " enable desired target value number setting parameter option to and"
)

// Each entry has the ways to write one word, of which the first stands for the others.
const abbreviations = [
  "nominal nom",
  "maximum max",
  "minimum min",
  "frequency freq",
  "generator gen",
  "diameter diam dia",
  "controller control",
  "coefficient coeff coef",
  "proportional kp",
  "integral ki",
  "derivative kd",
  "gearbox gear",
  "1 first 1st",
  "2 second 2nd",
  "3 third 3rd",
]

// In a rewording, the first word of each entry stands for the others.
const synonyms = [
  "rated nominal",
  "maximum highest upper",
  "minimum lowest lower",
  "speed velocity",
  "ratio factor",
  "controller loop",
  "not no disable without skip exclude",
  "result summary figure",
]

// Written as one word, so that "cut-in" and "cut-out" don't share most of their words.
const compounds = [
  "cut in", "cut out", "low pass", "high pass", "band pass", "fore aft", "side side", "drive train",
  "set point", "low speed", "high speed", "over speed",
]

// Two wordings that both have words from one of these lists must have the same ones, in the same
// order. A wording that has none from a list goes by its section's.
const alternatives = [
  "pitch torque yaw tower drivetrain",
  "minimum maximum",
  "proportional integral derivative",
  "cutin cutout rated",
  "lowpass highpass bandpass notch",
  "foreaft sideside",
  "lowspeed highspeed",
  "above below",
  "onshore offshore",
  "electrical mechanical aerodynamic",
  "flapwise edgewise",
  "start end",
  "diameter radius",
  "open closed",
  "low high",
  "positive negative",
  "stable unstable",
  "converged diverged",
  "pass passed fail failed",
  "rms peak",
]

// These are alternatives too, but a wording's own are never set against another's section.
const parts: Set<Text> = word_set("rotor generator wind blade")

// What a heading may be about.
const all_parts: Set<Text> = parts.union(word_set("tower hub nacelle gearbox drivetrain"))

// A wording that has one of these never means the same as one that lacks it.
const qualifiers: Set<Text> = word_set("not minimum maximum")

const standard_spellings: Map<Text, Text> = first_words(abbreviations)
const standard_words: Map<Text, Text> = first_words(synonyms)
const alternative_lists: List<Set<Text>> = alternatives.map(list => word_set(list))

fn word_set(words: Str) -> Set<Text> { Set.of(words.words().map(word => copy word)) }

fn first_words(entries: [Str]) -> Map<Text, Text> {
  var table = Map<Text, Text>()
  for entry in entries {
    for word in entry.words() { table[word] = entry.cut(' ').0 }
  }

  table
}

// Returns every word, in one spelling for its cases, its plural and its abbreviations.
pub fn all_words(text: Str) -> List<Text> {
  split(text).map(word => unabbreviated(word.lower_ascii()))
}

fn unabbreviated(word: Str) -> Text { standard_spellings.get(word) else word }

// Returns the meaningful words in order, each once. A wording that has none keeps its fillers.
pub fn keywords(text: Str) -> List<Text> {
  all = split(text)
  var words = List<Text>()
  for word in all.map(written => unabbreviated(written)) {
    if not fillers.has(word) { words.push_unique(standard_words.get(word) else word) }
  }

  // A limit is an upper one unless it says otherwise.
  if words.find("limit") is some(at) {
    _ = words.remove(at)
    if not words.has("minimum") { words.push_unique("maximum") }
  }

  if words.is_empty() { all } else { words }
}

// Splits at punctuation, but keeps a number such as -12.5 whole.
fn split(text: Str) -> List<Text> {
  var words = List<Text>()
  plain = text.replace("−", "-")
  all = unicode.words(plain).list()
  for at, spaced in all {
    var bare = spaced.trim_chars(ascii_set("#,;:()"))
    if comparison(bare, next: all.get(at + 1) else "") is some(word) {
      words.push(word)
      bare = bare.trim_prefix("≤").trim_prefix("≥").trim_chars(ascii_set("<>="))
    }

    if Number.read(bare) is not none {
      words.push(if bare.contains(".") { bare.without_trailing_zeros() } else { bare })
    } else if bare == "A" and at > 0 {
      words.push("A")  // As in "Filter A", where it isn't the article.
    } else {
      for part in unicode.split_where(unicode.lower(bare).replace("'s", ""), is_separator) {
        add_word(edit words, part)
      }
    }
  }

  words
}

// Returns the word for the sign in "< 5" or ">=5", so that those aren't both just "5".
fn comparison(word: Str, next: Str) -> Text? {
  for (sign, meaning) in [("<", "below"), ("≤", "below"), (">", "above"), ("≥", "above")] {
    rest = (word.strip_prefix(sign) else continue).trim_prefix("=")
    operand = if rest == "" { next } else { rest }
    if numbers.number_at(operand, 0) is not none and not rest.contains(">") { return meaning }
  }

  none
}

pub fn is_separator(c: Char) -> Bool { not unicode.is_letter(c) and not unicode.is_digit(c) }

fn add_word(edit words: List<Text>, written: Str) {
  if written == "" { return }
  is_plural = written.size > 3
    and written.ends_with("s")
    and not written.ends_with("ss")
    and not fillers.has(written)
  word = if not is_plural {
    copy written
  } else if written.ends_with("ies") {
    "{written.trim_suffix("ies")}y"
  } else {
    copy written.trim_suffix("s")
  }

  if edit words.last() is some(last) and compounds.has("{last} {word}") {
    last.add(word)
  } else {
    words.push(word)
  }
}

// A wording's keywords, and those of its section.
pub data Wording { words: List<Text>, section: List<Text>, section_parts: List<Text> = [] }

// Returns the parts that each heading of a section names, if it names any, from the nearest up.
pub fn parts_of(section: Str) -> List<Text> {
  section.split_text(" / ").reversed().filter_map(title => {
    named = keywords(title)
    is_whole_turbine = named.has("turbine") or named.has("farm")
    found = named.filter(word => all_parts.has(word) and not (word == "wind" and is_whole_turbine))
    if found.is_empty() { none } else { some(found.sorted().join(" ")) }
  })
}

// Whether the two are surely about different things.
pub fn contradict(a: Wording, b: Wording) -> Bool {
  claim if a == b { not result }

  if a.words.any(word => qualifiers.has(word) and not b.words.has(word)) { return true }
  if b.words.any(word => qualifiers.has(word) and not a.words.has(word)) { return true }
  alternative_lists.any(list => clash(a.words_among(list), b.words_among(list)))
    or clash(a.words.filter(word => parts.has(word)), b.words.filter(word => parts.has(word)))
    or clash(a.identifiers(), b.identifiers())
    or are_under_other_parts(a, b)
}

// "Drivetrain / Generator" is the same part as "Generator".
fn are_under_other_parts(a: Wording, b: Wording) -> Bool {
  depth = min(a.section_parts.size, b.section_parts.size)
  a.section_parts[..depth] != b.section_parts[..depth]
    and not a.words.any(word => all_parts.has(word))
    and not b.words.any(word => all_parts.has(word))
}

fn clash(a: [Text], b: [Text]) -> Bool { not a.is_empty() and not b.is_empty() and a != b }

fn Wording.words_among(self, list: Set<Text>) -> List<Text> {
  own = @words.filter(word => list.has(word))
  if own.is_empty() { @section.filter(word => list.has(word)) } else { own }
}

// Numbers and letters that tell like things apart, as in "Notch 2", "3P" or "Filter B".
pub fn Wording.identifiers(self) -> List<Text> {
  (@section + @words).filter(word => word.size == 1 or word.bytes.any(byte => byte.is_digit()))
}

expect keywords("Please enter the nominal generator's speeds") == ["rated", "generator", "speed"]
expect keywords("Cut-in speed at -12.50, #2") == ["cutin", "speed", "-12.5", "2"]
expect keywords("Pitch rate limit") == ["pitch", "rate", "maximum"]
expect keywords("Lower limit of filter A") == ["minimum", "filter", "A"]
expect keywords("Value") == ["value"]
expect keywords("Site > Wind < 4, >=25 <3>") == ["site", "wind", "below", "4", "above", "25", "3"]
