// Follows the headings in a calculator's output, to know which section each line is in.
import unicode
import ./figures
import ./labels { Label }
import ./mentions
import ./numbers { Template }
import ./origins { Origin, Origins }
import ./prompts
import ./scales
import ./tokens
import ./units { Units }

// Headings of one style are at one level, so a new one replaces the last and all that's below it.
// `position` is its line's among the prose of the results. `follows` is the title of the section
// that a results heading has ended. `scale` has any factor that it states with no units of its own.
pub data Heading {
  style: Text,
  title: Text,
  units: Units? = none,
  scale: List<Text> = [],
  starts_results: Bool = false,
  is_banner: Bool = false,
  is_early: Bool = false,  // It would start the results, but nothing has been asked yet.
  position: Size? = none,
  follows: Text = "",
}

// Whether it may well be a remark that's made to stand out, or that has a rule after it.
pub fn Heading.may_be_remark(self) -> Bool {
  @style is "capitals" | "*"
    or @style.starts_with("underlined")
    or @title.starts_with("> ")
    or @title.lower_ascii().split_in(prompts.not_letters).any(figures.is_status)
}

pub fn Heading.is_unmarked(self) -> Bool { @style == "" }

// `is_after_results` says that a results heading has come since the last line that was surely a
// question, even if another heading has since taken its place. `printouts` counts the times that
// the results have started.
pub type Outline {
  open: List<Heading> = [],
  has_asked: Bool = false,
  has_request: Bool = false,
  pub readonly has_had_results: Bool = false,
  pub readonly is_after_results: Bool = false,
  pub readonly printouts: Int = 0,
  pub readonly origins: Origins,
}

pub fn Outline.new() -> Outline { Outline { origins: Origins.new() } }

pub fn Outline.enter(edit self, heading: Heading) {
  // A heading with no mark may turn out to be underlined, and is then entered again.
  if @open.last() is some(last) and last.is_unmarked() and last.title == heading.title {
    _ = @open.pop()
  }

  var previous = copy (@origins.titles_since_results.last() else "")
  if @open.find_where(other => other.style == heading.style) is some(at) {
    if not @open[at].starts_results and not @open[at].is_early { previous = @open[at].title }
    @open.truncate(at)
  }

  // A banner with a version number would make every section differ between releases, so it's only
  // kept for its units.
  is_banner = not @has_asked and has_version(heading.title)
  if is_banner and heading.units is none { return }
  is_early = heading.starts_results and not (@has_asked or @has_request)
  @open.push(Heading {
    ..heading,
    is_banner,
    is_early,
    starts_results: heading.starts_results and not is_early,
    follows: if @open.any(other => other.title == previous) { "" } else { previous },
  })

  if not heading.starts_results { @origins.note_heading(heading.title) }
  if @is_in_results() and not @is_after_results {
    @is_after_results = true
    @printouts += 1
  }

  if heading.starts_results { @has_had_results = true }
}

// Whether a results heading has come before any question. It has remarks if none ever does.
pub fn Outline.has_early_results(self) -> Bool {
  @has_had_results and not @has_asked and not @is_after_results
}

pub fn Outline.is_in_results(self) -> Bool { @open.any(heading => heading.starts_results) }

// Results come after a question, and the next question ends them. But "Thrust: 5" in a recording
// may be one more result, so a line like that doesn't stop the search for figures.
pub fn Outline.note_question(edit self, could_be_result: Bool = false) {
  @has_asked = true
  if not could_be_result { @is_after_results = false }
  if @open.find_where(heading => heading.starts_results) is some(at) { @open.truncate(at) }
}

// They may come after "Press Enter to calculate:" too.
pub fn Outline.note_request(edit self) { @has_request = true }

// Among the results, the headings above theirs don't apply.
pub fn Outline.headings(self) -> [Heading] {
  @open[(@open.find_where(heading => heading.starts_results) else 0)..]
}

// Returns the origin of a figure that's printed now, if it's under a results heading.
pub fn Outline.note_figure(edit self) -> Size? {
  top = try @open.find_where(heading => not heading.is_banner)
  at = @open.find_where(heading => heading.starts_results) else top
  if not @open[at].starts_results and not @open[at].is_early { return none }
  @origins.note_results(Origin { above: path(@open[..at]), beside: @open[at].follows })
}

// Such as "Pitch / Filter".
pub fn Outline.section(self) -> Text { path(@headings()) }

pub fn path(headings: [Heading]) -> Text {
  headings.filter(heading => not heading.is_banner).map(heading => heading.title).join(" / ")
}

// Returns the known units of the nearest heading that states any, as "Geometry (m)" does. A factor
// in a heading below that one counts too.
fn Outline.units(self) -> Units {
  var scaled = List<Text>()
  for _, heading in reverse @headings() {
    if heading.units is some(stated) { return Units { ..stated, in_text: stated.in_text + scaled } }
    scaled.extend(heading.scale)
  }

  Units { in_text: scaled }
}

// Units in a heading, as in "Geometry (m)", apply to whatever is under it that has none of its own.
pub fn Outline.label(self, text: Str, named: Units) -> Label {
  var units = Units { ..named, are_own: true }
  if not named.are_own { units.add(@units()) }

  // "Speed (rpm, usually 12 rpm)" names no more units than "Speed (rpm)".
  is_repeated = not units.in_text.is_empty() and units.in_text.all(unit => unit == units.listed)
  if is_repeated and (named.listed != "" or not scales.may_count_in_tens(text)) {
    units.in_text.clear()
  }

  is_only_units = text == "" and named.listed != ""
  Label { section: @section(), text: if is_only_units { "Value" } else { text }, units }
}

fn has_version(title: Str) -> Bool {
  title.words().any(word => {
    word.lower_ascii() is "version" | "release"
      or Template.of(word.trim_prefix("v")).shape == "#" and (word.contains(".") or word[0] == 'v')
      or Template.of(word.trim_prefix("v")).shape == "#.#"
  })
}

fn is_decoration(c: Char) -> Bool {
  c is '=' | '-' | '*' | '#' | '~' | '_' | '\u{2500}'..='\u{259f}'
}

pub fn ends_with_decoration(line: Str) -> Bool {
  line.trim().char_list().last() is some(last) and is_decoration(last)
}

// Whether the line is only a rule, such as "-----".
pub fn is_rule(line: Str) -> Bool {
  line.char_list().count(is_decoration) >= 3
    and line.char_list().all(c => is_decoration(c) or c is ' ' | '+' | '|')
}

// Reads a heading that's marked on its own line: "== Pitch ==", "## Pitch", "[Pitch]", "PITCH",
// "Step 2: Pitch" or "Pitch:". The word "Results" needs no mark.
pub fn Heading.read(whole_line: Str) -> Heading? {
  line = whole_line.trim()
  (marks, _) = unicode.split_prefix_where(line, is_decoration)
  inner = unicode.trim_where(line, c => is_decoration(c) or c == ' ')
  if marks.char_count() >= 2 or (marks == "#" and line.starts_with("# ")) {
    return Heading.titled(
      if marks[0] == '#' { marks } else { unicode.first_graphemes(marks, 1) },
      inner,
    )
  }

  if line.starts_with("[") and prompts.next_group(line) == (0, line.size) {
    return Heading.titled("[]", line[1..line.size - 1])
  }

  if prompts.split_answer(without_step(line)) is none {
    if without_step(line).size < line.size { return Heading.titled("step", line) }
    is_plain =
      line.bytes.all(byte => byte is 'A'..='Z' | ' ' | '-' | '&' | '/') and not line.contains("  ")
    if is_plain and line.size > 3 { return Heading.titled("capitals", line) }
    return if line is "Results" | "Summary" { Heading.titled("", line) } else { none }
  }

  // A prompt has a space after its colon, or else some mark of a question.
  is_prompt = prompts.Prompt.read(line).is_surely_question
  if whole_line.ends_with(":") and not is_prompt { Heading.titled(":", line) } else { none }
}

pub fn Heading.titled(style: Str, text: Str) -> Heading? {
  var title = without_step(text.trim()).trim_suffix(":")
  if title.cut(' ') is (first, some(rest)) and is_numbering(first, rest) { title = rest.trim() }

  if not title.char_list().any(unicode.is_letter) { return none }
  starts_results = title.lower_ascii().split_in(prompts.not_letters).any(word => {
    word is "result" | "results" | "summary" | "figures" | "recommended"
  })

  prompt = prompts.Prompt.read(title)
  stated = prompt.units_without_default()
  var heading = Heading { style, title, starts_results }
  if stated.are_own and not stated.known().is_empty() {
    heading.units = Units { ..stated, listed: stated.known().join(", ") }
  } else {
    heading.scale = scale_in(title, prompt)
  }

  heading
}

// Returns the scale in a title like "Loads (x1000)", "Loads (10^3 N)" or "Rates (s⁻¹)".
fn scale_in(title: Str, prompt: prompts.Prompt) -> List<Text> {
  found = scales.factors(tokens.split(title), has_units: false)
  bracketed = mentions.read("{prompt.units.listed}, {prompt.doubtful_units}").units
  if bracketed.listed != "" and not bracketed.in_text.is_empty() { return bracketed.all() }
  if found.is_empty() { [] } else { Set.of(prompt.units.in_text + found).keys() }
}

// Whether a title's first word only numbers it, as in "2.1 Pitch" but not in "45 deg of margin".
fn is_numbering(first: Str, rest: Str) -> Bool {
  is_amount = mentions.starts_with_unit(rest) or numbers.number_at(rest, 0) is not none
  first.bytes.all(b => b is '0'..='9' | '.' | ')')
    and (first.ends_with(".") or first.ends_with(")") or not is_amount)
}

// Drops "Step 2 of 5:" or "[2/5]", since steps are renumbered when a release reorders them.
pub fn without_step(text: Str) -> Str {
  if prompts.next_group(text) is some((0, end)) and Template.of(text[1..end - 1]).shape == "#/#" {
    return text[end..].trim_start()
  }

  (first, some(rest)) = text.cut(' ') else return text
  if first.lower_ascii() is not "step" | "section" | "part" or rest.get(0) is not some('0'..='9') {
    return text
  }

  after = after_number(rest)
  title = if after.strip_prefix("of ") is some(total) { after_number(total) } else { after }
  if title == "" { text } else { title }
}

fn after_number(text: Str) -> Str {
  end = text.bytes.skip(0, ascii_set("0123456789/.:)-"))
  rest = text[end..].trim_start()
  if rest.strip_prefix("/ ") is some(total) { return after_number(total) }
  rest.trim_prefix("- ").trim_prefix(": ").trim_start()
}

fn title_of(line: Str) -> Text? { (try Heading.read(line)).title }

test "the ways to write a heading" {
  line = each(
    "== Pitch ==",
    "--- 2. Pitch",
    "# Pitch",
    "[Pitch]",
    "── Pitch ──",
    "Step 2 of 5: Pitch",
    "== [2/5] Pitch ==",
    "Pitch:",
  )

  expect title_of(line) == "Pitch"
  expect title_of("PITCH LOOP") == "PITCH LOOP"
}

expect title_of(
  each("Pitch: ", "Pitch (deg): ", "Pitch [5]:", "- a bullet", "=====", "Kp = 1", "OK", "")
) is none

test "headings nest by their style" {
  var outline = Outline.new()
  for line in ["*** Tuner 2.1 ***", "== Pitch ==", "-- Gains --", "-- Filter --"] {
    outline.enter(Heading.read(line) else panic("a heading"))
  }

  expect outline.section() == "Pitch / Filter"
  outline.note_question()
  outline.enter(Heading.read("== Results ==") else panic("a heading"))
  expect outline.section() == "Results" and outline.is_in_results()
}

test "any line can be tried as a heading" (line: Text) { _ = Heading.read(line) }
