// Keeps the lines of words in the results. Each is a remark unless it turns out to be a figure, a
// question, a part of a menu, a heading over one of those, or the shell's.
import unicode
import ./inequalities
import ./labels { Label }
import ./menus { Choice }
import ./sentences

// `printout` counts the times that the results have started.
pub data Place { printout: Int, headings: Text }

// The label's text is the line as it was printed, and `words` is what's compared.
pub data Line { label: Label, words: Text, place: Place, line_above: Text, is_remark: Bool }

pub Line is Shown {
  fn text(self) -> Text { "{Label { ..@label, text: "\"{@label.text}\"" }}" }
}

// The other lines are kept too, since STABLE has come back even if it's now above a figure,
// or after a question.
// `prompts` has the lines after the results at which the calculator waited.
pub type Prose {
  pub readonly lines: List<Line> = [],
  prompts: List<Text> = [],
  last_line: Text = "",
  is_in_shell: Bool = false,
}

pub fn Prose.new() -> Prose { Prose {} }

// Returns the line's position, or none if it has no words.
pub fn Prose.add(edit self, line: Str, section: Str, place: Place) -> Size? {
  if not line.char_list().any(unicode.is_letter) { return none }
  @lines.push(Line {
    label: Label { section, text: line.trim() },
    words: words_of(without_numbering(line)),
    place,
    line_above: @last_line,
    is_remark: not @is_in_shell or inequalities.outlasts_shell(line),
  })

  @lines.size - 1
}

// Says that the line at this position isn't a remark.
pub fn Prose.dismiss(edit self, position: Size?) {
  if position is some(at) { @lines[at].is_remark = false }
}

pub fn Prose.dismiss_from(edit self, start: Size) {
  for edit line in @lines[start..] { line.is_remark = false }
}

pub fn Prose.is_dismissed(self, position: Size?) -> Bool {
  position is some(at) and not @lines[at].is_remark
}

pub fn Prose.relocate(edit self, at: Size, section: Str, place: Place) {
  @lines[at].label.section = section
  @lines[at].place = place
}

pub fn Prose.end_line(edit self, line: Str) { @last_line = line }

// All that follows the shell's prompt is the shell's, until the calculator asks something again.
pub fn Prose.note_shell(edit self) { @is_in_shell = true }

pub fn Prose.note_prompt(edit self, prompt: Str, has_had_results: Bool) {
  @is_in_shell = false
  if has_had_results and words_of(prompt) != "" { @prompts.push_unique(prompt) }
}

// Whether a recorded line was one of these prompts, or was typed below one. A recording doesn't
// show that of "Save (y/N) n", but a live run does.
pub fn Prose.has_asked(self, recorded: Line) -> Bool {
  @prompts.any(prompt => {
    recorded.label.text.starts_with(prompt.trim())
      or (recorded.line_above == prompt and not prompt.ends_with(" "))
  })
}

// A remark's own words are never replaced.
pub fn Prose.rename_sections(edit self, renames: [(Text, Text)]) {
  for edit line in @lines { line.label.section = line.label.renamed(renames).section }
}

fn without_numbering(line: Str) -> Text {
  if Choice.read(line) is some(item) and item.key[0].is_digit() { item.text } else { line }
}

// Leaves out case, spacing and punctuation, but not the sign in "Thrust < limit".
fn words_of(text: Str) -> Text {
  sentences.terms_of(text).join(" ").replace(" < ", " below ").replace(" > ", " above ")
}
