// Reads a result like "Thrust <= limit". Its equals sign names no value, so it's a remark. But a
// session with no figure is unchecked, so in a recording that has no other, it's a figure as well.
import ./figures { Figure }
import ./numbers
import ./prose { Prose }

fn is_inequality(line: Str) -> Bool {
  line.cut('=') is (name, some(_))
    and name.bytes.last() is some('<' | '>' | '!')
    and not name.contains(":")
    and not line.contains("....")
    and numbers.find_number(line, 0) is none
    and figures.named_figures(line).is_empty()
    and figures.cells(line).size == 1
}

// Whether a recording has to be read again, with its inequalities for figures.
pub fn are_only_results(found: [Figure], prose: Prose) -> Bool {
  found.is_empty() and prose.lines.any(line => is_inequality(line.label.text))
}

// Returns the figures in a line of the results, and whether it's a remark even if it has some.
pub fn read_result(line: Str, has_only_inequalities: Bool) -> (List<Figure>, Bool) {
  is_remark = is_inequality(line)
  if is_remark and not has_only_inequalities { return ([], true) }
  (figures.in_results(line), is_remark)
}

// Whether the line is a remark even after the shell's prompt, which may have been a result like
// "$ per MWh  45".
pub fn outlasts_shell(line: Str) -> Bool { is_inequality(line) }
