// Turns the bytes that a program sent to a terminal into the lines that a person saw, with
// corrections applied and colors left out.
import extra/tui

pub const rows = 24

// The terminal only uses times to detect pauses, which nothing here asks it about.
pub type Screen { terminal: tui.HeadlessTerminal, opened: MonotonicTime }

pub fn Screen.new(columns: tui.Dimension) -> Screen {
  terminal = tui.HeadlessTerminal.new(columns, rows, tui.PauseOptions {})
  Screen { terminal, opened: Clock.monotonic() }
}

// Returns a terminal's replies to any queries in the bytes, such as for the cursor's position.
pub fn Screen.push(edit self, bytes: [u8]) -> Text { @terminal.push(bytes, @opened) }

// Returns the lines that have been finished since the last call.
pub fn Screen.take_lines(edit self) -> List<Text> {
  @terminal.take_lines().lines().map(line => copy line)
}

// Returns the unfinished line that the cursor is on. Take the finished ones first.
pub fn Screen.open_line(self) -> Text {
  var terminal = copy @terminal
  terminal.flush_line()
  terminal.take_lines().trim_suffix("\n")
}

// Returns the lines of a log from `script`, or of plain text.
pub fn lines_of_log(log: [u8]) -> List<Text> {
  var screen = Screen.new(recorded_columns(log) else 80)
  for line in (log.strip_prefix("\u{feff}") else log).split('\n') {
    if line.starts_with("Script started on ") or line.starts_with("Script done on ") { continue }
    _ = screen.push(line)
    _ = screen.push("\r\n")
  }

  screen.take_lines()
}

// A line editor wraps a long line itself, so its output only makes sense at the original width.
fn recorded_columns(log: [u8]) -> tui.Dimension? {
  (_, after) = log.cut('\n').0.cut_bytes(`COLUMNS="`)
  tui.Dimension.of(try (try after).cut('"').0.to_int())
}

test "a log is read as it was seen" {
  log = "Script started on 2021-03-04 [COLUMNS=\"20\"]\n"
    + "\u{1b}[1mDiameter\u{1b}[0m: 13\u{8} \u{8}26\r\n"
    + "\u{1b}[2J\u{1b}[H10%\r99%\r\n"
    + "A line that's longer than the screen: \n"
    + "Script done on 2021-03-04"
  expect lines_of_log(log) == ["Diameter: 126", "99%", "A line that's longer than the screen: "]
  expect lines_of_log("\u{feff}a\nb") == ["a", "b"]
}
