// Runs the new release on a pseudo-terminal, and takes turns with it.
import error
import exec
import net
import tasks
import ./activity { Activity }
import ./pauses
import ./screen { Screen }
import ./wordless

// Wide enough that a release has no reason to break a question over two lines.
const columns = 200

// Linux drops whatever is typed on a line beyond this.
const max_typed_bytes = 4095

pub data Limits { time: Duration, output_bytes: Size }

pub type Ending = exited(Int) | killed(Int) | timed_out | too_much_output | answer_too_long
pub type Event = question(Text) | ended(Ending)

// The lines that the release printed, and what it did next.
pub data Turn { lines: List<Text>, event: Event }

// The line that was last answered, as it stood, until the cursor leaves it. `held_back` has the
// keys that are still to be sent.
data Answered { prompt: Text, typed: Text, held_back: Text }

// Dropping a Release kills it and every process that it started.
pub type Release {
  child: exec.Child,
  terminal: net.ConnId,
  screen: Screen,
  deadline: MonotonicTime,
  output_bytes_left: Int,
  answered: Answered? = none,
  // Set when the terminal won't take an answer.
  ending: Ending? = none,
}

pub fn Release.start(command: Command, limits: Limits) -> Release {
  options = exec.Start {
    input: :terminal,
    output: :terminal,
    error: :terminal,
    group: :tree(0s),
    rows: screen.rows,
    columns,
    // This asks for plain lines, whatever terminal the user happens to have.
    settings: [exec.EnvVar { name: "TERM", value: "dumb" }],
  }

  child = match exec.start(command, options) {
    :started(started) => started
    :not_runnable => fail error.other("the release isn't a program that can be run")
    :failed(cause) => fail error.other("the release can't be started: {cause}")
  }

  terminal = Exec.stream(child, :input) else panic("the input is a terminal")
  deadline = Clock.monotonic() + limits.time
  Release {
    child,
    terminal,
    screen: Screen.new(columns),
    deadline,
    output_bytes_left: limits.output_bytes,
  }
}

fn Release.time_left(self) -> Duration { @deadline - Clock.monotonic() }

// Types the text and Enter. A release may act on one key, and would take any more as the answer to
// its next question. So where that could be, the rest is held back until it's seen to wait for
// them.
pub fn Release.enter(edit self, text: Str) {
  if text.size > max_typed_bytes {
    @ending = :answer_too_long
    return
  }

  keys = "{text}\r"
  could_be_one_key = (text.size == 1 or text.lower_ascii() is "yes" | "no") and @takes_single_keys()
  count = if could_be_one_key { 1 } else { keys.size }
  @answered = Answered { prompt: @screen.open_line(), typed: text, held_back: keys[count..] }
  @send(keys[..count])
}

// If the release has gone or has stopped reading, the next turn finds that out.
fn Release.send(self, keys: Str) {
  _ = tasks.limit_waits(@time_left(), () => Net.write(@terminal, keys))
}

// Waits until the release asks something or ends.
pub fn Release.next_turn(edit self) -> Turn {
  var lines = List<Text>(), last_output = Clock.monotonic(), pause = 1ms
  var last_seen = Activity.busy
  var open_line: Text? = none  // This is worked out once for each pause in the output.
  while @ending is none {
    if @time_left() <= 0s or tasks.is_canceled() {
      @ending = :timed_out
      break
    }

    var chunk = List<u8>()
    match tasks.limit_waits(pause, () => Net.read(@terminal, edit chunk, 4096)) {
      :ok(_) => {
        @show(chunk, edit lines)
        last_output = Clock.monotonic()
        last_seen = :busy
        open_line = none
        pause = 1ms
      }
      :closed | :malformed => {
        @show("\r\n", edit lines)
        @ending = @wait_for_end()
      }
      :timed_out | :canceled => {
        line = copy (open_line else @unanswered(@screen.open_line()))
        open_line = line
        (prompt, line_count) = wordless.live_prompt(lines, line)

        // The look at /proc came before the read that found nothing, so the prompt is all there.
        silence = Clock.monotonic() - last_output
        if line.is_blank() and edit @answered is some(answered) and answered.held_back != "" {
          if silence >= next_key_time(last_seen) {
            @send(replace(edit answered.held_back, ""))
            last_output = Clock.monotonic()
          }
        } else if silence >= settle_time(last_seen, prompt) {
          lines.truncate(line_count)
          return Turn { lines, event: :question(prompt) }
        }

        last_seen = @activity()
        pause = min(pause * 2, 50ms)
      }
    }
  }

  Turn { lines, event: :ended(@ending else panic("the loop ends with an ending")) }
}

fn Release.show(edit self, output: [u8], edit lines: List<Text>) {
  @output_bytes_left -= output.size
  if @output_bytes_left < 0 { @ending = :too_much_output }
  replies = @screen.push(output)
  if replies != "" { @send(replies) }
  for line in @screen.take_lines() {
    lines.push(@unanswered(line))
    @answered = none
  }
}

// Removes the last question and the echo of its answer from the line that they're on.
fn Release.unanswered(self, line: Str) -> Text {
  answered = @answered else return line
  rest = line.strip_prefix(answered.prompt.trim_end()) else return ""
  if answered.typed.starts_with(rest.trim()) { "" } else { rest }
}

fn Release.wait_for_end(self) -> Ending {
  match tasks.limit_waits(@time_left(), () => exec.wait_for_end(@child)) {
    :exited(code) => :exited(code)
    :killed(signal) => :killed(signal)
    :timed_out => :timed_out
    :gone => panic("a release is only waited for once")
  }
}

// A line editor polls the terminal, and gives itself away by turning off the kernel's own editing.
fn Release.activity(self) -> Activity {
  seen = activity.activity_of(Exec.pid(@child))
  if seen is :polling and @takes_single_keys() { :reading } else { seen }
}

fn Release.takes_single_keys(self) -> Bool {
  Exec.modes(@terminal) is :ok(modes) and not modes.has(:icanon)
}

// How long the release has to be silent after one key before it's taken to want more.
fn next_key_time(seen: Activity) -> Duration {
  match seen {
    :busy => forever
    :reading => 100ms
    :polling | :unknown => 500ms
  }
}

// How long the release has to be silent before its last line is taken for a question.
fn settle_time(seen: Activity, line: Str) -> Duration {
  looks_like_prompt =
    line.trim().bytes.last() is some(':' | '?' | '>' | '=' | ']' | ')') or pauses.is_pause(line)
  match seen {
    :busy => forever
    :reading if looks_like_prompt => 0s
    // With nothing new on the screen, it may be that the last answer hasn't woken it yet.
    :reading => if line.is_blank() { 2s } else { 100ms }
    :polling | :unknown => if looks_like_prompt { 500ms } else { forever }
  }
}
