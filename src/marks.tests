// These tests begin with the text of a menu, and know which of its choices is the default.
import random
import server/scenarios { CommandResult }
import ./machine { run_replay, script_of, with_tool }
import ./report
import ./sessions { outcome_of, typed_in }

// Returns what's typed, and what the listing says of the answer.
fn keys_and_entry(log: Str, release: Str) -> List<Text> {
  outcome = outcome_of("s", "{log}\nKp = 1", "{release}_\nKp = 1")
  lines = report.session_lines(outcome)
  typed_in(outcome) + lines[1..lines.size - 1].map(line => line.words().list().join(" "))
}

// The ways to mark a choice, whose text replaces the @.
const marks = [
  "@ (default)",
  "@ (Default)",
  "@ [DEFAULT]",
  "@ <default>",
  "(Default) @",
  "@ (the default)",
  "@ (default, fastest)",
  "@ [fastest; default]",
  "@ (recommended, default)",
  "@ <- default",
  "@   <-- DEFAULT",
  "@ ← default",
  "@ -> default",
  "@ *",
  "@*",
  "* @",
  "@ (*)",
]

// The start of a menu, a choice, what's between two and its end.
const layouts = [
  ("Controller:\n", "#) @", "\n", "\nChoice: "),
  ("Controller:\n", "  [#] @", "\n", "\n(* = default)\n>> "),
  ("Controller (", "#=@", ", ", "): "),
  ("Controller, ", "#=@", ", ", ": "),
]

fn menu_of(choices: [Text], default: Str, mark: Str, layout: Size) -> Text {
  (start, line, between, end) = layouts[layout]
  lines = List.filled_by(choices.size, at => {
    marked = if choices[at] == default { line.replace("@", mark) } else { copy line }
    marked.replace("#", "{at + 1}").replace("@", choices[at])
  })

  start + lines.join(between) + end
}

test "the old default is chosen and a change is reported, however it's marked" (seed: u64) {
  (mark, layout) = (each(marks), each(0..layouts.size))
  before: List<Text> = ["PI", "PID", "LQR"]
  var after = copy before, rng = random.new(seed)
  rng.shuffle(edit after)
  (was, now) = (before[rng.below(3)], before[rng.below(3)])
  key = (after.find(was) else panic("it's only shuffled")) + 1
  var expected: List<Text> = ["{key}", "used Controller = {was} (the old default)"]
  if was != now { expected.push("the default changed from {was} to {now}") }
  (log, release) = (menu_of(before, was, mark, layout), menu_of(after, now, mark, layout))
  expect (log, release, keys_and_entry(log, release)) == (log, release, expected)
}

// Takes each menu's choices with a slash between them.
fn key_chosen(recorded: Str, offered: Str, prompt: Str = "Choice: ") -> Text {
  [log, release] = [recorded, offered].map(menu => "Type:\n{menu.replace("/", "\n")}\n{prompt}")
    else panic("two menus")
  keys_and_entry(log, release)[0]
}

test "a star only counts on one choice, and if nothing else is the default" {
  expect key_chosen("* 1) PI/  2) PID", "  1) PI/* 2) PID") == "1"
  expect key_chosen("1) PI */2) PID (Default)", "1) PI/2) PID") == "2"
  expect key_chosen("1) PI */2) PID", "1) PI/2) PID", "Choice [2]: ") == "2"
  expect key_chosen("1) 2/2) 3*", "1) 2*/2) 3") == "2"
  unmarked = each(
    "1) PI */2) PID *",
    "* 1) PI/* 2) PID",
    "1) Kp * error/2) PID",
    "1) **PI**/2) PID",
    "1) A*/2) Grid",
    "1) LQR/2) LQR*",
    "1) Default gains/2) Custom (not default)",
  )

  expect (unmarked, key_chosen(unmarked, unmarked)) == (unmarked, "")
}

test "a note beside the mark may stay with its choice, and still tells choices apart" {
  expect key_chosen("1) PI (default, fast)/2) PID (slow)", "1) PID (default, slow)/2) PI (fast)")
    == "2"
  expect key_chosen("1) PI (default, fast)/2) PI (slow)", "1) PI (default, slow)/2) PI (fast)")
    == "2"
  expect key_chosen("1) Notch (default, 3P)/2) None", "1) Notch (default, 6P)/2) None") == ""
}

test "a bar between yes and no is read as a slash is" {
  prompt = each("Use filter? [@] ", "Use filter (@): ", "Warning: close to 3P. Go on [@]: ")
  notes = ["Y/n", "y/N", "y/n", "Yes/no", "yes/NO"]
  (log, release) = (prompt.replace("@", each(notes)), prompt.replace("@", each(notes)))
  expect keys_and_entry(log.replace("/", "|"), release.replace("/", each("|", "/")))
    == keys_and_entry(log, release)
}

test "a default that's marked (Default) or [Y|n] is entered, and its change reported"
    with scenarios {
  log = "Controller:\n1) PI (Default)\n2) PID\nChoice: \nUse filter? [Y|n] \n"
    + "== Results ==\nKp = 1.5"
  release = """
    Controller:
    1) PI
    2) PID (Default)
    Choice: _
    Use filter? [y|N] _
    == Results ==
    Kp = 1.5
    """
  stdout = """
    old.txt: different
      used     Controller = PI (the old default)
                 the default changed from PI to PID
      used     Use filter = y (the old default)
                 the default changed from y to n
      held     1 of 1 figure

    Differences by likely cause

    1. The default changed in "Controller"
       - from PI to PID, and the old default was entered (1 session)
       in old.txt

    2. The default changed in "Use filter"
       - from y to n, and the old default was entered (1 session)
       in old.txt

    1 session: 0 same, 1 different, 0 unchecked

    """
  with_tool(() => {
    Exec.register("tune", script_of(release))
    expect run_replay(log) == CommandResult { exit_code: 1, stdout }
    expect Exec.stdin_of(Exec.calls.size - 1) == "1\ry\r"
  })
}
