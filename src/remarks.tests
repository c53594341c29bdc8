// These tests begin with the text of the results, and know which of it is a remark.
import random
import server/scenarios { CommandResult }
import ./machine { run_replay, script_of, with_tool }
import ./sessions { listing_of, outcome_of, verdict_of }
import ./summary

const start = "Go? _\n== Results ==\nKp = 2\n"

fn listed(recorded: Str, release: Str) -> List<Text> {
  listing_of(recorded, release)
    .filter(line => line.starts_with("  missing") or line.starts_with("  extra"))
    .map(line => copy line.trim())
}

// The ways to print a remark, which replaces the @.
const layouts = [
  "@",
  "  - @.",
  "*  @",
  "*** @ ***",
  "--> @",
  "| @ |",
  "(@)",
  "@\n----------",
  "Notes:\n@",
  "1. @\n2. No resonance",
  "a) No resonance\nb) @",
]

const reversals = [
  ("The loop is stable", "The loop is UNSTABLE"),
  ("STABLE", "UNSTABLE"),
  ("CONVERGED", "DIVERGED"),
  ("All limits are met", "Not all limits are met"),
  ("Thrust is over the limit", "The limit is over thrust"),
  ("ok", "bad"),
]

const openings = [
  start,
  "Go? _\nRESULTS\nKp = 2\n",
  "Go? _\nResults\n=======\nWind  Kp  Ki\n12  3  4\n",
  "{start}== Loads ==\nThrust: 7\n",
]

const closings = ["", "Done.", "Again? [y/N] _", "Again? _", "Again? _\n== Results ==\nKp = 2"]

test "a remark that changes or goes is noticed, however and wherever it's printed" {
  (opening, closing, (before, after)) = (each(openings), each(closings), each(reversals))

  // In the style of the results' own heading, it would be the question's section.
  if opening.contains("RESULTS") and closing.contains("?") { return }
  layout = each(layouts)
  lines = "{opening}{layout}\n{closing}"
  log = lines.replace("@", before)
  expect (log, verdict_of(log, log), listed(log, log)) == (log, :same, [])
  expect (log, verdict_of(log, opening + closing)) == (log, :different)

  // Under a second heading it's in the question's section too, where opposites stop the replay.
  is_like_heading = layout is "*** @ ***" | "--> @" | "@\n----------"
    or (before is "STABLE" | "CONVERGED" and layout is "@" | "Notes:\n@")
  stops = opening.contains("Loads")
    and is_like_heading
    and (after.contains("UNSTABLE") or after == "DIVERGED")
    and closing.starts_with("Again? _")
  expect (log, verdict_of(log, lines.replace("@", after)))
    == (log, if stops { :unchecked } else { :different })
}

test "a heading above a figure isn't renamed to its opposite" {
  (before, after) =
    each(("STABLE", "UNSTABLE"), ("CONVERGED", "DIVERGED"), ("DIVERGED", "CONVERGED"))
  log = "{start}{before}\nKi = 1"
  expect verdict_of(log, log) == :same
  expect verdict_of(log, log.replace(before, after)) == :different
}

// Each entry has the ways to write one remark.
const sayings = [
  "The loop is stable|THE LOOP IS STABLE|the loop is   stable|** The loop, is stable! **",
  "The loop is unstable|The loop is UNSTABLE.|The loop is: unstable",
  "It isn't well damped|It isn’t well-damped|it isnt well damped...",
  "Thrust < limit",
  "Thrust > limit",
]

fn said(picks: [u8], seed: u64) -> Text {
  var rng = random.new(seed)
  picks
    .map(pick => {
      forms = sayings[Int(pick) % sayings.size].split('|').list()
      "{forms[if seed == 0 { 0 } else { rng.below(forms.size) }]}\n"
    })
    .join("")
}

test "a session is the same exactly if each remark is made as often, in any order and spelling" (
  old_picks: List<u8>,
  new_picks: List<u8>,
  seed: u64,
) {
  before = old_picks.first_items(3)
  has_all = [0, 1, 2, 3, 4].all(saying => {
    before.count(pick => pick % 5 == saying) <= new_picks.count(pick => pick % 5 == saying)
  })

  (log, release) = (start + said(before, 0), start + said(new_picks, seed))
  expect (log, release, verdict_of(log, release) == :same) == (log, release, has_all)
}

test "a remark may move, but not change places with another" {
  loops = "{start}-- Pitch --\nKi = 1\n@\n-- Torque --\nKi = 2\n#"
  log = loops.replace("@", "Stable").replace("#", "")
  expect verdict_of(log, log.replace("Results", "Summary").replace("Pitch", "Pitch loop")) == :same
  expect verdict_of(log, loops.replace("@", "").replace("#", "Stable")) == :same
  expect verdict_of("{start}STABLE", "{start}STABLE\nKi = 1") == :same
  expect verdict_of("{start}STABLE", "{start}Plot? [y/N] _\nSTABLE") == :same

  lines = each(loops, "{start}@\nAgain? _\n{start}#")
  expect verdict_of(
    lines.replace("@", "Stable").replace("#", "Unstable"),
    lines.replace("@", "Unstable").replace("#", "Stable"),
  ) == :different
}

test "headings, titles, menus and help outside the results may be reworded" {
  lines = each(
    "The @ tuner\n{start}",
    "{start}-- The @ loads --\nThrust = 7",
    "{start}The @ loads\n-----\nThrust = 7",
    "{start}-- The @ files --\nSave? _",
    "{start}Save? _\nThe @ file was saved",
    "{start}Next:\n1) Yes\n   The @ way\n2) The @ mode\nChoice: _",
  )

  (log, release) = (lines.replace("@", "usual"), lines.replace("@", "normal"))
  expect (log, listed(log.replace(": _", ": 1"), release)) == (log, [])
}

test "what the shell printed isn't a remark" {
  ending = each(
    "ann@rig:~$ ls\ntune\nann@rig:~$ exit\nexit",
    "$ cat notes\nCALL THE SITE\n$ ",
    "logout",
    "Connection to rig closed.",
    "Script done, file is typescript",
    "rig% ls\ntune",
    "% ",
    "# exit",
    "~/tune $ make\nNothing to be done",
    "[tune]$ pwd\n/home/ann",
    "(venv) $ deactivate",
  )

  (log, release) = ("{start}Stable\n{ending}", "{start}Stable")
  expect (log, verdict_of(log, release)) == (log, :same)
  expect (log, verdict_of(log, release.replace("Stable", "Unstable"))) == (log, :different)
}

test "what was typed isn't a remark, and nor is a complaint about it" {
  (recorded, asked) = each(
    ("Save the gains (y/N) n", "Save the gains (y/N) _"),
    ("Save the gains (y/N) n\nDone", "Save the gains (y/N) _\nDone"),
    ("Save as [out]:\nnorth", "Save as [out]:_"),
    ("== Files ==\nCopies: x\nPlease enter a number\nCopies: 2", "== Files ==\nCopies: _"),
  )

  expect (recorded, verdict_of(start + recorded, start + asked)) == (recorded, :same)
}

test "a remark may be wrapped to another width" {
  log = "{start}The loop is\nstable at all speeds"
  expect verdict_of(log, "{start}The loop is stable at all speeds") == :same
  expect verdict_of(log, "{start}The loop is not stable at all speeds") == :different
}

test "a new remark is reported, and changes no verdict" {
  outcome = outcome_of("s", start.replace("_", "y"), "{start}Check the tower")
  expect outcome.verdict() == :same
  expect summary.lines([outcome])[2..4] == [
    "1. The results say something else",
    "   - Results / \"Check the tower\" is new (1 session)",
  ]
}

test "remarks alone leave a session unchecked" {
  lines = "Go? _\n== Results ==\nStable"
  expect verdict_of(lines, lines) == :unchecked
  expect listed(lines, "Go? _") == ["missing  Results / \"Stable\""]
}

test "remarks count in a session with no question, but not before the first one" {
  lines = "{each("", "== Results ==\nThrust: 7\n")}Summary:\nKp = 1\nStable"
  expect verdict_of(lines, lines) == :same
  expect verdict_of(lines, lines.replace("Stable", "Unstable")) == :different
  expect verdict_of("== Recommended use ==\nTake care\n{start}", start) == :same
}

test "a remark isn't taken for the shell's prompt" {
  lines = start + each("pitch loop -> @", "loop-> @", "#\n#   @   #", "loop <@>", "% @", "> @")
  expect (lines, verdict_of(lines.replace("@", "fine"), lines.replace("@", "poor")))
    == (lines, :different)
}

test "a loop that became unstable is different" with scenarios {
  log = "Gain [1]: 2\n== Results ==\nKp = 1.5\nThe loop is stable"
  release = "Gain [1]: _\n== Results ==\nKp = 1.5\nThe loop is UNSTABLE"
  stdout = """
    old.txt: different
      used     Gain = 2
      missing  Results / "The loop is stable"
      extra    Results / "The loop is UNSTABLE"
      held     1 of 1 figure

    Differences by likely cause

    1. The results say something else
       - Results / "The loop is stable" is missing (1 session)
       - Results / "The loop is UNSTABLE" is new (1 session)
       in old.txt

    1 session: 0 same, 1 different, 0 unchecked

    """
  with_tool(() => {
    Exec.register("tune", script_of(release))
    expect run_replay(log) == CommandResult { exit_code: 1, stdout }
    expect Exec.stdin_of(Exec.calls.size - 1) == "2\r"
  })
}

test "a bare word in the results is compared, and an ignored remark isn't" with scenarios {
  log = "Gain [1]: 2\n== Results ==\nPrinted on Monday\nKp = 1.5\nAll limits are met.\nSTABLE"
  release = """
    Gain [1]: _
    == Results ==
    Printed on Friday
    Kp = 1.5
    all limits are met
    UNSTABLE
    """
  stdout = """
    old.txt: different
      used     Gain = 2
      missing  Results / "STABLE"
      extra    Results / "UNSTABLE"
      held     1 of 1 figure

    Differences by likely cause

    1. The results say something else
       - Results / "STABLE" is missing (1 session)
       - Results / "UNSTABLE" is new (1 session)
       in old.txt

    1 session: 0 same, 1 different, 0 unchecked

    """
  with_tool(() => {
    Exec.register("tune", script_of(release))
    expect run_replay(log, "--ignore printed") == CommandResult { exit_code: 1, stdout }
    expect Exec.stdin_of(Exec.calls.size - 1) == "2\r"
  })
}
