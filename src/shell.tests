// These tests know which lines of a recording are the calculator's.
import server/scenarios { CommandResult }
import ./machine { run_replay, script_of, with_tool }
import ./sessions { listing_of }

const shell_prompts = [
  "$ ", "ann@rig-2:~/run$ ", "[ann@rig tune]# ", "bash-5.1$ ", "(venv) $ ", "ann@mac tune % ",
  "rig% ", "~/run ❯ ",
]

const commands = [
  "ls\na.txt  notes",
  "ls -l\ntotal 8\n-rw-r--r-- 1 ann ann 120 Jan  8 10:15 a.txt",
  "date\nFri Jan  8 10:15:00 UTC 2027",
  "cat notes\nOwner: Ann\nKp = 9",
  "cat old.txt | tail -2\n== Results ==\nKp = 9",
  "df -h\nFilesystem  Size  Used\n/dev/sda1  252G  53G",
  "wc -l a.txt\n12 a.txt",
  "exit",
  "cd ..",
]

const runs = [
  "Area = 45\nBlades [3]: _\n== Results ==\nKp = 1\nThe margin is 45 deg",
  "Blades: _\nKp = 45",
  "Blades [3]: _\n== Results ==\nWind  Kp\n12  45\nCopies [1]: _",
]

fn drawn(picks: [u8]) -> List<Text> {
  picks.first_items(3).map(pick => copy commands[Int(pick) % commands.size])
}

test "the commands around a run change nothing in its listing" (before: List<u8>, after: List<u8>) {
  (prompt, run) = (each(shell_prompts), each(runs))
  var lines = drawn(before) + ["python3 tune.py\n{run}"] + drawn(after)

  // Only a results heading shows which of two programs is the calculator.
  if run.contains("Results") {
    lines.append([
      "python3 plot.py\nWrote 3 files\nLast: gains.png",
      "qstat -u ann\n2 jobs",
      "make\nmake: Nothing to be done",
    ])
  }

  log = lines.map(line => prompt + line).join("\n")
  for release in [run, run.replace("45", "15")] {
    expect (log, listing_of(log, release, "2")) == (log, listing_of(run, release, "2"))
  }
}

test "a result that looks like a shell's prompt hides no figure after it" {
  line = each(
    "$ per MWh   38",
    "$ per MWh = 38",
    "$ thousands",
    "$ free cash flow",
    "$ less tax 38",
    "Overshoot@rated   12%",
    "Load@rated 80% more",
    "Cost@site $ 38",
    "loop> more",
    "# top",
    "% time",
    "exit",
  )

  run = "Blades [3]: _\n== Results ==\nKp = 1\n{line}\nThrust  45"
  log = "{each("", "$ ./tune\n")}{run}{each("", "\n$ exit")}"
  expect (log, listing_of(log, run.replace("45", "15"), "2")[0]) == (log, "s: different")
}

test "what the calculator prints when it's run again is still compared" {
  first = "Blades [3]: _\n== Results ==\nKp = 1\n"
  (start, command, second) = each(
    ("$ ./tune\n", "./tune --loads", "Thrust = 45"),
    ("$ ./tune\n", "make", "== Results ==\nThrust = 45"),
    ("", "./tune --loads", "Thrust = 45"),
    ("$ ./tune\n", "cat loads.in | ./tune", "Thrust = 45"),
    ("$ ./tune\n", "ls\na.txt  notes\n$ ./tune", "Thrust = 45"),
    ("$ ./tune\n", "./loads", "Thrust = 45\nCopies [1]: _"),
    ("$ ./tune\n", "clear", "Thrust = 45\nCopies [1]: _"),
  )

  (log, release) = ("{start}{first}$ {command}\n{second}", first + second.replace("45", "15"))
  expect (log, listing_of(log, release, "2")) == (log, listing_of(first + second, release, "2"))
}

test "an answer isn't taken for a command" {
  expect listing_of("solver> ls\nKp = 1\nGo? _", "solver> _\nKp = 1\nGo? _", "2")[0] == "s: same"
}

test "what ls printed isn't a figure" with scenarios {
  log = "$ ./tune\nBlades [3]: 3\n== Results ==\nKp = 1.5\n$ ls\na.txt  notes\n$ exit"
  release = "Blades [3]: _\n== Results ==\nKp = 1.5"
  stdout = """
    old.txt: same
      used     Blades = 3
      held     1 of 1 figure

    1 session: 1 same, 0 different, 0 unchecked

    """
  with_tool(() => {
    Exec.register("tune", script_of(release))
    expect run_replay(log) == CommandResult { exit_code: 0, stdout }
  })
}
