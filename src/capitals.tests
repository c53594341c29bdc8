import server/scenarios { CommandResult }
import ./machine { run_replay, script_of, with_tool }
import ./report
import ./sessions { outcome_of, typed_for, typed_in }

// Returns what was typed and the listing. The recording's default replaces the @, as does the
// release's, and the old session typed `answer` at each underscore.
fn keys_and_listing(lines: Str, before: Str, after: Str, answer: Str) -> Text {
  log = "{lines.replace("@", before).replace("_", answer)}\nKp = 1"
  outcome = outcome_of("s", log, "{lines.replace("@", after)}\nKp = 1")
  keys = typed_in(outcome).map(typed => "typed {typed} ")
  (keys + report.session_lines(outcome)).join(" \n")
}

const letters = "ABCDEFGHIJKLMNOPQRSTUVWXYZ"

test "any two capitals are treated as B and D are" {
  lines = each(
    "Turbulence class [@]: _",
    "Class (A/C/E) [@] > _",
    "== Site (m) ==\nHeight [90]: _\nClass [@] [optional]: _",
    "Class [@]: _\n== Results ==\nKi = 1\nAgain? _\nClass [@]: _",
  )

  (answer, before) = (each("", "C", "x"), "{each(letters.char_list())}")
  model = keys_and_listing(lines, "B", "D", answer).replace(" B ", " < ").replace(" D ", " > ")
  for after in letters.replace(before, "").chars {
    expected = model.replace("<", before).replace(">", "{after}")
    expect keys_and_listing(lines, before, "{after}", answer) == expected
  }
}

test "a capital is still a unit beside another default, or if more than a letter was typed" {
  expect typed_for("Limit [A]: {each("1200", "7", "max")}", "Limit [V]: _") == ["!"]
  expect typed_for("Limit [A]: 1200", "Limit [B]: _") == [""]
  expect typed_for("Limit [A]: ", "Limit [kA]: _") == ["!"]
  prompt = each("Limit [@] [5]: ", "Limit [@] (default 5): ", "Limit (default 5) [@]: ")
  expect typed_for(prompt.replace("@", "A"), "{prompt.replace("@", "V")}_") == [""]
}

test "an unchanged question in amperes isn't given a letter, whatever is asked beside it" {
  (current, class) = ("Rated current [A]: ", "Rated current class [B]: ")
  release = each("{class}_\n{current}_", "{current}_\n{class}_")
  expect typed_for(current, release) == ["", ""]
  expect typed_for("{current}\n{class}C", release).sorted() == ["", "C"]
  expect typed_for("Phase [A]: y\nPhase [B]: n", "Phase [A]: _\nPhase [B]: _") == ["y", "n"]
}

test "a capital is followed through a rewording, a menu, a correction or a second round" {
  expect typed_for("Turbulence class [A]: ", "Class of turbulence [B]: _") == ["A"]
  expect typed_for("Class [A]: X\nInvalid\nClass [A]: C", "Class [B]: _") == ["C"]
  expect typed_for("Class [A]:C", "Class [B]:_") == ["C"]
  menu = "Class:\nA) High\nB) Low\nChoice"
  expect typed_for("{menu} [A]: ", "{menu} [B]: _") == ["A"]
  rounds = "Class [@]: _\n== Results ==\nAgain? _\nClass [B]: "
  log = rounds.replace("@", "A").replace("? _", "? y").replace("_", "B") + "C"
  expect typed_for(log, "{rounds.replace("@", "B")}_") == ["B", "y", "C"]
}

test "a capital doesn't break a tie" {
  (front, rear) = each(("A", "B"), ("B", "A"), ("B", "B"))
  pair = "Front site class [{front}]: _\nRear site class [{rear}]: _"
  expect typed_for("Site class [A]: C", pair) == ["", ""]
  expect typed_for(pair.replace("_", "C"), "Site class [A]: _") == [""]
}

test "an accepted class A is entered when the default becomes B" with scenarios {
  log = "Turbulence class [A]: \nRated current [A]: 1200\n== Results ==\nReference intensity = 0.16"
  release = """
    Turbulence class [B]: _
    Rated current [kA]: _
    == Results ==
    Reference intensity = 0.16
    """
  stdout = """
    old.txt: different
      used     Turbulence class = A (the old default)
                 the default changed from A to B
      unused   Rated current (A) = 1200
                 the units differ in "Rated current (kA)"
      withheld Rated current (kA) = 1.2 (from --answer)
      held     1 of 1 figure

    Differences by likely cause

    1. The default changed in "Turbulence class"
       - from A to B, and the old default was entered (1 session)
       in old.txt

    2. The units changed in "Rated current (kA)"
       - the answer to "Rated current (A)" was withheld, and 1.2 was entered from --answer (1 session)
       in old.txt

    1 session: 0 same, 1 different, 0 unchecked

    """
  with_tool(() => {
    Exec.register("tune", script_of(release))
    expect run_replay(log, "--answer rated-current=1.2") == CommandResult { exit_code: 1, stdout }
    expect Exec.stdin_of(Exec.calls.size - 1) == "A\r1.2\r"
  })
}

test "a typed class is entered when the default becomes A" with scenarios {
  log = "Turbulence class [B]: C\n== Results ==\nReference intensity = 0.12"
  release = "Turbulence class [A]: _\n== Results ==\nReference intensity = 0.12"
  stdout = """
    old.txt: different
      used     Turbulence class = C
                 the default changed from B to A
      held     1 of 1 figure

    Differences by likely cause

    1. The default changed in "Turbulence class"
       - from B to A, and a typed answer overrode it (1 session)
       in old.txt

    1 session: 0 same, 1 different, 0 unchecked

    """
  with_tool(() => {
    Exec.register("tune", script_of(release))
    expect run_replay(log) == CommandResult { exit_code: 1, stdout }
    expect Exec.stdin_of(Exec.calls.size - 1) == "C\r"
  })
}
