import ./report
import ./sessions { outcome_of, typed_for, typed_in }

// Returns what was typed and the listing. The recording's default replaces the @, as does the
// release's, and the old session typed `answer` at each underscore.
fn keys_and_listing(lines: Str, before: Str, after: Str, answer: Str) -> Text {
  log = "{lines.replace("@", before).replace("_", answer)}\nKp = 1"
  outcome = outcome_of("s", log, "{lines.replace("@", after)}\nKp = 1")
  keys = typed_in(outcome).map(typed => "typed {typed} ")
  (keys + report.session_lines(outcome)).join(" \n")
}

const letters = "ABCDEFGHIJKLMNOPQRSTUVWXYZ"

test "any two capitals are treated as B and D are" {
  lines = each(
    "Turbulence class [@]: _",
    "Class (A/C/E) [@] > _",
    "== Site (m) ==\nHeight [90]: _\nClass [@] [optional]: _",
    "Class [@]: _\n== Results ==\nKi = 1\nAgain? _\nClass [@]: _",
  )

  (answer, before) = (each("", "C", "x"), "{each(letters.char_list())}")
  model = keys_and_listing(lines, "B", "D", answer).replace(" B ", " < ").replace(" D ", " > ")
  for after in letters.replace(before, "").chars {
    expected = model.replace("<", before).replace(">", "{after}")
    expect keys_and_listing(lines, before, "{after}", answer) == expected
  }
}

test "a capital is still a unit beside another default, or if more than a letter was typed" {
  expect typed_for("Limit [A]: {each("1200", "7", "max")}", "Limit [V]: _") == ["!"]
  expect typed_for("Limit [A]: 1200", "Limit [B]: _") == [""]
  expect typed_for("Limit [A]: ", "Limit [kA]: _") == ["!"]
  prompt = each("Limit [@] [5]: ", "Limit [@] (default 5): ", "Limit (default 5) [@]: ")
  expect typed_for(prompt.replace("@", "A"), "{prompt.replace("@", "V")}_") == [""]
}

test "an unchanged question in amperes isn't given a letter, whatever is asked beside it" {
  (current, class) = ("Rated current [A]: ", "Rated current class [B]: ")
  release = each("{class}_\n{current}_", "{current}_\n{class}_")
  expect typed_for(current, release) == ["", ""]
  expect typed_for("{current}\n{class}C", release).sorted() == ["", "C"]
  expect typed_for("Phase [A]: y\nPhase [B]: n", "Phase [A]: _\nPhase [B]: _") == ["y", "n"]
}

test "a capital is followed through a rewording, a menu, a correction or a second round" {
  expect typed_for("Turbulence class [A]: ", "Class of turbulence [B]: _") == ["A"]
  expect typed_for("Class [A]: X\nInvalid\nClass [A]: C", "Class [B]: _") == ["C"]
  expect typed_for("Class [A]:C", "Class [B]:_") == ["C"]
  menu = "Class:\nA) High\nB) Low\nChoice"
  expect typed_for("{menu} [A]: ", "{menu} [B]: _") == ["A"]
  rounds = "Class [@]: _\n== Results ==\nAgain? _\nClass [B]: "
  log = rounds.replace("@", "A").replace("? _", "? y").replace("_", "B") + "C"
  expect typed_for(log, "{rounds.replace("@", "B")}_") == ["B", "y", "C"]
}

test "a capital doesn't break a tie" {
  (front, rear) = each(("A", "B"), ("B", "A"), ("B", "B"))
  pair = "Front site class [{front}]: _\nRear site class [{rear}]: _"
  expect typed_for("Site class [A]: C", pair) == ["", ""]
  expect typed_for(pair.replace("_", "C"), "Site class [A]: _") == [""]
}
