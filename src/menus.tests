import random
import server/scenarios { CommandResult }
import ./machine { run_replay, script_of, with_tool }
import ./report
import ./sessions { listing_of, outcome_of, typed_for }

test "a choice follows its text when the menu is renumbered" {
  log = each(
    "Controller type:\n1) PI\n2) PID\nChoice [1]: 2",
    "Which controller type?\n\n[a] PI\n[b] PID\n\n> B",
    "Select a controller type\n1. PI\n2. PID\n2",
    "Controller type:\n1: PI\n2: PID (default)\nChoice: ",
    "Controller type:\n1) PI\n2) PID [default]\nChoice: ",
    "Controller type (1=PI, 2=PID) [2]: ",
    "Controller type: pid",
  )

  release = each(
    "Type of controller:\n1) LQR\n2) PI\n3) PID\nEnter your choice, 1-3: _",
    "1) LQR\n2) PI\n3) PID\nController type [1]: _",
    "Controller type (1 = LQR, 2 = PI, 3 = PID): _",
  )

  expect typed_for(log, release) == ["3"]
}

test "menus with the same prompt are told apart by their titles" {
  filter = "Filter:\n1) None\n2) Notch\nChoice: "
  site = "Site:\n1) Land\n2) Sea\nChoice: "
  expect typed_for("{filter}1\n{site}2", "{site}_\n{filter}_") == ["2", "1"]
}

test "a choice that has gone is withheld" {
  log = "Filter:\n1) None\n2) Notch\nChoice: 2"
  expect typed_for(log, "Filter:\n1) None\n2) Double notch\nChoice: _") == ["!"]
  expect typed_for(log, "Filter:\n1) Notch\n2) Notch\nChoice: _") == ["!"]
  expect typed_for("Blades: 2", "Blades:\n1) Two\n2) Three\nChoice: _") == ["!"]
}

test "a menu's default is compared by its text" {
  log = "Filter:\n1) None\n2) Notch\nChoice [1]: \nGain = 1"
  expect outcome_of("s", log, "Filter:\n1) Notch\n2) None\nChoice [2]: _\nGain = 1").verdict()
    == :same
  changed = outcome_of("s", log, "Filter:\n1) Notch\n2) None\nChoice [1]: _\nGain = 1")
  expect report.session_lines(changed)[2].trim() == "the default changed from None to Notch"
}

test "a numbered list that isn't a menu doesn't get in the way" {
  list = "1. Check the site\n2. Check the loads\n"
  expect typed_for("{list}Height (m) [90]: 120", "{list}Height (m) [90]: _") == ["120"]
  expect typed_for("{list}Blades [3]: 2", "Blades [3]: _") == ["2"]
}

// No two of these are one choice, though many have the same words.
const look_alikes = [
  "5 MW", "5 mW", "5 kW", "5", "5%", "5°", "< 5 MW", "> 5 MW", "≥5 kW", "Rotor to generator",
  "Generator to rotor", "Power in MW", "Power in mW", "+", "-",
]

fn menu_of(choices: [Str]) -> Text {
  lines = List.filled_by(choices.size, at => "{at + 1}) {choices[at]}\n")
  "Variant:\n{lines.join("")}Choice: "
}

test "a choice gets its own key if it's still offered, and never a look-alike's" (picks: List<u8>) {
  chosen = each(0..look_alikes.size)
  offered = Set.of(picks.map(pick => Int(pick) % look_alikes.size)).keys()
  release = menu_of(offered.map(at => look_alikes[at]) + ["Custom", "Other"])
  expected = if offered.find(chosen) is some(at) { "{at + 1}" } else { "!" }
  expect (release, typed_for("{menu_of(look_alikes)}{chosen + 1}", "{release}_"))
    == (release, [expected])
}

test "a choice is followed when only its unit is spelled another way" {
  expect typed_for("{menu_of(["3 MW", "5 MW"])}2", "{menu_of(["5 megawatts", "3 megawatts"])}_")
    == ["1"]
}

test "an unchanged choice comes before one with the same keywords" {
  menu = menu_of(["PI", "PI+"])
  key = each("1", "2")
  expect typed_for("{menu}{key}", "{menu}_") == [key]
}

test "an old answer isn't typed where it would be taken for a key" {
  expect typed_for("Class: {each("b", "B")}", "Class:\nA) Onshore\nB) Offshore\nChoice: _") == ["!"]
}

test "an old key isn't typed at a renumbered menu because of its layout" {
  menu = each(
    "Controller:\n1) @\n2) #\n------\nChoice [1]: ",
    "Controller:\n1) @\n   simple\n2) #\n   simple\nChoice [1]: ",
    "Controller:\n1) @   2) #\nChoice [1]: ",
    "Controller (1 for @, 2 for #) [1]: ",
  )

  log = menu.replace("@", "PI").replace("#", "PID") + "2"
  expect (menu, typed_for(log, menu.replace("@", "PID").replace("#", "PI") + "_")) == (menu, ["1"])
}

test "several keys aren't typed at a renumbered menu" {
  log = menu_of(["Tower", "Blade", "Shaft"]).replace("Choice", each("Choice [1]", "Choice")) + "1,3"
  expect typed_for(log, "{menu_of(["Blade", "Tower", "Shaft"])}_") == ["!"]
  expect typed_for(log, "{menu_of(["Tower", "Blade", "Shaft", "Hub"])}_") == ["1,3"]
}

// The ways to list a choice, whose key replaces the K and whose text replaces the T.
const choice_layouts = [
  "K) T\n",
  "  [K] T\n\n",
  "K  T\n",
  "K. T: usual\n",
  "K) T [5 MW]\n",
  "K) T\n    as usual\n",
  "K) T    ",
]

const menu_footers = ["", "------\n", "Type a number, or q to quit.\n", "\n====\nSee page 3.\n"]

// The ways to list choices in the prompt: its start, a choice, what's between two, and its end.
const inline_layouts = [
  ("(", "K=T", ", ", ")"),
  ("(", "K=T", "/", ") [1]"),
  ("(", "K = T", " ", ", default 1)"),
  ("(", "K for T", ", ", ")"),
  ("[", "K=T", ", ", "]"),
  ("[", "K=T", ",", "] [1]"),
  (", ", "K=T", ", ", ""),
  ("", "K=T", " ", " [1]"),
  ("- ", "K = T", "; ", " (default 1)"),
  (": ", "K=T", "/", ", default 1"),
  ("? ", "K=T (usual)", ", ", ""),
  (", ", "K for T", ", ", " (1-4)"),
  (", ", "K for T", " or ", ""),
  (", ", "K - T", ", ", " [1]"),
]

fn listed(choices: [Text], layout: Str) -> List<Text> {
  List.filled_by(choices.size, at => layout.replace("K", "{at + 1}").replace("T", choices[at]))
}

fn controller_menu(choices: [Text], layout: Size, footer: Str) -> Text {
  if choice_layouts.get(layout) is some(line) {
    return "Controller:\n{listed(choices, line).join("").trim_end()}\n{footer}Choice [1]: "
  }

  (start, choice, between, end) = inline_layouts[layout - choice_layouts.size]
  "Controller {start}{listed(choices, choice).join(between)}{end}: "
}

test "the old choice is made in any order and layout of a menu" (seed: u64, pick: u8) {
  (layout, footer) = (each(0..choice_layouts.size + inline_layouts.size), each(menu_footers))
  before: List<Text> = ["PI", "PID", "LQR", "Fuzzy"]
  var after = copy before, rng = random.new(seed)
  rng.shuffle(edit after)
  chosen = Int(pick) % before.size
  key = (after.find(before[chosen]) else panic("it's only shuffled")) + 1
  log = "{controller_menu(before, layout, footer)}{chosen + 1}"
  expect (log, typed_for(log, "{controller_menu(after, layout, footer)}_")) == (log, ["{key}"])
}

test "numbered questions aren't a part of the menu that follows them" {
  lines = "1. Site: @\n2. Mode{each("", " [slow]")}: @\n{each("a) PI\nb) PID", "1  PI\n2  PID")}\nChoice: "
  log = lines.replace("@", "fast") + if lines.contains("b)") { "b" } else { "2" }
  expect typed_for(log, lines.replace("@", "_") + "_").first_items(2) == ["fast", "fast"]
}

test "a choice is followed when its brackets come or go" {
  forms = ["Region 2 controller (@) [#]: ", "Region 2 controller, @ [#]: "]
  log = each(forms).replace("@", "1=PI, 2=PID").replace("#", "2")
  release = each(forms).replace("@", "1=PID, 2=PI").replace("#", "1")
  expect report.session_lines(outcome_of("s", "{log}\nKp = 1", "{release}_\nKp = 1")) == [
    "s: same",
    "  used     Region 2 controller = PID (the old default)",
    "  held     1 of 1 figure",
  ]

  expect typed_for(log, "{release}_") == ["1"]
  expect typed_for(log, "{release.replace("PID", "LQR")}_") == [""]
}

test "reading choices outside brackets costs an unchanged release nothing" {
  lines = each(
    "Type, 1=PI, 2=PID: _\nType, 1=notch, 2=lowpass: _",
    "Enter 1 for PI, 2 for PID: _\nEnter 1 for land, 2 for sea: _",
    "Gain of notch 1 for mode 2 for pitch: _\nGain of notch 2 for mode 3 for pitch: _",
    "Slot, 1=spare, 2=spare: _",
    "Go? _\nFlag, 1 for stable, 0 for unstable: 1",
  ) + "\nKp = 1"
  log = lines.replace("_", "2")
  expect (log, typed_for(log, lines)) == (log, List.filled(lines.count("_"), copy "2"))
  expect (log, outcome_of("s", log, lines).verdict()) == (log, :same)
}

test "questions that only their choices tell apart each get their own choice" {
  log = "Type, 1=PI, 2=PID: 2\nType, 1=notch, 2=lag: 1"
  expect typed_for(log, "Type, 1=lag, 2=notch: _\nType, 1=PID, 2=PI: _") == ["2", "1"]
}

test "a value that isn't a choice keeps the units that follow the choices" {
  expect typed_for("Delay 0=off 1=auto in ms: 40", "Delay 0=off 1=auto in s: _") == ["!"]
}

const results = "Go? _\n== Results ==\nKp = 1\n"

test "a menu after the results gives the same listing in any order" (seed: u64, pick: u8) {
  start = results + each("", "Next:\n", "1. Mode at 3 Hz\n2. Mode at 5 Hz\n\n")
  layout = each("K) T\n", "  [K] T\n\n", "K. T\n    T takes a while\n", "K) T    ")
  prompt = each("What would you like to do? ", "What next [2]? ", "Choice: ")
  before: List<Text> = ["Tune region 2", "Tune region 3", "Rate it at 5 MW", "Quit"]
  var after = copy before, rng = random.new(seed)
  rng.shuffle(edit after)
  lines = "{start}{listed(before, layout).join("")}\n{prompt}"
  default = (after.find(before[1]) else panic("it's only shuffled")) + 1
  release = "{start}{listed(after, layout).join("")}\n{prompt.replace("2", "{default}")}"
  key = "{pick % 4 + 1}"
  expect listing_of(lines + key, lines + "_")[0] == "s: same"
  expect (release, listing_of(lines + key, release + "_"))
    == (release, listing_of(lines + key, lines + "_"))
}

test "a number that moves in a list is reported, even if the list is a menu" {
  list = each("1) Margin of @ deg\n2) Quit", "1) Keep\n   Margin of @ deg\n2) Try mode 2")
  lines = "{results}{list}\nWhat now? "
  key = each("2", "n")
  expect listing_of(lines.replace("@", "45") + key, lines.replace("@", "45.1") + "_")[0]
    == "s: same"
  expect listing_of(lines.replace("@", "45") + key, lines.replace("@", "15") + "_")[0]
    == "s: different"
}

test "numbered results that change places are reported" {
  (ending, key) = each(("Again? ", "n"), ("1) Tune region 2\n2) Quit\nWhat now? ", "2"))
  lines = "{results}1. Mode at @ Hz\n2. Mode at # Hz\n{ending}"
  release = lines.replace("@", "5").replace("#", "3")
  expect listing_of(lines.replace("@", "3").replace("#", "5") + key, release + "_")[0]
    == "s: different"
}

test "a choice is followed in a prompt with no brackets" with scenarios {
  log = "Controller, 1=PI, 2=PID: 2\n== Results ==\nKd = 0.2"
  release = "Controller, 1=PID, 2=PI: _\n== Results ==\nKd = 0.2"
  stdout = """
    old.txt: same
      used     Controller = PID
      held     1 of 1 figure

    1 session: 1 same, 0 different, 0 unchecked

    """
  with_tool(() => {
    Exec.register("tune", script_of(release))
    expect run_replay(log) == CommandResult { exit_code: 0, stdout }
    expect Exec.stdin_of(Exec.calls.size - 1) == "1\r"
  })
}

test "a reordered menu after the results isn't a changed calculation" with scenarios {
  log = """
    Gain [1]: 2
    Press Enter to calculate
    == Results ==
    Kp = 1.5
    Next:
      1) Tune region 2
      2) Tune region 3
      3) Quit
    What would you like to do? 3
    """
  release = """
    Gain [1]: _
    Press Enter to calculate_
    == Results ==
    Kp = 1.5
    Next:
      1) Quit
      2) Tune region 2
      3) Tune region 3
    What would you like to do? _
    """
  stdout = """
    old.txt: same
      used     Gain = 2
      used     What would you like to do = Quit
      held     4 of 4 figures

    1 session: 1 same, 0 different, 0 unchecked

    """
  with_tool(() => {
    Exec.register("tune", script_of(release))
    expect run_replay(log) == CommandResult { exit_code: 0, stdout }
    expect Exec.stdin_of(Exec.calls.size - 1) == "2\r\r1\r"
  })
}
