import ./report
import ./sessions { outcome_of }

fn typed(log: Str, release: Str) -> List<Text> {
  outcome_of("s", log, release).run.ledger.exchanges.map(exchange => exchange.typed else "!")
}

test "a choice follows its text when the menu is renumbered" {
  log = each(
    "Controller type:\n1) PI\n2) PID\nChoice [1]: 2",
    "Which controller type?\n\n[a] PI\n[b] PID\n\n> B",
    "Select a controller type\n1. PI\n2. PID\n2",
    "Controller type:\n1: PI\n2: PID (default)\nChoice: ",
    "Controller type:\n1) PI\n2) PID [default]\nChoice: ",
    "Controller type (1=PI, 2=PID) [2]: ",
    "Controller type: pid",
  )

  release = each(
    "Type of controller:\n1) LQR\n2) PI\n3) PID\nEnter your choice, 1-3: _",
    "1) LQR\n2) PI\n3) PID\nController type [1]: _",
    "Controller type (1 = LQR, 2 = PI, 3 = PID): _",
  )

  expect typed(log, release) == ["3"]
}

test "menus with the same prompt are told apart by their titles" {
  filter = "Filter:\n1) None\n2) Notch\nChoice: "
  site = "Site:\n1) Land\n2) Sea\nChoice: "
  expect typed("{filter}1\n{site}2", "{site}_\n{filter}_") == ["2", "1"]
}

test "a choice that has gone is withheld" {
  log = "Filter:\n1) None\n2) Notch\nChoice: 2"
  expect typed(log, "Filter:\n1) None\n2) Double notch\nChoice: _") == ["!"]
  expect typed(log, "Filter:\n1) Notch\n2) Notch\nChoice: _") == ["!"]
  expect typed("Blades: 2", "Blades:\n1) Two\n2) Three\nChoice: _") == ["!"]
}

test "a menu's default is compared by its text" {
  log = "Filter:\n1) None\n2) Notch\nChoice [1]: \nGain = 1"
  expect outcome_of("s", log, "Filter:\n1) Notch\n2) None\nChoice [2]: _\nGain = 1").verdict()
    == :same
  changed = outcome_of("s", log, "Filter:\n1) Notch\n2) None\nChoice [1]: _\nGain = 1")
  expect report.session_lines(changed)[2].trim() == "the default changed from None to Notch"
}

test "a numbered list that isn't a menu doesn't get in the way" {
  list = "1. Check the site\n2. Check the loads\n"
  expect typed("{list}Height (m) [90]: 120", "{list}Height (m) [90]: _") == ["120"]
  expect typed("{list}Blades [3]: 2", "Blades [3]: _") == ["2"]
}
