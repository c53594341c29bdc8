// These tests know what a unit is scaled by, without the program's reading of it.
import server/scenarios { CommandResult }
import ./machine { run_with_decisions, script_of, with_tool }
import ./sessions { outcome_of, typed_in }

// It's long, so that the other words alone would make a match.
const name = "Peak level before the pitch brake engages"

// Whether the value reaches the new name as an answer, and whether it's compared there as a figure.
fn crosses(before: Str, after: Str, decided: Str = "") -> (Bool, Bool) {
  asked = outcome_of("s", "{before}: 7", "{after}: _", decided: decided)
  start = "Go? _\n== Results ==\n"
  printed =
    outcome_of("s", "{start.replace("_", "y")}{before}  7", "{start}{after}  7", decided: decided)
  (
    asked.run.ledger.exchanges[0].decision.given() is not none,
    printed.comparisons.any(comparison => {
      comparison.before.value == "7" and comparison.shift is :held(_) | :moved(_)
    }),
  )
}

// Each entry has ways to write one scale of the unit, which replaces the U.
const scalings = [
  "U",
  "1e3 U|1E+03 U|1.0e3 U|10^3 U|10**3 U|10³ U|×10³ U|x10^3 U|1000 U|1,000 U|U x 1e3|U 1e3|k U",
  "1e6 U|10⁶ U|×10⁶ U|x10⁶ U|U, x 10^6|U times 1000000",
  "1e-3 U|10^-3 U|10⁻³ U|x1e-3 U|x10^-3 U|10^−3 U|0.001 U|U ÷ 1000",
  "billions of U|10⁹ U",
  "2.5e3 U",
  "U x 60|U x60|×60 U",
  "U⁻¹|U^-1|inverse U",
  "U⁻²",
  "U⁴",
  "U^5|U**5",
  "U^0.5|U^(1/2)|√U",
]

// The ways to place the units, which replace the @, by the name, which replaces the #.
const places = ["# (@)", "# in @", "#, @", "-- Loads (@) --\n#", "-- Loads (kW) --\n# (@)"]

fn scaled_units() -> List<(Text, Text)> {
  scalings.flat_map(entry => entry.split('|').map(written => (copy written, copy entry)))
}

fn placed(place: Str, written: Str, unit: Str = "kW") -> Text {
  place.replace("#", name).replace("@", written.replace("U", unit))
}

test "no value crosses to another factor or power of its unit, however that's written" {
  (place, (before, scaling)) = (each(places), each(scaled_units()))
  recorded = placed(place, before)
  expect (recorded, crosses(recorded, recorded)) == (recorded, (true, true))
  for (after, _) in scaled_units().filter(other => other.1 != scaling) {
    now = placed(place, after)
    expect (recorded, now, crosses(recorded, now)) == (recorded, now, (false, false))
  }
}

const to_megawatts = `convert "kW" to "MW" by 0.001`

test "a line only converts its plain unit" {
  (place, (written, _)) = (each(places), each(scaled_units()))
  for (before, after) in [(written[..], "U"), ("U", written[..]), (written[..], written[..])] {
    (recorded, now) = (placed(place, before), placed(place, after, "MW"))
    expect (recorded, now, crosses(recorded, now, to_megawatts))
      == (recorded, now, (written == "U", written == "U"))
  }
}

test "nor does it convert a value that's for each of its units" {
  (ending, converts) = each(
    ("for @ U", false),
    ("for @ U of error", false),
    ("for @ extra U produced", false),
    ("(for @ U)", false),
    ("for @ (U)", false),
    ("of @ turbine (U)", true),
    ("for @ turbine in U", true),
    ("at 1e7 cycles (U)", true),
  )

  whole = "{name} {ending.replace("@", each("each", "every", "EACH"))}"
  expect (whole, crosses(whole.replace("U", "kW"), whole.replace("U", "MW"), to_megawatts))
    == (whole, (converts, converts))
}

test "a factor counts with no unit, and in a table" {
  layout = each("Gain@: 7", "Case  Gain@\nA  7", "Name  Mean\nGain@  7", "-- Gains@ --\nKp = 7")

  (before, after) = each(("", " (× 1e3)"), (" (Nm)", " (1e3 Nm)"), (" (Nm)", " (Nm) x 1000"))
  lines = "Go? _\n== Results ==\n{layout}"
  outcome = outcome_of("s", lines.replace("_", "y").replace("@", before), lines.replace("@", after))
  expect (layout, after, outcome.verdict()) == (layout, after, :different)
}

test "brackets that could hold a default or a factor only withhold where it could be a factor" {
  (recorded, asked, typed) = each(
    ("[Nm]: 7", "[1e3 Nm]", ""),
    ("[1e3 Nm]: 7", "[Nm]", "!"),
    ("[1e3 Nm]: 7", "[1e6 Nm]", ""),
    ("(Nm): 7", "(Nm, 1e3)", ""),
    ("(Nm) [5]: 7", "(Nm, 1e3) [5]", ""),
    ("[1e3 Nm]: 7", "[1e3 Nm]", "7"),
    ("[1e3 Nm]: 7", "[2e3 Nm]", "7"),
    ("[1e3 Nm]: ", "[1e6 Nm]", "1e3"),
    ("(Nm) [1e3]: 7", "(Nm) [1e6]", "7"),
  )

  outcome = outcome_of("s", "Torque {recorded}", "Torque {asked}: _")
  expect (recorded, asked, typed_in(outcome)[0]) == (recorded, asked, typed)
  expect crosses("Power [1e3 kW]", "Power [MW]", to_megawatts) == (false, false)
  expect crosses("Torque (Nm)", "Torque [1e3 Nm]") == (false, false)
}

test "a scaled unit and a rate get neither the old answer nor its product" with scenarios {
  log = """
    Rated torque (Nm): 43000
    Rated power (1e3 kW): 3.3
    Pitch gain for each kW: 3
    == Results ==
    Kp = 1.5
    """
  release = """
    Rated torque (1e3 Nm): _
    Rated power (MW): _
    Pitch gain for each MW: _
    == Results ==
    Kp = 1.5
    """
  stdout = """
    old.txt: different
      unused   Rated torque (N·m) = 43000
                 the units differ in "Rated torque, 1e3 (N·m)"
      unused   Rated power, 1e3 (kW) = 3.3
                 the units differ in "Rated power (MW)"
      unused   Pitch gain for each (kW) = 3
                 the units differ in "Pitch gain for each (MW)"
      withheld Rated torque, 1e3 (N·m) = 43 (from --answer)
      withheld Rated power (MW) = 3.3 (from --answer)
      withheld Pitch gain for each (MW) = 3000 (from --answer)
      held     1 of 1 figure

    Differences by likely cause

    1. The units changed in "Rated torque, 1e3 (N·m)"
       - the answer to "Rated torque (N·m)" was withheld, and 43 was entered from --answer (1 session)
       in old.txt

    2. The units changed in "Rated power (MW)"
       - the answer to "Rated power, 1e3 (kW)" was withheld, and 3.3 was entered from --answer (1 session)
       in old.txt

    3. The units changed in "Pitch gain for each (MW)"
       - the answer to "Pitch gain for each (kW)" was withheld, and 3000 was entered from --answer (1 session)
       in old.txt

    Not needed: line 1: convert "kW" to "MW" by 0.001
    1 session: 0 same, 0 accepted, 1 different, 0 unchecked

    """
  options = "--answer 'rated torque=43' --answer 'rated power=3.3' --answer 'pitch gain=3000'"
  with_tool(() => {
    Exec.register("tune", script_of(release))
    expect run_with_decisions(`convert "kW" to "MW" by 0.001`, [("old.txt", log)], options)
      == CommandResult { exit_code: 1, stdout }
    expect Exec.stdin_of(Exec.calls.size - 1) == "43\r3.3\r3000\r"
  })
}
