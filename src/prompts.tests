fn parts(line: Str) -> Text {
  prompt = Prompt.read(line)
  "{prompt.text}|{prompt.units.listed}|{prompt.default else "none"}"
}

test "units and defaults are found wherever they're written" {
  line = each(
    "Rated power (kW) [5000]: ",
    "Rated power [kW] [5000] > ",
    "Rated power [5000 kW]:",
    "Rated power in kilowatts (default: 5000)? ",
    "Rated power, kW [default=5000] = ",
    "Rated power (kW, default 5000): ",
    "Rated power [kW, default 5000]: ",
    "Rated power (100-9000 kW) [5000]: ",
    "Rated power kW (optional): [5000] ",
    "Rated power - kilowatts [5000]: ",
    "Rated power <kW> [5000]: ",
    "Rated power (units: kW) [5000]: ",
    "Rated power, in units of kW [5000]: ",
    "Rated kW power [5000]: ",
    "kW Rated power [5000]: ",
    "Rated power_kW [5000]: ",
  )

  expect parts(line) == "Rated power|kW|5000"
}

test "other prompts" {
  expect parts("Torque gain (Nm/(rad/s)^2): ") == "Torque gain|N·m·s^2/rad^2|none"
  expect parts("Damping ratio [-] [0..1]: ") == "Damping ratio||none"
  expect parts("Thrust limit [N]: ") == "Thrust limit|N|none"
  expect parts("Floating? (y/n) [N]: ") == "Floating||N"
  expect parts("Floating? [Y/n] ") == "Floating||y"
  expect parts("Floating [yes/NO]: ") == "Floating||no"
  expect parts("Mode (PI/PID) [PI]: ") == "Mode||PI"
  expect parts("Speeds (m/s) [4, 8, 12]: ") == "Speeds|m/s|4, 8, 12"
  expect parts("Pitch at 12 m/s (deg): ") == "Pitch at 12 m/s|deg|none"
  expect parts("Damping in second mode: ") == "Damping in second mode||none"
  expect parts("Speed (at the shaft, rpm): ") == "Speed, at the shaft|rpm|none"
  expect parts("Power [kW electrical]: ") == "Power electrical|kW|none"
  expect parts("Mode [constant rpm]: ") == "Mode||constant rpm"
  expect parts("Filter [second order]: ") == "Filter||second order"
  expect parts("Overspeed (% of rated): ") == "Overspeed of rated|%|none"
}

test "not every number in brackets is a default" {
  expect parts("Order {each("(1, 2, 4)", "[0.5..1.5]", "(1...4)")}: ") == "Order||none"
  expect parts("Order [2] {each("(1, 2, 4)", "(4)")}: ") == "Order||2"
  expect parts("Power (3, 5 MW): ") == "Power|MW|none"
  expect parts("Power {each("(kW, 5000)", "(5000) kW", "(5000) [kW]")}: ") == "Power|kW|5000"
  expect parts("Notch (2) depth: ") == "Notch 2 depth||none"
}

test "a unit of several words is read whole" {
  expect parts("Gain in Nm/(rad/s)^2 below rated: ") == "Gain below rated|N·m·s^2/rad^2|none"
  expect parts("Rate in degrees per sample: ") == "Rate|deg/sample|none"
  expect parts("Samples per second: ") == "Samples|1/s|none"
  expect parts("Oil in degrees C when cold: ") == "Oil when cold|°C|none"
}

test "units are listed in the order in which they stand" {
  expect parts("Delay (s) after a gust in ms: ") == "Delay after a gust|s, ms|none"
  expect parts("Delay in ms after a gust (s): ") == "Delay after a gust|ms, s|none"
}

fn listed(line: Str) -> Text { Prompt.read(line).units.listed }

// A doubtful word is a unit unless the sentence goes on after it, or if it's introduced as one.
test listed {
  "Hub height m: "                           => "m"
  "Tip clearance <in>: "                     => "in"
  "Tip clearance in in: "                    => "in"
  "Settling time min: "                      => "min"
  "Time in min before a restart: "           => "min"
  "Hub height (m above ground): "            => "m"
  "Averaging time in s for the wind (m/s): " => "s, m/s"
  "Enter the min. pitch: "                   => ""
  "Enter min/max pitch (deg): "              => "deg"
  "Pitch min (deg): "                        => "deg"
  "Pitch (deg, min 0, max 90): "             => "deg"
  "Enter min rpm: "                          => "rpm"
  "Tower - second mode: "                    => ""
  "Gain (in region 2): "                     => ""
  "Power in kW in region 2: "                => "kW"
  "Speed at cut in: "                        => ""
  "Inertia J [kg m2]: "                      => "kg·m^2"
  "Filter A order: "                         => ""
  "K: "                                      => ""
  "The rotor's K2, e.g. zero: "              => ""
}

test "a word in brackets that isn't known is kept as a possible unit" {
  expect parts("Height (furlongs): ") == "Height|furlongs|none"
  expect parts("Height [furlongs] [2]: ") == "Height|furlongs|2"
  expect Prompt.read("Height [furlongs]: ").doubtful_units == "furlongs"
  expect Prompt.read("Rate (counts/tick): ").doubtful_units == "counts/tick"
}

fn marked(line: Str) -> Text {
  (prompt, answer) = split_answer(line) else return "none"
  "{prompt}|{answer}"
}

test "a line is split where the typing began" {
  expected = each(
    "Diameter (m) [120]:|126",
    "Diameter (default: 120):|",
    "Diameter (m) [120]|126",
    "Diameter: [120]|126",
    "Pitch: damping:|0.7",
    "Floating? [Y/n]|n",
    "Floating? (y/n) [y]:|n",
    "Notes:|site: north",
    "Speeds:|[4 8 12]",
    "Start:|12:30",
    "Kp =|0.5",
  )

  expect marked(expected.replace("|", " ")) == expected
  expect marked(each("ann@host:~$ ./tune", "[Pitch]", "Working...", "")) == "none"
}

test "any line can be read" (picks: List<u8>, text: Text) {
  pieces = ["(", ")", "[", "]", ":", " ", "?", "default", "é", "5", "m", "in", ",", "Y/n", "-", "/"]
  for line in [text, picks.map(pick => pieces[pick % 16]).join("")] {
    _ = Prompt.read(line)
    if split_answer(line) is some((prompt, answer)) {
      expect line.starts_with(prompt) and line.trim_end().ends_with(answer)
    }
  }
}

expect Prompt.read("Notch [optional]:").is_surely_question
