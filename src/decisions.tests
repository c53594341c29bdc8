import server/scenarios { CommandResult }
import ./machine { run_with_decisions, with_tool }

test "blank lines and comments are skipped, but counted" {
  decisions =
    Decisions.read("\u{feff}# Release 2\r\n\r\n  # Why\n separate  \"a\"\tfrom \"b\" \r\n")
  source = Source { number: 4, text: "separate  \"a\"\tfrom \"b\"" }
  expect decisions.sources == [source]
  expect decisions.separations == [Separation { source, recorded: "a", live: "b" }]
}

test "a name may have quotes and a decision's own words in it" {
  name = each(`Path from hub to tip`, `Bore of the 2" to 3" pipe`, `Use "a" or "b"`, `Gain #2 (°C)`)
  line = Decisions.read("separate \"{name}\" from \"{name}\"").separations[0]
  expect line.recorded == name and line.live == name
}

test "a name only ends at a word of its own kind of decision" {
  separation = Decisions.read(`separate "Mix "a" with "b" first" from "Mix"`).separations[0]
  expect separation.recorded == `Mix "a" with "b" first`
  name = each(`Go from "a" to "b" first`, `Gain with the 2" pipe`, `Use "a"`)
  pairing = Decisions.read("pair  \"{name}\"\twith \"{name}\"").pairings[0]
  expect pairing.recorded == name and pairing.live == name
}

test "the later of a pair and a separation is refused, if their names are in the same order" {
  (recorded, live) = (each("a", "b", "c"), each("a", "b", "c"))
  lines: List<Text> = [`pair "a" with "b"`, "", "separate \"{recorded}\" from \"{live}\""]
  mistake = mistake_in(each(lines, lines.reversed()).join("\n"))
  if (recorded, live) == ("a", "b") {
    expect mistake == Mistake { line: 3, problem: :contradiction }
  } else {
    expect mistake is none
  }
}

test "a malformed line is refused by its number" {
  (line, problem) = each(
    (`split "a" from "b"`, Problem.unknown),
    (`convert kW to MW by 0.001`, :convert),
    (`convert "kW" to "" by 0.001`, :convert),
    (`convert "kW" to "MW"`, :convert),
    (`convert "kW" to "MW" by 1/1000`, :convert),
    (`convert "MW" to "kW" by 1,000`, :convert),
    (`convert "kW" to "MW" by 0`, :factor),
    (`convert "kW" to "MW" by -0.001`, :factor),
    (`convert "kW" to "MW" by 1`, :factor),
    (`convert "kW" to "MW" by 0.100e1`, :factor),
    (`separate`, :separate),
    (`separate a from b`, :separate),
    (`separate "a" from "b`, :separate),
    (`separate "a from "b"`, :separate),
    (`separate "a" from "`, :separate),
    (`separate "a" to "b"`, :separate),
    (`separate "" from "b"`, :separate),
    (`separate "a" from "b" # why`, :separate),
    (`separate "a" from "b" "c"`, :separate),
    (`separate "a" and "b" from "c"`, :separate),
    (`separate "a" from "b" from "c"`, :separate),
    (`separate "a" with "b"`, :separate),
    (`pair`, :pair),
    (`pair "a"`, :pair),
    (`pair a with b`, :pair),
    (`pair "a" with "b`, :pair),
    (`pair "a with "b"`, :pair),
    (`pair "a" from "b"`, :pair),
    (`pair "" with "b"`, :pair),
    (`pair "a" with " "`, :pair),
    (`pair "a" with "b" # why`, :pair),
    (`pair "a" and "b" with "c"`, :pair),
    (`pair "a" with "b" with "c"`, :pair),
    (`accept "a" from "1" to "2"`, :unknown),
    (`accept default "a" from 1 to 2`, :default),
    (`accept default "a" from "1"`, :default),
    (`accept default "a" from "1" to "2" to "3"`, :default),
    (`accept move "a" from 1 to 2`, :move),
    (`accept move "a" from "1%" to "2%"`, :move),
    (`accept move "a" from 1% to 2,000%`, :move),
    (`accept move "a" from 1% to 2% or so`, :move),
    (`accept move "a" from -12% to -13%`, :backwards),
    (`accept move "a" from 0.10000000000000000001% to 0.1%`, :backwards),
  )

  expect mistake_in("# Release 2\n{line}\nnonsense") == Mistake { line: 2, problem }
}

test "two units have one conversion in each direction" {
  lines = """
    convert "kW" to "MW" by 0.001
    convert "MW" to "kW" by 1000
    convert "kW" to "W" by 1e3
    convert "W" to "MW" by 1e-6
    convert "kilowatts" to "megawatts" by 0.001
    """
  expect mistake_in(lines) == Mistake { line: 5, problem: :repeated }
}

fn mistake_in(file: Str) -> Mistake? {
  _ = Decisions.read(file) catch mistake { return mistake }
  none
}

test "any text can be tried as a decision" (text: Text) {
  _ = mistake_in(each("", "separate \"", "pair \"") + text)
}

test "a second conversion of the same units is refused" with scenarios {
  decided = """
    convert "kW" to "MW" by 0.001
    convert "kilowatts" to "MW" by 0.01
    """
  log = "Rated power (kW) [5000]: 3300\n== Results ==\nPower demand = 3.3 MW"
  stderr = "reprise: \"decisions.txt\": line 2: these units are already converted\n"
  with_tool(() => {
    expect run_with_decisions(decided, [("old.txt", log)]) == CommandResult { exit_code: 2, stderr }
    expect Exec.calls.is_empty()
  })
}

test "nothing is run if two questions are both separate and paired" with scenarios {
  decided = """
    separate "Zeta" from "Damping ratio"

    pair "Zeta" with "Damping ratio"
    """
  log = "Zeta [0.7]: 0.65\n== Results ==\nGain: 5"
  stderr = "reprise: \"decisions.txt\": line 3: two questions can't be both paired and separate\n"
  with_tool(() => {
    expect run_with_decisions(decided, [("old.txt", log)]) == CommandResult { exit_code: 2, stderr }
    expect Exec.calls.is_empty()
  })
}
