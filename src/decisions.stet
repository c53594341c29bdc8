// The team's decisions about a release, as they're read from the file that --decisions names.
import ./conversions { Conversion }
import ./labels { Label }
import ./numbers { Number, Percentages }
import ./report
import ./units

// A line of the file. The first has the number 1.
pub data Source { number: Int, text: Text }

pub Source is Shown {
  fn text(self) -> Text { "line {@number}: {@text}" }
}

pub data Separation { source: Source, recorded: Text, live: Text }
pub data Pairing { source: Source, recorded: Text, live: Text }

// `from` and `to` are as the listing prints them.
pub data AcceptedDefault { source: Source, name: Text, from: Text, to: Text }

pub data AcceptedMove { source: Source, name: Text, range: Percentages }

// Each list is in the file's order.
pub data Decisions {
  sources: List<Source> = [],
  conversions: List<Conversion> = [],
  separations: List<Separation> = [],
  pairings: List<Pairing> = [],
  defaults: List<AcceptedDefault> = [],
  moves: List<AcceptedMove> = [],
}

// Returns the names of the live questions that this recorded one doesn't match.
pub fn Decisions.separate_from(self, recorded: Label) -> List<Text> {
  claim every line in @separations {
    if recorded.is_named(line.recorded) { result.has(line.live) }
  }

  @separations.filter(line => recorded.is_named(line.recorded)).map(line => line.live)
}

// Returns the names of the live questions that this recorded one is now asked as.
pub fn Decisions.paired_with(self, recorded: Label) -> List<Text> {
  claim every line in @pairings {
    if recorded.is_named(line.recorded) { result.has(line.live) }
  }

  claim every name in result {
    any line in @pairings { recorded.is_named(line.recorded) and line.live == name }
  }

  @pairings.filter(line => recorded.is_named(line.recorded)).map(line => line.live)
}

pub table Problem | message: Str {
  unknown         | "a decision starts with convert, separate, pair, accept default or accept move"
  convert         | `expected convert "UNIT" to "UNIT" by NUMBER`
  factor          | "the factor has to be positive, and can't be 1"
  repeated        | "these units are already converted"
  separate        | `expected separate "RECORDED QUESTION" from "LIVE QUESTION"`
  pair            | `expected pair "RECORDED QUESTION" with "LIVE QUESTION"`
  contradiction   | "two questions can't be both paired and separate"
  default         | `expected accept default "QUESTION" from "OLD" to "NEW"`
  move            | `expected accept move "FIGURE" from LOW% to HIGH%`
  backwards       | "the range is backwards"
}

pub data Mistake { line: Int, problem: Problem }

pub fn Decisions.read(file: Str) -> Decisions {
  var decisions = Decisions {}
  for at, line in file.lines() {
    source = Source { number: at + 1, text: line.trim() }
    if source.text == "" or source.text.starts_with("#") { continue }
    decisions.add(source) catch problem { fail Mistake { line: source.number, problem } }
  }

  decisions
}

fn Decisions.add(edit self, source: Source) {
  fields = fields_of(source.text)
  match fields {
    ["convert", ..] => {
      line = read_conversion(source, fields) else fail Problem.convert
      factor = line.factor
      if factor.numerator.sign() <= 0 or factor.numerator == factor.denominator {
        fail Problem.factor
      }

      if @conversions.any(other => other.from == line.from and other.to == line.to) {
        fail Problem.repeated
      }

      @conversions.push(line)
    }
    ["separate", ..] => {
      line = read_separation(source, fields) else fail Problem.separate
      if @pairings.any(other => other.recorded == line.recorded and other.live == line.live) {
        fail Problem.contradiction
      }

      @separations.push(line)
    }
    ["pair", ..] => {
      line = read_pairing(source, fields) else fail Problem.pair
      if @separations.any(other => other.recorded == line.recorded and other.live == line.live) {
        fail Problem.contradiction
      }

      @pairings.push(line)
    }
    ["accept", "default", ..] =>
      @defaults.push(read_default(source, fields) else fail Problem.default)
    ["accept", "move", ..] => {
      line = read_move(source, fields) else fail Problem.move
      if line.range.low.is_above(line.range.high) { fail Problem.backwards }
      @moves.push(line)
    }
    else => fail Problem.unknown
  }

  @sources.push(source)
}

fn read_conversion(source: Source, fields: [Str]) -> Conversion? {
  [_, from, "to", to, "by", factor] = fields else return none
  Conversion {
    source,
    from: try unit_in(from),
    to: try unit_in(to),
    factor: try Number.read_plain(factor),
  }
}

// The space lets a unit start with "per".
fn unit_in(field: Str) -> Text? {
  written = (try name_in(field)).trim()
  units.standard(" {written}") else copy written
}

fn read_separation(source: Source, fields: [Str]) -> Separation? {
  [_, recorded, "from", live] = fields else return none
  Separation { source, recorded: try name_in(recorded), live: try name_in(live) }
}

fn read_pairing(source: Source, fields: [Str]) -> Pairing? {
  [_, recorded, "with", live] = fields else return none
  Pairing { source, recorded: try name_in(recorded), live: try name_in(live) }
}

fn read_default(source: Source, fields: [Str]) -> AcceptedDefault? {
  [_, _, name, "from", from, "to", to] = fields else return none
  AcceptedDefault {
    source,
    name: try name_in(name),
    from: labels.listed_value(try unquoted(from)),
    to: labels.listed_value(try unquoted(to)),
  }
}

fn read_move(source: Source, fields: [Str]) -> AcceptedMove? {
  [_, _, name, "from", low, "to", high] = fields else return none
  range = Percentages { low: try percentage_in(low), high: try percentage_in(high) }
  AcceptedMove { source, name: try name_in(name), range }
}

fn percentage_in(field: Str) -> Number? { Number.read_plain(try field.strip_suffix("%")) }

const spaces = ascii_set(" \t")

// Splits a line into its words and its quoted texts, which keep their quotes.
fn fields_of(line: Str) -> List<Str> {
  links: List<Str> = if line.words().first() == "pair" { ["with"] } else { ["from", "to"] }
  var fields = List<Str>(), rest = line
  while rest != "" {
    end = (if rest[0] == '"' { end_of_quoted(rest, links) } else { rest.find_in(spaces) })
      else rest.size
    fields.push(rest[..end])
    rest = rest[end..].trim_start()
  }

  fields
}

// A name may have quotes of its own, so it only ends where the decision plainly goes on. `links`
// are the words that can stand between two of this decision's quoted texts.
fn end_of_quoted(text: Str, links: [Str]) -> Size? {
  for end in 2..text.size {
    if text[end - 1] != '"' or not spaces.has(text[end]) { continue }
    rest = text[end..]
    is_before_quoted = rest.words().first() is some(word)
      and links.has(word)
      and rest.words().get(1)?.starts_with("\"") == true
    if is_before_quoted or not rest.has('"') { return end }
  }

  none
}

// It's none for two quoted texts in a row, as in `"a" or "b"`.
fn unquoted(field: Str) -> Str? {
  inside = try (try field.strip_prefix("\"")).strip_suffix("\"")
  is_two = inside.split('"').list() is [_, between, _, ..]
    and between.starts_with(" ")
    and between.ends_with(" ")
  if is_two { none } else { inside }
}

fn name_in(field: Str) -> Str? {
  name = try unquoted(field)
  if name.is_blank() { none } else { name }
}
