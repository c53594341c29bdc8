// Splits text into words, numbers and punctuation marks.
import scan
import unicode

pub type Kind = word | number | mark

// `is_attached` says that there's no space between it and the token before.
pub data Token { text: Text, kind: Kind, is_attached: Bool }

pub fn split(text: Str) -> List<Token> {
  var scanner = scan.new(text), all = List<Token>(), is_attached = false
  loop {
    start = scanner.offset()
    first = scanner.next() else return all
    if not first.is_space() {
      kind = read_rest(edit scanner, first)
      all.push(Token { text: scanner.text_since(start), kind, is_attached })
    }

    is_attached = not first.is_space()
  }
}

// Keeps "2.5", "kgm2", "e.g", "y/N" and "rotor's" whole.
fn read_rest(edit scanner: scan.Scanner, first: Char) -> Kind {
  if first is '%' | '℃' { return :word }
  if first is 'y' | 'Y' { _ = scanner.eat("/N") or scanner.eat("|N") }
  is_number = first.is_digit()
  if not is_number and first != '°' and not unicode.is_letter(first) { return :mark }
  loop {
    var ahead = scanner
    _ = ahead.eat(".") or ahead.eat("'") or ahead.eat("’")
    more = ahead.eat_chars_while(c => {
      c.is_digit() or (not is_number and (unicode.is_letter(c) or c is '²' | '³'))
    })

    if more == "" {
      return if is_number { :number } else { :word }
    }

    scanner = ahead
  }
}

pub fn join(all: [Token]) -> Text {
  var text = ""
  for token in all {
    if text != "" and not token.is_attached { text.add(" ") }
    text.add(token.text)
  }

  text
}

// Whether it joins two words, as in "cut-in" or "delay_ms".
pub fn Token.is_hyphen(self) -> Bool { @is_attached and @text is "-" | "_" }

// Returns the mark that ends what this one opens, if it's an opening bracket or quote.
pub fn Token.closer(self) -> Text? {
  match @text {
    "(" => ")"
    "[" => "]"
    "\{" => "}"
    "<" => ">"
    "“" => "”"
    "\"" | "'" if not @is_attached => @text
    else => none
  }
}

// Whether it's punctuation that sets off what comes next.
pub fn Token.can_introduce(self) -> Bool {
  @text is "," | ";" | ":" | "=" | "-" | "–" | "—" | "/" | "|" or @closer() is not none
}

expect split("rotor's 2.5kW, e.g. <m²>").map(token => token.text)
  == ["rotor's", "2.5", "kW", ",", "e.g", ".", "<", "m²", ">"]

test "joining the tokens loses nothing but spaces" (text: Text) {
  expect join(split(text)).replace(" ", "").char_list()
    == text.char_list().filter(c => not c.is_space())
}
