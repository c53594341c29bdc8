// Tells a prompt that only asks for Enter from a question.
import ./prompts { not_letters }
import ./tokens { Token }

// Whether the line is like "Press Enter to continue", where nothing that's typed could matter.
pub fn is_usual(line: Str) -> Bool {
  purpose_of(line)
    is some("" | "continue" | "proceed" | "start" | "begin" | "exit" | "quit" | "finish" | "close")
}

// Whether the line says to press Enter to do something, and offers no value or other key.
pub fn is_pause(line: Str) -> Bool {
  if purpose_of(line) is none { return false }
  if is_usual(line) { return true }
  all = tokens.split(line.lower_ascii().trim_chars(ascii_set(" .:>!*=-")))
  start = all.find_where(token => token.text == "to") else return false
  for at in start + 1..all.size {
    if offers_more(all[start..at], all[at], all.get(at + 1)?.text else "") { return false }
  }

  true
}

pub fn words_of(line: Str) -> Text {
  line.lower_ascii().split_in(not_letters).filter(word => word != "").join(" ")
}

// Returns the words after "Press Enter to", or none if the line doesn't start like that.
fn purpose_of(line: Str) -> Text? {
  words = words_of(line)
  rest = words.trim_prefix("please ").trim_prefix("press ").trim_prefix("hit ")
  (key, purpose) = rest.cut_text(" to ")
  is_key = key is "enter" | "return" | "any key" | "the enter key" | "the return key"
  if is_key and rest.size < words.size { purpose else "" } else { none }
}

// Whether a word or a mark of the purpose brings in a value or another key.
fn offers_more(before: [Token], token: Token, next: Str) -> Bool {
  last = before.last()?.text else ""
  if token.kind is :number or (token.kind is :word and token.text.size == 1) {
    is_named = last is "region" | "step" | "stage" | "page" | "mode" | "case" | "notch" | "filter"
    return not is_named and not (token.text == "a" and next is not "to" | "for" | "")
  }

  match token.text {
    "accept" | "keep" | "use" | "take" | "select" | "choose" | "assume" =>
      last is "to" | "and" and next is not "" | "going" | "a" | "an" | "another"
    "with" | "using" | "as" => next != "the"
    "default" | "defaults" | "or" | "else" | "otherwise" | "press" | "hit" => true
    "esc" | "escape" | "ctrl" | "tab" | "backspace" => true
    "type" => next != ""
    "key" => last is "any" | "other"
    "[" | "=" | ":" | "?" | ">" | "\"" | "'" => true
    ")" => before is [.., bracket, _] and bracket.text == "("
    // As in ", back to edit".
    "to" | "for" => before is [.., mark, _] and mark.kind is :mark and not mark.is_hyphen()
    else => false
  }
}

expect is_pause(each("Press Enter to continue...", "-- Hit <Return> --", "Press any key to exit: "))

expect not is_pause(
  each("Press Enter to accept 5: ", "Press Enter to quit, or a gain: ", "Enter: ")
)
