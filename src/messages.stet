// Knows the words of a calculator's messages, and of its complaints about an answer.
import ./words { all_words }

// Whether the line is a message such as "Note: speeds are in rpm", which only looks like an answer.
pub fn is_message(line: Str) -> Bool {
  (first, some(_)) = line.cut(':') else return false
  first.trim().lower_ascii() is "note" | "warning" | "error" | "hint" | "tip" | "info" | "version"
}

const refusals = [
  "invalid", "must ", "out of range", "try again", "not a ", "not valid", "could not", "too high",
  "too low", "too large", "too small",
]

// Whether the line has words that refuse an answer.
pub fn is_refusal(line: Str) -> Bool {
  lower = line.lower_ascii()
  lower.trim_start().starts_with("error:") or refusals.any(words => lower.contains(words))
}

// Also counts words that a question may well have, as "Tracking error: 3" does.
pub fn may_be_complaint(line: Str) -> Bool {
  lower = line.lower_ascii()
  is_refusal(line) or ["error", "expected", "please enter"].any(words => lower.contains(words))
}

const demands = [
  "a number", "a numeric", "a whole number", "a positive", "a valid", "a value between",
  "an integer", "y or n", "yes or no",
]

// Whether the line only complains of the answer to this question, and doesn't ask another.
pub fn only_complains(line: Str, question: Str) -> Bool {
  lower = line.cut('(').0.lower_ascii()
  if lower.cut_text("must ") is (subject, some(_)) {
    known = all_words("{question} the it that you value number answer input")
    return is_refusal(subject) or all_words(subject).all(word => known.has(word))
  }

  is_refusal(lower) or (may_be_complaint(lower) and demands.any(demand => lower.contains(demand)))
}
