// What a whole recording shows about its calculator, and no one line does. Both the recording and
// the release are read with this.

pub data Hints {
  // The names, such as "Type", that keep ", 1=PI, 2=PID" among their words.
  whole_names: List<Text> = [],
  // The words of the prompts like "Press Enter to skip:" at which something was typed.
  answered_pauses: List<Text> = [],
  // Results come after a question, or after a pause if there's none.
  asks_nothing: Bool = false,
}
