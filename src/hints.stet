// What a whole recording shows about its calculator, and no one line does. Both the recording and
// the release are read with this.
import ./menus { Choice }

pub data Hints {
  // The names, such as "Type", that keep ", 1=PI, 2=PID" among their words.
  whole_names: List<Text> = [],
  // The words of the prompts like "Press Enter to skip:" at which something was typed.
  answered_pauses: List<Text> = [],
  // The words of the pauses that end the results, since a question like "Blades: 3" may follow.
  closing_pauses: List<Text> = [],
  // Whether there's no figure but a remark like "Thrust <= limit", which then counts as one too.
  has_only_inequalities: Bool = false,
  // The lines of each list that was answered as a menu, without its title.
  menus: List<List<Text>> = [],
  // The choices of all its questions.
  choices: List<Choice> = [],
}

// A menu's numbers may be results, and are compared by their position. So if the release has only
// reordered its choices, this returns the lines as they were.
pub fn Hints.in_old_order(self, lines: [Text]) -> List<Text> {
  if @menus.any(menu => menu == lines) { return lines }
  entries = menus.entries(lines).sorted()
  @menus.last_where(menu => menus.entries(menu).sorted() == entries) else copy lines
}
