// Makes a question from the line that asks it, its menu and the headings above it.
import ./hints { Hints }
import ./labels { Label }
import ./marks
import ./measures { DoubtfulUnits }
import ./menus { Choice, Menu }
import ./prompts { Prompt }
import ./sections { Outline }
import ./units { Units }

// At a menu, `default` is the text of a choice. `round` is how often the question has come up
// before and been followed by results. `whole_name` is its words with any choices that were among
// them.
pub data Question {
  label: Label,
  default: Text? = none,
  doubtful: DoubtfulUnits,
  choices: List<Choice> = [],
  round: Int = 0,
  whole_name: Text? = none,
}

// Returns the text of the choice that has this key, or else the key itself.
pub fn Question.spell_out(self, key: Str) -> Text {
  @choices.first_where(choice => choice.key.equals_no_case_ascii(key))?.text else key
}

// A question as it's read if the lone capital in its square brackets is its default.
pub data Lettered { letter: Text, question: Question }

pub data Asked { question: Question, lettered: Lettered? }

pub fn Asked.as_lettered(self) -> Question { @lettered?.question else @question }

// What a question's own line says. `text` is that line with any choices put in brackets, unless
// they're a part of its name. `is_sure` says that it couldn't be a result.
pub type QuestionLine { text: Text, prompt: Prompt, whole_name: Text?, pub readonly is_sure: Bool }

pub fn QuestionLine.read(line: Str, hints: Hints) -> QuestionLine {
  bracketed = menus.with_brackets(line)
  short = read_prompt(bracketed else line)
  text = if hints.whole_names.has(short.text) { copy line } else { bracketed else line }
  prompt = Prompt { ..read_prompt(text), choices: short.choices }
  is_sure = line.contains("?") or (prompt.is_surely_question and prompt.doubtful_units == "")
  QuestionLine { text, prompt, whole_name: bracketed.map(_ => read_prompt(line).text), is_sure }
}

// Leaves the rounds at 0, for `Rounds.count` to set.
pub fn Asked.of(line: QuestionLine, menu: Menu, outline: Outline, hints: Hints) -> Asked {
  closing = closing_unit(line, menu)
  var question = Question.of(line.prompt, closing, menu, outline, hints), lettered: Lettered? = none
  question.whole_name = line.whole_name
  if Prompt.read_lettered(without_number(line.text)) is some(other)
      and other.default is some(letter) {
    lettered = Lettered { letter, question: Question.of(other, closing, menu, outline, hints) }
  }

  Asked { question, lettered }
}

// If the line has no closing unit, the title of its menu may.
fn closing_unit(line: QuestionLine, menu: Menu) -> Text {
  own = prompts.closing_unit(line.text)
  has_menu = menus.is_bare(line.prompt.text) or not menu.choices_for(line.prompt).is_empty()
  if own == "" and has_menu { prompts.closing_unit(menu.title) } else { own }
}

fn Question.of(
  prompt: Prompt,
  closing: Str,
  menu: Menu,
  outline: Outline,
  hints: Hints,
) -> Question {
  offered = menu.choices_for(prompt)
  title = read_prompt(menu.title)
  is_titled = menu.title != "" and menus.is_bare(prompt.text)
  wording: read Prompt = if is_titled { title } else { prompt }
  other: read Prompt = if is_titled { prompt } else { title }

  // The words come from either the menu's title or the prompt, but both can name units.
  var units = copy wording.units
  if is_titled or not offered.is_empty() {
    known = other.units.known().filter(unit => not menu.choices.any(choice => choice.key == unit))
    units.add(Units { listed: known.join(", "), in_text: other.units.in_text })
  }

  var question = Question {
    label: outline.label(wording.text, units),
    doubtful: DoubtfulUnits.of(prompt, closing),
    choices: marks.settled(offered + prompt.choices, hints.choices),
  }

  shown = prompt.default else question.choices.first_where(choice => choice.is_default)?.key
  question.default = shown.map(key => question.spell_out(key))
  question
}

pub fn read_prompt(line: Str) -> Prompt { Prompt.read(without_number(line)) }

// Leaves out the question's number, which changes when questions are reordered.
pub fn without_number(line: Str) -> Str {
  text = sections.without_step(line.trim().trim_prefix("? "))
  (first, rest) = text.cut(' ')
  is_numbered = first.size > 1
    and first.trim_prefix("Q").trim_chars(ascii_set(".):")).to_u64() is not none
    and not first[first.size - 1].is_digit()
  if is_numbered { rest else text } else { text }
}
