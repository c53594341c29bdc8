# Notes

## Open questions
There are none.

## Rules that must always hold
LIMITS.md lists the layouts that are known to be misread, and so can get past these.

1. A value never crosses to other units: an old answer isn't typed there, and a figure doesn't hold there,
   wherever in the name the units stand and however alike the other words are. Only its product may, by a
   `convert` line for those units, multiplied exactly.
2. An old answer is never typed on a guess: not when two recorded questions match a live one about
   equally well, and no result rests on one that two live questions match about equally well.
3. Where the old session accepted a default, the old value or its product is typed, and a changed
   default is reported.
4. Every recorded answer is listed once, as used or unused, and none is used or converted twice.
5. A session is only called the same if it ran to its end, every old figure came back within tolerance,
   and no remark in its old results is gone, apart from what's ignored. It's only accepted if it ran to its
   end, and a line covers every change that would make it different.
6. No figure goes uncompared because another section has one of the same name. But `== Results ==` after
   unrelated headings of its own level is the whole session's, so there the later figure replaces the earlier.
7. A question that hasn't changed, or only spells its unit another way, still gets its old answer.
8. Outside the stated limits, a session that has a figure is the same against an unchanged release. If a
   result changes from run to run, as a date does, rule 5 comes first.
9. An option never applies to a question, figure or remark that lacks one of its words, even if it has a synonym.
10. A `pair` line changes no answer and no verdict in a session that lacks either of its questions.
11. Every difference is in exactly one group of the summary.
12. No release is left running, and one that hangs can't hold up the other sessions.

## Other rules
**Reading**
- A folder stands for every file in and below it that isn't hidden. If one can't be read, nothing runs.
- Results start at a heading with "results", "summary", "figures" or "recommended" in it. From there
  to the next question, any line with a name or a number is a figure, even one that looks like a
  heading. So is a table's title line that has no rows under it.
- A question that could be a result, as `Thrust: 5` could, doesn't end the search for figures.
- A numbered list of results is compared even if a question comes next. It's only taken for a menu
  alone if its items have no numbers, or the question is like `Choice:` or has a default on the list.
  If the old answer was one of its choices, reordering it and changing nothing else makes no difference.
- Elsewhere `Name = 5` is a figure, unless it shows a default or a question mark. `Name: 5` is an
  answer, but is compared as a figure if the release prints it and doesn't ask it.
- After a results heading, `Gain[1]: 5`, `Poles: [5]` and `> 5` are figures, unless an earlier question
  was written that way.
- A number, a yes or a no on the line after a prompt is its answer, as is a list if its default is one.
  So is other text, if the prompt shows a default and most of the recording's answers are on the next
  line.
- A prompt with no words, such as `>> `, `? ` or `[5000]: `, takes its question from the nearest line above
  that isn't blank, unless that's a figure, a pause, a part of a menu or a remark like `The loop is stable`.
  After a complaint, or straight after its answer, it repeats its question. `> ` takes whatever line is
  straight above it.
- A line that ends at its colon, with no space, default or question mark, is a heading unless a number,
  a yes or a no follows it. So `Geometry (m):` gives its units to what's under it.
- A lone number in round brackets is a default, unless a word follows it or another default is shown.
  A list such as `(1, 2, 4)` isn't one.
- `−` (U+2212) is a minus sign.
- A name that's nothing but a unit is listed as "Value", as in `Value (rpm)`.
- A version in a line after the results, as in `*** End of Tuner 1.4 ***`, is a figure like any other.
  `--ignore` leaves it out.
- What a common command such as `ls`, `cat` or `date` prints is left out, unless it has a line that's surely
  a question. So is another program's output with no such line or results heading, once the recording has
  shown which program prints the results.
- Only the last value of a figure counts, if its own section works it out again after a question.
- Results belong to the section that their heading is in. If either the recording or the release has one
  name in two sections' results, both put the section first, as in `Pitch loop / Results / Gain`. Options
  and decisions go by that name. A figure with no namesake is compared wherever it's printed.
- `== Results ==` after `== Pitch ==` may be the whole session's. It's only that section's if other results
  follow a counterpart, whose title is an opposite such as `Yaw`, or has a word in common.
- An answer that the old release complained of and asked for again in that round isn't reused.

**Remarks**
- The remarks of every round count, and one that was made twice has to come back twice.
- A remark may move, be wrapped to another width or come back as a heading. But two that change places
  between headings or rounds are both lost. `--rename` doesn't apply to a remark's words.
- A comparison sign counts as a word. `<=` and `≤` are one sign, and `<` is another. If a recording has no
  figure, a remark with `<=`, `>=` or `!=` counts as one too (rule 8).
- A list item's number isn't among its remark's words.
- Between the results and a question, a line in capitals, between stars, after an arrow, above a rule or
  with a word like "stable" or "failed" is a remark, and not that question's heading. A list there is
  remarks too, unless the prompt is like `Choice:` or was answered from the list.
- The shell's lines run from its prompt to the calculator's next question. A complaint about an answer
  isn't a remark either.

**Answering**
- An unknown word in brackets counts as a unit. Units that appear or disappear count as different.
- A name still ends with "in" and a word if brackets follow, unless they have a known unit. The word's
  case doesn't matter if it has four letters or more and doesn't start with M. "Cut in" doesn't count.
- What scales a unit, such as "thousands", "x 1000" or "for each", has to be the same too.
- A heading's units apply to what's under it, unless that states its own. A unit that's only mentioned
  in passing, as in `Yield per year`, counts beside the heading's. In a heading, it doesn't count.
- After a withheld answer, the replay takes a value from `--answer` or else the release's default, and
  says so. With neither, it stops that session.
- A question that's asked twice is a tie, unless a results heading came between the two. Then each
  round gets its own answers.
- A new question is treated as one whose answer is withheld. It doesn't make a session different, and
  nor does a rewording or a new figure.
- A menu choice is followed by its text, and is withheld if that's no longer offered. The very same
  text comes first, and then one with the same keywords and units. Several keys, as in `1,3`, are
  withheld unless each still stands for the same text.
- `PI (default, fastest)` is listed as `PI`, and is followed whether "fastest" stays or moves with the mark.
  It's `PI (fastest)` if the menu has another PI, or if the recorded PI had another note.
- Choices in a prompt count with or without brackets. Without, they stay in the question's name if
  they tell it from another recorded one, or if something else was typed.
- Opposites such as fore-aft and side-side never match, even if one is only in a heading.
- Two questions or figures that name no part themselves never match under headings that name different
  parts. The parts are rotor, generator, blade, wind, tower, hub, nacelle, gearbox and drivetrain. "Wind
  turbine" names none. If one really moved, `--rename Rotor=Generator` follows a whole section, and
  `--rename "Rated power=Generator rated power"` just that one.
- Before a number, `<` and `>` mean "below" and "above", so one never matches the other.
- If the release asks a question again in the same round, the session stops, even if it got a product.
- A prompt that only says to press Enter to do something gets Enter, and isn't listed. It's a question
  if it offers a value or another key, as "to use PID" and ", q to quit" do, or if the old session typed
  an answer there. One that looks like a question, as `Press [Enter] to plot:` does, ends the results
  if a line like `Copies: 2` is next.
- An answer of more than 4,095 bytes stops the session, since Linux would cut it short. It's still listed as used.
- The words given to an option may include the units of the question or figure, but not only those.

**Decisions**
- The file is UTF-8. Spaces around a line and between its parts don't count. A name may have quotes in
  it, with no escape. A comment can't follow a decision. A factor or a percentage is a plain number.
- `convert` also takes a unit that isn't known, if the listing has it in a name's closing brackets or
  after a closing "in". `"-"` stands for no unit. A line from a unit to itself covers nothing.
- The unit that's listed after a name is taken for its value's, even if it's mentioned in passing. One that
  follows a number or is in a table's first column is another unit, so `Power at 12 m/s (kW)` isn't
  converted. Nor is `Delay in samples` under a heading that has units.
- A product isn't typed if it's a key or a choice on the new menu.
- An old default that isn't a plain number is reported as it was shown. At a converted question it always
  counts as changed if it has a digit, as `5,000` does.
- `--tolerance-for` goes by a converted figure's new name, and an amount is in the new unit.
- The questions of a `separate` or a `pair` have met if one is in a recording and the release asked the
  other in that session, however unlike they are, and whatever was typed.
- A line that separates or pairs a question with itself does nothing, and is listed as not needed.
- A question may be in several `pair` lines, and a line may be repeated.
- The rules that must always hold outrank a `pair`. So it can't swap two unchanged names (rule 7), cross
  units (rule 1) or win against another `pair` (rule 2).
- A `pair` overrides opposites and headings. But as with any rewording, a yes or no doesn't go where the
  default is a number, nor the other way around.
- A `pair` only settles a tie for its own two questions. Each is still a rival when others are matched.
- Where a `pair` makes a lone capital a changed default, `Class [A]:` may be named `Class (A)` or `Class`,
  as it's listed without the line or with it.
- A default that came or went is accepted as `"(nothing)"` or `""`. A figure that was zero, or isn't one
  number, has no percentage, so its move can't be accepted.
- A line counts as having covered a change even in a session that's different or unchecked.

**Running**
- The release runs in the current folder, with TERM=dumb, on a terminal 200 columns wide.
- It's killed and run again if it turns out that a later question is a rival for an answer that has been
  typed, or that a recorded `[A]` was a default. So it may run more than once for a session.
- /proc tells whether it's waiting for input. Where /proc doesn't say, a question is a line that ends
  like a prompt, followed by half a second of silence.
- The figures of a release that doesn't exit with 0 aren't compared.

**Causes**
- A moved figure is put down to the first of these that fits: rounding, an old answer that didn't reach
  the release, a new question or an answer that exactly the moved sessions share, or the calculation.
- A converted figure's precision is its last digit's worth, times the factor. So 5270 kW to 5.3 MW is
  rounding, as is 5.3 MW to 5270 kW, but 5000 kW to 5.3 MW isn't.
- A changed default or a converted answer is never given as the cause of a move.
- An accepted move still counts as a move when the cause is sought for other sessions.
