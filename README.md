# reprise

Replays recorded tuning sessions against a new release of an interactive calculator. It runs the
release on a pseudo-terminal, matches each live question to a recorded one by its words, units and
section, types the old answers and compares the final figures. Then it groups the differences across
all the sessions by their likely cause. It runs on Linux.

## Running it
`stet build` writes the program to tmp/main. The demo's calculator needs Python 3.

    tmp/main replay --release demo/tune-2 demo/sessions

Each session gets a listing, with every recorded answer marked used or unused. A summary follows:

    1. The default changed in "Pitch controller / Damping factor"
       - from 0.7 to 0.8, and a typed answer overrode it (2 sessions)
       - from 0.7 to 0.8, and the old default was entered (2 sessions)
       in every session

    2. The units changed in "Turbine / Rated power (MW)"
       - the answer to "Turbine / Rated power (kW)" was withheld, and the release's default was taken (4 sessions)
       - Results / Rated torque (kN·m) moved by -33.3% to +51.5% (2 sessions)
       in every session

    3. The calculation changed where "Tower / Enable the notch filter" is yes
       - Results / Speed filter corner (Hz) moved by -12.5% (2 sessions)
       in demo/sessions/2022-hill-farm.txt, demo/sessions/2024-repower.txt

The exit code is 0 if every session is the same or accepted, 1 if some are different, and 3 if some are
unchecked, because they stopped early or had no figures. It's 2 if the replay couldn't be done at all.

| Option | What it does |
|-|-|
| `--arg WORD` | Passes an argument to the release. |
| `--tolerance 0.5%` | Sets how far a figure may move, as a percentage or an amount. The default is 0.1%. |
| `--tolerance-for "phase margin=0.5"` | Sets that for the figures that have these words in their name or section. |
| `--ignore "elapsed time"` | Leaves out the figures and remarks that have these words. |
| `--answer "water depth=30"` | Types this at a question that has these words, if it gets no old answer. |
| `--rename Zeta=Damping` | Replaces wording in the recordings, where a rewording is too great to follow. |
| `--decisions FILE` | Applies the team's decisions about this release (see below). |
| `--jobs 8` | Runs several sessions at once. The default is 1, in case the release writes files. |
| `--timeout 5m`, `--max-output 64M` | Limit each session. The defaults are 60s and 16M. |

`--tolerance-for`, `--ignore` and `--answer` only pick out what has every one of their words in its name or
section, even a word like "input" or "the". Case, plurals and abbreviations such as "max" and "freq" don't
matter. A synonym is another word, so "rated" doesn't pick out `Nominal power`.

A recording is a terminal transcript, as `script` writes it or as plain text. It doesn't mark what
was typed, so check how one of yours is read before you trust a replay:

    tmp/main show demo/sessions/2023-north-bank.txt

LIMITS.md lists the layouts that are known to be misread.

**Read the list of rewordings in the summary,** even if every session is the same. One changed word in a
long question can pass as a rewording, so the answer to `Tower notch filter depth` is typed at
`Tower notch filter width`. A `separate` line in the decisions stops that.

## Decisions
When a release changes something on purpose, put that in a file, so that only the other changes stand out.
All four of the demo's sessions are accepted under its file:

    tmp/main replay --release demo/tune-2 --decisions demo/decisions.txt demo/sessions

Each line has one decision. Blank lines and those that start with `#` are skipped, but counted.

    convert "kW" to "MW" by 0.001
    separate "Tower notch filter depth" from "Tower notch filter width"
    pair "Pitch loop / Zeta" with "Pitch loop / Damping ratio"
    accept default "Damping ratio" from "0.7" to "0.8"
    accept move "Results / Filter corner (Hz)" from -13% to -12%

Write a name exactly as the listing prints it, with its section and units. In `accept`, the old or the
new name will do, and the first line that fits counts.

- **`convert`** covers a question or a figure that went from the first unit to the second, in any spelling,
  and names no other unit or scale. A unit after "each" or "every" isn't covered, as in `Gain for each kW`.
  It's never reversed or chained. The old value has to be one plain number (`-1.5` or `2e3`, not `3,300`),
  and not from a menu. It's multiplied exactly. At a question, the product is typed in preference to any
  `--answer`, the answer stays `unused`, and the old default is converted too. A figure is compared as if it
  had been recorded under its new name, but keeps the precision that it was printed with when its cause is
  sought. A heading's unit counts for all that has none of its own, so `Blades` under `Geometry (m)` is
  converted as well.
- **`separate`** says that a recorded question and a live one don't match at all, which can settle a tie.
  It can't separate a question from itself.
- **`pair`** says that a recorded question, which is named first, is now asked as a live one, however unlike
  their names are. It doesn't apply to figures. The two are answered, listed and grouped as any rewording
  is, so a pair alone leaves a session the same, and other units still need a `convert`. It comes ahead of
  any other rewording of either question, which can settle a tie. But an unchanged question keeps its own
  answer, and two pairs that compete in one session are a tie.
- **`accept default`** covers exactly that change, in the new unit if it's converted. The old default is
  still typed.
- **`accept move`** covers a move whose percentage, before rounding, is in that range, ends included. The
  figure still doesn't count as held.

A session that would be the same but for covered changes is `accepted`. Those changes leave their usual
groups for a last one, "Accepted in the decisions". Above the totals, `Not needed` quotes each `convert`
or `accept` that covered nothing, and each `separate` or `pair` whose questions never met in a session.

Nothing runs, and the exit code is 2, if the file can't be read or has a malformed line, a factor that's 1
or isn't positive, a backwards range, a second `convert` from and to the same units, or a `pair` and a
`separate` with the same two names in the same order.

## Remarks
In the results, a line of words is a remark unless it's a figure, a question, a part of a menu, a heading
over one of those, or the shell's. `The loop is stable` is one, and so is a bare `STABLE`.

Each old remark has to come back with the same words, whatever their case, spacing or punctuation, and
the same comparison signs, or the session is different. A lost one is listed as `missing`. A new one is
listed as `extra`, and changes no verdict. Remarks aren't figures, so a recording with nothing else is
unchecked, and `show` doesn't list them.

## Figures in sentences
A rewording can't be told from a reversal. So **if no colon, lone equals sign or column gap sets a figure's
number apart, it only matches a figure with the same words and comparison signs.** Otherwise it's missing.
`Thrust is within the limit of 800 kN` doesn't match `Thrust exceeds the limit of 800 kN`, nor
`Overshoot < 5 %` match `Overshoot > 5 %`. Case and punctuation don't count, and units are compared as usual.
A row of dots is a column gap, but spaces after a sign aren't. `--rename` follows a harmless rewording of
the words before the number.

## How units are read
A unit that the program knows (see src/units.stet) counts wherever it stands in a question or a
figure's name. It's listed in its standard spelling after the remaining words, so
`Rated power (kilowatts electrical)` becomes `Rated power electrical (kW)`. Several units all have to
be the same, in the same order. One that follows a number counts too, but is listed with its number,
as in `Pitch at 12 m/s (deg)`.

Some words may or may not be units: "in", "min", "second" and a lone letter. **Such a word counts as
a unit, unless a word, a number or a unit comes next and nothing introduces it as one.** It's
introduced by a number, by "in", or by punctuation such as a bracket, a comma or a dash.

| A unit | Not a unit |
|-|-|
| `Hub height m`, `Tip clearance <in>` | `Enter min pitch angle`, `Filter A order` |
| `Time in min before a restart` | `Second tower mode`, `Gain in region 2` |
| `Hub height (m above ground)` | `Pitch min (deg)`, `Inertia J (kg m2)` |

Two names that each end with "in" and one word, as `in kWe` and `in MWe` do, have other units if those
words differ, unless they're known spellings of one unit. That goes for `in operation` and `in service`
too, and `--rename` doesn't bridge it.

A factor or a power is a part of the units, as in `(1e3 Nm)`, `(×10³ kg)`, `(rpm/10)` or `(deg s⁻²)`, though
it's listed among the words. `[1e3 Nm]` could also be a default, so an answer that was typed doesn't go
between that and `[Nm]` or `[1e6 Nm]`. After a word like "at" or "max", a number is an amount and not a factor.

## How defaults are read
A default counts if it's marked on a menu, or is in round or square brackets, as in `[0.7]`, `[Y/n]`,
`(default: 4, 8, 12)` or `[Enter for 5]`. It's typed as it's shown, even if that's `5,000` or
`same as rated`. A hint such as `[optional]` or `[Enter to skip]` isn't one.

`[Y|n]` is read as `[Y/n]` is. On a menu, these marks count:
- "Default" in any case, in brackets, alone or among other notes: `(default)`, `[DEFAULT]`, `<Default>`,
  `(the default)` or `(default, fastest)`. `(default gains)` and `(not default)` aren't marks.
- The same after an arrow: `<- default`, `<-- default`, `← default` or `-> default`.
- Failing any other default, a lone `*` on exactly one choice: `* 1) PI`, `1) *PI`, `1) PI *` or `1) PI (*)`.
  It isn't a mark in a name like `A*`, or in `LQR*` beside `LQR`.

A default that's only in the sentence, as in `Mode, default fast:`, is read as words. Then Enter alone is
pressed, and a change shows as a rewording or a new question. One that looks like a unit or a range, as
`[A]` and `[1-3]` do, is read as that.

But a lone capital in square brackets is a default if the two releases show different ones and no other
default, and the old answer was Enter or a lone letter. So `Turbulence class [A]:` to `[B]` is a changed
default, and `Rated current [A]: 1200` is in amperes.

## What's proved
These rules share four gaps:
- They start from the questions, answers, figures and remarks as they were read off the screen. **A
  misreading would pass them all,** and reading is only tested. LIMITS.md has misreadings that let a
  changed result be called the same.
- They cover a session's last run. If a later question turns out to be a rival, the release is run again.
  **The abandoned run may have had an answer at the wrong question,** and the listing doesn't show that.
- They take the options and decisions as given. That yours reach the replay is only tested.
- They say nothing of a run in which this program crashes.

**Answers**
- An old answer only goes to a question in which the same units were found, and to no more than one.
  If both questions were found to end with "in" and a word, it's the same word. Units in brackets that
  could be a default or choices, such as `[4, 8 m/s]` or `[1e3 Nm]`, are only tested.
- An answer or its product only goes to a question that's paired with its own, or whose wording was judged
  close enough. The match has to score clearly above its rivals, which are the other recorded questions of
  that round and the other live ones. A recorded question is no rival if its answer was refused, or is a
  yes or no where the default is a number, or the other way around.
- Neither an answer nor its product goes to a question that a `separate` line sets apart from its own.
- If the very same question was answered twice in a round, it gets neither answer. Two wordings with
  the same keywords, section and units score the same against any third, unless just one is separated
  from it or paired with it.
- An unchanged question gets its old answer, whatever else is asked, if it comes once in its round on
  both sides. That holds even if its default has moved to another number, unless that could be a factor.
- The replay only starts over at a question that's new to it. It forgets the questions that it has seen
  if a lone capital is read another way, which can happen once for each question.
- The old answer is chosen for a rewording that has the same units, is close enough and clearly leads.
  It's also chosen for a paired question that has the same units, whatever its words, unless another pair
  or an unchanged question is a rival. Neither holds for an answer that was refused, has been used, is no
  longer on the menu, or is a yes or no against a number. That the replay acts on this choice is only tested.
- Two questions are paired exactly if a line has both of their names, and a pair changes the score of no
  other two. Following a name that loses its `(A)` to a default is only tested.
- Away from menus, what's typed is the old answer, or the old default where that was accepted. At a
  menu, a choice that's still listed once in the same words gets its key, and a listed key is only
  chosen if its text was judged to be the old choice.
- Nothing is handed to the terminal as an answer but those, a product, a value from `--answer`, or Enter.
- Each answer that was read from the recording has one entry in the listing, marked used exactly if it
  was handed to the terminal. One of over 4,095 bytes is marked used too, though it's never sent and the
  session stops.
- At a question that got its old answer or its product, a default counts as changed exactly if it has
  come, gone or taken another value, or has a digit and can't be converted along with its answer. 0.7 and
  0.70 are one value, as are Y and yes.

**Conversions**
- An answer or a figure is only converted by a line whose two units were found in its old name and its
  new one, with no other unit or scale found beside them. The old value is one number with no comma, and
  the multiplication is exact. Writing the product's digits is only tested, as are units that could be a
  default, other words after "in", and a factor that stands apart from its unit.
- No answer is converted twice, or both used and converted, and a product is never a key of the live menu.

**Verdicts**
- A session is only called the same if the release exited with 0, no answer was withheld or left
  unasked, no default changed, and every old figure that isn't ignored came back in its units and
  within tolerance. That arithmetic is exact. An answer is only excused if the old release refused it,
  `--ignore` matched it or it's compared as a figure.
- "Came back" means that the release printed some figure with those units and such a value. If either was
  read as a sentence, they were judged to have the same words and signs. That it's the right figure, from the
  right section, is only tested, and **a figure that holds under another name isn't listed.**
- A session is only the same or accepted if each old remark is ignored or has its words on some line of
  the replay. A remark is excused if it was judged to be a part of a live question, and all are if they
  were judged to be only wrapped to another width.
- A session is called the same if the release exited with 0, took every old answer, kept its defaults
  and printed each old figure within tolerance under its old name, and no remark was judged lost. A
  sentence has to keep its words too. There has to be a figure, and no two may be listed under one name.
- A session that exited with 0 and has a figure is accepted exactly if it has a conversion, a changed
  default or a moved figure, each is covered, and nothing else keeps it from being the same. A default is
  covered exactly if a line has its name and both values. A move is only covered if a line has its name
  and a range that holds its exact percentage.
- A session is unchecked exactly if it didn't exit with 0 or had nothing to compare. Once the sessions have
  run, the exit code is 0 exactly if all are the same or accepted, and 3 exactly if one is unchecked.

**Differences**
- Each withheld answer, new or dropped question, changed default, figure that didn't hold, lost remark
  and run that broke off is among the differences. So is every session that isn't the same. A
  covered change is there under its line of the decisions.
- Each difference goes into exactly one group, and that group's title is in the summary.

## What's only tested
- Reading a screen: its prompts, units, defaults, menus, sections, numbers and figures. The tests begin
  with the screen's text, and know the right answer without asking the program. They try every pair of
  over 150 spellings of units, a unit beside any two other remarks, each way to show a default,
  look-alike menu choices, shuffled menus, 84 forms of prompt, corrected answers in several rounds, and
  printouts that mix some 40 layouts of a result.
- Reading factors and powers, a menu's marks, a sentence's words and signs, and the question above a prompt
  with no words, and telling the shell's output from the calculator's.
- That each section keeps its own figures, and that they're compared with that section's in any order.
- Which lines are remarks or pauses, when a lone capital is a default, and that a reordered menu after
  the results changes nothing.
- That a remark has to come back as often as it was made, and not in another's place, but may be spelled
  another way, move or have new ones beside it.
- Which keywords a wording has, and so which rewordings count as one question or choice. The vocabulary
  is in src/words.stet. Generated tests put ties on either side, in any order.
- Withholding several keys at once, as `1,3`, at a menu that has been renumbered.
- That a `pair` changes no answer or verdict in a whole session that lacks either of its questions.
- Matching a figure whose name has changed, and which names an option's words pick out.
- Reading the decisions, that a `convert` or an `accept move` applies wherever it should, that the first
  line that fits counts, and which lines aren't needed.
- Choosing a figure's likely cause, and the text of the listing and of the lines under a group's title.
- Reading the files and options, and everything to do with the terminal: telling a question from a slow
  calculation, sending the keys, the limits, and leaving no process running. The scripts in test/ try
  those on real programs.
