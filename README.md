# reprise

reprise checks a new release of an interactive tuning calculator against your recorded sessions, even if
its questions have been reworded or reordered. It runs the release on a pseudo-terminal, matches each
question to a recorded one by its words, units and section, and types the old answers. Then it compares the
results, and groups the differences from all the sessions by their likely cause. It runs on Linux.

## Running a replay
Run `stet build`, which writes the program to tmp/main. Give it the release and your recordings, which are
terminal transcripts, either as `script` writes them or as plain text. The demo has two releases of a
calculator, which need Python 3, and four sessions from the first. Against that release, nothing differs:

    $ tmp/main replay --release demo/tune-1 demo/sessions/2021-reference.txt
    demo/sessions/2021-reference.txt: same
      used     Turbine / Rotor diameter (m) = 126 (the old default)
      used     Turbine / Rated power (kW) = 5000 (the old default)
      used     Turbine / Rated rotor speed (rpm) = 12.1 (the old default)
      used     Pitch loop / Natural frequency (rad/s) = 0.6 (the old default)
      used     Pitch loop / Damping ratio = 0.65
      used     Tower / Use a notch filter = n
      held     4 of 4 figures

    1 session: 1 same, 0 different, 0 unchecked

Each session gets a listing like that, with every recorded answer marked used or unused. Any differences
are summed up after the listings. This replays the whole folder against the second release, and prints just
that summary:

    $ tmp/main replay --release demo/tune-2 demo/sessions | sed -n '/^Differences/,$p'
    Differences by likely cause

    1. The default changed in "Pitch controller / Damping factor"
       - from 0.7 to 0.8, and a typed answer overrode it (2 sessions)
       - from 0.7 to 0.8, and the old default was entered (2 sessions)
       in every session

    2. The units changed in "Turbine / Rated power (MW)"
       - the answer to "Turbine / Rated power (kW)" was withheld, and the release's default was taken (4 sessions)
       - Results / Rated torque (kN·m) moved by -33.3% to +51.5% (2 sessions)
       in every session

    3. The calculation changed where "Tower / Enable the notch filter" is yes
       - Results / Speed filter corner (Hz) moved by -12.5% (2 sessions)
       in demo/sessions/2022-hill-farm.txt, demo/sessions/2024-repower.txt

    4. Questions were reworded, and got their old answers
       - "Pitch loop / Damping ratio" is now "Pitch controller / Damping factor" (4 sessions)
       - "Pitch loop / Natural frequency (rad/s)" is now "Pitch controller / Enter the natural frequency (rad/s)" (4 sessions)
       - "Turbine / Rated rotor speed (rpm)" is now "Turbine / Nominal rotor speed (rpm)" (4 sessions)
       - "Turbine / Rotor diameter (m)" is now "Turbine / Diameter of the rotor (m)" (4 sessions)
       - "Tower / Use a notch filter" is now "Tower / Enable the notch filter" (4 sessions)
       in every session

    4 sessions: 0 same, 4 different, 0 unchecked

The exit code is 0 if every session is the same, or is accepted by your [decisions](#decisions). It's 1 if
some are different, and 3 if some are unchecked, because they stopped early or had no figures. It's 2 if the
replay couldn't be done at all.

## Before you trust a replay
**A recording can be misread,** because it doesn't mark what was typed, and some misreadings let a changed
result be called the same. [LIMITS.md](LIMITS.md) lists the known ones. Check how yours are read with `show`:

    tmp/main show demo/sessions/2023-north-bank.txt

**Read the list of rewordings in the summary,** even if every session is the same. One changed word in a
long question can pass as a rewording, so the answer to `Tower notch filter depth` is typed at
`Tower notch filter width`. A `separate` line in the decisions stops that. A figure's name can pass as a
rewording too, and **a figure that holds under another name isn't listed.**

## What's proved
The proofs start from the questions, answers and results as they were read off the screen, so **a misreading
would pass them all.** They take your options and decisions as given, and say nothing of a crash. They cover
a session's last run. The release is run again if a later question competes for an answer, so the abandoned
run may have had that answer at the wrong question, which the listing doesn't show.

- An old answer is used at most once, and only at a question in which the same units were found. A value
  only reaches other units by a `convert` line for those units, and the multiplication is exact.
- An answer only goes to a question that's paired with its own or was judged close enough, and that scores
  clearly above its rivals. It never goes to another question that a `separate` line rules out.
- An unchanged question that comes once in its round gets its old answer, unless the old release refused
  it or the menu doesn't clearly offer it. A `pair` scores above any unpaired rewording.
- Away from menus, an answer is typed as it was, and an accepted default as its old value. On a menu, a
  choice that's still listed once in the same words gets its new key.
- Nothing is handed to the terminal as an answer but those, a converted value, a value from `--answer`, or Enter.
- Each recorded answer is listed once, and is marked used exactly if it was handed to the terminal.
- A session is only called the same if the release exited with 0, no answer was withheld, and no reused
  answer's default changed. Apart from what you ignore, each old figure has to match a new one in its units
  and within tolerance, and each old remark has to be judged to have come back.
- A session that runs to its end, takes every old answer, keeps its defaults and repeats its results is
  called the same, so long as it has a figure and no two figures share a name.
- A session is only accepted if it ran to its end, and your decisions cover each change that would make it
  different. Once the sessions have run, the exit code follows from their verdicts.
- Each withheld answer, new or dropped question, changed default, figure that didn't hold, lost remark and
  failed run is in exactly one group of differences, and that group's title is in the summary.

`stet prove --list-claims` prints the exact claims, with their conditions.

## What's only tested
- Reading a screen is only tested: its prompts, units, defaults, menus, sections, figures and remarks, and
  which lines are the shell's. So are units in brackets that could be a default, such as `[1e3 Nm]`.
- So is judging which wordings mean one question, choice or figure, and which names an option picks out.
  That includes comparing each figure with the right one, from the right section.
- Only tests show that a remark has to come back as often as it was made, and not in another's place.
- Tests cover reading the options and decisions, applying a decision wherever it fits, writing a converted
  value's digits, and that a `pair` leaves a session alone if that lacks one of its questions.
- They cover choosing a move's likely cause, and the words of the listing and the summary.
- They also cover the terminal: telling a question from a slow calculation, sending the keys, the limits,
  and leaving no process running. The scripts in test/ try those on real programs.

## Reference

### Options
| Option | What it does |
|-|-|
| `--arg WORD` | Passes an argument to the release. |
| `--tolerance 0.5%` | Sets how far a figure may move, as a percentage or an amount. The default is 0.1%. |
| `--tolerance-for "phase margin=0.5"` | Sets that for the figures that have these words in their name or section. |
| `--ignore "elapsed time"` | Leaves out the figures and remarks that have these words. |
| `--answer "water depth=30"` | Types this at a question that has these words, if it gets no old answer. |
| `--rename Zeta=Damping` | Replaces wording in the recordings, where a rewording is too great to follow. |
| `--decisions FILE` | Applies the team's decisions about this release (see below). |
| `--jobs 8` | Runs several sessions at once. The default is 1, in case the release writes files. |
| `--timeout 5m`, `--max-output 64M` | Limit each session. The defaults are 60s and 16M. |

`--tolerance-for`, `--ignore` and `--answer` only pick out what has every one of their words in its name or
section, even a word like "input" or "the". Case, plurals and abbreviations such as "max" and "freq" don't
matter. A synonym is another word, so "rated" doesn't pick out `Nominal power`.

### Decisions
When a release changes something on purpose, put that in a file, so that only the other changes stand out.
All four of the demo's sessions are accepted under its file:

    tmp/main replay --release demo/tune-2 --decisions demo/decisions.txt demo/sessions

Each line has one decision. Blank lines and those that start with `#` are skipped, but counted.

    convert "kW" to "MW" by 0.001
    separate "Tower notch filter depth" from "Tower notch filter width"
    pair "Pitch loop / Zeta" with "Pitch loop / Damping ratio"
    accept default "Damping ratio" from "0.7" to "0.8"
    accept move "Results / Filter corner (Hz)" from -13% to -12%

Write a name exactly as the listing prints it, with its section and units. In `accept`, the old or the
new name will do, and the first line that fits counts.

- **`convert`** covers a question or a figure that went from the first unit to the second, in any spelling,
  and names no other unit or scale. A unit after "each" or "every" isn't covered, as in `Gain for each kW`.
  It's never reversed or chained. The old value has to be one plain number (`-1.5` or `2e3`, not `3,300`),
  and not from a menu. It's multiplied exactly. At a question, the product is typed in preference to any
  `--answer`, the answer stays `unused`, and the old default is converted too. A figure is compared as if it
  had been recorded under its new name, but keeps the precision that it was printed with when its cause is
  sought. A heading's unit counts for all that has none of its own, so `Blades` under `Geometry (m)` is
  converted as well.
- **`separate`** says that a recorded question and a live one don't match at all, which can settle a tie.
  It can't separate a question from itself.
- **`pair`** says that a recorded question, which is named first, is now asked as a live one, however unlike
  their names are. It doesn't apply to figures. The two are answered, listed and grouped as any rewording
  is, so a pair alone leaves a session the same, and other units still need a `convert`. It comes ahead of
  any other rewording of either question, which can settle a tie. But an unchanged question keeps its own
  answer, and two pairs that compete in one session are a tie.
- **`accept default`** covers exactly that change, in the new unit if it's converted. The old default is
  still typed.
- **`accept move`** covers a move whose percentage, before rounding, is in that range, ends included. The
  figure still doesn't count as held.

A session that would be the same but for covered changes is `accepted`. Those changes leave their usual
groups for a last one, "Accepted in the decisions". Above the totals, `Not needed` quotes each `convert`
or `accept` that covered nothing, and each `separate` or `pair` whose questions never met in a session.

Nothing runs, and the exit code is 2, if the file can't be read or has a malformed line, a factor that's 1
or isn't positive, a backwards range, a second `convert` from and to the same units, or a `pair` and a
`separate` with the same two names in the same order.

### Remarks
In the results, a line of words is a remark unless it's a figure, a question, a part of a menu, a heading
over one of those, or the shell's. `The loop is stable` is one, and so is a bare `STABLE`.

Each old remark has to come back with the same words, whatever their case, spacing or punctuation, and
the same comparison signs, or the session is different. A lost one is listed as `missing`. A new one is
listed as `extra`, and changes no verdict. Remarks aren't figures, so a recording with nothing else is
unchecked, and `show` doesn't list them.

### Figures in sentences
A rewording can't be told from a reversal. So **if no colon, lone equals sign or column gap sets a figure's
number apart, it only matches a figure with the same words and comparison signs.** Otherwise it's missing.
`Thrust is within the limit of 800 kN` doesn't match `Thrust exceeds the limit of 800 kN`, nor
`Overshoot < 5 %` match `Overshoot > 5 %`. Case and punctuation don't count, and units are compared as usual.
A row of dots is a column gap, but spaces after a sign aren't. `--rename` follows a harmless rewording of
the words before the number.

### How units are read
A unit that the program knows (see src/units.stet) counts wherever it stands in a question or a
figure's name. It's listed in its standard spelling after the remaining words, so
`Rated power (kilowatts electrical)` becomes `Rated power electrical (kW)`. Several units all have to
be the same, in the same order. One that follows a number counts too, but is listed with its number,
as in `Pitch at 12 m/s (deg)`.

Some words may or may not be units: "in", "min", "second" and a lone letter. **Such a word counts as
a unit, unless a word, a number or a unit comes next and nothing introduces it as one.** It's
introduced by a number, by "in", or by punctuation such as a bracket, a comma or a dash.

| A unit | Not a unit |
|-|-|
| `Hub height m`, `Tip clearance <in>` | `Enter min pitch angle`, `Filter A order` |
| `Time in min before a restart` | `Second tower mode`, `Gain in region 2` |
| `Hub height (m above ground)` | `Pitch min (deg)`, `Inertia J (kg m2)` |

Two names that each end with "in" and one word, as `in kWe` and `in MWe` do, have other units if those
words differ, unless they're known spellings of one unit. That goes for `in operation` and `in service`
too, and `--rename` doesn't bridge it.

A factor or a power is a part of the units, as in `(1e3 Nm)`, `(×10³ kg)`, `(rpm/10)` or `(deg s⁻²)`, though
it's listed among the words. `[1e3 Nm]` could also be a default, so an answer that was typed doesn't go
between that and `[Nm]` or `[1e6 Nm]`. After a word like "at" or "max", a number is an amount and not a
factor.

### How defaults are read
A default counts if it's marked on a menu, or is in round or square brackets, as in `[0.7]`, `[Y/n]`,
`(default: 4, 8, 12)` or `[Enter for 5]`. It's typed as it's shown, even if that's `5,000` or
`same as rated`. A hint such as `[optional]` or `[Enter to skip]` isn't one.

`[Y|n]` is read as `[Y/n]` is. On a menu, these marks count:
- "Default" in any case, in brackets, alone or among other notes: `(default)`, `[DEFAULT]`, `<Default>`,
  `(the default)` or `(default, fastest)`. `(default gains)` and `(not default)` aren't marks.
- The same after an arrow: `<- default`, `<-- default`, `← default` or `-> default`.
- Failing any other default, a lone `*` on exactly one choice: `* 1) PI`, `1) *PI`, `1) PI *` or `1) PI (*)`.
  It isn't a mark in a name like `A*`, or in `LQR*` beside `LQR`.

A default that's only in the sentence, as in `Mode, default fast:`, is read as words. One that looks like a
unit or a range, as `[A]` and `[1-3]` do, is read as that.

But a lone capital in square brackets is a default if the two releases show different ones and no other
default, and the old answer was Enter or a lone letter. So `Turbulence class [A]:` to `[B]` is a changed
default, and `Rated current [A]: 1200` is in amperes.
