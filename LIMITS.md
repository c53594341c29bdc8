# Known limits
A transcript doesn't mark what was typed or what is a result, so the program goes by the shape of each
line. These are the cases that it's known to get wrong.

## Silent: a changed session can be called the same

**A result changes, and the verdict doesn't**
- A number with commas is misread, so `Kp: 0,05` holds against `0,5`, and `120,240,360` against `120,240,999`.
- A complex number, a range or a pair may change in a result's name or a table's first column, as in
  `-0.35+0.20j` or `Exclusion zone (7.5-9.0 rpm): clear`.
- A name whose number is set apart may be reworded, and a figure that holds under another name isn't listed.
  So `Peak rotor thrust within the limit: 800 kN` holds against `Peak rotor thrust exceeds the limit: 800 kN`.
- Only lines like `Kp = 1` or `Kp: 1` are compared under a heading that doesn't start the results, such as
  `== Controller gains ==`, or after a question like `Show margins? [y/N] y`. A `Warning:` there isn't compared.
- `Stable? yes` ends the recorded results, so with `--ignore Stable` the same goes for what's below it.
- A marked line with "result" or "recommended" in it is a heading, so `*** Result: ACCEPTED ***` may become
  `REJECTED`.
- A result with `@` and a closing `%`, as in `Overshoot@rated   12%`, is taken for the shell's prompt. It's lost,
  along with the remarks after it. A result like `$ per MWh = 45` is lost too.
- Only the last round's value of a figure counts.
- `== Results ==` after unrelated headings of its own level, such as `== Filter ==` and `== Observer ==`, is the
  whole session's. So the later section's figure replaces the earlier one's of that name.
- A heading with no mark, such as `Pitch loop` or `1. Pitch loop`, isn't a section, so two loops' figures or
  answers can be exchanged.
- A bare word such as `SETTLED` is a heading above a figure, and above a question if the calculator's headings
  are in capitals too. It may become `OSCILLATING`, and `STABLE` may become `NOT STABLE`. Only known opposites,
  such as stable and unstable, are noticed, and not above an ignored figure.
- A remark holds if only a symbol changes, as from ✓ to ✗.

**An answer goes to another question or choice**
- One changed word can pass as a rewording: `Tower notch filter depth` to `width`, `Gain with filter on` to
  `off`, `Input file` to `Output file`, or `Use tower notch filter?` to `Bypass` or `Don't use`. The summary
  lists these as rewordings.
- A decimal number in the first heading is taken for a version, so an answer goes from `== Region 1.5 ==` to
  `== Region 2.5 ==`.
- A closing number or range in brackets isn't a part of a name. So an answer goes from `Notch frequency (1)` to
  `(2)`, or from a range of `(0-1)` to `(0-100)`. If both were recorded they're a tie, even in an unchanged release.
- A menu that isn't recognized, such as `Controller [1] PI [2] PID:`, gets the old key. The choice
  `Filter then limiter` is taken for `Limiter then filter`.
- Two `pair` lines that swap unchanged names do nothing, so each question keeps its own answer.
- A run that's abandoned for a later rival has already been typed at, which matters if the release writes files.
  If the release exits on that answer, the session is unchecked, and a `pair` for the later question never applies.

**An answer goes to other units**
- Units aren't seen in a line of help, or in a table's titles that are one space apart.
- An unknown unit only counts after a closing "in", or alone in round or square brackets outside a heading. So
  `Delay in samples before braking` answers `Delay in cycles before braking`, and `($ per MWh)` answers
  `(€ per MWh)`. `Height [furlongs]:` could be a default, so it answers `Height:`.
- Some things are always taken as words: "cut in", "Min" with a capital, `(min 2)`, a name of one word such as `K`
  or `T_s`, "in" before a word, and "second" before a word unless it follows a number. `Height m above ground` has
  no unit either, so it answers `Height above ground`, and not `Height (m) above ground`.

**Something other than the old answer is typed**
- A default like `[1-3]`, `([y]/n)` or `Mode, default fast:` isn't seen, so Enter is pressed and a change is missed.
  One like `[5,000]` or `[fast/slow]` is typed just as it's shown.
- A default that ends like a unit loses its end, so `[1A]` is typed as 1, and `[10 min]` as 10.
- `Turbulence class [A]:` is a heading if the recording has lost the space after its colon. `[B]` is then a new
  question, and takes its default.
- Of an answer that looks like a prompt, as in `Title: kp = 3`, only the 3 is typed.
- A word on the line after `Mode [fast]:` is taken for output, unless the recording's other answers are there too.
- An answer that was typed ahead or pasted before its prompt is lost, and the old default is typed.
- An answer that isn't UTF-8, such as `Høvsøre` in Latin-1, is typed with replacement characters.
- `Tracking error is 3 %` between two turns of one question is taken for a complaint, so the first answer is left
  out as refused.

## Noisy: a session is different or unchecked when it needn't be

**Questions**
- The old answer isn't used if a default like `<0.7>` changes, or a word is the default where a number was typed.
- The replay stops at a prompt like `Blades:3` or `Tip: 1.4`, or at `Save as: out` straight after the results,
  unless `--answer` covers it.
- It stops at `$ ` or `= ` under a question, and at `>> ` straight after a figure in the results.
- Enter at one question, straight before another that's only a prompt like `>> `, is read as one question if the
  recording has that prompt elsewhere.
- A slip and its correction are a tie if the complaint is in unusual words, such as `Sorry, that's no good`. So is
  a prompt that's redrawn with its answer.
- A pause beside a prompt like `Save (y/N) n`, or with stray text typed at it, can stop the replay, since the two
  sides disagree on where the results end.
- If a line editor fills in the default, as in `Diameter (m): 126`, the old value is typed after it.
- `Class [A]:` is in amperes again if a `pair` takes its old answer elsewhere, so the replay stops there unless
  `--answer` covers it. If it's separated from its best match as `Class (A)`, it's in amperes for the next best,
  unless a second line separates it as `Class`.

**Units**
- Some spellings aren't known, such as `usec` and `r/min`.
- A factor has to be written the same way, so `(1e3 Nm)` doesn't answer `(10^3 Nm)`. So does a symbol in the wrong
  case or in the plural, such as `kVAr` or `lbs`.
- `Order of filter A` is read as amperes, and `Polynomial degree` as degrees. Such a question gets its answer while
  it's unchanged, but a rewording may be withheld.

**Results**
- A result like `Stable? yes`, `Margin (45): ok`, `K(1) = 5` or `Thrust check [OK]` is read as a question, and what's
  below it may not be compared. So is `Thrust: 5` under a second heading, in all but the last round.
- `Save the gains` between the results and `>> ` is both a question and a remark, so it can't be reworded.
- A bare `Damping` above `[0.7]: `, after another section's results, is also a remark, and is reported missing if its
  section comes first in the release.
- After any results, a numbered heading such as `== Notch 2 ==` is a figure too, and is missing if it comes first.
- Rows of a table that share their first cell are compared by position, so reordering them is reported as moves.
- The output of an unknown command such as `$ qstat` is read as the calculator's, since `$ thousands` could be a result.
- An unusual shell prompt after the results, or a menu there whose keys don't start at 0, 1 or a, is taken for remarks,
  which `--ignore` can leave out.
- A line of some 80 KB or more isn't read alike on both sides.
- Rounding is misjudged for a figure with an exponent: `1.0e-3` to `9.6e-4` is put down to rounding, and `2.4e6` to
  `2.4055e6` to the calculation.

**Running**
- A release that waits for a helper or a timer can be taken to be asking, after a line like
  `Running the solver (default settings)` or while it has a line editor open. It then gets Enter, or is stopped.
- A folder with a link to a recording outside it is refused, and nothing runs.

## Slow
- A session of 21 questions takes 5 s in 50 rounds and 16 s in 100. In 200 it runs out of the usual 60 s.
- Renamed rows whose names have no numbers are slow to pair. 2,000 take 3 s, and the time grows with the square.
  `--timeout` doesn't cover that.
- Each moved figure is set against each `accept move` line, so 50,000 of both take 13 s.
