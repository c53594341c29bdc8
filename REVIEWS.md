# Reviews

## 2027-01-08, at 85cfbdc
I ran some 130 pairs of a recording and a release through the built program, and logged what each release
was sent. They covered layouts of results and prompts, several rounds, menus, odd text and the stated limits.

I found no bug in `pair` with rounds, corrections, `convert`, `accept`, `--rename` or a contradicting
`separate`. Nor did I with releases that stall, crash, flood or leave children, with signals to the tool,
or with empty, cut and random recordings. 3,000 sessions take 2 s, and 20,000 rows under 1 s.

### Bugs, worst first
Unless more is shown, a result stands after `Blades [3]: 3`, `== Results ==` and `Gain: 1`, and a question
stands before the last two of those. The release is the same but for the change that's given.

1. **A section's figure is dropped if a later section has one with the same name.** The recording is:

       == Pitch loop ==
       Damping [0.7]: 0.6
       -- Results --
       Gain: 0.5
       == Torque loop ==
       Damping [0.7]: 0.9
       -- Results --
       Gain: 2.0

   The release prints `Gain: 9.9` for the pitch loop. That should be a move: the torque loop's gain isn't
   the pitch loop's "worked out again". The program says `same` and `held 1 of 1 figure`, and exits 0.

2. **A result can turn into its opposite, and still hold.** Each of these should be
   different, as `Thrust < limit` to `Thrust > limit` is. Each is `same`, with `held 2 of 2 figures`, and
   neither the listing nor the summary shows any change.

   | Recorded | Release |
   |-|-|
   | `Peak rotor thrust is within the limit of 800 kN` | `Peak rotor thrust exceeds the limit of 800 kN` |
   | `Overshoot < 5 %` | `Overshoot > 5 %` |
   | `Thrust <= limit` | `Thrust >= limit` |
   | `Dominant pole at −0.35 rad/s` (a U+2212 minus) | `Dominant pole at 0.35 rad/s` |

3. **An answer in kW is typed at a question in MW, if the prompt takes two lines.** The recording has
   `Rated power (kW)` and then `>> 3300`. The release asks `Rated power (MW)` and then `>> `. SPEC.md says
   to withhold the answer, as happens with `> `, and that first line is the question, not help. The program
   types 3300, lists `used = 3300` with no name, and says `same`. So it does with `? ` or `[5000]: `.

4. **A figure with a decimal comma can move tenfold and hold.** `Kp: 0,05` becomes `Kp: 0,5`. That's far
   beyond 0.1%, but the program says `same`. And `1,9999` to `2,0000`, which is within it, is `moved`.

5. **A result with `@` and a closing `%` is lost, along with the remarks after it.** `Overshoot@rated   12%`
   and `The loop is stable` become `Overshoot@rated   45%` and `The loop is unstable`. Rules 5 and 10 make
   that different. The program lists both new lines as `extra`, and says `same`. `12 %` is compared properly.

6. **A changed default in `([y]/n)` is missed.** Enter was pressed at `Use filter ([y]/n)? `, and the release
   asks `Use filter (y/[n])? `. SPEC.md says to type `y` and report the change. The program presses Enter,
   which now means no, lists `Use filter = (nothing)` as used, and says `same`.

7. **A result like `K(1) = 5` makes an unchanged release different.** It should be a figure that holds, as
   `K[1] = 5` is. The program lists `unused K = 5`, "the release didn't ask for it", and exits 1. Nor does it
   compare a `Thrust   800 kN` or a remark below that line: the release's are only listed as `extra`.

8. **An option whose only word is `%` applies to everything.** NOTES.md says that units alone pick out
   nothing, as is so of `deg`. But with `--tolerance-for "%=1"`, `Gain: 1` to `Gain: 1.9` is `same`. And
   `--answer "%=5"` types 5 at a new `Depth (m) [30]: `.

9. **An answer in Latin-1 is typed as other bytes.** `Site [none]: Høvsøre` has the byte F8 for each ø. The
   release should get those bytes, or the user a warning. It gets EF BF BD for each, and the session is `same`.

### Gaps for the owner to decide
README.md or NOTES.md allows for each of these. I tried them, and they could hurt a user.

**The session is called the same:**
- Results under a heading like `== Controller gains ==`, or after a question like `Show margins? [y/N] y`,
  are left out unless they're like `Kp = 1`. So `Phase margin   45 deg` can fall to 5, and `The loop is stable`
  can become unstable, with nothing listed.
- Only the last round's figures count, so a first round's `Gain: 1` can become 7.
- `Stable? yes` ends the recorded results. With `--ignore Stable`, a `Thrust   800 kN` below it can become 990.
- `Speeds: 120,240,360` can become `120,240,999`, ✓ can become ✗, and `SETTLED` above a figure can become
  `OSCILLATING`.
- An answer crosses units that are in a line of help (kW to MW), or that aren't known:
  `Delay in samples before braking` to `in cycles`, or `Price ($ per MWh)` to `(€ per MWh)`.
- An answer goes from `Tower notch filter depth` to `width`, and from `Gain with filter on` to `off`.
- `Controller [1] PI [2] PID:` gets its old key after the two are swapped.
- A default can change from `[0-90]` to `[0-80]`, or from `[A]` to `[B]` if the recording has lost the space
  after its colon.
- Of `Title [x]: kp = 3`, only the 3 is typed.
- Two `pair` lines that swap `Depth` and `Width` do nothing, so each gets the answer that the team ruled out.
  That's the open question in NOTES.md.

**Others:**
- A run that's abandoned has already been typed at. An answer to `Output file` went to `Output file name`
  before `Output file path` made it a tie, and was then listed as unused. That matters if the release writes
  files. A paired answer also goes to an earlier rewording first, and if the release exits on it, the session
  is unchecked and the pair never applies.
- Under `Geometry (m)`, `convert "m" to "mm" by 1000` types 3000 for `Blades`.
- A folder with a link to a recording outside it is refused with "access is denied", and nothing runs.
