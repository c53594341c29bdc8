# Reviews
Bugs 1, 2, 3, 8, 10, 11 and 12 have since been mended.

## 2027-01-08, at 85cfbdc
I ran some 130 pairs of a recording and a release through the built program, and logged what each release
was sent. They covered layouts of results and prompts, several rounds, menus, odd text and the stated limits.

I found no bug in `pair` with rounds, corrections, `convert`, `accept`, `--rename` or a contradicting
`separate`. Nor did I with releases that stall, crash, flood or leave children, with signals to the tool,
or with empty, cut and random recordings. 3,000 sessions take 2 s, and 20,000 rows under 1 s.

### Bugs, worst first
Unless more is shown, a result stands after `Blades [3]: 3`, `== Results ==` and `Gain: 1`, and a question
stands before the last two of those. The release is the same but for the change that's given.

1. **A section's figure is dropped if a later section has one with the same name.** The recording is:

       == Pitch loop ==
       Damping [0.7]: 0.6
       -- Results --
       Gain: 0.5
       == Torque loop ==
       Damping [0.7]: 0.9
       -- Results --
       Gain: 2.0

   The release prints `Gain: 9.9` for the pitch loop. That should be a move: the torque loop's gain isn't
   the pitch loop's "worked out again". The program says `same` and `held 1 of 1 figure`, and exits 0.

2. **A result can turn into its opposite, and still hold.** Each of these should be
   different, as `Thrust < limit` to `Thrust > limit` is. Each is `same`, with `held 2 of 2 figures`, and
   neither the listing nor the summary shows any change.

   | Recorded | Release |
   |-|-|
   | `Peak rotor thrust is within the limit of 800 kN` | `Peak rotor thrust exceeds the limit of 800 kN` |
   | `Overshoot < 5 %` | `Overshoot > 5 %` |
   | `Thrust <= limit` | `Thrust >= limit` |
   | `Dominant pole at −0.35 rad/s` (a U+2212 minus) | `Dominant pole at 0.35 rad/s` |

3. **An answer in kW is typed at a question in MW, if the prompt takes two lines.** The recording has
   `Rated power (kW)` and then `>> 3300`. The release asks `Rated power (MW)` and then `>> `. SPEC.md says
   to withhold the answer, as happens with `> `, and that first line is the question, not help. The program
   types 3300, lists `used = 3300` with no name, and says `same`. So it does with `? ` or `[5000]: `.

4. **A figure with a decimal comma can move tenfold and hold.** `Kp: 0,05` becomes `Kp: 0,5`. That's far
   beyond 0.1%, but the program says `same`. And `1,9999` to `2,0000`, which is within it, is `moved`.

5. **A result with `@` and a closing `%` is lost, along with the remarks after it.** `Overshoot@rated   12%`
   and `The loop is stable` become `Overshoot@rated   45%` and `The loop is unstable`. Rules 5 and 10 make
   that different. The program lists both new lines as `extra`, and says `same`. `12 %` is compared properly.

6. **A changed default in `([y]/n)` is missed.** Enter was pressed at `Use filter ([y]/n)? `, and the release
   asks `Use filter (y/[n])? `. SPEC.md says to type `y` and report the change. The program presses Enter,
   which now means no, lists `Use filter = (nothing)` as used, and says `same`.

7. **A result like `K(1) = 5` makes an unchanged release different.** It should be a figure that holds, as
   `K[1] = 5` is. The program lists `unused K = 5`, "the release didn't ask for it", and exits 1. Nor does it
   compare a `Thrust   800 kN` or a remark below that line: the release's are only listed as `extra`.

8. **An option whose only word is `%` applies to everything.** NOTES.md says that units alone pick out
   nothing, as is so of `deg`. But with `--tolerance-for "%=1"`, `Gain: 1` to `Gain: 1.9` is `same`. And
   `--answer "%=5"` types 5 at a new `Depth (m) [30]: `.

9. **An answer in Latin-1 is typed as other bytes.** `Site [none]: Høvsøre` has the byte F8 for each ø. The
   release should get those bytes, or the user a warning. It gets EF BF BD for each, and the session is `same`.

### Gaps for the owner to decide
README.md or NOTES.md allows for each of these. I tried them, and they could hurt a user.

**The session is called the same:**
- Results under a heading like `== Controller gains ==`, or after a question like `Show margins? [y/N] y`,
  are left out unless they're like `Kp = 1`. So `Phase margin   45 deg` can fall to 5, and `The loop is stable`
  can become unstable, with nothing listed.
- Only the last round's figures count, so a first round's `Gain: 1` can become 7.
- `Stable? yes` ends the recorded results. With `--ignore Stable`, a `Thrust   800 kN` below it can become 990.
- `Speeds: 120,240,360` can become `120,240,999`, ✓ can become ✗, and `SETTLED` above a figure can become
  `OSCILLATING`.
- An answer crosses units that are in a line of help (kW to MW), or that aren't known:
  `Delay in samples before braking` to `in cycles`, or `Price ($ per MWh)` to `(€ per MWh)`.
- An answer goes from `Tower notch filter depth` to `width`, and from `Gain with filter on` to `off`.
- `Controller [1] PI [2] PID:` gets its old key after the two are swapped.
- A default can change from `[0-90]` to `[0-80]`, or from `[A]` to `[B]` if the recording has lost the space
  after its colon.
- Of `Title [x]: kp = 3`, only the 3 is typed.
- Two `pair` lines that swap `Depth` and `Width` do nothing, so each gets the answer that the team ruled out.
  That's the open question in NOTES.md.

**Others:**
- A run that's abandoned has already been typed at. An answer to `Output file` went to `Output file name`
  before `Output file path` made it a tie, and was then listed as unused. That matters if the release writes
  files. A paired answer also goes to an earlier rewording first, and if the release exits on it, the session
  is unchecked and the pair never applies.
- Under `Geometry (m)`, `convert "m" to "mm" by 1000` types 3000 for `Blades`.
- A folder with a link to a recording outside it is refused with "access is denied", and nothing runs.

## 2027-01-08, a second review, at 3bc9d0e
I ran some 150 more replays, in places that the first review didn't name: real `script` recordings of
calculators in Python, Bash, Perl, Node and Java, releases that wait for a helper, numbers in headings and
names, marks for a default, scales of units, the words of options, and causes.

I found no bug with line editing, cleared screens, `tee`, /dev/tty, Bash's `select`, reordered or tabbed tables,
odd file names, extreme option values, 300 jobs at once, or a decisions file with a BOM and CRLF.

### Bugs, worst first
The numbers go on from the first review's, and the cases are set out in the same way.

10. **An option's words pick out names that lack some of them, which can destroy a file.** The release adds
    `Input file [in.csv]: ` and `Output file [out.csv]: `. README.md says that `--answer "input file=wind.csv"`
    is for a question that has those words. The program types it at both, so the release overwrote wind.csv.
    In the same way, `--ignore "input power"` hides `Output power: 4 kW` to `2 kW`, and
    `--tolerance-for "target speed=10%"` lets `Peak speed: 13 rpm` to `14 rpm` hold. All three are `same`.

11. **An answer crosses to another scale or power of its unit.** Rule 1 and NOTES.md's line on scales say to
    withhold each of these. The program types the old number, lists a rewording, and says `same`.

    | Recorded | Release |
    |-|-|
    | `Rotor inertia (kg m^2): 35000000` | `Rotor inertia (1e6 kg m^2): ` |
    | `Rotor mass (×10³ kg): 110` | `Rotor mass (×10⁶ kg): ` |
    | `Pitch limit (deg s⁻¹): 8` | `Pitch limit (deg s⁻²): ` |

    So it does from `(10^-3 m)` to `(10^3 m)`. As a figure of 110, the second row holds with nothing listed.

12. **A changed default on a menu is missed unless it's marked just so.** Enter was pressed at `Choice: `, under
    `Controller:`, `1) PI (Default)` and `2) PID`. The release moves the mark to PID. SPEC.md says to choose PI
    and report the change, as happens with `(default)`. The program presses Enter, which now means PID, lists
    `Controller = (nothing)`, and says `same`. So it does with `[DEFAULT]`, `(default, fastest)`, `<- default`
    and `*`, and from `Use filter? [Y|n] ` to `[y|N]`.

13. **A marked result isn't compared if it has the word "result" or "recommended".** Above `Kp: 2`,
    `*** Result: ACCEPTED ***` becomes `REJECTED`. That should be different, as it is with `Verdict:`. The
    program says `same`, and lists nothing. So it does for `--> Recommended controller: PI` to `PID` there,
    and for a last line `*** Recommended gain: -0.5 ***` that becomes `0.5`.

14. **Some numbers in a result's name or first column can change freely.** In a table headed `Pole  Damping`,
    the row `-0.35+0.20j  0.8` becomes `0.35+0.20j  0.8`, an unstable pole. That should be different, as it is
    for a real pole. The program says `same`, and lists nothing. So it does for
    `Exclusion zone (7.5-9.0 rpm): clear` to `(5.0-12.0 rpm)`, and `Dominant pole (-0.35, 0.20): damped` to
    `(0.95, 7.20)`.

15. **An answer goes to another section if the first heading has a decimal number.** The recording has
    `Torque slope [1]: 15` under `== Region 1.5 ==`, and the release asks it under `== Region 2.5 ==`. It should
    be a new question, as with regions 1 and 2. The program types 15, lists no section or rewording, and says
    `same`. So it does from `== Wind 8.0 m/s ==` to `11.4 m/s`. If both regions were recorded and the release
    only swaps their order, 2.5 gets 1.5's answer, and its own is listed as not asked for.

16. **A release that waits for a helper is taken to be asking a question.** An unchanged Python release prints
    `Running the solver (default settings)`, calls `subprocess.run(["sleep", "1"], capture_output=True)`, and
    then asks `Damping [0.7]: `, where 0.5 was recorded. It should be the same, as it is with `time.sleep(1)`.
    The program presses Enter during the wait, so Damping gets 0.7. It then reports that the gain moved and
    that Damping "is no longer asked". With `(this takes a moment)` in that line, it kills the release, and
    the session is unchecked. So it is for a Node release that has readline open, prints `Solving...` and
    awaits a timer or a child.

17. **A default that ends like a unit is typed without its end.** Enter was pressed at `IEC class [1A]: `, and
    the release is unchanged. README.md says that a default is typed as it's shown, as `1B` is. The program
    types `1`. My release then worked out another turbulence, and the summary said "The calculation changed".
    `[5MW]` and `[10 min]` are cut to `5` and `10` too.

18. **Questions that differ in a bracketed number or a range are taken for one.** The recording has
    `Notch frequency (1) [0.5]: 0.3` and `Notch frequency (2) [0.5]: 0.9`. By rule 9, an unchanged release gets
    both answers. The program calls them a tie and stops. So it does for `Kp[1] [0.5]` and `Kp[2] [0.5]`, and for
    `Gain (4-12 m/s)` and `Gain (12-25 m/s)`. If only notch 1 was recorded and only notch 2 is asked, it types
    0.3, lists no rewording, and says `same`.

19. **An answer that was typed ahead is lost.** If 0.5 is typed while the calculator is busy, `script` records
    it on a line of its own, above a bare `Damping [0.7]: `. SPEC.md says that every recorded answer is listed.
    The program never mentions 0.5, types 0.7 as "the old default", and says of an unchanged release that "The
    calculation changed". Pasting two answers at once loses the second too.

20. **A status in square brackets makes an unchanged release different.** The result `Thrust check [OK]` should
    hold. The program lists it as an answer that wasn't asked for, and exits 1. It lists
    `Thrust ........ [ OK ]` as a change of units.

21. **Rounding is misjudged for a figure with an exponent.** `Kp: 1.0e-3` to `9.6e-4` is a real move of 4% in
    the same format, but is grouped under "Figures are printed to a different number of places".
    `Torque: 2.4e6 Nm` to `2.4055e6 Nm` only has more places, but is grouped under "The calculation changed".

### Gaps for the owner to decide
**The session is called the same:**
- A `y` goes from `Use tower notch filter?` to `Don't use…` or `Bypass…`, and from `Enable notch filter?` to
  `Turn off…`. The answer to `Input file` goes to `Output file`. Each is listed as a rewording.
- A heading with no mark, as `Pitch loop` or `1. Pitch loop`, isn't a section. The answer to its `Gain` goes
  to the torque loop's, and the two loops' `Kp` figures can be exchanged, with nothing listed.
- `STABLE` above a figure can become `NOT STABLE`. A `Warning:` before the results can change too.
- An answer crosses from a range of `(0-1)` to `(0-100)`, and from the choice `Filter then limiter` to
  `Limiter then filter`, with nothing listed.
- If `Tracking error is 3 %` comes between two turns of `Trial gain (blank to finish): `, the first answer is
  left out as one that "the old release refused".

**The session is different or unchecked when it needn't be:**
- If readline fills in the default, as in `Diameter (m): 126`, the old value is typed after it: 126126.
- `Tip: 1.4`, a chord, is read as a hint and isn't listed. A prompt that's redrawn with its answer is a tie.
- A session of 21 questions in 200 rounds runs out of its 60 s. In 100 rounds it takes 16 s, and in 50, 5 s.
- A result line of 80 KB doesn't hold, where NOTES.md puts that limit at some 300 KB.
- Table rows that share their first cell are compared by position, so reordering them is reported as moves.
