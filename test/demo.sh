#!/bin/sh
# Replays the demo's recordings against its two releases.
set -e

demo=$(dirname "$0")/../demo
cp -R "$demo/sessions" .

"$PROGRAM" replay --jobs 4 -r "$demo/tune-1" sessions > out
tail -1 out | grep -qx '4 sessions: 4 same, 0 different, 0 unchecked'

code=0
"$PROGRAM" replay --jobs 4 -r "$demo/tune-2" sessions > out || code=$?
test $code = 1
cat > expected <<'END'
1. The default changed in "Pitch controller / Damping factor"
   - from 0.7 to 0.8, and a typed answer overrode it (2 sessions)
   - from 0.7 to 0.8, and the old default was entered (2 sessions)
   in every session

2. The units changed in "Turbine / Rated power (MW)"
   - the answer to "Turbine / Rated power (kW)" was withheld, and the release's default was taken (4 sessions)
   - Results / Rated torque (kN·m) moved by -33.3% to +51.5% (2 sessions)
   in every session

3. The calculation changed where "Tower / Enable the notch filter" is yes
   - Results / Speed filter corner (Hz) moved by -12.5% (2 sessions)
   in sessions/2022-hill-farm.txt, sessions/2024-repower.txt

4. Questions were reworded, and got their old answers
END
sed -n '/^1\. /,/^4\. /p' out | diff expected -

"$PROGRAM" replay --jobs 4 -r "$demo/tune-2" --decisions "$demo/decisions.txt" sessions > out
grep -qF 'withheld Turbine / Rated power (MW) = 3.3 (converted by line 4)' out
cat > expected <<'END'
2. Accepted in the decisions
   - line 4: convert "kW" to "MW" by 0.001 (4 sessions)
   - line 7: accept default "Pitch controller / Damping factor" from "0.7" to "0.8" (4 sessions)
   - line 10: accept move "Results / Speed filter corner (Hz)" from -13% to -12% (2 sessions)
   in every session

4 sessions: 0 same, 4 accepted, 0 different, 0 unchecked
END
sed -n '/^2\. /,$p' out | diff expected -
