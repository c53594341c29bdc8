#!/bin/sh
# Replays against releases that end badly, and checks that nothing is left running.
set -e

mkdir logs
for size in 1 2 3; do printf 'Size: %s\nGain = %s\n' $size $size > logs/$size.log; done

# Expects the shell commands to leave a session unchecked, for this reason.
stops() {
  code=0
  "$PROGRAM" replay --timeout 3s --max-output 100K -r sh --arg -c --arg "$1" logs/1.log > out || code=$?
  test $code = 3 && grep -q "^  stopped  $2\$" out || { cat out; exit 1; }
}

# Waits until no process that's listed in the file is alive.
all_end() {
  for pid in $(cat "$1"); do
    tries=0
    while grep -qs '^State:.[RSDT]' /proc/$pid/status; do
      tries=$((tries + 1))
      test $tries -lt 100 || { echo "process $pid was left running"; exit 1; }
      sleep 0.1
    done
  done
}

stops 'printf "Size: "; read -r size; echo "Gain = 1"; exit 4' 'the release exited with code 4'
stops 'kill -KILL $$' 'the release was killed by signal 9'
stops 'yes' 'the release printed too much'
stops 'printf "Depth: "; read -r depth' 'a question had no answer'

# It ignores signals, and has a child in a session of its own.
stubborn='trap "" TERM HUP; echo $$ >> pids; setsid sleep 50 & echo $! >> pids; sleep 50'
stops "$stubborn" 'the release ran out of time'
all_end pids

# It ends well, but a child keeps the terminal open.
rm pids
"$PROGRAM" replay --timeout 30s -r sh --arg -c logs/1.log > out \
  --arg 'trap "" HUP; sleep 50 & echo $! > pids; printf "Size: "; read -r size; echo "Gain = 1"'
all_end pids

# One session hangs, and the others are still checked.
"$PROGRAM" replay --timeout 5s --jobs 2 -r sh --arg -c logs > out \
  --arg 'printf "Size: "; read -r size; test $size != 1 || sleep 50; echo "Gain = $size"' || true
tail -1 out | grep -qx '3 sessions: 2 same, 0 different, 1 unchecked'

# The tool itself is stopped.
for signal in TERM KILL; do
  : > pids
  "$PROGRAM" replay -r sh --arg -c --arg "$stubborn" logs/1.log > out &
  for try in $(seq 100); do test "$(wc -l < pids)" = 2 || sleep 0.1; done
  kill -$signal $!
  all_end pids
done
