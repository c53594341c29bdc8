#!/bin/sh
# Replays many sessions at once, and one with a large table.
set -e

cat > release.sh <<'END'
sum=0
for mode in $(seq 20 -1 1); do
  printf 'Frequency of mode %s in Hz [1]: ' $mode; read -r value; sum=$((sum + mode * value))
done
printf '== Results ==\nWind  Gain\n'
seq $1 | sed "s/\$/  $sum/"
END

# Writes a recording, given a seed for its answers and the number of rows in its table.
record() {
  sum=0
  for mode in $(seq 20); do
    value=$(($1 * mode % 997)); sum=$((sum + mode * value))
    echo "Mode $mode frequency (Hz) [1]: $value"
  done
  printf '== Results ==\nWind  Gain\n'
  seq $2 | sed "s/\$/  $sum/"
}

mkdir logs
for seed in $(seq 300); do record $seed 10 > logs/$seed.log; done
"$PROGRAM" replay --jobs 16 -r sh --arg release.sh --arg 10 logs > out
tail -1 out | grep -qx '300 sessions: 300 same, 0 different, 0 unchecked'
test "$(grep -c '^  used ' out)" = 6000

# Every question is paired, among many lines that aren't needed.
mkdir greek
for seed in $(seq 20); do sed 's/^Mode \(.*\) frequency/Omega \1/' logs/$seed.log > greek/$seed.log; done
seq 10000 | sed 's/.*/pair "Omega & (Hz)" with "Frequency of mode & (Hz)"/' > decisions
timeout 60 "$PROGRAM" replay --jobs 4 -r sh --arg release.sh --arg 10 --decisions decisions greek > out
tail -1 out | grep -qx '20 sessions: 20 same, 0 accepted, 0 different, 0 unchecked'
test "$(grep -c '^Not needed: ' out)" = 9980

record 1 50000 > table.log
"$PROGRAM" replay -r sh --arg release.sh --arg 50000 table.log > out
grep -q '50,000 of 50,000 figures' out

# Expects this many figures to hold, and soon, once sed has changed the recording.
holds_after() {
  sed "$1" table.log > changed.log
  timeout 60 "$PROGRAM" replay -r sh --arg release.sh --arg 50000 changed.log > out || test $? = 1
  grep -q "^  held     $2 of" out
}

# Every figure has another heading, column, row or unit. Last, one figure has become the table.
holds_after 's/Results/Summary/' 50,000
holds_after 's/^Wind  Gain/Wind  The gain/' 50,000
holds_after 's/^\([0-9]*\)  /\1.0  /' 50,000
holds_after 's/^Wind  Gain/Wind  Gain (dB)/' 0
holds_after '/^[0-9]/d; s/^Wind  Gain/Gain = 1/' 0

# Every figure is converted, and a thousand of them then have their moves accepted.
sed 's/^Wind  Gain/Wind  Gain (%)/' table.log > changed.log
echo 'convert "%" to "-" by 0.01' > decisions
seq 1000 | sed 's|.*|accept move "Results / Gain at Wind &" from 9900% to 9900%|' >> decisions
timeout 60 "$PROGRAM" replay -r sh --arg release.sh --arg 50000 --decisions decisions changed.log \
  > out || test $? = 1
test "$(grep -c '^  moved .*(+9900.0%)$' out)" = 50000
test "$(grep -c ' accepted by line ' out)" = 1000

# Every one of many remarks has changed.
seq 50000 | tr 0-9 a-j | sed 's/.*/Loop & is stable/' > remarks
printf 'Go? y\n== Results ==\nKp = 1\n' | cat - remarks > remarks.log
cat > release.sh <<'END'
printf 'Go? '; read -r go; printf '== Results ==\nKp = 1\n'; sed s/stable/unstable/ remarks
END
timeout 60 "$PROGRAM" replay -r sh --arg release.sh remarks.log > out || test $? = 1
test "$(grep -c '^  missing ' out)" = 50000

# Many sections have results of one name, and the release prints them in the opposite order.
# After the summary, each section's numbered heading is a figure too.
cat > results.sh <<'END'
echo '== Summary =='
for at in $(seq $1); do
  printf '== Case %s ==\n-- Results --\nGain: %s\nThe margin is %s deg\n' $at $at $at
done
END
(echo 'Go? y'; sh results.sh 20000) > cases.log
echo "printf 'Go? '; read -r go; sh results.sh '20000 -1 1' | sed 's/Gain/The gain/'" > release.sh
timeout 60 "$PROGRAM" replay -r sh --arg release.sh cases.log > out
grep -q '60,000 of 60,000 figures' out
