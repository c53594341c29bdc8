#!/bin/sh
# Replays many sessions at once, and one with a large table.
set -e

cat > release.sh <<'END'
sum=0
for mode in $(seq 20 -1 1); do
  printf 'Frequency of mode %s in Hz [1]: ' $mode; read -r value; sum=$((sum + mode * value))
done
printf '== Results ==\nWind  Gain\n'
seq $1 | sed "s/\$/  $sum/"
END

# Writes a recording, given a seed for its answers and the number of rows in its table.
record() {
  sum=0
  for mode in $(seq 20); do
    value=$(($1 * mode % 997)); sum=$((sum + mode * value))
    echo "Mode $mode frequency (Hz) [1]: $value"
  done
  printf '== Results ==\nWind  Gain\n'
  seq $2 | sed "s/\$/  $sum/"
}

mkdir logs
for seed in $(seq 300); do record $seed 10 > logs/$seed.log; done
"$PROGRAM" replay --jobs 16 -r sh --arg release.sh --arg 10 logs > out
tail -1 out | grep -qx '300 sessions: 300 same, 0 different, 0 unchecked'
test "$(grep -c '^  used ' out)" = 6000

record 1 50000 > table.log
"$PROGRAM" replay -r sh --arg release.sh --arg 50000 table.log > out
grep -q '50,000 of 50,000 figures' out

# Every figure has another name, as the heading has changed.
sed -i 's/Results/Summary/' table.log
timeout 60 "$PROGRAM" replay -r sh --arg release.sh --arg 50000 table.log > out
grep -q '50,000 of 50,000 figures' out
