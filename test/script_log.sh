#!/bin/sh
# Reads a session that the real `script` recorded.
set -e

cat > calculator <<'END'
printf 'Rotor diameter (m) [120]: '; read -r diameter
END
(sleep 1; printf '13\17726\n') | script -qc 'sh calculator' old.log > /dev/null
"$PROGRAM" show old.log > out
echo 'answer  Rotor diameter (m) = 126' | diff - out
