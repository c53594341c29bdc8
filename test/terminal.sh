#!/bin/sh
# Replays against real programs on a real pseudo-terminal, which read it in different ways.
set -e

cat > old.log <<'END'
Blades [3]:
Rotor diameter (m): 126
== Results ==
Product: 378
END

# Expects a release, given as its program and arguments, to give the old result.
is_same() {
  program=$1; shift
  for word do set -- "$@" --arg "$word"; shift; done
  "$PROGRAM" replay --timeout 40s -r "$program" "$@" old.log > out || { cat out; exit 1; }
}

cat > plain.sh <<'END'
test -t 0 && test -t 1 || exit 9
printf 'Diameter of the rotor in m: '; read -r diameter
printf 'How many blades [3]? '; read -r blades
printf '== Results ==\nProduct: %s\n' $((diameter * blades))
END
is_same sh plain.sh

# The questions come from a grandchild.
is_same sh -c 'sh -c "sh plain.sh; true"; true'

# Its output goes through a pipe.
is_same sh -c 'sed 1d plain.sh > piped.sh; sh piped.sh | cat'

# It opens the terminal by name.
is_same sh -c 'sed "s|read -r \([a-z]*\)|read -r \1 < /dev/tty|" plain.sh > tty.sh; sh tty.sh'

# It has a line editor, and colors.
cat > editor.sh <<'END'
read -r -e -p $'\001\e[1m\002Rotor diameter (m):\001\e[0m\002 ' diameter
read -r -e -p 'Blades [3]: ' blades
printf '== Results ==\nProduct: %s\n' $((diameter * blades))
END
is_same bash editor.sh

# It doesn't echo, and a prompt has no mark at its end.
cat > silent.sh <<'END'
stty -echo
printf 'Rotor diameter (m) '; read -r diameter
printf '\nBlades [3]: '; read -r blades
printf '\n== Results ==\nProduct: %s\n' $((diameter * blades))
END
is_same sh silent.sh

# It stops for a while after lines that look like prompts, once asleep and once working.
cat > slow.py <<'END'
import readline, time
print("Blades: ", end="", flush=True); time.sleep(1.5); print("loaded")
diameter = int(input("Rotor diameter (m): "))
print("Solving: ", end="", flush=True)
start = time.time()
while time.time() < start + 1.5: pass
print("done")
blades = int(input("Blades [3]: "))
print(f"== Results ==\nProduct: {diameter * blades}")
END
is_same python3 slow.py

# It waits in poll, with a second thread that's idle.
cat > polling.py <<'END'
import select, sys, threading
threading.Thread(target=threading.Event().wait, daemon=True).start()
def ask(prompt):
    print(prompt, end="", flush=True)
    select.select([sys.stdin], [], [])
    return int(sys.stdin.readline())
product = ask("Rotor diameter (m): ") * ask("Blades [3]: ")
print(f"== Results ==\nProduct: {product}")
END
is_same python3 polling.py

# It acts on single keys, at a menu, a yes or no and a pause. No key may spill into the next question.
cat > old.log <<'END'
Floating? [y/N] yes
Controller:
1) PI
2) PID
Choice: 2
Rotor diameter (m) [90]: 126
== Results ==
Setup: y 1 126
END
cat > keys.sh <<'END'
read -r -n 1 -p $'Controller:\n1) PID\n2) PI\nChoice: ' controller; echo
read -r -n 1 -s -p 'Floating? [y/N] ' floating; sleep 0.7; echo
read -r -n 1 -s -p 'Press any key to continue'; echo
read -r -p 'Rotor diameter (m) [90]: ' diameter
printf '== Results ==\nSetup: %s\n' "$floating $controller $diameter"
END
is_same bash keys.sh

# A line editor gets the whole of such an answer.
sed -i 's/Setup: y/Setup: yes/' old.log
sed -i '1,2s/-n 1\( -s\)\?/-e/' keys.sh
is_same bash keys.sh
