# What the team has decided about release 2.0.

# Rated power is now asked for in megawatts.
convert "kW" to "MW" by 0.001

# The pitch loop is better damped by default.
accept default "Pitch controller / Damping factor" from "0.7" to "0.8"

# With a notch filter, the corner is at 3.5 times the natural frequency. It was at 4 times.
accept move "Results / Speed filter corner (Hz)" from -13% to -12%
