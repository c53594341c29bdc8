#!/usr/bin/env python3
"""A toy tuning calculator: the old release, which the recordings in sessions/ were made with."""
import math


def ask(prompt, default):
    while True:
        try:
            return float(input(f"{prompt} [{default}]: ") or default)
        except ValueError:
            print("Invalid number, try again")


print("*** Turbine tuner 1.4 ***")
print("== Turbine ==")
diameter = ask("Rotor diameter (m)", 126)
power = ask("Rated power (kW)", 5000) * 1e3
speed = ask("Rated rotor speed (rpm)", 12.1) * math.pi / 30
print("== Pitch loop ==")
frequency = ask("Natural frequency (rad/s)", 0.6)
damping = ask("Damping ratio", 0.7)
print("== Tower ==")
has_notch = input("Use a notch filter? [y/N] ").lower().startswith("y")
tower = ask("Tower frequency (Hz)", 0.32) if has_notch else None

inertia = 1.38e-3 * diameter**5
print("== Results ==")
print(f"Proportional gain: {2 * inertia * speed * damping * frequency / 2.55e7:.4f} s")
print(f"Integral gain: {inertia * speed * frequency**2 / 2.55e7:.4f}")
print(f"Rated torque: {power / speed / 1e3:.1f} kNm")
if has_notch:
    print(f"Notch width: {0.2 * tower:.4f} Hz")
print(f"Speed filter corner: {frequency * 4 / (2 * math.pi):.4f} Hz")
