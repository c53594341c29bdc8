#!/usr/bin/env python3
"""The new release. It has reworded and reordered its questions, and more besides."""
import math


def ask(prompt, default):
    return float(input(f"{prompt} (default {default}): ") or default)


print("*** Turbine tuner 2.0 ***")
print("--- Step 1: Pitch controller ---")
damping = ask("Damping factor", 0.8)  # The default was 0.7.
frequency = ask("Enter the natural frequency in rad/s", 0.6)
print("--- Step 2: Turbine ---")
speed = ask("Nominal rotor speed, rpm", 12.1) * math.pi / 30
diameter = ask("Diameter of the rotor (m)", 126)
power = ask("Rated power (MW)", 5) * 1e6  # This was in kW.
print("--- Step 3: Tower ---")
has_notch = input("Enable the notch filter? [y/N] ").lower().startswith("y")
tower = ask("Tower frequency (Hz)", 0.32) if has_notch else None

inertia = 1.38e-3 * diameter**5
corner = frequency * (3.5 if has_notch else 4) / (2 * math.pi)  # This was 4 in both cases.
print("--- Results ---")
print(f"Kp = {2 * inertia * speed * damping * frequency / 2.55e7:.4f} s")
print(f"Ki = {inertia * speed * frequency**2 / 2.55e7:.4f}")
print(f"Rated torque = {power / speed / 1e3:.1f} kNm")
if has_notch:
    print(f"Notch width = {0.2 * tower:.4f} Hz")
print(f"Speed filter corner = {corner:.4f} Hz")
