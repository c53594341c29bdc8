*** Turbine tuner 1.4 ***
== Turbine ==
Rotor diameter (m) [126]: 154
Rated power (kW) [5000]: 7,5
Invalid number, try again
Rated power (kW) [5000]: 7500
Rated rotor speed (rpm) [12.1]: 10.5
== Pitch loop ==
Natural frequency (rad/s) [0.6]: 0.45
Damping ratio [0.7]: 
== Tower ==
Use a notch filter? [y/N] n
== Results ==
Proportional gain: 3.2471 s
Integral gain: 1.0437
Rated torque: 6820.9 kNm
Speed filter corner: 0.2865 Hz
