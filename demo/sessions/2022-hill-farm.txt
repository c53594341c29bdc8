*** Turbine tuner 1.4 ***
== Turbine ==
Rotor diameter (m) [126]: 112
Rated power (kW) [5000]: 3300
Rated rotor speed (rpm) [12.1]: 13.1
== Pitch loop ==
Natural frequency (rad/s) [0.6]: 0.5
Damping ratio [0.7]: 
== Tower ==
Use a notch filter? [y/N] y
Tower frequency (Hz) [0.32]: 0.36
== Results ==
Proportional gain: 0.9159 s
Integral gain: 0.3271
Rated torque: 2405.5 kNm
Notch width: 0.0720 Hz
Speed filter corner: 0.3183 Hz
