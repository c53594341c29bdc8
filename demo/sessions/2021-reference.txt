*** Turbine tuner 1.4 ***
== Turbine ==
Rotor diameter (m) [126]: 
Rated power (kW) [5000]: 
Rated rotor speed (rpm) [12.1]: 
== Pitch loop ==
Natural frequency (rad/s) [0.6]: 
Damping ratio [0.7]: 0.65
== Tower ==
Use a notch filter? [y/N] n
== Results ==
Proportional gain: 1.6986 s
Integral gain: 0.7840
Rated torque: 3946.0 kNm
Speed filter corner: 0.3820 Hz
