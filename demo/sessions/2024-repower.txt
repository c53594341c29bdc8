*** Turbine tuner 1.4 ***
== Turbine ==
Rotor diameter (m) [126]: 130
Rated power (kW) [5000]: 
Rated rotor speed (rpm) [12.1]: 
== Pitch loop ==
Natural frequency (rad/s) [0.6]: 
Damping ratio [0.7]: 0.75
== Tower ==
Use a notch filter? [y/N] y
Tower frequency (Hz) [0.32]: 
== Results ==
Proportional gain: 2.2915 s
Integral gain: 0.9166
Rated torque: 3946.0 kNm
Notch width: 0.0640 Hz
Speed filter corner: 0.3820 Hz
