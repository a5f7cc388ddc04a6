Bar:  C3, with overtones at 1 : 4 : 10
Size: 450 x 60 x 22 mm, cut in steps of 0.1 mm, to no thinner than 5 mm
Wood: 750 kg/m3, with a stiffness of 12.2 GPa

NOT TUNABLE. No arch was found with all three pitches within tolerance.

             target Hz  now Hz  cents  nearest Hz  cents  tolerance
fundamental      130.8   129.5  -18.0       129.5  -18.0         10
second mode      523.3   519.6  -12.0       519.6  -12.0         10
third mode      1308.1  1302.6   -7.3      1302.6   -7.3         10

The fundamental is already flat. Aim lower, or use a shorter or thicker blank.
