Bar:  C3, with overtones at 1 : 4 : 10
Size: 450 x 60 x 22 mm, cut in steps of 0.1 mm, to no thinner than 5 mm
Wood: 750 kg/m3, with a stiffness of 12.6 GPa

NOT TUNABLE. No arch was found with all three pitches within tolerance.

             target Hz  now Hz  cents  nearest Hz  cents  tolerance
fundamental      130.8   131.9  +14.0       128.5  -31.5         10
second mode      523.3   525.7   +8.0       517.8  -18.3         10
third mode      1308.1  1312.0   +5.1      1307.6   -0.7         10

The sides are too uneven to match. Allow more trimming with a smaller shortest, or widen the tolerance.
