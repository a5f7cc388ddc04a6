Bar:  C3, with overtones at 1 : 4 : 10
Size: 450 x 60 x 22 mm, cut in steps of 0.1 mm, to no thinner than 5 mm
Wood: 750 kg/m3, with a stiffness of 12.4 GPa

CAUTION: The second mode was expected near 894 Hz, not 600. Tap it again before you cut.
CAUTION: The third mode was expected near 1810 Hz, not 890. Tap it again before you cut.

NOT TUNABLE. No arch was found with all three pitches within tolerance.

             target Hz  now Hz    cents  nearest Hz   cents  tolerance
fundamental      130.8   288.0  +1366.3       195.8  +698.2         10
second mode      523.3   600.0   +237.0       422.2  -371.5         10
third mode      1308.1   890.0   -666.8       872.9  -700.4         10

The third mode is already flat. Aim lower, or use a shorter or thicker blank.

NEXT, don't cut yet. Read the cautions above, and tap the bar for all three pitches.
Add what you heard to the notebook, and run this again:
  tapped FUNDAMENTAL SECOND THIRD
