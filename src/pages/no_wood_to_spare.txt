Bar:  C#3, with overtones at 1 : 3 : 6
Size: 450 x 60 x 22 mm, cut in steps of 0.1 mm, to no thinner than 22 mm
Wood: 26 kg/m3, with a stiffness of 0.4 GPa

CAUTION: That density is unusual for wood. Check the size, in mm, and the weight, in g.

NOT TUNABLE. No arch was found with all three pitches within tolerance.

             target Hz  now Hz    cents  nearest Hz    cents  tolerance
fundamental      139.2   440.0  +1992.1       440.0  +1992.1          5
second mode      417.7  1155.0  +1761.0      1155.0  +1761.0         10
third mode       835.3  2120.0  +1612.4      2120.0  +1612.4         20

It's still sharp at the minimum thickness. Use a longer blank, or a lower minimum.
