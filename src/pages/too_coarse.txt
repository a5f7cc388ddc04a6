Bar:  C3, with overtones at 1 : 4 : 10
Size: 450 x 60 x 22 mm, cut in steps of 10 mm, to no thinner than 5 mm
Wood: 750 kg/m3, with a stiffness of 12.2 GPa

NOT TUNABLE. No arch was found with all three pitches within tolerance.

             target Hz  now Hz    cents  nearest Hz   cents  tolerance
fundamental      130.8   440.0  +2100.0       210.3  +822.3         10
second mode      523.3  1155.0  +1370.8       640.0  +348.7         10
third mode      1308.1  2120.0   +835.9      1333.4   +33.2         10

Try other ratios, a finer step or another blank, or a tolerance well above the nearest's errors.
