Bar:  C3, with overtones at 1 : 4 : 10
Size: 450 x 60 x 22 mm, cut in steps of 0.1 mm, to no thinner than 5 mm
Wood: 750 kg/m3, with a stiffness of 12.4 GPa
Trim: 2.1 mm off each end in all, for a length of 445.8 mm

TUNABLE. The template below brings all three pitches within tolerance.

             target Hz  now Hz   cents  finished Hz  cents  tolerance
fundamental      130.8   140.6  +124.9        130.1   -9.4         10
second mode      523.3   549.9   +86.0        526.3   +9.9         10
third mode      1308.1  1349.4   +53.8       1300.8   -9.7         10

SIDE VIEW: # stays, : is still to cut, O is a cord hole. The thickness isn't to scale.
###########################################################################
###########################################################################
###########################################################################
###############################             ###############################
#############O##########:                         :##########O#############
######################                               ######################
###################                                     ###################
##################                                       ##################
################                                           ################
##############                                               ##############

DEPTH TEMPLATE, in mm. Cut across the full width, and join the marks with straight lines.
from left end  from center  depth  wood left
         79.9          143    0.0       22.0
         90.9          132    2.6       19.4
        101.9          121    5.0       17.0
        112.9          110    7.2       14.8
        123.9           99    9.1       12.9
        134.9           88   10.8       11.2
        145.9           77   13.6        8.4
        156.9           66   12.9        9.1
        167.9           55   13.5        8.5
        178.9           44   14.0        8.0
        189.9           33   14.4        7.6
        200.9           22   16.5        5.5
        211.9           11   14.5        7.5
        222.9            0   14.5        7.5
        233.9           11   14.5        7.5
        244.9           22   16.5        5.5
        255.9           33   14.4        7.6
        266.9           44   14.0        8.0
        277.9           55   13.5        8.5
        288.9           66   12.9        9.1
        299.9           77   13.6        8.4
        310.9           88   10.8       11.2
        321.9           99    9.1       12.9
        332.9          110    7.2       14.8
        343.9          121    5.0       17.0
        354.9          132    2.6       19.4
        365.9          143    0.0       22.0

CORD HOLES go at the finished bar's still points, which move as you cut, so drill them last.
They are 83.2 mm from each end and 279.5 mm apart, where the wood is 21.2 mm thick.

STAGED CUTS, as total depths in mm. Cut both sides of the center alike.
   from center     now  stage 1  stage 2  stage 3  stage 4  stage 5  stage 6
             0    14.5     14.5     14.5     14.5     14.5     14.5     14.5
            11    14.5     14.5     14.5     14.5     14.5     14.5     14.5
            22    14.5     14.5     14.5     16.5     16.5     16.5     16.5
            33    14.4     14.4     14.4     14.4     14.4     14.4     14.4
            44    14.0     14.0     14.0     14.0     14.0     14.0     14.0
            55    13.5     13.5     13.5     13.5     13.5     13.5     13.5
            66    12.8     12.8     12.8     12.8     12.8     12.8     12.9
            77    11.9     11.9     11.9     11.9     12.8     13.2     13.6
            88    10.7     10.7     10.7     10.7     10.7     10.8     10.8
            99     9.1      9.1      9.1      9.1      9.1      9.1      9.1
           110     7.2      7.2      7.2      7.2      7.2      7.2      7.2
           121     5.0      5.0      5.0      5.0      5.0      5.0      5.0
           132     2.6      2.6      2.6      2.6      2.6      2.6      2.6
 trim each end     0.0      1.0      2.1      2.1      2.1      2.1      2.1
fundamental Hz   140.6    141.7    142.9    131.4    130.9    130.6    130.1
second mode Hz   549.9    553.3    557.2    543.9    536.4    531.8    526.3
 third mode Hz  1349.4   1356.0   1363.3   1346.8   1326.3   1313.8   1300.8
      weight g     309      307      305      303      302      302      301

NEXT, trim stage 1 only, and tap the bar. Expect about C#3+38, C#5-3, E6+48.
Add what you really trimmed and heard to the notebook, and run this again:
  trim 1.0
  tapped FUNDAMENTAL SECOND THIRD
