Bar:  C3, with overtones at 1 : 4 : 10
Size: 450 x 60 x 22 mm, cut in steps of 0.1 mm, to no thinner than 5 mm
Wood: 750 kg/m3, with a stiffness of 12.6 GPa
Trim: 1.8 mm off each end in all, for a length of 446.4 mm

TUNABLE. The template below brings all three pitches within tolerance.

             target Hz  now Hz  cents  finished Hz  cents  tolerance
fundamental      130.8   132.0  +16.0        130.4   -5.2         10
second mode      523.3   525.7   +8.0        523.5   +0.9         10
third mode      1308.1  1306.4   -2.3       1313.0   +6.4         10

SIDE VIEW: # stays, : is still to cut, O is a cord hole. The thickness isn't to scale.
###########################################################################
###########################################################################
###########################################################################
#############################                 #############################
#############O##########                           ##########O#############
#####################                                 #####################
###################                                     ###################
#################                                         #################
################                                           ################
##############                                               ##############

DEPTH TEMPLATE, in mm. Cut across the full width, and join the marks with straight lines.
from left end  from center  depth  wood left
         80.2          143    0.0       22.0
         91.2          132    2.7       19.3
        102.2          121    5.2       16.8
        113.2          110    7.5       14.5
        124.2           99    9.4       12.6
        135.2           88   11.0       11.0
        146.2           77   12.2        9.8
        157.2           66   13.1        8.9
        168.2           55   14.1        7.9
        179.2           44   14.7        7.3
        190.2           33   15.0        7.0
        201.2           22   15.2        6.8
        212.2           11   15.2        6.8
        223.2            0   15.0        7.0
        234.2           11   15.2        6.8
        245.2           22   15.2        6.8
        256.2           33   15.0        7.0
        267.2           44   14.7        7.3
        278.2           55   14.1        7.9
        289.2           66   13.1        8.9
        300.2           77   12.2        9.8
        311.2           88   11.0       11.0
        322.2           99    9.4       12.6
        333.2          110    7.5       14.5
        344.2          121    5.2       16.8
        355.2          132    2.7       19.3
        366.2          143    0.0       22.0

CORD HOLES go at the finished bar's still points, which move as you cut, so drill them last.
They are 83.0 mm from each end and 280.4 mm apart, where the wood is 21.3 mm thick.

STAGED CUTS, as total depths in mm. Cut both sides of the center alike.
   from center     now  stage 1  stage 2  stage 3
             0    15.0     15.0     15.0     15.0
            11    15.0     15.0     15.0     15.2
            22    15.0     15.0     15.0     15.2
            33    14.8     14.8     14.8     15.0
            44    14.5     14.5     14.5     14.7
            55    13.9     13.9     13.9     14.1
            66    13.1     13.1     13.1     13.1
            77    12.2     12.2     12.2     12.2
            88    11.0     11.0     11.0     11.0
            99     9.4      9.4      9.4      9.4
           110     7.5      7.5      7.5      7.5
           121     5.2      5.2      5.2      5.2
           132     2.7      2.7      2.7      2.7
 trim each end     0.0      0.9      1.8      1.8
fundamental Hz   132.0    133.0    133.9    130.4
second mode Hz   525.7    528.6    531.6    523.5
 third mode Hz  1306.4   1311.9   1317.5   1313.0
      weight g     305      303      302      301

NEXT, trim stage 1 only, and tap the bar. Expect about C3+28, C5+18, E6-9.
Add what you really trimmed and heard to the notebook, and run this again:
  trim 0.9
  tapped FUNDAMENTAL SECOND THIRD
