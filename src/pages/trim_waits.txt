Bar:  C3, with overtones at 1 : 4 : 10
Size: 450 x 60 x 22 mm, cut in steps of 0.1 mm, to no thinner than 5 mm
Wood: 750 kg/m3, with a stiffness of 12.2 GPa
Trim: 1.4 mm off each end in all, for a length of 447.2 mm

CAUTION: An overtone is missing from the last tap, so its pitch is only an estimate.

TUNABLE. The template below brings all three pitches within tolerance.

             target Hz  now Hz  cents  finished Hz  cents  tolerance
fundamental      130.8   129.5  -17.0        131.0   +1.9         10
second mode      523.3   519.3  -13.0        523.8   +2.0         10
third mode      1308.1  1297.4  -14.2       1306.0   -2.8         10

SIDE VIEW: # stays, : is still to cut, O is a cord hole. The thickness isn't to scale.
###########################################################################
###########################################################################
###########################################################################
##############################               ##############################
#############O##########                           ##########O#############
#####################                                 #####################
###################                                     ###################
#################                                         #################
################                                           ################
##############                                               ##############

DEPTH TEMPLATE, in mm. Cut across the full width, and join the marks with straight lines.
from left end  from center  depth  wood left
         80.6          143    0.0       22.0
         91.6          132    2.7       19.3
        102.6          121    5.2       16.8
        113.6          110    7.5       14.5
        124.6           99    9.4       12.6
        135.6           88   11.0       11.0
        146.6           77   12.2        9.8
        157.6           66   13.1        8.9
        168.6           55   13.9        8.1
        179.6           44   14.5        7.5
        190.6           33   14.8        7.2
        201.6           22   15.0        7.0
        212.6           11   15.0        7.0
        223.6            0   15.0        7.0
        234.6           11   15.0        7.0
        245.6           22   15.0        7.0
        256.6           33   14.8        7.2
        267.6           44   14.5        7.5
        278.6           55   13.9        8.1
        289.6           66   13.1        8.9
        300.6           77   12.2        9.8
        311.6           88   11.0       11.0
        322.6           99    9.4       12.6
        333.6          110    7.5       14.5
        344.6          121    5.2       16.8
        355.6          132    2.7       19.3
        366.6          143    0.0       22.0

CORD HOLES go at the finished bar's still points, which move as you cut, so drill them last.
They are 83.4 mm from each end and 280.4 mm apart, where the wood is 21.3 mm thick.

STAGED CUTS, as total depths in mm. Cut both sides of the center alike.
   from center     now  stage 1
             0    15.0     15.0
            11    15.0     15.0
            22    15.0     15.0
            33    14.8     14.8
            44    14.5     14.5
            55    13.9     13.9
            66    13.1     13.1
            77    12.2     12.2
            88    11.0     11.0
            99     9.4      9.4
           110     7.5      7.5
           121     5.2      5.2
           132     2.7      2.7
 trim each end     0.0      1.4
fundamental Hz   129.5    131.0
second mode Hz   519.3    523.8
 third mode Hz  1297.4   1306.0
      weight g     305      302

NEXT, don't cut yet. Read the cautions above, and tap the bar for all three pitches.
Add what you heard to the notebook, and run this again:
  tapped FUNDAMENTAL SECOND THIRD
