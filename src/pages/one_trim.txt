Bar:  C3, with overtones at 1 : 4 : 10
Size: 450 x 60 x 22 mm, cut in steps of 0.1 mm, to no thinner than 5 mm
Wood: 750 kg/m3, with a stiffness of 12.2 GPa
Trim: 1.2 mm off each end in all, for a length of 447.6 mm

TUNABLE. The template below brings all three pitches within tolerance.

             target Hz  now Hz  cents  finished Hz  cents  tolerance
fundamental      130.8   129.5  -18.0        130.7   -1.8         10
second mode      523.3   519.6  -12.0        523.5   +0.8         10
third mode      1308.1  1302.6   -7.3       1310.0   +2.5         10

SIDE VIEW: # stays, : is still to cut, O is a cord hole. The thickness isn't to scale.
###########################################################################
###########################################################################
###########################################################################
##############################               ##############################
#############O##########                           ##########O#############
#####################                                 #####################
###################                                     ###################
#################                                         #################
################                                           ################
##############                                               ##############

DEPTH TEMPLATE, in mm. Cut across the full width, and join the marks with straight lines.
from left end  from center  depth  wood left
         80.8          143    0.0       22.0
         91.8          132    2.7       19.3
        102.8          121    5.2       16.8
        113.8          110    7.5       14.5
        124.8           99    9.4       12.6
        135.8           88   11.0       11.0
        146.8           77   12.2        9.8
        157.8           66   13.1        8.9
        168.8           55   13.9        8.1
        179.8           44   14.5        7.5
        190.8           33   14.8        7.2
        201.8           22   15.0        7.0
        212.8           11   15.0        7.0
        223.8            0   15.0        7.0
        234.8           11   15.0        7.0
        245.8           22   15.0        7.0
        256.8           33   14.8        7.2
        267.8           44   14.5        7.5
        278.8           55   13.9        8.1
        289.8           66   13.1        8.9
        300.8           77   12.2        9.8
        311.8           88   11.0       11.0
        322.8           99    9.4       12.6
        333.8          110    7.5       14.5
        344.8          121    5.2       16.8
        355.8          132    2.7       19.3
        366.8          143    0.0       22.0

CORD HOLES go at the finished bar's still points, which move as you cut, so drill them last.
They are 83.5 mm from each end and 280.6 mm apart, where the wood is 21.3 mm thick.

STAGED CUTS, as total depths in mm. Cut both sides of the center alike.
   from center     now  stage 1
             0    15.0     15.0
            11    15.0     15.0
            22    15.0     15.0
            33    14.8     14.8
            44    14.5     14.5
            55    13.9     13.9
            66    13.1     13.1
            77    12.2     12.2
            88    11.0     11.0
            99     9.4      9.4
           110     7.5      7.5
           121     5.2      5.2
           132     2.7      2.7
 trim each end     0.0      1.2
fundamental Hz   129.5    130.7
second mode Hz   519.6    523.5
 third mode Hz  1302.6   1310.0
      weight g     305      303

NEXT, trim stage 1 only, and tap the bar. Expect about C3-2, C5+1, E6-11.
Add what you really trimmed and heard to the notebook, and run this again:
  trim 1.2
  tapped FUNDAMENTAL SECOND THIRD
