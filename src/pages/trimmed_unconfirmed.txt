Bar:  C3, with overtones at 1 : 4 : 10
Size: 450 x 60 x 22 mm, cut in steps of 0.1 mm, to no thinner than 5 mm
Wood: 750 kg/m3, with a stiffness of 12.2 GPa
Trim: 1.2 mm off each end in all, for a length of 447.6 mm

CAUTION: The last cut hasn't been tapped. Tap it before you cut any more.

UNCONFIRMED. The pitches should be within tolerance, but that's only an estimate.
Stop cutting, tap the bar, and add a tapped line with all three pitches.

             target Hz  now Hz  cents  finished Hz  cents  tolerance
fundamental      130.8   130.7   -1.8        130.7   -1.8         10
second mode      523.3   523.5   +0.8        523.5   +0.8         10
third mode      1308.1  1310.0   +2.5       1310.0   +2.5         10

SIDE VIEW: # stays, : is still to cut, O is a cord hole. The thickness isn't to scale.
###########################################################################
###########################################################################
###########################################################################
##############################               ##############################
#############O##########                           ##########O#############
#####################                                 #####################
###################                                     ###################
#################                                         #################
################                                           ################
##############                                               ##############

DEPTH TEMPLATE, in mm. Cut across the full width, and join the marks with straight lines.
from left end  from center  depth  wood left
         80.8          143    0.0       22.0
         91.8          132    2.7       19.3
        102.8          121    5.2       16.8
        113.8          110    7.5       14.5
        124.8           99    9.4       12.6
        135.8           88   11.0       11.0
        146.8           77   12.2        9.8
        157.8           66   13.1        8.9
        168.8           55   13.9        8.1
        179.8           44   14.5        7.5
        190.8           33   14.8        7.2
        201.8           22   15.0        7.0
        212.8           11   15.0        7.0
        223.8            0   15.0        7.0
        234.8           11   15.0        7.0
        245.8           22   15.0        7.0
        256.8           33   14.8        7.2
        267.8           44   14.5        7.5
        278.8           55   13.9        8.1
        289.8           66   13.1        8.9
        300.8           77   12.2        9.8
        311.8           88   11.0       11.0
        322.8           99    9.4       12.6
        333.8          110    7.5       14.5
        344.8          121    5.2       16.8
        355.8          132    2.7       19.3
        366.8          143    0.0       22.0

CORD HOLES go at the finished bar's still points, which move as you cut, so drill them last.
They are 83.5 mm from each end and 280.6 mm apart, where the wood is 21.3 mm thick.
