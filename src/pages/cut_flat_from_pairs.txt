Bar:  C3, with overtones at 1 : 4 : 10
Size: 450 x 60 x 22 mm, cut in steps of 0.1 mm, to no thinner than 5 mm
Wood: 750 kg/m3, with a stiffness of 12.2 GPa
Trim: 1 mm off each end in all, for a length of 448 mm

CAUTION: The last cut hasn't been tapped. Tap it before you cut any more.

TUNABLE. The template below brings all three pitches within tolerance.

             target Hz  now Hz  cents  finished Hz  cents  tolerance
fundamental      130.8   129.8  -12.9        130.9   +0.6         10
second mode      523.3   520.0  -10.9        523.2   -0.3         10
third mode      1308.1  1302.7   -7.2       1308.8   +0.9         10

SIDE VIEW: # stays, : is still to cut, O is a cord hole. The thickness isn't to scale.
###########################################################################
###########################################################################
###########################################################################
#############################                 #############################
#############O##########                           ##########O#############
######################                               ######################
####################                                   ####################
##################                                       ##################
################                                           ################
##############                                               ##############

DEPTH TEMPLATE, in mm. Cut across the full width, and join the marks with straight lines.
from left end  from center  depth  wood left
         81.0          143    0.0       22.0
         92.0          132    2.6       19.4
        103.0          121    4.9       17.1
        114.0          110    7.1       14.9
        125.0           99    9.2       12.8
        136.0           88   11.0       11.0
        147.0           77   12.3        9.7
        158.0           66   13.3        8.7
        169.0           55   14.1        7.9
        180.0           44   14.6        7.4
        191.0           33   14.9        7.1
        202.0           22   14.9        7.1
        213.0           11   14.8        7.2
        224.0            0   14.8        7.2
        235.0           11   14.8        7.2
        246.0           22   14.9        7.1
        257.0           33   14.9        7.1
        268.0           44   14.6        7.4
        279.0           55   14.1        7.9
        290.0           66   13.3        8.7
        301.0           77   12.3        9.7
        312.0           88   11.0       11.0
        323.0           99    9.2       12.8
        334.0          110    7.1       14.9
        345.0          121    4.9       17.1
        356.0          132    2.6       19.4
        367.0          143    0.0       22.0

CORD HOLES go at the finished bar's still points, which move as you cut, so drill them last.
They are 83.6 mm from each end and 280.9 mm apart, where the wood is 21.4 mm thick.

STAGED CUTS, as total depths in mm. Cut both sides of the center alike.
   from center     now  stage 1
             0    14.8     14.8
            11    14.8     14.8
            22    14.9     14.9
            33    14.9     14.9
            44    14.6     14.6
            55    14.1     14.1
            66    13.3     13.3
            77    12.3     12.3
            88    11.0     11.0
            99     9.2      9.2
           110     7.1      7.1
           121     4.9      4.9
           132     2.6      2.6
 trim each end     0.0      1.0
fundamental Hz   129.8    130.9
second mode Hz   520.0    523.2
 third mode Hz  1302.7   1308.8
      weight g     306      304

NEXT, don't cut yet. Read the cautions above, and tap the bar for all three pitches.
Add what you heard to the notebook, and run this again:
  tapped FUNDAMENTAL SECOND THIRD
