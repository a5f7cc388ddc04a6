Bar:  C3, with overtones at 1 : 4 : 10
Size: 450 x 60 x 22 mm, cut in steps of 0.1 mm, to no thinner than 5 mm
Wood: 750 kg/m3, with a stiffness of 12.5 GPa
Trim: 0.5 mm off each end in all, for a length of 449 mm

TUNABLE. The template below brings all three pitches within tolerance.

             target Hz  now Hz  cents  finished Hz  cents  tolerance
fundamental      130.8   130.8    0.0        131.3   +6.7         10
second mode      523.3   522.9   -1.0        524.6   +4.3         10
third mode      1308.1  1300.4  -10.3       1303.4   -6.2         10

SIDE VIEW: # stays, : is still to cut, O is a cord hole. The thickness isn't to scale.
###########################################################################
###########################################################################
###########################################################################
##############################               ##############################
#############O##########                           ##########O#############
######################                               ######################
###################                                     ###################
#################                                         #################
################                                           ################
##############                                               ##############

DEPTH TEMPLATE, in mm. Cut across the full width, and join the marks with straight lines.
from left end  from center  depth  wood left
         81.5          143    0.0       22.0
         92.5          132    2.8       19.2
        103.5          121    5.3       16.7
        114.5          110    7.5       14.5
        125.5           99    9.3       12.7
        136.5           88   11.0       11.0
        147.5           77   12.2        9.8
        158.5           66   13.1        8.9
        169.5           55   13.8        8.2
        180.5           44   14.5        7.5
        191.5           33   14.8        7.2
        202.5           22   15.1        6.9
        213.5           11   15.0        7.0
        224.5            0   15.0        7.0
        235.5           11   15.0        7.0
        246.5           22   15.1        6.9
        257.5           33   14.8        7.2
        268.5           44   14.5        7.5
        279.5           55   13.8        8.2
        290.5           66   13.1        8.9
        301.5           77   12.2        9.8
        312.5           88   11.0       11.0
        323.5           99    9.3       12.7
        334.5          110    7.5       14.5
        345.5          121    5.3       16.7
        356.5          132    2.8       19.2
        367.5          143    0.0       22.0

CORD HOLES go at the finished bar's still points, which move as you cut, so drill them last.
They are 83.8 mm from each end and 281.4 mm apart, where the wood is 21.4 mm thick.

STAGED CUTS, as total depths in mm. Cut both sides of the center alike.
   from center     now  stage 1
             0    15.0     15.0
            11    15.0     15.0
            22    15.1     15.1
            33    14.8     14.8
            44    14.5     14.5
            55    13.8     13.8
            66    13.1     13.1
            77    12.2     12.2
            88    11.0     11.0
            99     9.3      9.3
           110     7.5      7.5
           121     5.3      5.3
           132     2.8      2.8
 trim each end     0.0      0.5
fundamental Hz   130.8    131.3
second mode Hz   522.9    524.6
 third mode Hz  1300.4   1303.4
      weight g     305      304

NEXT, trim stage 1 only, and tap the bar. Expect about C3+7, C5+4, E6-20.
Add what you really trimmed and heard to the notebook, and run this again:
  trim 0.5
  tapped FUNDAMENTAL SECOND THIRD
