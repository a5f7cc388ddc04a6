Bar:  C3, with overtones at 1 : 4 : 10
Size: 450 x 60 x 22 mm, cut in steps of 0.1 mm, to no thinner than 5 mm
Wood: 750 kg/m3, with a stiffness of 12.7 GPa
Trim: 0.2 mm off each end in all, for a length of 449.6 mm

TUNABLE. The template below brings all three pitches within tolerance.

             target Hz  now Hz  cents  finished Hz  cents  tolerance
fundamental      130.8   131.2   +5.0        131.4   +7.7         10
second mode      523.3   523.3    0.0        523.9   +2.1         10
third mode      1308.1  1300.4  -10.3       1301.6   -8.7         10

SIDE VIEW: # stays, : is still to cut, O is a cord hole. The thickness isn't to scale.
###########################################################################
###########################################################################
###########################################################################
#############################                 #############################
#############O###########                         ###########O#############
######################                               ######################
###################                                     ###################
#################                                         #################
################                                           ################
##############                                               ##############

DEPTH TEMPLATE, in mm. Cut across the full width, and join the marks with straight lines.
from left end  from center  depth  wood left
         81.8          143    0.0       22.0
         92.8          132    2.8       19.2
        103.8          121    5.3       16.7
        114.8          110    7.6       14.4
        125.8           99    9.3       12.7
        136.8           88   10.9       11.1
        147.8           77   12.1        9.9
        158.8           66   13.1        8.9
        169.8           55   13.9        8.1
        180.8           44   14.6        7.4
        191.8           33   14.8        7.2
        202.8           22   15.1        6.9
        213.8           11   15.1        6.9
        224.8            0   15.0        7.0
        235.8           11   15.1        6.9
        246.8           22   15.1        6.9
        257.8           33   14.8        7.2
        268.8           44   14.6        7.4
        279.8           55   13.9        8.1
        290.8           66   13.1        8.9
        301.8           77   12.1        9.9
        312.8           88   10.9       11.1
        323.8           99    9.3       12.7
        334.8          110    7.6       14.4
        345.8          121    5.3       16.7
        356.8          132    2.8       19.2
        367.8          143    0.0       22.0

CORD HOLES go at the finished bar's still points, which move as you cut, so drill them last.
They are 83.9 mm from each end and 281.8 mm apart, where the wood is 21.5 mm thick.

STAGED CUTS, as total depths in mm. Cut both sides of the center alike.
   from center     now  stage 1
             0    15.0     15.0
            11    15.1     15.1
            22    15.1     15.1
            33    14.8     14.8
            44    14.6     14.6
            55    13.9     13.9
            66    13.1     13.1
            77    12.1     12.1
            88    10.9     10.9
            99     9.3      9.3
           110     7.6      7.6
           121     5.3      5.3
           132     2.8      2.8
 trim each end     0.0      0.2
fundamental Hz   131.2    131.4
second mode Hz   523.3    523.9
 third mode Hz  1300.4   1301.6
      weight g     305      304

NEXT, trim stage 1 only, and tap the bar. Expect about C3+8, C5+2, E6-22.
Add what you really trimmed and heard to the notebook, and run this again:
  trim 0.2
  tapped FUNDAMENTAL SECOND THIRD
