Bar:  C3, with overtones at 1 : 4 : 10
Size: 450 x 60 x 22 mm, cut in steps of 0.1 mm, to no thinner than 5 mm
Wood: 750 kg/m3, with a stiffness of 10.8 GPa
Trim: 9 mm off each end in all, for a length of 432 mm

CAUTION: The fundamental was expected near 131 Hz, not 123. Tap it again before you cut.

TUNABLE. The template below brings all three pitches within tolerance.

             target Hz  now Hz   cents  finished Hz  cents  tolerance
fundamental      130.8   123.5  -100.0        130.1   -9.5         10
second mode      523.3   523.3     0.0        526.3   +9.9         10
third mode      1308.1  1307.9    -0.3       1302.3   -7.7         10

SIDE VIEW: # stays, : is still to cut, O is a cord hole. The thickness isn't to scale.
###########################################################################
###########################################################################
###########################################################################
#############################                 #############################
#############O#########:                           :#########O#############
#####################                                 #####################
###################                                     ###################
#################                                         #################
###############                                             ###############
##############                                               ##############

DEPTH TEMPLATE, in mm. Cut across the full width, and join the marks with straight lines.
from left end  from center  depth  wood left
         73.0          143    0.0       22.0
         84.0          132    2.3       19.7
         95.0          121    4.8       17.2
        106.0          110    7.1       14.9
        117.0           99    9.1       12.9
        128.0           88   10.9       11.1
        139.0           77   14.2        7.8
        150.0           66   13.8        8.2
        161.0           55   14.0        8.0
        172.0           44   14.6        7.4
        183.0           33   14.8        7.2
        194.0           22   14.8        7.2
        205.0           11   14.8        7.2
        216.0            0   14.8        7.2
        227.0           11   14.8        7.2
        238.0           22   14.8        7.2
        249.0           33   14.8        7.2
        260.0           44   14.6        7.4
        271.0           55   14.0        8.0
        282.0           66   13.8        8.2
        293.0           77   14.2        7.8
        304.0           88   10.9       11.1
        315.0           99    9.1       12.9
        326.0          110    7.1       14.9
        337.0          121    4.8       17.2
        348.0          132    2.3       19.7
        359.0          143    0.0       22.0

CORD HOLES go at the finished bar's still points, which move as you cut, so drill them last.
They are 79.4 mm from each end and 273.1 mm apart, where the wood is 20.7 mm thick.

STAGED CUTS, as total depths in mm. Cut both sides of the center alike.
   from center     now  stage 1  stage 2  stage 3  stage 4  stage 5  stage 6  stage 7  stage 8
             0    14.8     14.8     14.8     14.8     14.8     14.8     14.8     14.8     14.8
            11    14.8     14.8     14.8     14.8     14.8     14.8     14.8     14.8     14.8
            22    14.8     14.8     14.8     14.8     14.8     14.8     14.8     14.8     14.8
            33    14.8     14.8     14.8     14.8     14.8     14.8     14.8     14.8     14.8
            44    14.6     14.6     14.6     14.6     14.6     14.6     14.6     14.6     14.6
            55    14.0     14.0     14.0     14.0     14.0     14.0     14.0     14.0     14.0
            66    13.3     13.3     13.3     13.3     13.3     13.5     13.6     13.7     13.8
            77    12.3     12.3     12.3     12.3     12.3     13.3     13.8     14.0     14.2
            88    10.9     10.9     10.9     10.9     10.9     10.9     10.9     10.9     10.9
            99     9.1      9.1      9.1      9.1      9.1      9.1      9.1      9.1      9.1
           110     7.1      7.1      7.1      7.1      7.1      7.1      7.1      7.1      7.1
           121     4.8      4.8      4.8      4.8      4.8      4.8      4.8      4.8      4.8
           132     2.3      2.3      2.3      2.3      2.3      2.3      2.3      2.3      2.3
 trim each end     0.0      4.5      6.7      7.8      9.0      9.0      9.0      9.0      9.0
fundamental Hz   123.5    127.9    130.2    131.4    132.6    131.6    130.9    130.5    130.1
second mode Hz   523.3    538.1    545.6    549.4    553.7    541.7    534.4    530.4    526.3
 third mode Hz  1307.9   1335.8   1349.9   1357.1   1365.0   1336.0   1319.3   1311.0   1302.3
      weight g     307      298      293      291      289      288      287      287      287

NEXT, don't cut yet. Read the cautions above, and tap the bar for all three pitches.
Add what you heard to the notebook, and run this again:
  tapped FUNDAMENTAL SECOND THIRD
