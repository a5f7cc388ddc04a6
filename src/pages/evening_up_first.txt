Bar:  C3, with overtones at 1 : 4 : 10
Size: 450 x 60 x 22 mm, cut in steps of 0.1 mm, to no thinner than 5 mm
Wood: 750 kg/m3, with a stiffness of 12.4 GPa

TUNABLE. The template below brings all three pitches within tolerance.

             target Hz  now Hz   cents  finished Hz  cents  tolerance
fundamental      130.8   140.6  +124.9        130.8   +0.2         10
second mode      523.3   549.9   +86.0        523.3   +0.1         10
third mode      1308.1  1349.4   +53.8       1308.2   +0.1         10

SIDE VIEW: # stays, : is still to cut, O is a cord hole. The thickness isn't to scale.
###########################################################################
###########################################################################
###########################################################################
##############################::           ::##############################
#############O##########:                         :##########O#############
######################                               ######################
###################:                                   :###################
##################                                       ##################
################                                           ################
##############                                               ##############

DEPTH TEMPLATE, in mm. Cut across the full width, and join the marks with straight lines.
from left end  from center  depth  wood left
         82.0          143    0.0       22.0
         93.0          132    2.7       19.3
        104.0          121    5.1       16.9
        115.0          110    7.5       14.5
        126.0           99    9.4       12.6
        137.0           88   11.0       11.0
        148.0           77   12.3        9.7
        159.0           66   13.2        8.8
        170.0           55   13.9        8.1
        181.0           44   14.5        7.5
        192.0           33   14.8        7.2
        203.0           22   15.0        7.0
        214.0           11   15.0        7.0
        225.0            0   15.0        7.0
        236.0           11   15.0        7.0
        247.0           22   15.0        7.0
        258.0           33   14.8        7.2
        269.0           44   14.5        7.5
        280.0           55   13.9        8.1
        291.0           66   13.2        8.8
        302.0           77   12.3        9.7
        313.0           88   11.0       11.0
        324.0           99    9.4       12.6
        335.0          110    7.5       14.5
        346.0          121    5.1       16.9
        357.0          132    2.7       19.3
        368.0          143    0.0       22.0

CORD HOLES go at the finished bar's still points, which move as you cut, so drill them last.
They are 84.0 mm from each end and 282.1 mm apart, where the wood is 21.5 mm thick.

STAGED CUTS, as total depths in mm. Cut both sides of the center alike.
   from center     now  stage 1  stage 2  stage 3
             0    14.5     14.5     14.7     15.0
            11    14.5     14.9     15.0     15.0
            22    14.5     14.9     14.9     15.0
            33    14.4     14.8     14.8     14.8
            44    14.0     14.4     14.5     14.5
            55    13.5     13.9     13.9     13.9
            66    12.8     13.2     13.2     13.2
            77    11.9     12.3     12.3     12.3
            88    10.7     10.7     10.8     11.0
            99     9.1      9.1      9.3      9.4
           110     7.2      7.2      7.3      7.5
           121     5.0      5.0      5.1      5.1
           132     2.6      2.6      2.6      2.7
fundamental Hz   140.6    133.1    131.9    130.8
second mode Hz   549.9    527.5    525.2    523.3
 third mode Hz  1349.4   1326.4   1318.0   1308.2
      weight g     309      307      306      305

NEXT, cut stage 1 only, and tap the bar. Expect about C3+30, C5+14, E6+10.
Add what you really cut and heard to the notebook, and run this again:
  cut 14.5 14.9 14.9 14.8 14.4 13.9 13.2 12.3 10.7 9.1 7.2 5.0 2.6
  tapped FUNDAMENTAL SECOND THIRD
