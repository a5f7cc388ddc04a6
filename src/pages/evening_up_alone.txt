Bar:  C3, with overtones at 1 : 4 : 10
Size: 450 x 60 x 22 mm, cut in steps of 0.1 mm, to no thinner than 5 mm
Wood: 750 kg/m3, with a stiffness of 12.2 GPa

TUNABLE. The template below brings all three pitches within tolerance.

             target Hz  now Hz  cents  finished Hz  cents  tolerance
fundamental      130.8   131.8  +13.0        130.9   +0.5         10
second mode      523.3   526.5  +10.7        523.2   -0.1         10
third mode      1308.1  1313.4   +7.0       1308.0   -0.1         10

SIDE VIEW: # stays, : is still to cut, O is a cord hole. The thickness isn't to scale.
###########################################################################
###########################################################################
###########################################################################
#############################                 #############################
##############O#########                           #########O##############
######################                               ######################
####################                                   ####################
##################                                       ##################
################                                           ################
###############                                             ###############

DEPTH TEMPLATE, in mm. Cut across the full width, and join the marks with straight lines.
from left end  from center  depth  wood left
         82.0          143    0.0       22.0
         93.0          132    2.4       19.6
        104.0          121    4.8       17.2
        115.0          110    7.1       14.9
        126.0           99    9.1       12.9
        137.0           88   10.9       11.1
        148.0           77   12.3        9.7
        159.0           66   13.3        8.7
        170.0           55   14.0        8.0
        181.0           44   14.6        7.4
        192.0           33   14.8        7.2
        203.0           22   14.8        7.2
        214.0           11   14.8        7.2
        225.0            0   14.8        7.2
        236.0           11   14.8        7.2
        247.0           22   14.8        7.2
        258.0           33   14.8        7.2
        269.0           44   14.6        7.4
        280.0           55   14.0        8.0
        291.0           66   13.3        8.7
        302.0           77   12.3        9.7
        313.0           88   10.9       11.1
        324.0           99    9.1       12.9
        335.0          110    7.1       14.9
        346.0          121    4.8       17.2
        357.0          132    2.4       19.6
        368.0          143    0.0       22.0

CORD HOLES go at the finished bar's still points, which move as you cut, so drill them last.
They are 84.1 mm from each end and 281.7 mm apart, where the wood is 21.5 mm thick.

STAGED CUTS, as total depths in mm. Cut both sides of the center alike.
   from center     now  stage 1
             0    14.8     14.8
            11    14.8     14.8
            22    14.8     14.8
            33    14.8     14.8
            44    14.6     14.6
            55    14.0     14.0
            66    13.3     13.3
            77    12.3     12.3
            88    10.9     10.9
            99     9.1      9.1
           110     7.1      7.1
           121     4.8      4.8
           132     2.4      2.4
fundamental Hz   131.8    130.9
second mode Hz   526.5    523.2
 third mode Hz  1313.4   1308.0
      weight g     307      307

NEXT, cut stage 1 only, and tap the bar. Expect about C3+1, C5, E6-14.
Add what you really cut and heard to the notebook, and run this again:
  cut 14.8 14.8 14.8 14.8 14.6 14.0 13.3 12.3 10.9 9.1 7.1 4.8 2.4
  tapped FUNDAMENTAL SECOND THIRD
