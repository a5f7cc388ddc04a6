Bar:  C3, with overtones at 1 : 4 : 10
Size: 450 x 60 x 22 mm, cut in steps of 0.1 mm, to no thinner than 5 mm
Wood: 750 kg/m3, with a stiffness of 12.4 GPa

IN TUNE. All three pitches are within tolerance, so stop cutting.

             target Hz  now Hz  cents  finished Hz  cents  tolerance
fundamental      130.8   131.1   +4.0        131.1   +4.0         10
second mode      523.3   524.2   +3.0        524.2   +3.0         10
third mode      1308.1  1309.4   +1.7       1309.4   +1.7         10

SIDE VIEW: # stays, : is still to cut, O is a cord hole. The thickness isn't to scale.
###########################################################################
###########################################################################
###########################################################################
##############################               ##############################
##############O##########                         ##########O##############
######################                               ######################
###################                                     ###################
##################                                       ##################
################                                           ################
##############                                               ##############

DEPTH TEMPLATE, in mm. Cut across the full width, and join the marks with straight lines.
from left end  from center  depth  wood left
         82.0          143    0.0       22.0
         93.0          132    2.7       19.3
        104.0          121    5.2       16.8
        115.0          110    7.5       14.5
        126.0           99    9.4       12.6
        137.0           88   11.0       11.0
        148.0           77   12.2        9.8
        159.0           66   13.1        8.9
        170.0           55   13.9        8.1
        181.0           44   14.5        7.5
        192.0           33   14.8        7.2
        203.0           22   15.0        7.0
        214.0           11   15.0        7.0
        225.0            0   15.0        7.0
        236.0           11   15.0        7.0
        247.0           22   15.0        7.0
        258.0           33   14.8        7.2
        269.0           44   14.5        7.5
        280.0           55   13.9        8.1
        291.0           66   13.1        8.9
        302.0           77   12.2        9.8
        313.0           88   11.0       11.0
        324.0           99    9.4       12.6
        335.0          110    7.5       14.5
        346.0          121    5.2       16.8
        357.0          132    2.7       19.3
        368.0          143    0.0       22.0

CORD HOLES go at the finished bar's still points, which move as you cut, so drill them last.
They are 84.0 mm from each end and 282.0 mm apart, where the wood is 21.5 mm thick.
