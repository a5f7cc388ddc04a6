Bar:  G2, with overtones at 1 : 4 : 10
Size: 520 x 68 x 22 mm, cut in steps of 0.1 mm, to no thinner than 5 mm
Wood: 749 kg/m3, with a stiffness of 12.1 GPa
Trim: 7 mm off each end in all, for a length of 506 mm

IN TUNE. All three pitches are within tolerance, so stop cutting.

             target Hz  now Hz  cents  finished Hz  cents  tolerance
fundamental       98.0    98.1   +2.0         98.1   +2.0         10
second mode      392.0   392.7   +3.0        392.7   +3.0         10
third mode       980.0   984.9   +8.7        984.9   +8.7         10

SIDE VIEW: # stays, : is still to cut, O is a cord hole. The thickness isn't to scale.
###########################################################################
###########################################################################
###########################################################################
############################                   ############################
#############O##########                           ##########O#############
#####################                                 #####################
###################                                     ###################
#################                                         #################
################                                           ################
###############                                             ###############

DEPTH TEMPLATE, in mm. Cut across the full width, and join the marks with straight lines.
from left end  from center  depth  wood left
         97.0          156    0.0       22.0
        110.0          143    3.8       18.2
        123.0          130    6.6       15.4
        136.0          117    9.0       13.0
        149.0          104   10.9       11.1
        162.0           91   12.4        9.6
        175.0           78   13.7        8.3
        188.0           65   14.3        7.7
        201.0           52   14.6        7.4
        214.0           39   14.9        7.1
        227.0           26   15.1        6.9
        240.0           13   15.2        6.8
        253.0            0   15.2        6.8
        266.0           13   15.2        6.8
        279.0           26   15.1        6.9
        292.0           39   14.9        7.1
        305.0           52   14.6        7.4
        318.0           65   14.3        7.7
        331.0           78   13.7        8.3
        344.0           91   12.4        9.6
        357.0          104   10.9       11.1
        370.0          117    9.0       13.0
        383.0          130    6.6       15.4
        396.0          143    3.8       18.2
        409.0          156    0.0       22.0

CORD HOLES go at the finished bar's still points, which move as you cut, so drill them last.
They are 93.4 mm from each end and 319.2 mm apart, where the wood is 22.0 mm thick.
