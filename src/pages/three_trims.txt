Bar:  G2, with overtones at 1 : 4 : 10
Size: 520 x 68 x 22 mm, cut in steps of 0.1 mm, to no thinner than 5 mm
Wood: 749 kg/m3, with a stiffness of 12.2 GPa
Trim: 6.6 mm off each end in all, for a length of 506.8 mm

TUNABLE. The template below brings all three pitches within tolerance.

             target Hz  now Hz  cents  finished Hz  cents  tolerance
fundamental       98.0    94.3  -67.0         98.2   +3.1         10
second mode      392.0   378.9  -59.0        391.2   -3.6         10
third mode       980.0   955.8  -43.3        978.2   -3.2         10

SIDE VIEW: # stays, : is still to cut, O is a cord hole. The thickness isn't to scale.
###########################################################################
###########################################################################
###########################################################################
############################                   ############################
#############O##########                           ##########O#############
#####################                                 #####################
###################                                     ###################
##################                                       ##################
################                                           ################
###############                                             ###############

DEPTH TEMPLATE, in mm. Cut across the full width, and join the marks with straight lines.
from left end  from center  depth  wood left
         97.4          156    0.0       22.0
        110.4          143    3.7       18.3
        123.4          130    6.6       15.4
        136.4          117    9.0       13.0
        149.4          104   10.9       11.1
        162.4           91   12.4        9.6
        175.4           78   13.7        8.3
        188.4           65   14.3        7.7
        201.4           52   14.6        7.4
        214.4           39   14.9        7.1
        227.4           26   15.1        6.9
        240.4           13   15.2        6.8
        253.4            0   15.2        6.8
        266.4           13   15.2        6.8
        279.4           26   15.1        6.9
        292.4           39   14.9        7.1
        305.4           52   14.6        7.4
        318.4           65   14.3        7.7
        331.4           78   13.7        8.3
        344.4           91   12.4        9.6
        357.4          104   10.9       11.1
        370.4          117    9.0       13.0
        383.4          130    6.6       15.4
        396.4          143    3.7       18.3
        409.4          156    0.0       22.0

CORD HOLES go at the finished bar's still points, which move as you cut, so drill them last.
They are 93.6 mm from each end and 319.6 mm apart, where the wood is 22.0 mm thick.

STAGED CUTS, as total depths in mm. Cut both sides of the center alike.
   from center    now  stage 1  stage 2  stage 3
             0   15.2     15.2     15.2     15.2
            13   15.2     15.2     15.2     15.2
            26   15.1     15.1     15.1     15.1
            39   14.9     14.9     14.9     14.9
            52   14.6     14.6     14.6     14.6
            65   14.3     14.3     14.3     14.3
            78   13.7     13.7     13.7     13.7
            91   12.4     12.4     12.4     12.4
           104   10.9     10.9     10.9     10.9
           117    9.0      9.0      9.0      9.0
           130    6.6      6.6      6.6      6.6
           143    3.7      3.7      3.7      3.7
 trim each end    0.7      3.6      5.1      6.6
fundamental Hz   94.3     96.2     97.2     98.2
second mode Hz  378.9    384.8    388.0    391.2
 third mode Hz  955.8    966.6    972.4    978.2
      weight g    399      392      389      385

NEXT, trim stage 1 only, and tap the bar. Expect about G2-33, G4-32, B5-37.
Add what you really trimmed and heard to the notebook, and run this again:
  trim 3.6
  tapped FUNDAMENTAL SECOND THIRD
