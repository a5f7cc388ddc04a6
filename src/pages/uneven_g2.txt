Bar:  G2, with overtones at 1 : 4 : 10
Size: 520 x 68 x 22 mm, cut in steps of 0.25 mm, to no thinner than 5 mm
Wood: 749 kg/m3, with a stiffness of 12.5 GPa

TUNABLE. The template below brings all three pitches within tolerance.

             target Hz  now Hz   cents  finished Hz  cents  tolerance
fundamental       98.0   155.0  +793.7         98.0   +0.2         10
second mode      392.0   538.0  +548.1        391.7   -1.2         10
third mode       980.0  1205.0  +357.8        979.9   -0.2         10

SIDE VIEW: # stays, : is still to cut, O is a cord hole. The thickness isn't to scale.
###########################################################################
###########################################################################
###########################################################################
#############################:::::::::::::::::#############################
##############O#########:::::::::::::::::::::::::::#########O##############
######################::::                       ::::######################
####################::                               ::####################
##################:                                     :##################
#################                                         #################
################                                           ################

DEPTH TEMPLATE, in mm. Cut across the full width, and join the marks with straight lines.
from left end  from center  depth  wood left
        104.0          156   0.00      22.00
        117.0          143   4.00      18.00
        130.0          130   6.75      15.25
        143.0          117   9.00      13.00
        156.0          104  10.75      11.25
        169.0           91  12.25       9.75
        182.0           78  13.00       9.00
        195.0           65  14.00       8.00
        208.0           52  14.50       7.50
        221.0           39  14.75       7.25
        234.0           26  15.00       7.00
        247.0           13  15.00       7.00
        260.0            0  15.00       7.00
        273.0           13  15.00       7.00
        286.0           26  15.00       7.00
        299.0           39  14.75       7.25
        312.0           52  14.50       7.50
        325.0           65  14.00       8.00
        338.0           78  13.00       9.00
        351.0           91  12.25       9.75
        364.0          104  10.75      11.25
        377.0          117   9.00      13.00
        390.0          130   6.75      15.25
        403.0          143   4.00      18.00
        416.0          156   0.00      22.00

CORD HOLES go at the finished bar's still points, which move as you cut, so drill them last.
They are 97.1 mm from each end and 325.8 mm apart, where the wood is 22.0 mm thick.

STAGED CUTS, as total depths in mm. Cut both sides of the center alike.
   from center     now  stage 1  stage 2  stage 3  stage 4  stage 5  stage 6  stage 7
             0   11.25    13.00    14.00    14.50    14.75    14.75    14.75    15.00
            13   11.25    13.25    14.00    14.50    14.75    15.00    15.00    15.00
            26   11.25    13.00    14.00    14.50    14.75    14.75    15.00    15.00
            39   11.25    13.00    14.00    14.25    14.50    14.75    14.75    14.75
            52   11.00    12.75    13.50    14.00    14.25    14.25    14.25    14.50
            65   10.75    12.50    13.25    13.75    13.75    14.00    14.00    14.00
            78   10.25    11.50    12.25    12.50    12.75    12.75    13.00    13.00
            91    9.25    10.75    11.50    12.00    12.25    12.25    12.25    12.25
           104    8.25     9.50    10.25    10.50    10.50    10.75    10.75    10.75
           117    6.50     7.75     8.25     8.50     8.75     8.75     8.75     9.00
           130    5.00     6.00     6.50     6.75     6.75     6.75     6.75     6.75
           143    2.75     3.25     3.50     3.75     4.00     4.00     4.00     4.00
fundamental Hz   155.0    126.3    112.4    105.4    101.9     99.9     98.9     98.0
second mode Hz   538.0    467.6    430.5    411.2    402.4    397.2    394.4    391.7
 third mode Hz  1205.0   1099.2   1041.6   1010.4    995.4    988.0    983.8    979.9
      weight g     446      424      413      408      405      404      403      402

NEXT, cut stage 1 only, and tap the bar. Expect about B2+39, Bb4+5, C#6-15.
Add what you really cut and heard to the notebook, and run this again:
  cut 13.00 13.25 13.00 13.00 12.75 12.50 11.50 10.75 9.50 7.75 6.00 3.25
  tapped FUNDAMENTAL SECOND THIRD
