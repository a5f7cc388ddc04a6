Bar:  C3, with overtones at 1 : 4 : 10
Size: 450 x 60 x 22 mm, cut in steps of 0.1 mm, to no thinner than 5 mm
Wood: 750 kg/m3, with a stiffness of 12.4 GPa

TUNABLE. The template below brings all three pitches within tolerance.

             target Hz  now Hz    cents  finished Hz  cents  tolerance
fundamental      130.8   288.0  +1366.0        130.8   +0.2         10
second mode      523.3   890.0   +919.6        523.3   +0.3         10
third mode      1308.1  1825.0   +576.5       1308.1    0.0         10

SIDE VIEW: # stays, : is still to cut, O is a cord hole. The thickness isn't to scale.
###########################################################################
###########################################################################
###########################################################################
##############################:::::::::::::::##############################
##############O##########:::::::::::::::::::::::::##########O##############
######################:::::::::::::::::::::::::::::::######################
###################:::::::::::::::::::::::::::::::::::::###################
##################:::::                             :::::##################
################:::                                     :::################
##############:                                             :##############

DEPTH TEMPLATE, in mm. Cut across the full width, and join the marks with straight lines.
from left end  from center  depth  wood left
         82.0          143    0.0       22.0
         93.0          132    2.7       19.3
        104.0          121    5.2       16.8
        115.0          110    7.5       14.5
        126.0           99    9.4       12.6
        137.0           88   11.0       11.0
        148.0           77   12.2        9.8
        159.0           66   13.1        8.9
        170.0           55   13.9        8.1
        181.0           44   14.5        7.5
        192.0           33   14.8        7.2
        203.0           22   15.0        7.0
        214.0           11   15.0        7.0
        225.0            0   15.0        7.0
        236.0           11   15.0        7.0
        247.0           22   15.0        7.0
        258.0           33   14.8        7.2
        269.0           44   14.5        7.5
        280.0           55   13.9        8.1
        291.0           66   13.1        8.9
        302.0           77   12.2        9.8
        313.0           88   11.0       11.0
        324.0           99    9.4       12.6
        335.0          110    7.5       14.5
        346.0          121    5.2       16.8
        357.0          132    2.7       19.3
        368.0          143    0.0       22.0

CORD HOLES go at the finished bar's still points, which move as you cut, so drill them last.
They are 84.0 mm from each end and 282.0 mm apart, where the wood is 21.5 mm thick.

STAGED CUTS, as total depths in mm. Cut both sides of the center alike.
   from center     now  stage 1  stage 2  stage 3  stage 4  stage 5  stage 6  stage 7  stage 8
             0     7.4     11.2     13.1     14.0     14.5     14.7     14.8     14.9     15.0
            11     7.4     11.2     13.1     14.1     14.5     14.8     14.9     14.9     15.0
            22     7.4     11.2     13.1     14.0     14.5     14.7     14.9     15.0     15.0
            33     7.4     11.1     12.9     13.9     14.4     14.6     14.7     14.7     14.8
            44     7.3     10.9     12.7     13.6     14.0     14.3     14.4     14.5     14.5
            55     7.0     10.4     12.2     13.0     13.5     13.7     13.8     13.8     13.9
            66     6.6      9.9     11.5     12.3     12.7     12.9     13.0     13.1     13.1
            77     6.2      9.2     10.7     11.5     11.8     12.0     12.1     12.1     12.2
            88     5.4      8.2      9.6     10.3     10.7     10.8     10.9     11.0     11.0
            99     4.6      7.0      8.2      8.8      9.1      9.3      9.3      9.3      9.4
           110     3.5      5.5      6.5      7.0      7.2      7.3      7.4      7.5      7.5
           121     2.4      3.8      4.5      4.8      5.0      5.1      5.2      5.2      5.2
           132     1.2      1.9      2.3      2.5      2.6      2.7      2.7      2.7      2.7
fundamental Hz   288.0    208.9    169.7    150.2    140.6    135.7    133.2    132.1    130.8
second mode Hz   890.0    721.9    626.8    576.2    549.9    536.5    529.8    526.6    523.3
 third mode Hz  1825.0   1599.1   1463.1   1387.9   1349.4   1329.5   1319.5   1314.0   1308.1
      weight g     376      341      323      314      310      307      306      306      305

NEXT, cut stage 1 only, and tap the bar. Expect about Ab3+10, F#5-43, G6+34.
Add what you really cut and heard to the notebook, and run this again:
  cut 11.2 11.2 11.2 11.1 10.9 10.4 9.9 9.2 8.2 7.0 5.5 3.8 1.9
  tapped FUNDAMENTAL SECOND THIRD
