Bar:  A3, with overtones at 1 : 4 : 10
Size: 450 x 60 x 22 mm, cut in steps of 0.1 mm, to no thinner than 5 mm
Wood: 751 kg/m3, with a stiffness of 12.2 GPa
Trim: 11.3 mm off each end in all, for a length of 427.4 mm

TUNABLE. The template below brings all three pitches within tolerance.

             target Hz  now Hz    cents  finished Hz  cents  tolerance
fundamental      220.0   440.0  +1200.0        219.1   -7.3         10
second mode      880.0  1155.0   +470.8        883.8   +7.5         10
third mode      2200.0  2120.0    -64.1       2187.4   -9.9         10

SIDE VIEW: # stays, : is still to cut, O is a cord hole. The thickness isn't to scale.
###########################################################################
###########################################################################
###########################################################################
###############################:###########:###############################
################O#############:::#########:::#############O################
##############################::::::###::::::##############################
#############################:::::::::::::::::#############################
#############################:::::::::::::::::#############################
############################:::::::::::::::::::############################
############################:::::::::::::::::::############################

DEPTH TEMPLATE, in mm. Cut across the full width, and join the marks with straight lines.
from left end  from center  depth  wood left
         70.7          143    0.0       22.0
         81.7          132    0.0       22.0
         92.7          121    0.0       22.0
        103.7          110    0.0       22.0
        114.7           99    0.0       22.0
        125.7           88    0.0       22.0
        136.7           77    0.0       22.0
        147.7           66    0.0       22.0
        158.7           55    0.0       22.0
        169.7           44   11.0       11.0
        180.7           33   15.2        6.8
        191.7           22   11.3       10.7
        202.7           11   10.0       12.0
        213.7            0    9.7       12.3
        224.7           11   10.0       12.0
        235.7           22   11.3       10.7
        246.7           33   15.2        6.8
        257.7           44   11.0       11.0
        268.7           55    0.0       22.0
        279.7           66    0.0       22.0
        290.7           77    0.0       22.0
        301.7           88    0.0       22.0
        312.7           99    0.0       22.0
        323.7          110    0.0       22.0
        334.7          121    0.0       22.0
        345.7          132    0.0       22.0
        356.7          143    0.0       22.0

CORD HOLES go at the finished bar's still points, which move as you cut, so drill them last.
They are 93.1 mm from each end and 241.2 mm apart, where the wood is 22.0 mm thick.

STAGED CUTS, as total depths in mm. Cut both sides of the center alike.
   from center     now  stage 1  stage 2  stage 3  stage 4  stage 5  stage 6  stage 7  stage 8  stage 9  stage 10  stage 11  stage 12  stage 13  stage 14
             0     0.0      0.0      0.0      0.0      0.0      0.0      4.8      7.2      8.4      9.0       9.3       9.5       9.6       9.6       9.7
            11     0.0      0.0      0.0      0.0      0.0      0.0      5.0      7.5      8.8      9.4       9.7       9.8       9.9      10.0      10.0
            22     0.0      0.0      0.0      0.0      0.0      0.0      5.7      8.5      9.9     10.6      11.0      11.2      11.2      11.2      11.3
            33     0.0      0.0      0.0      0.0      0.0      0.0      7.6     11.4     13.3     14.3      14.7      14.9      15.1      15.2      15.2
            44     0.0      0.0      0.0      0.0      0.0      0.0      5.5      8.3      9.6     10.3      10.7      10.9      10.9      10.9      11.0
            55     0.0      0.0      0.0      0.0      0.0      0.0      0.0      0.0      0.0      0.0       0.0       0.0       0.0       0.0       0.0
            66     0.0      0.0      0.0      0.0      0.0      0.0      0.0      0.0      0.0      0.0       0.0       0.0       0.0       0.0       0.0
            77     0.0      0.0      0.0      0.0      0.0      0.0      0.0      0.0      0.0      0.0       0.0       0.0       0.0       0.0       0.0
            88     0.0      0.0      0.0      0.0      0.0      0.0      0.0      0.0      0.0      0.0       0.0       0.0       0.0       0.0       0.0
            99     0.0      0.0      0.0      0.0      0.0      0.0      0.0      0.0      0.0      0.0       0.0       0.0       0.0       0.0       0.0
           110     0.0      0.0      0.0      0.0      0.0      0.0      0.0      0.0      0.0      0.0       0.0       0.0       0.0       0.0       0.0
           121     0.0      0.0      0.0      0.0      0.0      0.0      0.0      0.0      0.0      0.0       0.0       0.0       0.0       0.0       0.0
           132     0.0      0.0      0.0      0.0      0.0      0.0      0.0      0.0      0.0      0.0       0.0       0.0       0.0       0.0       0.0
 trim each end     0.0      5.6      8.4      9.8     10.5     11.3     11.3     11.3     11.3     11.3      11.3      11.3      11.3      11.3      11.3
fundamental Hz   440.0    462.2    474.0    480.0    483.1    486.6    381.2    307.9    265.7    242.3     231.1     225.5     222.0     220.2     219.1
second mode Hz  1155.0   1210.6   1239.9   1255.0   1262.6   1271.4   1187.5   1085.5   1003.0    946.7     917.3     901.8     892.1     887.0     883.8
 third mode Hz  2120.0   2216.1   2266.6   2292.5   2305.5   2320.6   2228.3   2200.1   2192.2   2189.5    2188.4    2187.8    2187.6    2187.6    2187.4
      weight g     446      435      429      427      425      424      398      385      378      375       373       373       372       372       372

NEXT, trim stage 1 only, and tap the bar. Expect about Bb4-15, Eb6-48, C#7-1.
Add what you really trimmed and heard to the notebook, and run this again:
  trim 5.6
  tapped FUNDAMENTAL SECOND THIRD
