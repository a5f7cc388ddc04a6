# A padauk bar for C3. Sizes are in millimeters, and the weight is in grams.
length 450
width 60
thickness 22
weight 445.5
note C3
tapped 440 1155 2120  # the uncut blank

# The first stage, and what it sounded like afterward.
cut 7.4 7.4 7.4 7.4 7.3 7.0 6.6 6.2 5.4 4.6 3.5 2.4 1.2
tapped D4-34 890 1825
