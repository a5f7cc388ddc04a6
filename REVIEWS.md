# Reviews

## 2027-01-09, at 943a063
Every notebook here begins with these lines:

    length 450
    width 60
    thickness 22
    weight 445.5
    note C3
    tapped 440 1155 2120

### Bug: with pairs, a bar that a small trim would tune is given up, or is trimmed and cut
    shortest 448
    cut 15.0 14.7/15.3 14.9/15.3 14.8 14.5 13.6/14.0 13.1 12.2 11.0 9.3 7.3/7.7 5.3 2.8
    tapped C3 C5-1 E6-24

**The right answer** is TUNABLE, by trimming alone. The third mode is 10.3 cents flat, and the other two
are within a cent. Add `trim 0.1` or `trim 0.2`, and the program itself says UNCONFIRMED, with all three
within tolerance. README.md says that the plan takes the first that works of no trim, trimming alone,
and trimming and then cutting, and is NOT TUNABLE only if none does. Its exception for the deeper side
doesn't apply, since a trim cuts no depth.

**The program** exits with 1, and says "NOT TUNABLE" and "The third mode is already flat. Aim lower, or
use a shorter or thicker blank." So the maker scraps a good bar. A flatter one, with `E6-28`, is saved by
a trim alone.

With length to spare, it takes wood needlessly instead, though NOTES.md says that trimming and then
cutting is tried only if trimming alone fails:
- Without the `shortest` line, that notebook is told to trim 2.1 mm off each end, and then to cut.
- With one pair and every default, this is told to trim 0.6 mm and then cut. `trim 0.1` is enough.

      cut 15.0 15.1 15.1 14.8 14.6 13.7/14.1 13.1 12.1 10.9 9.3 7.6 5.3 2.8
      tapped C3+5 C5 E6-24

It showed in 11 of 2,500 nearly finished C3 bars with pairs, each with a pitch just out of tolerance, and
once in the 1,500 carvings below.

### For the owner to decide
These follow the rules as they're written, but could hurt a maker.
- **Should a plan be able to leave the sides uneven?** Having to reach the deeper side made 19 of the
  1,500 carvings NOT TUNABLE where the means' page wasn't. It can also keep a maker who slips trimming
  and cutting in turn. With the default step and tolerance and slips of 0.3 mm, one bar took 51 cuts and
  trims, and lost 21.9 mm at each end. With tighter tolerances, two weren't done after 70.
- **Should NOT TUNABLE say when a deep side is the reason?** The page may advise "other ratios, a finer
  step or another blank", and never mentions the side.
- **Should very uneven sides get a caution?** The finished C3 bar, solved as a lopsided beam, has a
  fundamental 3 cents below its mean's with the sides 0.4 mm apart, 19 at 1 mm, and 74 at 2 mm. Any gap
  is accepted in silence. A tap corrects for it, but evening up the sides then leaves the bar sharper
  than the page expects. That's the safe direction.
- **Should NOT TUNABLE wait for a doubtful tap to be repeated?** After the example's first cut,
  `tapped 288 600 890` has the wrong overtones. The cautions at the top say to tap again, but the last
  line, which README.md says to go by, says to aim lower or use another blank.

### What else was tried, with no bug found
- 1,500 whole carvings, of about 15,500 pages, in wood solved by a separate program that allows for
  lopsided bars. They had slips, pairs, trims and several steps, ratios and tolerances. The stages were
  checked against the rules on depth and length, and the finished pitches against that solver. Pages with
  pairs were compared with the means' page, and a fifth of them with the sides swapped.
- 400 blanks with steps of 0.5 to 2 mm, cut exactly as planned. None that began TUNABLE was lost.
- 600 extreme or jagged notebooks, and one with 10,000 cuts. None crashed, and the slowest took 3 seconds.
- Malformed pairs, numbers and notes, the edges of the ranges, other encodings and line ends, a notebook
  given twice or cut short at every byte, a link, a folder, a full disk, and a page fed back in.
