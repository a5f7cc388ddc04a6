# Reviews
Each is of the program as it then was. Their bug has since been fixed, and the owner has settled their
questions. README.md and NOTES.md say what holds today.

## 2027-01-09, at 943a063
Every notebook here begins with these lines:

    length 450
    width 60
    thickness 22
    weight 445.5
    note C3
    tapped 440 1155 2120

### Bug: with pairs, a bar that a small trim would tune is given up, or is trimmed and cut
    shortest 448
    cut 15.0 14.7/15.3 14.9/15.3 14.8 14.5 13.6/14.0 13.1 12.2 11.0 9.3 7.3/7.7 5.3 2.8
    tapped C3 C5-1 E6-24

**The right answer** is TUNABLE, by trimming alone. The third mode is 10.3 cents flat, and the other two
are within a cent. Add `trim 0.1` or `trim 0.2`, and the program itself says UNCONFIRMED, with all three
within tolerance. README.md says that the plan takes the first that works of no trim, trimming alone,
and trimming and then cutting, and is NOT TUNABLE only if none does. Its exception for the deeper side
doesn't apply, since a trim cuts no depth.

**The program** exits with 1, and says "NOT TUNABLE" and "The third mode is already flat. Aim lower, or
use a shorter or thicker blank." So the maker scraps a good bar. A flatter one, with `E6-28`, is saved by
a trim alone.

With length to spare, it takes wood needlessly instead, though NOTES.md says that trimming and then
cutting is tried only if trimming alone fails:
- Without the `shortest` line, that notebook is told to trim 2.1 mm off each end, and then to cut.
- With one pair and every default, this is told to trim 0.6 mm and then cut. `trim 0.1` is enough.

      cut 15.0 15.1 15.1 14.8 14.6 13.7/14.1 13.1 12.1 10.9 9.3 7.6 5.3 2.8
      tapped C3+5 C5 E6-24

It showed in 11 of 2,500 nearly finished C3 bars with pairs, each with a pitch just out of tolerance, and
once in the 1,500 carvings below.

### For the owner to decide
These follow the rules as they're written, but could hurt a maker.
- **Should a plan be able to leave the sides uneven?** Having to reach the deeper side made 19 of the
  1,500 carvings NOT TUNABLE where the means' page wasn't. It can also keep a maker who slips trimming
  and cutting in turn. With the default step and tolerance and slips of 0.3 mm, one bar took 51 cuts and
  trims, and lost 21.9 mm at each end. With tighter tolerances, two weren't done after 70.
- **Should NOT TUNABLE say when a deep side is the reason?** The page may advise "other ratios, a finer
  step or another blank", and never mentions the side.
- **Should very uneven sides get a caution?** The finished C3 bar, solved as a lopsided beam, has a
  fundamental 3 cents below its mean's with the sides 0.4 mm apart, 19 at 1 mm, and 74 at 2 mm. Any gap
  is accepted in silence. A tap corrects for it, but evening up the sides then leaves the bar sharper
  than the page expects. That's the safe direction.
- **Should NOT TUNABLE wait for a doubtful tap to be repeated?** After the example's first cut,
  `tapped 288 600 890` has the wrong overtones. The cautions at the top say to tap again, but the last
  line, which README.md says to go by, says to aim lower or use another blank.

### What else was tried, with no bug found
- 1,500 whole carvings, of about 15,500 pages, in wood solved by a separate program that allows for
  lopsided bars. They had slips, pairs, trims and several steps, ratios and tolerances. The stages were
  checked against the rules on depth and length, and the finished pitches against that solver. Pages with
  pairs were compared with the means' page, and a fifth of them with the sides swapped.
- 400 blanks with steps of 0.5 to 2 mm, cut exactly as planned. None that began TUNABLE was lost.
- 600 extreme or jagged notebooks, and one with 10,000 cuts. None crashed, and the slowest took 3 seconds.
- Malformed pairs, numbers and notes, the edges of the ranges, other encodings and line ends, a notebook
  given twice or cut short at every byte, a link, a folder, a full disk, and a page fed back in.

## 2027-01-09, second review, at debac35
**No new bug was found.** The one above is still there, since the code hasn't changed. Unless it has its
own `length`, each notebook here begins with the same six lines as above.

### For the owner to decide
These follow the rules as they're written, but could hurt a maker. The worst is first.
- **Should a mean that's rounded up count as wood that's gone?** The ticket asks for that, but it can
  leave a bar flat though the maker never cuts deeper than a stage says. Here the left side is one step
  shallow:

      cut 14.8 14.7/14.8 14.7/14.8 14.7/14.8 14.5/14.6 13.9/14.0 13.2/13.3 12.2/12.3 10.8/10.9 9.0/9.1 7.0/7.1 4.7/4.8 2.3/2.4
      tapped 131.8 526.5 1313.4

  The page has no caution, and offers one last cut that should leave the pitches at -0.4, -0.1 and -0.1
  cents. That cut also takes the half step that was rounded away. Made exactly, it leaves -13.0, -10.9
  and -7.2 by a separate solver for lopsided bars. The next page then trims 1 mm off each end, or with
  `shortest 450` says NOT TUNABLE. With `step 0.05`, where the means are exact, the offered cut ends
  within half a cent.

  Of 201 bars whose left side stayed a step shallow until the last cut, 179 ended flat. Trimming saved
  them all, and with no length to spare they were all NOT TUNABLE. With marks a step shallow at random
  it was 6, and with exact cuts none. So evening up the sides isn't always "the safe direction", as the
  first review has it, and README.md doesn't warn of this way to end flat.
- **Should a tap that's a semitone from the last one get a caution, when nothing was cut between them?**
  The limit is 200 cents, so one misread letter gets through. Without its last line, this is IN TUNE:

      cut 14.8 14.8 14.8 14.8 14.6 14.0 13.3 12.3 10.9 9.1 7.1 4.8 2.3
      tapped C3 C5 E6-14
      tapped B2 C5 E6-14

  With it, the page has no caution, plans to trim 9 mm off each end, and offers `trim 4.5`. With
  `shortest 450` it says to aim lower or use another blank.
- **Should the last cut be limited in depth, as well as in pitch?** After that same `cut` line,
  `tapped C3 C5-4 E6+6` is told to take the outer marks from 4.8 and 2.3 to 6.2 and 4.4 mm in a single
  stage, with no caution. Among 1,816 nearly finished bars that were TUNABLE, the last stage took 2 mm
  or more at some mark in 45, and 4.7 mm at most.
- **Should the search try every trim before it says NOT TUNABLE?** README.md says that it can miss, and
  here it does. This is told that its second mode is already flat, but with `trim 5.5` added it's
  TUNABLE with no more trimming:

      length 511
      width 60
      thickness 24
      weight 589
      note 65.41
      step 0.5
      tolerance 3 10 50
      tapped 373.054 1002.075 1777.849
      cut 18 19 19 19 18 17.5 18 19 18 17 14 11 7
      tapped 65.467 255.792 635.840

  That was one of 317 NOT TUNABLE notebooks, each tried again with up to eight trims. And of 1,032 plans
  with a trim that were followed exactly, one turned NOT TUNABLE partway. It had that step and tolerance too.

### What else was tried, with no bug found
- **Changing one setting.** About 2,400 TUNABLE blanks and nearly finished bars were each given a looser
  tolerance, a finer step, a lower minimum and a lower shortest, in turn. None became NOT TUNABLE, or got
  much more trim.
- **Cord holes and pitches,** against the separate solver: the holes of about 2,000 nearly finished bars,
  and the holes and pitches of 2,000 jagged, trimmed ones. All agreed. Sides that are 0.4 mm apart move
  the true still points by about 0.6 mm, and 2 mm apart by 2.7.
- **The advice on 224 NOT TUNABLE blanks.** For each, at least one of the suggestions worked. For 6, "a
  longer blank" didn't at any length tried, but "a lower minimum" did.
- **Wood that shears unlike the model,** with its ratio of moduli from 6 to 25 in place of 12, and no
  length to spare. Of 585 carvings, 551 ended IN TUNE and 2 NOT TUNABLE. The other 32 stopped at a caution
  to tap again, 29 of them at a ratio of 25.
- Taps with stray spaces, signs and separators, a wrong octave or mode, the page's own placeholder, huge
  trims, and the 24 given cases.
