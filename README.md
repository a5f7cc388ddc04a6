# marimba

This command helps you carve a marimba bar. You tell it a wooden blank's size and weight, what it sounds
like when it's tapped, and the note that you want. It finds the arch to cut under the bar that tunes its
first three modes together, and prints a depth template, cautious stages of cutting, and the still points
where the cord holes go. After each cut you tap the bar again, and it revises the plan. If the bar is
flat, it plans a trim of the ends.

## An example
You keep a text file, a *notebook*, for each bar. The command only reads it. This is
[examples/c3.txt](examples/c3.txt), for a bar that has had its first cut:

    # A padauk bar for C3. Sizes are in millimeters, and the weight is in grams.
    length 450
    width 60
    thickness 22
    weight 445.5
    note C3
    tapped 440 1155 2120  # the uncut blank

    # The first stage, and what it sounded like afterward.
    cut 7.4 7.4 7.4 7.4 7.3 7.0 6.6 6.2 5.4 4.6 3.5 2.4 1.2
    tapped D4-34 890 1825

Build the command, and run it on that file. Without a file, it reads standard input.

    stet build
    tmp/main examples/c3.txt

It prints [this page](examples/c3.plan.txt), whose last lines say what to do next:

    NEXT, cut stage 1 only, and tap the bar. Expect about Ab3+10, F#5-43, G6+34.
    Add what you really cut and heard to the notebook, and run this again:
      cut 11.2 11.2 11.2 11.1 10.9 10.4 9.9 9.2 8.2 7.0 5.5 3.8 1.9
      tapped FUNDAMENTAL SECOND THIRD

## Carving a bar
1. Measure and weigh the blank. Rest it on foam 22% of the way in from each end, and tap it at one end,
   where all three modes move. A tap at the center doesn't sound the second mode.
2. Start a notebook with the lines from `length` to `tapped`, and run the command.
3. Do what the page's last lines say, and cut or trim **stage 1 only**. Never go deeper than it says, or
   the bar may end flat.
4. Tap the bar, add what you really cut and heard, and run the command again. Round each depth up to a
   whole step of your tool.
5. Repeat steps 3 and 4 until the page says IN TUNE, which takes about nine cuts. Then drill the cord
   holes.

Every page gives one of four verdicts.

| Verdict | What it means |
|-|-|
| TUNABLE | The template should bring all three pitches within tolerance. |
| UNCONFIRMED | The bar should be in tune as it is. Stop cutting, and tap it for all three pitches. |
| IN TUNE | You've heard all three pitches within tolerance since the last cut. |
| NOT TUNABLE | No shape was found that tunes the bar. The page gives the nearest pitches and a suggestion. |

### When a page says "don't cut yet"
A page gives no `cut` or `trim` line, and asks for a tap instead, in these cases:
- A caution says that the last cut hasn't been tapped, or that a pitch was expected elsewhere. A pitch is
  doubted if it's over 200 cents from what was expected, or over 50 if the tap before has that pitch too
  and no wood was removed between them. Even a NOT TUNABLE page asks for a tap then.
- The last tap lacks an overtone, and stage 1 is a trim, or would leave any pitch less than 100 cents
  above its target.

Tap the bar for all three pitches, add that line, and run the command again. A tap that corrects a
mistaken one is a surprise too, so it may take two. No other caution makes a page wait. A tunable bar's
template and stages are still printed, so if your wood really is odd and the caution stays, you can go on
knowingly from stage 1 in the table.

### When the two sides differ
If a mark is deeper on one side of the center, write a *pair*: the left depth, a slash and the right
depth, with no spaces, as in `7.3/7.5`. A single number stands for both sides, and either form may follow
the other. Each side has to be whole steps, be no shallower than that side was before, and leave the
minimum thickness.

Every pitch, tapped or predicted, goes by a pair's exact mean, so `14.7/14.8` sounds as 14.75. Printed
depths, the drawing, weights, cord holes and counts of steps go by the mean rounded up to a whole step,
which there is 14.8. Where nothing is to be cut, those depths stand for the wood as it is.

Wood can't be put back, so no cut is shallower than your deeper side. Near the end, that can change a
stage or the template, call for a trim, or make the bar NOT TUNABLE. Evening up the sides is a cut like
any other: it lowers the pitch, needs a tap, and may be the whole plan. So **if a `cut` line has the same
depths as "now", cut the shallower sides down to them.**

### When a page says to trim
A shorter bar is higher in every mode, so trimming can save a bar that was cut too deep, or a blank
that's a little too long. The plan takes the first of these three ways that tunes the bar:

1. It cuts the arch, with no more trimming.
2. It only trims, by the amount that brings the worst pitch nearest, measured in its own tolerance.
3. It trims and then cuts, with about the least trim for which an arch is found.

No trim may leave less than `shortest`, or less than five times the thickness. To rule trimming out, set
`shortest` to the blank's length.

Trims come first, in stages of their own. Take the same off both ends, and if one comes out shorter, match
the other to it. Then add the total for one end in whole steps, as in `trim 1.2`, and what you heard. A
trim counts as a cut wherever a page speaks of the last cut. The marks stay where they are, since they go
by the center. The side view, "from left end" and the cord holes go by the finished length, so **measure
from the center until the last trim is done.**

## The notebook's lines
| Line | What follows it | Default |
|-|-|-|
| `length`, `width`, `thickness` | The blank's size, in mm | |
| `weight` | The blank's weight, in g | |
| `note` | The pitch that you want | |
| `ratios` | The two overtones, as multiples of the note | `4 10` |
| `tolerance` | Cents, as one number or one for each pitch | `10` |
| `step` | The smallest change of depth that your tool makes, in mm | `0.1` |
| `minimum` | The least thickness to leave, in mm | `5` |
| `shortest` | The least length that your frame takes, in mm, from 80% to 100% of `length` | 90% of `length` |
| `a4` | The band's tuning, in Hz | `440` |
| `cut` | The total depth at each mark, in mm, from the center outward. Any but the center's may be a pair, `left/right` | |
| `trim` | The total taken off each end of the blank so far, in mm | |
| `tapped` | The fundamental, and then any overtones that you caught, with `-` for a missed one | |

A pitch is in hertz, or is a note with cents as a tuner shows it, such as `F#2` or `Bb3-15`. A word that
starts with `#` begins a comment. Don't change the size lines once you've begun, even after a trim. You
can move to a finer `step` that divides the old one, such as 0.05 after 0.25. [NOTES.md](NOTES.md) has
the finer rules.

## Exit codes
The exit code is 0 if the bar is tunable, unconfirmed or in tune, 1 if it's not tunable, 2 for a mistake
in the input, and 3 if the output was lost.

## Limits
- **The model hasn't been tried on real wood.** It treats the bar as a Timoshenko beam, scaled to match
  your latest taps, and leaves out twisting modes, resonators and the cord holes. The weight only helps to
  catch a mistyped measurement, and doesn't change the arch.
- **A steep or wavy arch is less certain,** and comes with a caution. Many arches have the same pitches,
  and the search looks for the smoothest, but a blank that's too short or thick for its note may need one.
- **A maker who slips on each side can be sent round many trims and cuts, and can lose the bar.** The plan
  allows nothing for a slip. A cut near the end has to reach the deeper sides, which lowers the pitch, and
  that cut can slip too. With slips of up to 0.4 mm, 3 of the owner's 48 simulated bars ended NOT TUNABLE,
  and 6 weren't done after 40 cuts and trims.
- **Sides 1 mm apart sound about 19 cents below their mean.** The model has no lopsided bars, and every
  plan is symmetric.
- **A misread under 200 cents after a cut gets no caution,** since uneven wood can move a pitch that far.
  Tap twice if you're unsure.
- **The last cut is limited in pitch but not in depth.** It may take several millimeters at a mark where
  that hardly moves the pitches.
- **The search can miss an arch,** most likely with a coarse step, so NOT TUNABLE means that none was
  found. Each run searches afresh, so that can even happen to a bar that was cut just as planned.
- **A trim that comes with a cut may not be the very least.** It's usually the least or one step more. It
  often leaves a pitch barely within tolerance, so a later tap may call for a little more.
- **A hard notebook can take a few seconds.** An answer usually takes less than one.

## What's proved, and what's only tested
`stet prove` checks the proofs, and `stet test --scripts` runs the tests. The proofs are about the plan
and not the printed page, and they cover only the runs that finish.

### Proved
These hold for every notebook that's accepted.
- The sizes, the minimum, the shortest and the goal are the ones that are written, or else the defaults.
- The plan starts from both sides of the last `cut` line, and from the last `trim` line.
- Every `tapped` line is kept, with the cut and the trim above it, and the model is scaled to each pitch
  in the last one.
- No stage puts wood back. One that cuts is at least as deep as both sides in every `cut` line. None has
  less trim than any `trim` line, or undoes the stage before it.
- No stage, and no depth in the template, leaves less than the minimum thickness.
- No stage, and no finished bar, is shorter than the shortest, or than five times its thickness. A trim is
  one number of whole steps, for both ends.
- The template's depths are whole tool steps, and its marks and depths are the same on both sides of the
  center.
- A bar gets more trimming only if it's out of tolerance, and the search finds no arch that can be cut at
  its present length.
- A bar is neither given up, nor both trimmed and cut, if the search's best trim alone would tune it.
- Every stage removes something. The trims come first, and the last stage ends exactly at the finished
  shape.
- A stage takes half of the steps that are left of the trim or the arch, rounded down. It takes them all
  if there's at most one, or if by the model they move no pitch by more than twice its tolerance. It may
  also take more than half if all it does is cut each mark to its deeper side.
- The distances, depths and trims in the template and the stages are written exactly, with no rounding.

It's also proved that once the blank is tapped, a `cut` or `trim` line is refused just when it breaks a
rule.

### Checked on every run
The program tests these as it goes, and it's proved that it never skips the test.
- A bar is called tunable, and is given stages, only if the model puts all three pitches within tolerance
  once the last stage is made. That's a prediction, and is only as good as the model.
- A bar is called in tune only if the last tap came after the last wood was removed, and has all three
  pitches within tolerance. That doesn't rest on the model.
- Stage 1 isn't offered as a `cut` or `trim` line while there's a caution that a pitch was expected
  elsewhere, or that the last cut hasn't been tapped.
- Nor is it offered if it's a trim, or if the model says that it leaves any pitch less than 100 cents
  above its target, unless the last tap came after the last wood was removed, and has all three pitches.

### Only tested
- The model solves its equations, and goes by the exact means of pairs. Its pitches are within 0.01 cent
  of a separate, direct solution, and its still points within a ten-thousandth of the length, for smooth,
  jagged, notched and trimmed bars.
- The page and the exit code give the plan's verdict, each figure is in its right place, and the `cut` or
  `trim` line at the end is stage 1. For 111 notebooks, a test reads the page back, and solves its
  template directly.
- The right cautions are given, a NOT TUNABLE page gives the right advice and asks for a tap when a
  caution does, and a page waits for a tap only in the cases above.
- The search finds an arch when there is one. Trimming alone takes the best trim, and a trim with a cut is
  about the least.
- Swapping left and right changes no page. Pairs whose means are whole steps get those means' page, unless
  it would put back wood.
- The notebook's other lines are accepted when they're right, pitches are read and cents are worked out
  correctly, a missing overtone is estimated from the fundamental, and the drawing matches the plan.
- The command doesn't crash or hang.

The tests also carve simulated bars of uneven wood by following the revised plans, with a tuner that's
right to 1 cent. That wood is the model's kind of beam with its stiffness and modes disturbed, and it
sounds as the mean of its sides does. Every bar that's called IN TUNE is in tune to within that cent, and
the rest end NOT TUNABLE. The table counts those that end IN TUNE, and a dash marks what isn't simulated.

| The maker | Tool step, in mm | With trimming allowed | With no length to spare |
|-|-|-|-|
| Cuts exactly, and hears all three pitches | 0.1, 0.25 and 0.5 | 90 of 90 | - |
| Does so with a blank that's too long | 0.1 | 12 of 12 | - |
| Cuts each depth up to 0.15 mm too shallow | 0.1 | - | 60 of 60 |
| Slips by up to 0.15 mm, either way | 0.1 | 60 of 60 | 50 of 60 |
| Slips by up to 0.3 mm, either way | 0.1 | 60 of 60 | 45 of 60 |
| Slips by up to 0.15 or 0.3 mm on each side separately, and writes pairs | 0.1 | 60 of 60 | - |
| Leaves one side a step shallow until the last cut, and writes pairs | 0.1 | - | 30 of 30 |
| Misses the third mode until the page asks for all three | 0.1 | - | 60 of 60 |
| Hears only the fundamental until then | 0.1 | - | 60 of 60 |
| Misses the third mode, and cuts when told not to yet | 0.1 | 12 of 12 | 39 of 60 |
| Hears only the fundamental, and cuts when told not to yet | 0.1 | 12 of 12 | 26 of 60 |
