# marimba

Finds the arch that tunes a wooden bar's first three modes together, and plans cautious cuts toward
it. It prints a depth template, staged cuts and the still points where the cord holes go. If the
bar is flat, it plans a trim of the ends.

    stet build
    tmp/main examples/c3.txt

That prints [this plan](examples/c3.plan.txt).

## Carving a bar
Keep a text file, a *notebook*, for each bar. The command only reads it. Weigh the blank, rest it on
foam 22% of the way in from each end, and tap it at one end, where all three modes move. A tap at the
center doesn't sound the second mode. Then write:

    length 450
    width 60
    thickness 22
    weight 445.5
    note C3
    tapped 440

Run the command on that file, and cut **stage 1 only**. Tap the bar, add what you really cut and
heard, and run it again. Repeat until it says IN TUNE, which takes about nine cuts. It only says that
once a tap after the last cut has all three pitches, and until then a bar that should be in tune is
UNCONFIRMED.

    cut 7.4 7.3/7.5 7.4 7.4 7.3 7.2/6.8 6.6 6.2 5.4 4.6 3.5 2.4 1.2
    tapped D4-34 890 1825

Where [the two sides differ](#uneven-sides), write both, as in `7.3/7.5`.

Go by the page's last lines. They say **don't cut yet**, and give no `cut` or `trim` line, if:
- a caution says that a pitch was expected elsewhere, or that the last cut hasn't been tapped, even on a
  page that says NOT TUNABLE, or
- the last tap lacks an overtone, and stage 1 is a trim, or would leave any pitch less than 100 cents
  above its target.

Tap the bar for all three pitches, add that line, and run it again. A tap that corrects a mistaken one
is a surprise too, so it may take two. No other caution makes a page wait. The template and the table
of stages are still printed, so if your wood really is odd and the caution stays, you can go on
knowingly from stage 1 in the table.

A pitch is doubted if it's over 200 cents from what was expected. The limit is 50 if the tap before has
that pitch too, and no wood was removed between them.

Never cut deeper than a stage says, and tap whenever the page asks you to. Otherwise the bar may end
flat. [Trimming](#trimming-the-ends) can save it if you have length to spare, and if you haven't it's
NOT TUNABLE, as [the simulations](#simulated-carvings) show.

| Line | What follows it | Default |
|-|-|-|
| `length`, `width`, `thickness` | The blank's size, in mm | |
| `weight` | The blank's weight, in g | |
| `note` | The pitch that you want | |
| `ratios` | The two overtones, as multiples of the note | `4 10` |
| `tolerance` | Cents, as one number or one for each pitch | `10` |
| `step` | The smallest change of depth that your tool makes, in mm | `0.1` |
| `minimum` | The least thickness to leave, in mm | `5` |
| `shortest` | The least length that your frame takes, in mm, from 80% to 100% of `length` | 90% of `length` |
| `a4` | The band's tuning, in Hz | `440` |
| `cut` | The total depth at each mark, in mm, from the center outward. Any but the center's may be a pair, `left/right` | |
| `trim` | The total taken off each end of the blank so far, in mm | |
| `tapped` | The fundamental, and then any overtones that you caught, with `-` for a missed one | |

A pitch is in hertz, or is a note with cents as a tuner shows it, such as `F#2` or `Bb3-15`. A word
that starts with `#` begins a comment. Round each depth up to a whole step. Don't change the size
lines once you've begun, even after a trim. You can move to a finer `step` that divides the old one,
such as 0.05 after 0.25.

The exit code is 0 if the bar is tunable, unconfirmed or in tune, 1 if it's not tunable, 2 for a
mistake in the input, and 3 if the output was lost.

## Uneven sides
A pair is the left side, a slash and the right side, with no spaces. A single number stands for both,
and either form may follow the other. Each side has to be whole steps, be no shallower than that side
was before, and leave the minimum.

Every pitch, tapped or predicted, goes by the exact mean, so `14.7/14.8` sounds as 14.75 until it's cut.
Printed depths, the drawing, weights, cord holes and counts of steps go by the mean rounded up to a whole
step, which there is 14.8. Where nothing is to be cut, those depths stand for the wood as it is: in the
"now" column, in a trim, and in a template that needs no cut.
- **No cut is shallower than your deeper side,** since wood can't be put back. Near the end, that can
  change a stage or the template, or call for a trim. If it makes the bar NOT TUNABLE, the page says that
  the sides are too uneven.
- **Evening up the sides is a cut like any other,** even if no printed depth changes. It lowers the pitch,
  needs a tap, and may be the whole plan. So if a `cut` line has the same depths as "now", cut the
  shallower sides down to them.

## Trimming the ends
A shorter bar is higher in every mode, so trimming can save a bar that was cut too deep, or a blank
that's a little too long. The plan takes the first of these that works:

1. No more trimming.
2. Trimming alone, by the amount that brings the worst pitch nearest, measured in its own tolerance.
3. Trimming and then cutting, with about the least trim for which an arch is found. If uneven sides rule
   out the means' plan, and the cut need only even them up, the trim is chosen as in 2.

No trim leaves less than `shortest`, or less than five times the thickness. To rule trimming out, set
`shortest` to the blank's length. If none of the three works, the bar is NOT TUNABLE, and the nearest
pitches are those with no more trimming.

Trims come first, in stages of their own. Take the same off both ends, then add the total for one end,
in whole steps, and what you heard:

    trim 1.2
    tapped C3-2 C5+1 E6-11

If one end came out shorter, match the other to it. A trim counts as a cut wherever a page speaks of
the last cut. The marks stay where they are, since they go by the center. The heading gives the
finished length, and the side view, "from left end" and the cord holes go by that, so **measure from
the center until the last trim is done**.

**How near the least?** The third way doesn't try every trim. It starts where unrounded depths first
come within reach, strides on until a short search finds an arch, and then narrows the gap until that
search misses with one step less. It's usually the very least, or one step more, but that isn't
guaranteed. It was compared once with the whole search at every trim, on 492 notebooks with steps of
0.1 to 2 mm. Of the 282 that some trim saves, it saved all: 265 with the least trim, 14 with one step
more, and 3, whose steps were 1 mm or more, with two or three. The least trim often leaves a pitch near
the edge of its tolerance, so a later tap may call for a little more.

An answer usually takes under a second. The slowest of 1,500 extreme notebooks took 3 to 5 seconds,
depending on the machine's load.

## Limits
- **A misread under 200 cents after a cut gets no caution,** since uneven wood can move a pitch that far.
  Tap twice if you're unsure.
- **Sides 1 mm apart sound about 19 cents below their mean.** The model has no lopsided bars, and every
  plan is symmetric.
- **The last cut is limited in pitch but not in depth.** It may take several millimeters at a mark where
  that hardly moves the pitches.

## How it works
The bar is a Timoshenko beam, scaled to match the latest taps. Many arches have the same three
pitches, so the search takes the smoothest, and rounds it to tool steps one mark at a time. If that
misses, it tries up to 5,000 arches nearby, smooth or not. Twisting modes, resonators and the cord
holes aren't modeled. The weight gives the wood's density and stiffness, which catch a mistyped
measurement, but doesn't change the arch.

## What's proved, and what isn't
**Proved,** for every notebook that's accepted:
- The sizes, the minimum, the shortest and the goal are the ones that are written, or else the defaults.
- The plan starts from both sides of the last `cut` line, and from the last `trim` line.
- No stage puts wood back. One that cuts is at least as deep as both sides in every `cut` line. None has
  less trim than any `trim` line, or undoes the stage before it.
- Every `tapped` line is kept, with the cut and the trim above it, and the model is scaled to each
  pitch in the last one.
- No stage, and no depth in the template, leaves less than the minimum thickness.
- No stage, and no finished bar, is shorter than the shortest, or than five times its thickness. A trim
  is one number of whole steps, for both ends.
- A bar gets more trimming only if it's out of tolerance, and the search finds no arch that can be cut
  at its present length. That the trim is no more than it needs isn't proved.
- A bar is neither given up, nor both trimmed and cut, if the search's best trim alone would tune it as it
  is, with or without pairs. That no other trim is better is only tested.
- The template's depths are whole tool steps, and its marks and depths are the same on both sides of
  the center.
- Every stage removes something. The trims come first, in stages of their own, and the last stage ends
  exactly at the finished shape.
- A stage takes half of the steps that are left of the trim or the arch, rounded down and counted from
  the means, rounded up. There are two exceptions. It takes them all if there's at most one, or if by the
  model they move no pitch by more than twice its tolerance. And it may take more than half if all it does
  is cut each mark to its deeper side.
- The distances, depths and trims in the template and the stages are written exactly, with no rounding.

It's also proved that once the blank is tapped, a `cut` or `trim` line is refused just when it breaks
a rule. That the other lines are accepted when they're right is only tested. So is that the command
doesn't crash or hang, since the proofs are about runs that finish.

**Checked on every run,** and proved never to be skipped:
- A bar is called tunable, and is given stages, only if the model puts all three pitches within
  tolerance once the last stage is made, with each side as that leaves it. That's a prediction, and is
  only as good as the model. That the model goes by the exact means is only tested, against a separate
  solution of each printed stage.
- A bar is called in tune only if the last tap was made with the last cut's depths on both sides and
  the last trim, and has all three pitches within tolerance. That doesn't rest on the model.
- Stage 1 isn't offered as a `cut` or `trim` line while there's a caution that a pitch was expected
  elsewhere, or that the last cut hasn't been tapped. Finding those cautions is only tested.
- Nor is it offered if it's a trim, or if the model says that it leaves any pitch less than 100 cents
  above its target, unless the last tap was made with the last cut's depths on both sides and the last
  trim, and has all three pitches.

**The proofs are about the plan, and not the printed page.** It's only tested that the page and the
exit code give the plan's verdict, that each figure is in its right place, and that the `cut` or `trim`
line at the end is stage 1. So is the `Trim:` line, that a NOT TUNABLE page asks for a tap when a caution
does, and that a page waits for a tap in no other case.

**Only tested:**
- That the model solves its equations. Its pitches are within 0.01 cent of a separate, direct
  solution, and its still points within a ten-thousandth of the length, for smooth, jagged and deeply
  notched arches, and for trimmed bars. An uncut bar is also compared with the textbook.
  It hasn't been tried on real wood,
  and beam theory itself is least trustworthy where the underside is steep. A steep or wavy
  template, which a blank that's too short or thick for its note can get, comes with a caution.
- That the printed page keeps all the rules. For 111 notebooks, a test reads the page back, and solves
  its template directly.
- That the search finds an arch when there is one. It can miss, most likely with a coarse step, so
  NOT TUNABLE means that none was found. Each run searches afresh, so that can even happen to a bar
  that was cut just as planned. It happens to none of the tests' 240 blanks.
- That pairs whose means are whole steps get those means' page unless it would put back wood, and that
  swapping left and right changes no page.
- That trimming alone takes the best trim, and that a trim with a cut is about the least.
- Which advice a NOT TUNABLE page gives.
- How an overtone that's missing from the last tap is estimated.
- Reading a pitch, whether in hertz or as a note, working out cents, the cautions and the drawing.

### Simulated carvings
The tests carve bars of uneven wood by following the revised plans, with a tuner that's right to
1 cent. The simulated wood is the same kind of beam as the model, with its stiffness and modes
disturbed. Every bar that was called IN TUNE was in tune, to within that cent, and the rest ended
NOT TUNABLE.

Makers who slip now end IN TUNE with 120 bars of 120, where 95 would with no trimming. They slip in
their trims too. A dash marks what isn't simulated.

| The maker | Tool step, in mm | Ended IN TUNE | With no length to spare |
|-|-|-|-|
| Cuts exactly, and hears all three pitches | 0.1, 0.25 and 0.5 | 90 of 90 | - |
| Does so with a blank that's too long | 0.1 | 12 of 12 | - |
| Cuts each depth up to 0.15 mm too shallow | 0.1 | - | 60 of 60 |
| Slips by up to 0.15 mm, either way | 0.1 | 60 of 60 | 50 of 60 |
| Slips by up to 0.3 mm, either way | 0.1 | 60 of 60 | 45 of 60 |
| Slips by up to 0.15 or 0.3 mm on each side separately, and writes pairs | 0.1 | 60 of 60 | - |
| Leaves one side a step shallow until the last cut, and writes pairs | 0.1 | - | 30 of 30 |
| Misses the third mode until the page asks for all three | 0.1 | - | 60 of 60 |
| Hears only the fundamental until then | 0.1 | - | 60 of 60 |
| Misses the third mode, and cuts when told not to yet | 0.1 | 12 of 12 | 39 of 60 |
| Hears only the fundamental, and cuts when told not to yet | 0.1 | 12 of 12 | 26 of 60 |

The wood of a maker who writes pairs is taken to sound as the mean of its sides does, since the model
has no lopsided bars. Where each side slips, most bars took 7 to 10 cuts and trims, but half needed
trimming, and with slips of 0.3 mm the worst took 40. That's because a cut near the end has to reach the
deeper sides, which lowers the pitch, and can slip too.
