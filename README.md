# marimba

Finds the arch that tunes a wooden bar's first three modes together, and plans cautious cuts toward
it. It prints a depth template, staged cuts and the still points where the cord holes go.

    stet build
    tmp/main examples/c3.txt

That prints [this plan](examples/c3.plan.txt).

## Carving a bar
Keep a text file, a *notebook*, for each bar. The command only reads it. Weigh the blank, rest it on
foam 22% of the way in from each end, and tap it at one end, where all three modes move. A tap at the
center doesn't sound the second mode. Then write:

    length 450
    width 60
    thickness 22
    weight 445.5
    note C3
    tapped 440

Run the command on that file, and cut **stage 1 only**. Tap the bar, add what you really cut and
heard, and run it again. Repeat until it says IN TUNE, which takes about nine cuts. It only says that
once a tap after the last cut has all three pitches, and until then a bar that should be in tune is
UNCONFIRMED.

    cut 7.4 7.4 7.4 7.4 7.3 7.0 6.6 6.2 5.4 4.6 3.5 2.4 1.2
    tapped D4-34 890 1825

Go by the page's last lines. They say **don't cut yet**, and give no `cut` line, if:
- a caution says that a pitch was expected elsewhere, or that the last cut hasn't been tapped, or
- the last tap lacks an overtone, and stage 1 would leave any pitch less than 100 cents above its target.

Tap the bar for all three pitches, add that line, and run it again. A tap that corrects a mistaken one
is a surprise too, so it may take two. No other caution makes a page wait. The template and the table
of stages are still printed, so if your wood really is odd and the caution stays, you can go on
knowingly from stage 1 in the table.

Never cut deeper than a stage says, and tap whenever the page asks you to. Otherwise the bar may end
flat and NOT TUNABLE, as [the simulations](#simulated-carvings) show.

| Line | What follows it | Default |
|-|-|-|
| `length`, `width`, `thickness` | The blank's size, in mm | |
| `weight` | The blank's weight, in g | |
| `note` | The pitch that you want | |
| `ratios` | The two overtones, as multiples of the note | `4 10` |
| `tolerance` | Cents, as one number or one for each pitch | `10` |
| `step` | The smallest change of depth that your tool makes, in mm | `0.1` |
| `minimum` | The least thickness to leave, in mm | `5` |
| `a4` | The band's tuning, in Hz | `440` |
| `cut` | The total depth at each mark, in mm, from the center outward | |
| `tapped` | The fundamental, and then any overtones that you caught, with `-` for a missed one | |

A pitch is in hertz, or is a note with cents as a tuner shows it, such as `F#2` or `Bb3-15`. A word
that starts with `#` begins a comment. If one side came out deeper, match the other side to it, and
round each depth up to a whole step. Don't trim the bar or change its size lines once you've begun.
You can move to a finer `step` that divides the old one, such as 0.05 after 0.25.

The exit code is 0 if the bar is tunable, unconfirmed or in tune, 1 if it's not tunable, 2 for a
mistake in the input, and 3 if the output was lost.

## How it works
The bar is a Timoshenko beam, scaled to match the latest taps. Many arches have the same three
pitches, so the search takes the smoothest, and rounds it to tool steps one mark at a time. If that
misses, it tries up to 5,000 arches nearby, smooth or not. Twisting modes, resonators and the cord
holes aren't modeled. The weight gives the wood's density and stiffness, which catch a mistyped
measurement, but doesn't change the arch.

## What's proved, and what isn't
**Proved,** for every notebook that's accepted:
- The sizes, the minimum and the goal are the ones that are written, or else the defaults.
- The plan starts from the last `cut` line. No stage is shallower anywhere than any `cut` line, or
  than the stage before it.
- Every `tapped` line is kept, with the cut above it, and the model is scaled to each pitch in the
  last one.
- No stage, and no depth in the template, leaves less than the minimum thickness.
- The template's depths are whole tool steps, and its marks and depths are the same on both sides of
  the center.
- Every stage cuts something, and each but the last takes at most half of the steps that are left.
  The last ends exactly at the finished shape. It's a single step, or by the model it moves no pitch
  by more than twice its tolerance.
- The rows that are made for the template and the staged cuts spell each distance and depth exactly,
  with no rounding. Laying those rows out on the page is only tested.

It's also proved that once the blank is tapped, a `cut` line that keeps the rules isn't refused. The
proofs are about runs that finish. That the command doesn't crash or hang is only tested.

**Checked on every run,** and proved never to be skipped:
- A bar is called tunable, and is given cuts, only if the model puts all three pitches within
  tolerance at the rounded depths. That's a prediction, and is only as good as the model.
- A bar is called in tune only if the last tap was made with the last cut's depths, and has all three
  pitches within tolerance. That doesn't rest on the model.
- Stage 1 isn't offered as a `cut` line while there's a caution that a pitch was expected elsewhere, or
  that the last cut hasn't been tapped. Finding those cautions is only tested.
- Nor is it offered if the model says that it leaves any pitch less than 100 cents above its target,
  unless the last tap was made with the last cut's depths, and has all three pitches.

Putting the verdict into words and an exit code is only tested, and so is that a page waits for a tap
in no other case.

**Only tested:**
- That the model solves its equations. Its pitches are within 0.01 cent of a separate, direct
  solution, and its still points within a ten-thousandth of the length, for smooth, jagged and deeply
  notched arches. An uncut bar is also compared with the textbook. It hasn't been tried on real wood,
  and beam theory itself is least trustworthy where the underside is steep. A steep or wavy
  template, which a blank that's too short or thick for its note can get, comes with a caution.
- That the printed page keeps all the rules. For 81 notebooks, a test reads the page back, and solves
  its template directly.
- That the search finds an arch when there is one. It can miss, most likely with a coarse step, so
  NOT TUNABLE means that none was found. Each run searches afresh, so that can even happen to a bar
  that was cut just as planned. It happens to none of the tests' 240 blanks.
- How an overtone that's missing from the last tap is estimated.
- Turning a note's name into hertz, working out cents, the cautions and the drawing.

### Simulated carvings
The tests carve bars of uneven wood by following the revised plans, with a tuner that's right to
1 cent. The simulated wood is the same kind of beam as the model, with its stiffness and modes
disturbed. Every bar that was called IN TUNE was in tune, to within that cent, and the rest ended
NOT TUNABLE.

| The maker | Tool step, in mm | Ended IN TUNE |
|-|-|-|
| Cuts exactly, and hears all three pitches | 0.1, 0.25 and 0.5 | 90 of 90 |
| Cuts each depth up to 0.15 mm too shallow | 0.1 | 60 of 60 |
| Cuts each depth up to 0.15 mm off, either way | 0.1 | 50 of 60 |
| Misses the third mode until the page asks for all three | 0.1 | 60 of 60 |
| Hears only the fundamental until then | 0.1 | 60 of 60 |
| Misses the third mode, and cuts when told not to yet | 0.1 | 39 of 60 |
| Hears only the fundamental, and cuts when told not to yet | 0.1 | 26 of 60 |
