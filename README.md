# marimba

Finds the arch that tunes a wooden bar's first three modes together, and plans cautious cuts toward
it. It prints a depth template, staged cuts and the still points where the cord holes go.

    stet build
    tmp/main examples/c3.txt

That prints [this plan](examples/c3.plan.txt).

## Carving a bar
Keep a text file, a *notebook*, for each bar. The command only reads it. Weigh the blank, rest it on
foam 22% of the way in from each end, tap its center, and write:

    length 450
    width 60
    thickness 22
    weight 445.5
    note C3
    tapped 440

Run the command on that file, and cut **stage 1 only**. Tap the bar, add what you really cut and
heard, and run it again. Repeat until it says IN TUNE, which takes about nine cuts. It only says that
once a tap after the last cut has all three pitches, and until then a bar that should be in tune is
UNCONFIRMED.

    cut 7.4 7.4 7.4 7.4 7.3 7.0 6.6 6.2 5.4 4.6 3.5 2.4 1.2
    tapped D4-34 890 1825

| Line | What follows it | Default |
|-|-|-|
| `length`, `width`, `thickness` | The blank's size, in mm | |
| `weight` | The blank's weight, in g | |
| `note` | The pitch that you want | |
| `ratios` | The two overtones, as multiples of the note | `4 10` |
| `tolerance` | Cents, as one number or one for each pitch | `10` |
| `step` | The smallest change of depth that your tool makes, in mm | `0.1` |
| `minimum` | The least thickness to leave, in mm | `5` |
| `a4` | The band's tuning, in Hz | `440` |
| `cut` | The total depth at each mark, in mm, from the center outward | |
| `tapped` | The fundamental, and then any overtones that you caught, with `-` for a missed one | |

A pitch is in hertz, or is a note with cents as a tuner shows it, such as `F#2` or `Bb3-15`. A word
that starts with `#` begins a comment. If one side came out deeper, match the other side to it, and
round each depth up to a whole step. Don't trim the bar or change its size lines once you've begun.

The exit code is 0 if the bar is tunable, unconfirmed or in tune, 1 if it's not tunable, 2 for a
mistake in the input, and 3 if the output was lost.

## How it works
The bar is a Timoshenko beam, scaled to match the latest taps. Many arches have the same three
pitches, so the search takes the smoothest, and rounds it to tool steps one mark at a time. Twisting
modes, resonators and the cord holes aren't modeled. The weight gives the wood's density and
stiffness, which catch a mistyped measurement, but doesn't change the arch.

## What's proved, and what isn't
**Proved,** for every plan that's made:
- No stage is shallower anywhere than the last recorded cut or the stage before it, and a `cut` line
  can't make that record shallower.
- No stage, and no depth in the template, leaves less than the minimum thickness.
- The template's depths are whole tool steps, and are the same on both sides of the center.
- Each stage but the last takes at most half of the steps that are left, and the last ends exactly
  at the finished shape.

**Checked on every run,** and proved never to be skipped: a bar is called tunable, and is given cuts,
only if the model puts all three pitches within tolerance at the rounded depths.

**Only tested:**
- That the model's pitches are right. They're compared with the textbook's and with a separate
  solution of the beam's equations, and its still points with the textbook's for an uncut bar. It
  hasn't been tried on real wood. In 90 simulated carvings of uneven wood, following the revised
  plans always ended in tune.
- That the search finds an arch when there is one. It can miss, most likely with a coarse step, so
  NOT TUNABLE means that none was found.
- That the last stage is a small one.
- Reading the notebook's numbers, working out cents, the cautions, and printing the plan.
