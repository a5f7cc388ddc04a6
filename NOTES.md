# Notes

## Rules that must always hold
A trim counts as a cut wherever a rule or a caution speaks of my last cut. Wood that's gone from
either side of the center counts as removed.

1. A plan never asks me to put back wood that I've removed, and nor does one stage after another. No cut
   is shallower than the deeper side, and no plan makes my bar longer again.
2. No cut leaves the bar thinner than my minimum thickness.
3. Every depth is a whole number of my tool's steps.
4. The template is exactly the same on both sides of the center.
5. A bar is called tunable only if all three pitches are within my tolerance at the rounded depths
   that I'm given: making every stage exactly has to leave them so, going by my exact means. It's called
   in tune only if I've heard all three within tolerance since my last cut.
6. Stages are cautious: each trim but the last takes at most half of the trim steps that are left, each
   cut but the last takes at most half of the arch's, and no stage goes past the finished shape. A stage
   that only evens up the sides may take more than half.
7. I'm never offered a `cut` or `trim` line while a caution tells me to tap first. Unless I've heard all
   three pitches since my last cut, I'm offered no `trim` line, and no `cut` line that leaves any pitch
   less than 100 cents above its target.
8. No plan makes my bar shorter than my shortest or than five times its thickness, and both ends always
   lose the same whole steps.
9. A bar that's in tolerance, or for which an arch is found as it is, gets no more trimming, and if it has
   never been trimmed, its page says nothing of trimming. If no cut tunes the bar as it is and an allowed
   trim alone does, that's my plan, with or without pairs.
10. Swapping left and right throughout a notebook never changes its page.

## Other rules
SPEC.md and README.md give the rest.

### The notebook
- The marks are a fortieth of the blank's length apart, rounded down to whole millimeters, and the arch
  stays within the middle 64% of the blank. A `cut` line doesn't say where its marks are, so changing
  this rule would change the meaning of notebooks that are in use.
- A notebook is refused if a setting is missing or repeated, if a cut or a trim comes before the first
  tap, or if a trim is negative or less than the one before.
- Sizes and depths have at most three decimal places, not counting zeros at the end. One that has more
  is refused with a message that says so, whether or not it's in range.
- A blank is 50 to 3000 mm long, 1 to 300 mm wide and thick, and at least five times as long as it's
  thick, since a shorter block doesn't vibrate as a beam. The other ranges are as generous, and each
  is given in the message that refuses a value.
- A tap replaces what earlier taps said about each mode that it has. An overtone that it lacks keeps
  its last correction, relative to the fundamental's.
- Only the last tap counts as having heard all three, so a partial tap after a full one can make a page
  wait. A `cut` or `trim` line that repeats the last removes no wood, so it needs no new tap.

### The finished shape
- A pitch that's exactly at its tolerance, or at a caution's limit, is within it. A millionth of a cent
  is allowed for rounding.
- A bar that's already within tolerance gets no more cuts, even if they would bring it nearer. An
  unconfirmed one gets none either, but still gets its template and cord holes.
- The search for a cut starts from the means, rounded up. If it finds none, or its template is
  shallower than a side, it starts again from the deeper side of each mark.
- If two trims alone are equally good, the smaller is taken.
- If the means' plan is shallower than a side, and a trim would need no more cut than evening up the
  sides, the trim is chosen as it is for trimming alone.

### The stages
- Each trim takes half of the trim steps that are left, rounded down, until what's left is one step or
  moves no pitch by more than twice its tolerance. The next takes the rest.
- If a stage that cuts would be shallower than a side, it starts from the deeper sides, and takes as many
  steps in all as it would have. If reaching those sides already takes more, it stops there.
- The last cut moves each pitch by at most twice its tolerance, or else only evens up the sides, or is a
  single step at one mark on each side, counted from the printed depths. A last single step evens up the
  sides in the same stage, however far that moves a pitch.

### The page
- A bar that has or gets a trim above 0 has a `Trim:` line in its heading and a `trim each end` row in
  its stages. The size and the density are always the blank's.
- If no pitch in the last tap is doubted for having moved, there's a caution if an overtone in use is over
  200 cents from what the fundamental alone predicts. There's also one if the last tap lacks an overtone,
  and if the density or stiffness isn't like wood's. No caution changes the verdict, the template, the
  stages or the exit code.
- A TUNABLE page's last caution says if the finished template is steep or wavy. It's steep if two
  neighboring marks, counting the uncut one at each end, differ in depth by more than the distance
  between them. It's wavy if a mark is more than 2 mm shallower than both some mark nearer the center and
  some mark farther out on the same side.
- An untunable bar gets the nearest pitches that were found and a suggestion, both for no more trimming,
  but no template or cuts. Any "don't cut yet" lines follow the suggestion.
- The suggestion is the first of these that fits. The sides are too uneven, if the means have a plan but
  none is found that reaches the deeper sides. A pitch is already flat. It's still sharp at the minimum,
  if whole steps come within 1 mm of that. Otherwise it's to try other ratios or a finer step.
- The nearest pitches are those from the deeper sides if the sides are too uneven. Otherwise they're the
  means' nearest, or those of the wood as it is if that's nearer.
