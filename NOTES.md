# Notes

## Open questions
- SPEC.md gives no tolerance, tool step, minimum thickness or ratios. Each can be set for a bar, and
  the defaults are 10 cents, 0.1 mm, 5 mm and 1 : 4 : 10. Do those suit the shop?
- What if the maker has already cut below the minimum thickness? No plan could then keep both rule 1
  and rule 2, so the command refuses to plan until the maker lowers the minimum.
- The plan aims at the exact pitch and allows nothing for a slip, so cuts that run 0.15 mm too deep can
  leave a bar flat. Should it aim a little sharp? It doesn't now, and README.md says to err shallow.
- Should the plan withhold its last stages until all three pitches have been heard? Now it only
  cautions, so that a maker who can't catch an overtone can still finish. But in README.md's
  simulations, a maker who hears only the fundamental loses over half of the bars.
- Should a doubtful tap withhold the cuts? Now it only cautions. A maker who writes the third mode in
  the second's place, and cuts stage 1 despite the caution, cuts deeper than the right template.
- Should there be a limit on how steep or wavy an arch may be? There's none now, and no caution. A
  460 x 60 x 24 mm blank that's tapped at 505.5 Hz is called tunable to E2, with ratios 4 and 9.8, by
  three hollows whose walls drop 16 mm in 11. Beam theory is weakest there. A limit would turn down
  such blanks, and the shop would have to choose it.
- Should a blank be called tunable if its only arches are barely within tolerance? It is now. With a
  step of 0.8 mm or more, or a tolerance of 2 or 3 cents, a tuner's error can then lose the bar.

## Rules that must always hold
1. A plan never asks me to put back wood that I've removed, and nor does one stage after another.
2. No cut leaves the bar thinner than my minimum thickness.
3. Every depth is a whole number of my tool's steps.
4. The template is exactly the same on both sides of the center.
5. A bar is called tunable only if all three pitches are within my tolerance at the rounded depths
   that I'm given. It's called in tune only if I've heard all three within tolerance since my last cut.
6. Cuts are cautious: each stage but the last takes at most half of the steps that are left, and no
   stage goes deeper than the finished shape.

## Other rules
- The marks are a fortieth of the length apart, rounded down to whole millimeters, and the arch stays
  within the middle 64% of the bar. A `cut` line doesn't say where its marks are, so changing this
  rule would change the meaning of notebooks that are in use.
- A pitch that's exactly at its tolerance is within it. A millionth of a cent is allowed for rounding.
- The last stage moves each pitch by at most twice its tolerance, or else is a single step at one
  mark on each side.
- A bar that's already within tolerance gets no more cuts, even if they would bring it nearer. An
  unconfirmed one gets none either, but still gets its template and cord holes.
- An untunable bar gets the nearest pitches that were found and a suggestion, but no template or cuts.
- A tap replaces what earlier taps said about each mode that it has. An overtone that it lacks keeps
  its last correction, relative to the fundamental's.
- A caution never stops a plan. There's one if the last tap is over 200 cents from what the earlier
  ones predicted, or else if an overtone in use is that far from what the fundamental alone predicts.
  There's also one if the last tap lacks an overtone, if the last cut wasn't tapped, and if the density
  or stiffness isn't like wood's.
- A notebook is refused if a setting is missing or repeated, if a cut comes before the first tap, or
  if a cut isn't whole steps or is shallower than the one before.
- Sizes have at most three decimal places. A blank is 50 to 3000 mm long, 1 to 300 mm wide and thick,
  and at least five times as long as it's thick, since a shorter block doesn't vibrate as a beam.
  The other ranges are as generous, and each is given in the message that refuses a value.
