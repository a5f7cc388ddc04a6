# Notes

## Open questions
- SPEC.md gives no tolerance, tool step, minimum thickness or ratios. Each can be set for a bar, and
  the defaults are 10 cents, 0.1 mm, 5 mm and 1 : 4 : 10. Do those suit the shop?
- What if the maker has already cut below the minimum thickness? No plan could then keep both rule 1
  and rule 2, so the command refuses to plan until the maker lowers the minimum.

## Rules that must always hold
1. A plan never asks me to put back wood that I've removed, and nor does one stage after another.
2. No cut leaves the bar thinner than my minimum thickness.
3. Every depth is a whole number of my tool's steps.
4. The template is exactly the same on both sides of the center.
5. A bar is called tunable only if all three pitches are within my tolerance at the rounded depths
   that I'm given.
6. Cuts are cautious: each stage but the last takes at most half of the steps that are left, and no
   stage goes deeper than the finished shape.
