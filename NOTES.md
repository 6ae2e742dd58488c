# Notes

## Open questions
None.

## Rules that must always hold
1. However I write my target, the metal that I weigh out is never below it, even slightly.
2. Every amount is one that my scale can read.
3. I'm never told to melt more of a lot of scrap than I have.
4. I get at least the weight that I asked for, and less than one scale step more. A weight below
   one step is a wrong option, and not a refusal.
5. I'm refused only when no weighable mix of my weight or more would do, and I'm told the true
   reason.
6. My gold isn't wasted: no recipe would need less fine gold, and the gold beyond my karat weighs
   less than one scale step.
7. Scrap comes first. I'm told to add master alloy while I have scrap left only if that scrap is
   richer than my karat, and more of it would put more gold in the melt.
8. The Weight and Purity lines describe the amounts above them, and never overstate the purity.
9. A purity that's accepted both as a target and for an ingredient means the same in both places.

## Other rules
- Master alloy is gold-free, and its fineness isn't asked for.
- Fine gold and master alloy don't run out.
- A lot of scrap can be cut to any weight. What's left of it below a whole step is never used.
- A recipe lists every lot, used or not, from the richest. Lots of equal fineness are drawn on one
  after the other, and the user doesn't choose which goes first.
- A mix's karat is shown to thousandths, or to as many places as the target has.
- An option other than `--scrap` that's given twice is refused.
- A number may have a plus sign or an exponent, as in `1.5e3`.
