# Notes

## Open questions
None.

## Rules that must always hold
1. However I write my target, the whole melt, pieces included, is never below it, even slightly.
2. Every amount is one that my scale can read.
3. I'm never told to melt more of a lot of scrap than I have.
4. I get at least the weight that I asked for. With no pieces, I get less than one scale step more.
   With pieces, the melt is a step or more over only when no lighter one, of my weight or more,
   could hold the pieces and reach my karat, or when their own gold makes that much. A weight below
   one step is a wrong option, and not a refusal.
5. I'm refused only when no weighable mix of my weight or more, with every piece in it, would do, or
   when a melt with pieces would weigh over a trillion. I'm told the true reason.
6. My gold isn't wasted: no recipe would need less fine gold (with pieces, none of the same weight),
   and the gold beyond my karat weighs less than one scale step.
7. Scrap comes first. I'm told to add master alloy while I have scrap left only if more scrap would
   put more gold in the melt. With no pieces, that scrap is also richer than my karat.
8. The Weight and Purity lines describe the amounts above them, and never overstate the purity. So
   I'm never told to stamp a mark that the whole melt is below, even slightly.
9. A purity that's accepted both as a target and for an ingredient means the same in both places.
10. Every piece that I give goes into the melt, whole and once.
11. Asking for the mark never changes an amount in my recipe, or whether I get one.
12. Two ways of writing the same target get the same mark.
13. I'm told "no standard mark" only when my target has none. I'm told that the melt is too low for
    a mark only when that's my target's mark, and the melt is below it.

## Other rules
- Master alloy is gold-free, and its fineness isn't asked for.
- Fine gold and master alloy don't run out.
- A lot of scrap can be cut to any weight. What's left of it below a whole step is never used.
- A recipe lists every lot, used or not, from the richest. Lots of equal fineness are drawn on one
  after the other, and the user doesn't choose which goes first.
- When the pieces need only thinning, scrap of 0k goes in before master alloy, by rule 7.
- The trillion is for the melt in whole steps, so it also refuses a job with pieces whose weight is
  rounded up past it.
- If no weight at all could bring the pieces up to the karat, the refusal says that, and not that
  the melt is too heavy, unless the pieces alone weigh over a trillion.
- A mix's karat is shown to thousandths, or to as many places as the target has.
- The mark is the standard one within 5 parts per thousand of the target, with exactly 5 counting.
  A richer melt never gets a higher mark, and a melt that's below the mark never gets a lower one.
- An option other than `--scrap` and `--piece` that's given twice is refused.
- A number may have a plus sign or an exponent, as in `1.5e3`.
