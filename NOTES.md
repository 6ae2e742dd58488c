# Notes

## Rules that must always hold
1. However I write my target, the whole melt, pieces included, is never below it, even slightly.
2. Every amount is one that my scale can read.
3. I'm never told to melt more of a lot of scrap than I have. Every piece that I give goes into the
   melt, whole and once.
4. I get at least the weight that I asked for. With no pieces, I get less than one scale step more.
   With pieces, the melt is a step or more over only when no lighter one, of my weight or more,
   could hold the pieces and reach my karat, or when their own gold makes that much. A weight below
   one step is a wrong option, and not a refusal.
5. I'm refused only when no weighable mix of my weight or more, with every piece in it, would do, or
   when a melt with pieces would weigh over a trillion. I'm told the true reason.
6. My gold isn't wasted: no recipe would need less fine gold (with pieces, none of the same weight),
   and the gold beyond my karat weighs less than one scale step.
7. Scrap comes first. I'm told to add master alloy while I have scrap left only if more scrap would
   put more gold in the melt. With no pieces, that scrap is also richer than my karat. So when the
   pieces need only thinning, scrap of 0k goes in before master alloy.
8. The Weight and Purity lines describe the amounts above them, and never overstate the purity.
9. A purity that's accepted both as a target and for an ingredient means the same in both places.
10. What I'm told of the mark is true. My target has the same mark however I write it. I'm told to
    stamp that mark only when the whole melt isn't below it, even slightly, that the melt is too low
    for it only when it is below, and "no standard mark" only when my target has none. Asking for
    the mark never changes an amount in my recipe, or whether I get one.

## Other rules
- Master alloy's fineness isn't asked for.
- Fine gold and master alloy don't run out.
- A lot of scrap can be cut to any weight. What's left of it below a whole step is never used.
- Lots of equal fineness are drawn on one after the other, and the user doesn't choose which goes
  first.
- Only the message for a piece that's between two steps says which way to round.
- The trillion is for the melt in whole steps, so it also refuses a job with pieces whose weight is
  rounded up past it.
- If no weight at all could bring the pieces up to the karat, the refusal says that, and not that
  the melt is too heavy, unless the pieces alone weigh over a trillion.
- A mix's karat is shown to thousandths, or to as many places as the target has if that's more.
- An option other than `--scrap` and `--piece` that's given twice is refused.
- A number may have a plus sign or an exponent, as in `1.5e3`.
