# Notes

## Open questions
**Should the advice on rounding a piece cover the mark too?** It keeps the karat, as it says. But a
piece that's at or above the karat and below its mark is rounded down, so the real melt can be just
under a mark that the typed one reaches. A 14k piece of 3.26, typed as
`-w 4.9 -k 14 --step 0.1 -f 999.9 --piece 3.2@14k --stamp`, gets "stamp it 585" on a melt that's
really 584.99. The program can't tell that a piece was rounded, so the message is as you worded it,
and README.md says to ask for `--karat 585` there.

## Rules that must always hold
1. However I write my target, the whole melt, pieces included, is never below it, even slightly.
2. Every amount is one that my scale can read.
3. I'm never told to melt more of a lot of scrap than I have.
4. I get at least the weight that I asked for. With no pieces, I get less than one scale step more.
   With pieces, the melt is a step or more over only when no lighter one, of my weight or more,
   could hold the pieces and reach my karat, or when their own gold makes that much. A weight below
   one step is a wrong option, and not a refusal.
5. I'm refused only when no weighable mix of my weight or more, with every piece in it, would do, or
   when a melt with pieces would weigh over a trillion. I'm told the true reason.
6. My gold isn't wasted: no recipe would need less fine gold (with pieces, none of the same weight),
   and the gold beyond my karat weighs less than one scale step.
7. Scrap comes first. I'm told to add master alloy while I have scrap left only if more scrap would
   put more gold in the melt. With no pieces, that scrap is also richer than my karat.
8. The Weight and Purity lines describe the amounts above them, and never overstate the purity. So
   I'm never told to stamp a mark that the whole melt is below, even slightly.
9. A purity that's accepted both as a target and for an ingredient means the same in both places.
10. Every piece that I give goes into the melt, whole and once.
11. Asking for the mark never changes an amount in my recipe, or whether I get one.
12. Two ways of writing the same target get the same mark.
13. I'm told "no standard mark" only when my target has none. I'm told that the melt is too low for
    a mark only when that's my target's mark, and the melt is below it.

## Other rules
- Master alloy is gold-free, and its fineness isn't asked for.
- Fine gold and master alloy don't run out.
- A lot of scrap can be cut to any weight. What's left of it below a whole step is never used.
- A recipe lists every lot, used or not, from the richest. Lots of equal fineness are drawn on one
  after the other, and the user doesn't choose which goes first.
- Only the message for a piece that's between two steps says which way to round.
- When the pieces need only thinning, scrap of 0k goes in before master alloy, by rule 7.
- The trillion is for the melt in whole steps, so it also refuses a job with pieces whose weight is
  rounded up past it.
- If no weight at all could bring the pieces up to the karat, the refusal says that, and not that
  the melt is too heavy, unless the pieces alone weigh over a trillion.
- A mix's karat is shown to thousandths, or to as many places as the target has.
- The mark is the standard one within 5 parts per thousand of the target, with exactly 5 counting.
  A richer melt never gets a higher mark, and a melt that's below the mark never gets a lower one.
- An option other than `--scrap` and `--piece` that's given twice is refused.
- A number may have a plus sign or an exponent, as in `1.5e3`.
