# Reviews

## 2027-01-06, of 08dca49
**No bug found.**

Tried, on the built program:
- 40,000 random jobs, with and without pieces, each run with and without `--stamp`. They had every
  spelling of a purity, ties, targets at the edges of each mark, fine gold that's poorer than the
  scrap, and weights up to a trillion. A separate model in exact fractions checked the table, the
  melt's weight and purity, the mark, and whether to refuse. All six kinds of refusal came up.
- About 50 odd command lines: repeated options, lots and pieces, a missing `-s`, decimal commas, a
  swapped weight and fineness, huge exponents, control characters, and bytes that aren't UTF-8.
- A closed and a full standard output, which both exit with 3.
- 60,000 lots, and 30,000 lots with 25,000 pieces. Each took 0.2 s.

### For the owner to decide
README.md or NOTES.md allows each of these, but they could cost a user. Every example also has
`--step 0.01 -f 999.9`.

1. **14k and 10k usually get "no standard mark", in the same words as 15k.** This is the open
   question in NOTES.md. `-w 10 -k 14 -s 20@585 --stamp` thins 585 scrap with 0.02 of master alloy,
   to 583.83, and so loses the mark that the scrap alone would carry. Nothing in the answer says
   that 585 was just missed, or that `-k 585` would get it. It also depends on the weight: with no
   scrap, `-w 1 -k 14` gets "stamp it 585", and `-w 10 -k 14` gets no mark. Targets just under any
   other mark, such as 998, are the same. Should a near miss have its own words?
2. **Poor pieces get the lightest melt, even when it takes fine gold that scrap could replace.**
   `-k 18 --piece 6@9k -s 100@22k` makes 15.01 from 9.00 of fine gold and 0.01 of the scrap, though
   no weight was asked for. Adding `-w 19.5` takes 13.50 of the scrap, and no fine gold. Should
   scrap come before lightness, at least when there's no `--weight`?
3. **Fine gold never runs out, so a small piece can call for a huge melt.**
   `-w 5 -k 999 --piece 3@9k` asks for 2080.00 of fine gold, with exit 0 and the line that says why
   the melt is heavier. Without `-w`, there's no such line. Should there be a limit?

## 2027-01-06, a second review, of 19ddade
**No bug found.**

Tried, on the built program, where the review above didn't look:
- 4,000 jobs of bench size, each compared with close variants: options shuffled and respelled,
  another unit of weight, a finer scale, one more lot, the printed weight asked for, and the melt
  given back as a piece. Lots were listed from the richest, and those nearest the aim went in first.
  Each of 640 refusals named a richest mix that could then be asked for, by either of its figures.
- Those jobs on builds from before `--stamp`, before `--piece` and before the new forms of `--karat`,
  wherever the old build has the options. No answer has changed.
- About 3,200 wrong or refused command lines, which got the same answer with `--stamp` as without,
  and slips such as `-step`, `--stamp=false`, and two lots after one `-s`.
- Stet's reading of a number, which the proofs trust: 12,000 spellings, with exponents, hundreds of
  zeros, and values around 2^63, 2^64 and 2^128 millionths. None was misread. An exponent of four or
  more digits is a wrong option, even if it's only padded with zeros.
- A reader that stalls for 70 s, a non-blocking pipe, signals while printing, a terminal, and another
  locale. The recipe came whole each time. An output file that's cut short exits with 3.
- 55,000 lots in five orders, among them sorted, reversed and nearly all tied. Each took under 0.4 s.

### For the owner to decide
The three questions above still stand. In each of these, the recipe is right for what was typed,
but the real melt could be below its stamp.

1. **Scrap that's marked 916 and typed as `22k` is counted as richer than its mark.** README.md says
   that a karat is exactly 1/24, but warns only of 14 as a target. The program itself gives 22k the
   mark 916, which invites treating them as one.
   `-w 11 -k 18 --step 0.01 -f 999.9 -s 20@22k --stamp` takes 9.00 of scrap and 2.00 of master alloy,
   and says "exactly the target; stamp it 750". If the scrap is 916, that melt is 749.45. With
   `-s 20@916`, it takes 9.01, and is safe. Should README.md say to type the mark that's on the metal?
2. **A piece has to be rounded to the scale, and nothing says which way is safe.**
   `-k 18 --step 0.1 -f 999.9 --piece 4.46@22k --stamp` is a wrong option. Retyped as the nearest
   step, 4.5, it adds 1.0 of master alloy, and says "exactly the target; stamp it 750". With the true
   4.46, that melt is 748.78. Should the message say to round a rich piece down, and a poor one up?
3. **A swapped weight and fineness are accepted when the weight is under 1**, or above 100 and up to
   1000, since it then reads as a fineness. `-w 10 -k 18 --step 0.01 -f 999.9 -s 585@0.9 --stamp`,
   meant as 0.9 of 585, asks for 8.34 of 900 scrap and no fine gold. The table does show 585.00 on
   hand, so this is likely to be noticed. Is that enough?
