# Reviews

## 2027-01-06, of 08dca49
**No bug found.**

Tried, on the built program:
- 40,000 random jobs, with and without pieces, each run with and without `--stamp`. They had every
  spelling of a purity, ties, targets at the edges of each mark, fine gold that's poorer than the
  scrap, and weights up to a trillion. A separate model in exact fractions checked the table, the
  melt's weight and purity, the mark, and whether to refuse. All six kinds of refusal came up.
- About 50 odd command lines: repeated options, lots and pieces, a missing `-s`, decimal commas, a
  swapped weight and fineness, huge exponents, control characters, and bytes that aren't UTF-8.
- A closed and a full standard output, which both exit with 3.
- 60,000 lots, and 30,000 lots with 25,000 pieces. Each took 0.2 s.

### For the owner to decide
README.md or NOTES.md allows each of these, but they could cost a user. Every example also has
`--step 0.01 -f 999.9`.

1. **14k and 10k usually get "no standard mark", in the same words as 15k.** This is the open
   question in NOTES.md. `-w 10 -k 14 -s 20@585 --stamp` thins 585 scrap with 0.02 of master alloy,
   to 583.83, and so loses the mark that the scrap alone would carry. Nothing in the answer says
   that 585 was just missed, or that `-k 585` would get it. It also depends on the weight: with no
   scrap, `-w 1 -k 14` gets "stamp it 585", and `-w 10 -k 14` gets no mark. Targets just under any
   other mark, such as 998, are the same. Should a near miss have its own words?
2. **Poor pieces get the lightest melt, even when it takes fine gold that scrap could replace.**
   `-k 18 --piece 6@9k -s 100@22k` makes 15.01 from 9.00 of fine gold and 0.01 of the scrap, though
   no weight was asked for. Adding `-w 19.5` takes 13.50 of the scrap, and no fine gold. Should
   scrap come before lightness, at least when there's no `--weight`?
3. **Fine gold never runs out, so a small piece can call for a huge melt.**
   `-w 5 -k 999 --piece 3@9k` asks for 2080.00 of fine gold, with exit 0 and the line that says why
   the melt is heavier. Without `-w`, there's no such line. Should there be a limit?
