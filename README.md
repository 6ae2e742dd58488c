# melt

Works out how much scrap, fine gold and master alloy to melt for a weight and a karat. Every amount
can be weighed on your scale, and the mix is never below the karat.

Build it with `stet build -o out/melt`, and give it one `--scrap WEIGHT@FINENESS` for each lot:

    $ out/melt --weight 10 --karat 18 --step 0.01 --fine-gold 999.9 --scrap 4.2@585 --scrap 1@9k
    Ingredient       Karat  Fineness  On hand  Weigh out
    Scrap           14.04k       585     4.20       4.20
    Scrap               9k       375     1.00       1.00
    Fine gold     23.9976k     999.9                4.67
    Master alloy        0k         0                0.13

    Weight: 10.00, exactly the target
    Purity: 18.003k (750.153 fine), which is 0.003k over the target

    $ out/melt --weight 10 --karat 24 --step 0.01 --fine-gold 999.9
    melt: can't make 10.00 of 24k: the fine gold is only 23.9976k, and no weighable scrap is pure enough. The richest weighable mix of 10.00 or more is 23.997k (999.9 fine).

Give it one `--piece WEIGHT@FINENESS` for each piece that must go in whole, such as a customer's old
ring. With a piece, you can leave `--weight` out to get whatever they make.

    $ out/melt --weight 8 --karat 18 --step 0.01 --fine-gold 999.9 --piece 6@585 --scrap 30@9k
    Ingredient       Karat  Fineness  On hand  Weigh out
    Piece           14.04k       585     6.00       6.00
    Scrap               9k       375    30.00       0.00
    Fine gold     23.9976k     999.9                3.97
    Master alloy        0k         0                0.00

    Weight: 9.97, which is 1.97 over the target
    Purity: 18.005k (750.21 fine), which is 0.005k over the target
    The melt is heavier than you asked for, to bring the pieces up to 18k.

Add `--stamp` to end the Purity line with the fineness mark to stamp on the work.

    $ out/melt --weight 12 --karat 22 --step 0.01 --fine-gold 999.9 --stamp
    Ingredient       Karat  Fineness  On hand  Weigh out
    Fine gold     23.9976k     999.9               11.01
    Master alloy        0k         0                0.99

    Weight: 12.00, exactly the target
    Purity: 22.017k (917.408 fine), which is 0.017k over the target; stamp it 916

- **Weights** are all in the unit that your scale reads, with up to 6 decimal places, and up to a
  trillion. The weight that you want has to be at least one step, but a lot of scrap may be lighter.
  Nothing is added for loss in the melt.
- **A fineness** is written `14k`, `585` (parts per thousand), `58.5%` or `0.585`, to a millionth at
  the finest. A bare number from 1 to 100 is a wrong option, as it could be karats or percent.
- **The target** is written as a fineness is, with the same meaning, or as bare karats above 1 and up
  to 24. So `18`, `18k`, `750`, `75%` and `0.750` all get the same answer, and three quarters of a
  karat is `0.75k`. It has to be above 0, and a bare 1 needs a unit here too.
- **A karat** is exactly 1/24, so 14 is just under the 585 hallmark. For 585, ask for `--karat 585`.
- **Type the mark that's on the metal,** as it's written there. A melt of 22k is stamped 916, but
  22k is 916.67, so scrap that's marked 916 is overrated if you type it as `22k`. For example,
  `-w 11 -k 18 --step 0.01 -f 999.9 -s 20@22k --stamp` says to stamp 750, but with 916 scrap that
  melt is 749.45. With `20@916` it's safe. Metal that's marked 14k is likewise poorer than 585, so
  type it as `14k`.
- **The weight comes first** in a lot or a piece, and a swap isn't always caught. `-s 585@0.9` is
  585 of 900 fine, and 0.9 of 585 is `-s 0.9@585`. The On hand column shows what was understood, so
  check it before you melt.
- **Scrap comes first.** Rich and poor lots are blended, starting with those nearest the target. Fine
  gold and master alloy go in only where the scrap is too poor, too rich or too little.
- **A piece** has to weigh a whole number of steps, above zero. The melt starts from the largest of
  the weight that you asked for, the pieces' weight, and the most that their own gold makes at your
  karat. If no mix of that weight reaches the karat, you get the lightest heavier one that does,
  which may be far more than you asked for. The rest is chosen as above, aiming at the purity that
  brings the whole melt to your karat. A melt with pieces is refused if it'd weigh over a trillion.
- **A piece that's between two steps** is a wrong option, and the nearest step isn't always safe. To
  keep your karat, round the piece down if it's at or above that karat, and up if it's below. So for
  18k on a scale of 0.1, type 4.46 of 22k as `4.4@22k`. If it rounds down to 0, melt it without
  typing it. Rounding a piece up leaves the real melt that much lighter than shown. The advice keeps
  your karat, and not a mark that's above it, so to stamp a melt with a rounded piece, ask for the
  mark itself, as in `--karat 585`.
- **The standard marks** are 333, 375, 417, 585, 750, 875, 916 and 999. You get the one that's within
  5 parts per thousand of your target, and exactly 5 counts, however much richer the melt is. If
  there's none, as for 15k, the line ends with `; no standard mark`.
- **A melt that's below its mark,** even slightly, mustn't be stamped. Its line ends with the mark
  that it missed, as in `; too low for the 585 mark (ask for --karat 585)`. That's so for most melts
  of 14k (583.3) and 10k (416.7). Asking for that karat gets you the mark, or a refusal if your
  metal can't reach it.
- **Any excess** of weight or purity is shown under the recipe. A shown purity is rounded down.

It exits with 1 if the target can't be reached, 2 for a wrong option, and 3 if the recipe couldn't
be written. A closed pipe ends it with 141.

## What's proved
These hold for any target, scale, scrap and pieces. Two jobs that they rely on are only tested:
splitting the command line into options, and printing the recipe's rows as a table.

**What you type.** Each weight, fineness and target is taken at exactly its value, in any of its
forms, and no lot or piece is dropped. A purity that's accepted both as a target and for an
ingredient means the same in both places. A bare 1 is never accepted as a purity.

**The recipe** is worked out from those numbers. Going by the karat and the amount in each row:
- The whole melt, pieces included, is at or above the target, however you wrote it.
- Every amount is a whole number of scale steps.
- Each piece has one row, above the scrap and in the order that you gave them, and goes in whole.
- Each lot has one row, as you gave it, and isn't drawn on for more than it weighs.
- The total is at least the target weight. A weight below one step gets neither a recipe nor a
  refusal.
  - With no pieces, it's less than one step more, and never twice the target weight.
  - With pieces, it's at least what their own gold makes at your karat, rounded down to a step, and
    at most a trillion. If it's more than their gold makes, it's the lightest melt that has your
    weight, your karat and every piece.
- The gold beyond what the karat needs weighs less than one step.
- No weighable mix that's heavy and pure enough has less fine gold. With pieces, that's among mixes
  of the same weight.
- If master alloy goes in while some lot has a whole step left, no fine gold goes in, and any mix
  with more scrap would have more gold in it. With no pieces, that lot is richer than the target.

**The lines under the table.** The Weight line gives the total exactly, and its excess if you gave a
weight. The Purity line's karat and excess are never too high, and are less than 0.001k too low.
Each line says "exactly the target" only when that's so. No figure in parts per thousand is too
high. You're told why the melt is heavier just when it's a step or more over your weight, and the
reason is the right one: to hold the pieces, or to bring them up or down to your karat.

**The mark.** Your target's mark is the standard one within 5 parts per thousand of it, however you
wrote it. With `--stamp`, you're told to stamp that mark just when the whole melt is at or above it,
and that the melt is too low for it just when it's below. You're told that there's no standard mark
just when your target has none. Those words go at the end of the Purity line, and the rest of the
recipe is the same as without them. Asking for the mark doesn't change the job that's planned, or
whether your numbers are accepted.

**A refusal:**
- A target is refused only if no weighable mix of your weight or more, with every piece in it,
  reaches it, or if a melt with pieces would weigh over a trillion. The command exits with 1 only
  then, and prints no recipe. A smaller weight may still be possible.
- With no pieces, the fine gold is then below the target, and what's said of the scrap that's pure
  enough is true: there isn't one step of it, there's less than you asked for, or there's enough
  until it's weighed in whole steps.
- The "richest weighable mix" that a refusal names can be made from what you have, and no mix of
  that weight or more is richer. Its karat is never shown too high, or as reaching the target.
- With pieces, the reason that's found is true. Putting it into words is only tested. It's one of:
  - The pieces are below the target, the fine gold isn't above it, and no mix brings them up.
  - The fine gold is below the target, and the pieces and the weighable scrap that's pure enough
    weigh less than you asked for.
  - No melt of up to a trillion holds the pieces, thins them as far as their gold goes, and has your
    weight and karat.

**Working out the amounts.** Once your numbers are accepted, this always ends, with a recipe or a
refusal, and never overflows.

The proofs take Stet's reading of a decimal number as right.

## What's only tested
- Splitting the command line: that each value reaches the option that you gave it to, that valid
  options are accepted, that `--stamp` can't be given twice, the message for a wrong option,
  and the help.
- That the real melt keeps your karat when you round its pieces as the message says.
- Printing the table: that every row is printed once and in order, with its cells unchanged, lined
  up and under the right headings.
- That lots are listed from the richest, and how many places a number is shown to.
- Joining a refusal's parts, the target and fine gold that it quotes, and printing it.
- That the lots nearest the target, or the purity that the pieces call for, are drawn on first.
- That pieces which no weight could bring up are told so, and not that the melt is too heavy.
- That reading and printing finish, up to the largest weights and with 20,000 lots and as many
  pieces. Overflow there is checked at run time, and would stop the program rather than give a wrong
  recipe.

Six tests run the command on generated jobs, to any decimal place, in every spelling of a fineness
and a target, and with and without `--stamp`. Three of them have pieces. They check every word and
figure of the answer from what was typed and printed alone. Another rounds pieces as it's told to,
and checks the melt at their true weights. Two more compare small jobs with a search of every mix.
