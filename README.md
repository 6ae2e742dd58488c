# melt

Works out how much scrap, fine gold and master alloy to melt for a weight and a karat. Every amount
can be weighed on your scale, and the mix is never below the karat.

Build it with `stet build -o out/melt`, and give it one `--scrap WEIGHT@FINENESS` for each lot:

    $ out/melt --weight 10 --karat 18 --step 0.01 --fine-gold 999.9 --scrap 4.2@585 --scrap 1@9k
    Ingredient       Karat  Fineness  On hand  Weigh out
    Scrap           14.04k       585     4.20       4.20
    Scrap               9k       375     1.00       1.00
    Fine gold     23.9976k     999.9                4.67
    Master alloy        0k         0                0.13

    Weight: 10.00, exactly the target
    Purity: 18.003k (750.153 fine), which is 0.003k over the target

    $ out/melt --weight 10 --karat 24 --step 0.01 --fine-gold 999.9
    melt: can't make 10.00 of 24k: the fine gold is only 23.9976k, and no weighable scrap is pure enough. The richest weighable mix of 10.00 or more is 23.997k (999.9 fine).

- **Weights** are all in the unit that your scale reads, with up to 6 decimal places, and up to a
  trillion. The weight that you want has to be at least one step, but a lot of scrap may be lighter.
  Nothing is added for loss in the melt.
- **A fineness** is written `14k`, `585` (parts per thousand), `58.5%` or `0.585`, to a millionth at
  the finest. A bare number from 1 to 100 is a wrong option, as it could be karats or percent.
- **The target** is written as a fineness is, with the same meaning, or as bare karats above 1 and up
  to 24. So `18`, `18k`, `750`, `75%` and `0.750` all get the same answer, and three quarters of a
  karat is `0.75k`. It has to be above 0, and a bare 1 needs a unit here too.
- **A karat** is exactly 1/24, so 14 is just under the 585 hallmark. For 585, ask for `--karat 585`.
- **Scrap comes first.** Rich and poor lots are blended, starting with those nearest the target. Fine
  gold and master alloy go in only where the scrap is too poor, too rich or too little.
- **Any excess** of weight or purity is shown under the recipe. A shown purity is rounded down.

It exits with 1 if the target can't be reached, 2 for a wrong option, and 3 if the recipe couldn't
be written. A closed pipe ends it with 141.

## What's proved
These hold for any target, scale and scrap.

**What you type.** Each weight, fineness and target is taken at exactly its value, in any of its
forms, for the option that you gave it to, and no lot is dropped. A purity that's accepted both as a
target and for an ingredient means the same in both places, and a bare 1 is never taken for one.
The recipe that's printed is the one for those numbers. Once they're accepted, you get a recipe or a
refusal, unless writing it fails.

**The recipe,** recomputed exactly from the text in the table's Karat and Weigh out cells:
- The mix is at or above the target, however you wrote it.
- Every amount is a whole number of scale steps.
- Each lot is listed once, as you gave it, and isn't drawn on for more than it weighs.
- The total is at least the target weight, and less than one step more. It's never twice the target
  weight, since a weight below one step gets neither a recipe nor a refusal.
- The gold beyond what the karat needs weighs less than one step.
- No weighable mix that's heavy and pure enough has less fine gold.
- If master alloy goes in while a step of scrap is left, that scrap is richer than the target, and
  no fine gold goes in. Any mix with more scrap would have more gold in it.

**The lines under the table.** The Weight line gives the total and its excess exactly. The Purity
line's karat and excess are never too high, and are less than 0.001k too low. Each line says
"exactly the target" only when that's so. No figure in parts per thousand is too high.

**A refusal:**
- A target is refused only if no weighable mix of your weight or more reaches it. A lighter one may.
  The command exits with 1 only then, and prints no recipe.
- The fine gold is then below the target, and what's said of the scrap that's pure enough is true:
  there isn't one step of it, there's less than you asked for, or there's enough until it's weighed
  in whole steps.
- The richest mix is on hand, and no weighable mix of the weight that's named, or more, is richer.
  Its karat is never shown too high, or as reaching the target.

**Working out the amounts** always ends, with a recipe or a refusal, and never overflows.

The proofs take Stet's reading of a decimal number as right.

## What's only tested
- Splitting the command line into options, that it's accepted when they're all valid, and the
  message for a wrong one.
- Putting the table's cells under the right headings and in order of fineness, lining them up,
  joining the table to the lines under it, and how many places a number is shown to.
- Joining a refusal's parts, the target and fine gold that it quotes, and printing it.
- That the lots nearest the target are drawn on first.
- That reading and printing finish, up to the largest weights and with 20,000 lots. Overflow there
  is checked at run time, and would stop the program rather than give a wrong recipe.

Three tests run the command on generated jobs, to any decimal place and in every spelling of a
fineness and a target. They check every word and figure of the answer from what was typed and printed alone.
