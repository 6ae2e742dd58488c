# melt

Works out how much scrap, fine gold and master alloy to melt for a weight and a karat. Every amount
can be weighed on your scale, and the mix is never below the karat.

Build it with `stet build -o out/melt`, and give it one `--scrap WEIGHT@FINENESS` for each lot:

    $ out/melt --weight 10 --karat 18 --step 0.01 --fine-gold 999.9 --scrap 4.2@585 --scrap 1@9k
    Ingredient       Karat  Fineness  On hand  Weigh out
    Scrap           14.04k       585     4.20       4.20
    Scrap               9k       375     1.00       1.00
    Fine gold     23.9976k     999.9                4.67
    Master alloy        0k         0                0.13

    Weight: 10.00, exactly the target
    Purity: 18.003k (750.153 fine), which is 0.003k over the target

    $ out/melt --weight 10 --karat 24 --step 0.01 --fine-gold 999.9
    melt: can't make 10.00 of 24k: the fine gold is only 23.9976k, and no weighable scrap is pure enough. The richest mix is 23.997k (999.9 fine).

- **Weights** are all in the unit that your scale reads, with up to 6 decimal places, and up to a
  trillion. Nothing is added for loss in the melt.
- **A fineness** is written `14k`, `585` (parts per thousand), `58.5%` or `0.585`, to a millionth at
  the finest. A bare number above 1 and up to 100 is refused, as it could be karats or percent.
- **A karat** is exactly 1/24, so 14 is just under the 585 hallmark. For 585, ask for `--karat 14.04`.
- **Scrap comes first.** Rich and poor lots are blended, starting with those nearest the target. Fine
  gold and master alloy go in only where the scrap is too poor, too rich or too little.
- **Any excess** of weight or purity is shown under the recipe. A shown purity is rounded down.

It exits with 1 if the target can't be reached, 2 for a wrong option, and 3 if output was lost.

## What's proved
For any target, scale and scrap, the amounts are worked out as whole numbers of scale steps, and:
- Recomputed exactly from those amounts, the mix is at or above the target karat.
- No lot is drawn on twice, or for more than it weighs.
- The total is at least the target weight, and less than one step more.
- The gold beyond what the karat needs weighs less than one step.
- No weighable mix that's heavy and pure enough has less fine gold.
- A target is refused only if no weighable mix reaches it, even a heavier one.

## What's only tested
- Reading the numbers that you type, and printing the amounts, the excess and a refusal's reason.
  One test runs the command on generated jobs, and recomputes each mix from what was printed.
- Which lots are chosen, and that scrap goes in ahead of master alloy.
- That it finishes with an answer, up to the largest weights and with 20,000 lots. Overflow is
  checked at run time, and would stop the program rather than give a wrong recipe.
