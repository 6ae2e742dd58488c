# melt

`melt` is a command for a goldsmith who wants a certain weight of gold at a certain karat. It works
out how much scrap, fine gold and master alloy to melt. Every amount can be weighed on your scale,
and the mix is never below the karat.

Read [Before you melt or stamp](#before-you-melt-or-stamp) before you use a recipe.

## Getting a recipe
Build the command with `stet build -o out/melt`. Give it the weight and karat that you want, the
smallest step that your scale reads, the fineness of your fine gold, and one
`--scrap WEIGHT@FINENESS` for each lot of scrap.

    $ out/melt --weight 10 --karat 18 --step 0.01 --fine-gold 999.9 --scrap 4.2@585 --scrap 1@9k
    Ingredient       Karat  Fineness  On hand  Weigh out
    Scrap           14.04k       585     4.20       4.20
    Scrap               9k       375     1.00       1.00
    Fine gold     23.9976k     999.9                4.67
    Master alloy        0k         0                0.13

    Weight: 10.00, exactly the target
    Purity: 18.003k (750.153 fine), which is 0.003k over the target

Melt the amounts in the last column. Every lot is listed, used or not, from the richest. The lines
under the table show any excess of weight or purity, and a purity that's shown is rounded down.

If your metal can't reach the target, you're told why.

    $ out/melt --weight 10 --karat 24 --step 0.01 --fine-gold 999.9
    melt: can't make 10.00 of 24k: the fine gold is only 23.9976k, and no weighable scrap is pure enough. The richest weighable mix of 10.00 or more is 23.997k (999.9 fine).

The command exits with 1 if the target can't be reached, 2 for a wrong option, and 3 if the recipe
couldn't be written. A closed pipe ends it with 141. `out/melt --help` lists the options.

### Pieces that must go in whole
Give one `--piece WEIGHT@FINENESS` for each piece that must go in whole, such as a customer's old
ring. With a piece, you can leave `--weight` out to get whatever the pieces make.

    $ out/melt --weight 8 --karat 18 --step 0.01 --fine-gold 999.9 --piece 6@585 --scrap 30@9k
    Ingredient       Karat  Fineness  On hand  Weigh out
    Piece           14.04k       585     6.00       6.00
    Scrap               9k       375    30.00       0.00
    Fine gold     23.9976k     999.9                3.97
    Master alloy        0k         0                0.00

    Weight: 9.97, which is 1.97 over the target
    Purity: 18.005k (750.21 fine), which is 0.005k over the target
    The melt is heavier than you asked for, to bring the pieces up to 18k.

### The mark to stamp
Add `--stamp` to end the Purity line with the fineness mark to stamp on the work.

    $ out/melt --weight 12 --karat 22 --step 0.01 --fine-gold 999.9 --stamp
    Ingredient       Karat  Fineness  On hand  Weigh out
    Fine gold     23.9976k     999.9               11.01
    Master alloy        0k         0                0.99

    Weight: 12.00, exactly the target
    Purity: 22.017k (917.408 fine), which is 0.017k over the target; stamp it 916

The standard marks are 333, 375, 417, 585, 750, 875, 916 and 999. Your target's mark is the one
within 5 parts per thousand of it, and exactly 5 counts. A richer melt never gets a higher mark, and
a poorer one never gets a lower mark. The line has one of three endings.

| The ending | When you get it |
|-|-|
| `; stamp it 585` | The whole melt is at or above your target's mark. |
| `; too low for the 585 mark (ask for --karat 585)` | The melt is below your target's mark. |
| `; no standard mark` | Your target has no mark, as 15k has none. |

## Typing a job
**Weights** are all in the unit that your scale reads. They may have up to 6 decimal places, and be
up to a trillion. The weight that you want has to be at least one step, but a lot of scrap may be
lighter. A piece has to weigh a whole number of steps, above zero.

**A fineness** is written `14k`, `585` (parts per thousand), `58.5%` or `0.585`, to a millionth at
the finest. A bare number from 1 to 100 is a wrong option, as it could be karats or percent.

**The target** is written as a fineness is, or as bare karats above 1 and up to 24. So `18`, `18k`,
`750`, `75%` and `0.750` all get the same answer, and three quarters of a karat is `0.75k`. The
target has to be above 0, and a bare 1 needs a unit here too.

## Before you melt or stamp
A recipe is only as good as what you typed, and it adds nothing for loss in the melt.

### Check the On hand column
The weight comes first in a lot or a piece, and a swap isn't always caught. `-s 585@0.9` is 585 of
900 fine, and 0.9 of 585 is `-s 0.9@585`. The On hand column shows what was understood.

### Type the mark that's on the metal
Type it as it's written there. A melt of 22k is stamped 916, but 22k is 916.67, so scrap that's
marked 916 is overrated if you type it as `22k`. For example,
`-w 11 -k 18 --step 0.01 -f 999.9 -s 20@22k --stamp` says to stamp 750, but with 916 scrap that melt
is 749.45. With `20@916` it's safe. Metal that's marked 14k is likewise poorer than 585, so type it
as `14k`.

### Don't stamp a melt that's below its mark
A melt that's even slightly below its mark mustn't be stamped. A karat is exactly 1/24, so 14k
(583.3) is just under 585, and 10k (416.7) is just under 417. Most melts of those karats are too low
for their marks. Ask for the mark itself, as in `--karat 585`, and you get either that mark or a
refusal if your metal can't reach it.

### Round a piece the safe way
A piece that's between two steps is a wrong option, and the nearest step isn't always safe. To keep
your karat, round the piece down if it's at or above that karat, and up if it's below. So for 18k on
a scale of 0.1, type 4.46 of 22k as `4.4@22k`. If a piece rounds down to 0, melt it without typing
it. Rounding a piece up leaves the real melt that much lighter than shown.

This keeps your karat, and not a mark that's above it. So to stamp a melt with a rounded piece, ask
for the mark itself, as in `--karat 585`.

## How the recipe is chosen
**The weight.** With no pieces, the melt is the weight that you asked for, rounded up to a step.

With pieces, it starts from the largest of that weight, the pieces' weight, and the most whole steps
that their own gold makes at your karat. If no mix of that weight reaches the karat, you get the
lightest heavier one that does, which may be far more than you asked for. A melt with pieces is
refused if it would weigh over a trillion.

**The mix.** Scrap comes first. Rich and poor lots are blended, starting with those nearest the
target. With pieces, they start nearest the purity that brings the whole melt to your karat. Fine
gold and master alloy go in only where the scrap is too poor, too rich or too little.

## What's proved
Stet's prover checks these for every target, scale, scrap and set of pieces. They rely on splitting
the command line into options and on printing the rows as a table, which are only tested. They also
take Stet's reading of a decimal number as right.

### What you type
- Each weight, fineness and target is taken at exactly its value, and no lot or piece is dropped.
- A purity that's accepted both as a target and for an ingredient means the same in both places.
- A bare 1 is never accepted as a purity.
- A weight below one step gets neither a recipe nor a refusal.
- Once your numbers are accepted, working out the amounts always ends, and never overflows.

### The recipe
These go by the karat and the amount in each row of the table.
- The whole melt, pieces included, is at or above your target.
- Every amount is a whole number of scale steps.
- Each piece has one row, above the scrap and in the order that you gave them, and goes in whole.
- Each lot has one row, as you gave it, and isn't drawn on for more than it weighs.
- The melt has [the weight described above](#how-the-recipe-is-chosen). With no pieces, that's
  always less than twice what you asked for.
- The gold beyond what the karat needs weighs less than one step.
- No weighable mix that's heavy and pure enough has less fine gold. With pieces, that's among mixes
  of the same weight.
- If master alloy goes in while some lot has a whole step left, no fine gold goes in, and any mix
  with more scrap would have more gold in it. With no pieces, that lot is richer than the target.

### The lines under the table
- The Weight line gives the total exactly, and its excess if you gave a weight.
- The Purity line's karat and excess are never too high, and are less than 0.001k too low.
- No figure in parts per thousand is too high.
- Each line says "exactly the target" only when that's so.
- You're told why the melt is heavier just when it's a step or more over your weight, and the reason
  is the right one.
- With `--stamp`, you get [the mark and the ending described above](#the-mark-to-stamp), however you
  wrote the target. The rest of the recipe is the same, and so is whether your numbers are accepted.

### A refusal
- You're refused only if no weighable mix of your weight or more, with every piece in it, reaches
  the target, or if a melt with pieces would weigh over a trillion. A smaller weight may still be
  possible.
- A refusal prints no recipe, and nothing else exits with 1.
- With no pieces, the fine gold really is below the target, and what's said of the scrap is true.
- The "richest weighable mix" can be made from what you have, and no mix of that weight or more is
  richer. Its karat is never shown too high, or as reaching the target.
- With pieces, the reason that's found is true: nothing brings the pieces up, there's too little
  metal that's pure enough, or the melt that they call for is over a trillion. Putting that reason
  into words is only tested.

## What's only tested
- Each value on the command line reaches the option that you gave it to, valid options are accepted,
  and `--stamp` can't be given twice. The help and the messages for wrong options are tested too.
- The real melt keeps your karat when you round its pieces as the message says.
- The lots nearest the target, or the purity that the pieces call for, are drawn on first.
- Every row of the table is printed once and in order, with its cells unchanged, lined up and under
  the right headings.
- Lots are listed from the richest, and each number is shown to the right number of places.
- A refusal's parts are joined and printed correctly, with the right target and fine gold.
- Pieces that no weight could bring up are told so, and not that the melt is too heavy.
- Reading and printing finish, up to the largest weights and with 20,000 lots and as many pieces.
  Overflow there is checked at run time, and would stop the program rather than give a wrong recipe.

Six tests run the command on generated jobs, with and without pieces and `--stamp`, and in every
spelling of a purity. They check each word and figure of the answer from what was typed and printed
alone. Another rounds pieces as it's told to, and checks the melt at their true weights. Two more
compare small jobs with a search of every mix.

## Working on the code
`stet prove` checks the proofs, and `stet test --scripts` runs the tests. NOTES.md has the rules
that must always hold.

| Where | What's there |
|-|-|
| src/main.stet | It runs the command. |
| src/options.stet, src/measures.stet | They turn what was typed into a job, and write numbers. |
| src/recipes.stet, src/recipes/ | They work out the melt's weight and its mix. |
| src/marks.stet | It finds a target's mark. |
| src/report.stet, src/report/ | They word a recipe or a refusal. |
| src/proofs/ | These are the lemmas that the claims need. |
| src/command/ | These test the whole command, with a file for each subject. |
| src/goldsmith.tests | It checks a printed answer by each rule, with no code of the program's. |
| test/run.sh | It tries the built program, on the largest jobs too. |
