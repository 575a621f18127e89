# Glaze Blend Test Model

`glaze` fits Scheffé mixture models to fired test tiles. It predicts gloss and shrinkage for untried
blends, draws them as triangular maps, proposes the next tiles to fire, and finds the recipes that
are likeliest to hit a target.

Build it with `stet build`, which writes tmp/main.

## The tiles
A study is one CSV file, such as examples/celadon.csv, whose readings are made up:

    tile,feldspar,silica,whiting,kaolin,gloss,shrinkage
    min,35,20,10,5,,
    max,55,35,25,15,,
    T1,55,20,20,5,70,10.2
    T2,55,30,10,5,75,9.0

- `gloss` and `shrinkage` hold the readings, and are blank where there's none. `tile` and `notes`
  are optional. Each of the other 3 to 5 columns is an ingredient.
- A tile's ingredients are percentages, with up to 4 decimals, that total exactly 100.
- The optional rows `min` and `max` are the limits that proposed recipes keep.

A row *matches* a recipe if it totals 100, and each percentage is less than 0.0001 from the recipe's
exact one. So 1 g in 300 g can be 0.3333 or 0.3334. `next` and `find` take a matching tile as that
recipe, whoever rounded it. For `fit`, repeats have to have exactly equal percentages.

Two slips that are still valid CSV are refused:
- **A row pasted twice,** which has a reading, and the same tile name, blend and readings as an
  earlier one. A true repeat needs its own name. A pasted row isn't caught if it has no name, or if
  its name or a reading was changed.
- **Two ditto marks (`"`),** which quote all that's between them. Any cell is refused if it has a
  line break and at least as many commas as separate a row's cells, even a real note. Other notes
  of several lines are read, so a swallowed row that was short of commas can be missed.

## Fit
    $ tmp/main fit examples/celadon.csv
    gloss: 20 tiles, 16 distinct blends, 5 terms

      term              coefficient  95% margin  tested
      feldspar                126.5        18.1  35 to 55%
      silica                  -38.6        42.5  20 to 35%
      whiting                -216.7        74.6  10 to 25%
      kaolin                 -129.2        26.4  5 to 15%
      silica x whiting       1526.6       320.4

      A tile typically misses the model by 2.1, and R squared is 0.985.
      Misfit 1.9 against scatter 2.5 among repeats: F(11, 4) = 0.55, p = 0.803.
      The misfit is no more than scatter could explain.

    ...

Multiply each coefficient by its ingredients' fractions and add them up to get a prediction. So an
ingredient's own coefficient is what it would give alone, which can be absurd if it was only tested
in a narrow range. There, one blending term can also stand in for a similar one.

An ingredient is *fixed* for a response if every tile with that reading has exactly the same
percentage of it, even 0. It gets no term, and `fit` says so. The others' coefficients still
multiply their fractions of the whole blend.

A fit is poor at p < 0.05, unless the model misses every blend's mean reading by less than one unit
of the readings' last digit. So a real misfit that small isn't called poor either, and rounding can
still earn a tiny blending term. The finest reading sets the digit, and trailing zeros don't count:
a column of 10.0 and 8.0 is taken as whole numbers.

A series that adds more and more of one ingredient to one base **may be fitted or refused, depending
on its rounding.** The others vary only in step, but a file can't show which small differences were
weighed. If it's fitted, trust it only along the series.

## Predict
Give each blend's percentages in the order of the columns.

    $ tmp/main predict examples/celadon.csv 48,30,14,8 60,20,15,5
    feldspar  silica  whiting  kaolin  gloss           shrinkage
          48      30       14       8  72.6 +/- 4.6    10.07 +/- 0.32
          60      20       15       5  75.0 +/- 5.1 *  9.93 +/- 0.34 *

    About 95% of new tiles should fall within the margins.
    * Outside the tested ranges, where the margin can't be trusted.
      gloss was tested with feldspar at 35 to 55%
      shrinkage was tested with feldspar at 35 to 55%

The margins take the chosen terms as right, so they're too narrow if the tiles missed a term. In
simulated studies of 6 to 26 tiles, they held 88 to 95% of new tiles. `predict` and `map` add a
caution if the model fits poorly, or if the tiles can't tell which blending terms it should have.
An untested trio gets no caution, and only `fit` names it. So 34,33,33 can get a tight margin though
no tile had three ingredients.

At any other amount of a fixed ingredient, the cell is `unknown *`.

## Map
    $ tmp/main map examples/celadon.csv --only gloss --hold kaolin=10
    gloss, kaolin held at 10%

                          A: more feldspar
                          1*                      5  80 to 85
                         1*1*                     4  75 to 80
                        1*1*1*                    3  70 to 75
                       1*1*1*1*                   2  65 to 70
                      1 1 1 1 1                   1  60 to 65
                     1 1 1 1 1 1                  0  55 to 60
                    1 1 1 1 1 1 1
                   1 1 1 1 1 1 1 1
                  o 1 2 2 2 1 1 1 1
                 1 1 2 2 2 2 2 1 1 0
                1 1 2 2 2 2 2 2 1 1 0
               1 1 2 2 2 2 2 2 2 1 1 0
              1 1 2 2 2 2 o 2 2 2 1 1 0
             1*1 2 2 2 3 3 2 2 2 2 1 1 0*
            1*1*2 2 3 3 3 3 3 2 2 2 1 1*0*
           1*1*2*2 3 3 3 3 3 3 3 2 2 1*1*0*
          1*1*2*2*3 3 3 3 3 3 3 3 2 2*1*1*0*
         1*1*2*3*3*3 4 4 4 4 4 3 3 2*2*1*1*0*
        1*2*2*3*3*4*4 4 4 4 4 4 3 3*3*2*1*0*0*
       1*2*2*3*3*4*4*4 4 4 4 4 4 4*3*3*2*1*0*0*
      1*2*2*3*4*4*4*5*o 5 5 5 5 4*4*3*3*2*1*0*-*
      B: more silica            C: more whiting

      corner  feldspar  silica  whiting  kaolin
           A        60      20       10      10
           B        35      45       10      10
           C        35      20       35      10

      3* is outside the tested ranges, o is a fired tile, and - or + is off the scale.

Three ingredients vary. Unless you `--hold` others, those that varied least are held near their
averages. The triangle starts from the least that was tested of each, or from 0 with `--whole`.

A fixed ingredient is held at its amount. A response isn't drawn if the triangle would have any
other amount, and a line names the ingredient. If no map is left, the exit code is 1. Both maps
share the first one's triangle, so if an ingredient is fixed only for shrinkage, `--hold` it or use
`--only shrinkage`.

A cell can be inside every tested range, and yet far from all the tiles. If the widest margin among
the cells that are inside is over three times the widest at any of that response's tiles, the map
ends with a line like this:

    Caution: gloss margins on this map reach 653.6, against 4.3 at the tiles.

## Next tiles
    $ tmp/main next examples/celadon.csv --batch 250 -n 3
    Grams for a batch of 250 g. For fewer tiles, take them from the top.

    #  feldspar  silica  whiting  kaolin  why
    1       108      68       37      37  where predictions are least certain
    2       112      50       62      26  where predictions are least certain
    3       120      71       46      13  where predictions are least certain

A file with no tiles yet gets a plan from scratch. With `--csv` the proposals are printed as rows of
percentages, to append to the file and fill in after the firing. A recipe that a tile matches is
written with that tile's own percentages, or the first one's, so that `fit` sees the repeat.

`next` plans for both readings, unless the study has none of one. So if shrinkage was read on just
one tile, it plans almost from scratch.

It prints a caution on standard error if the limits allow just one weight of some ingredient, as up
to 0.5% does in a batch of 100 g. `--csv` writes that weight as one percentage, so that `fit` finds
it fixed. If every tile has the same percentage, less than 0.0001 from the weight, it's that one.

**If no matching row has all such percentages, the row is rounded without regard to them.** Two
colorants of 2 g in 300 g, both at 0.6666, can leave more over than the others can take up. Make
such a row agree by hand, or `fit` takes the ingredient to vary.

## Find a recipe
    $ tmp/main find examples/celadon.csv --gloss 70..80 --shrinkage ..10.5 --batch 250 -n 3
    Grams for a batch of 250 g, likeliest first.

    #  feldspar  silica  whiting  kaolin  chance  gloss         shrinkage
    1       116      79       36      19     96%  75.0 +/- 4.6  9.92 +/- 0.32
    2       129      73       32      16     96%  75.1 +/- 4.7  9.71 +/- 0.32
    3       103      87       38      22     95%  75.1 +/- 4.7  10.06 +/- 0.32

    About 95% of new tiles should fall within the margins.

A target is `LOW..HIGH`, `LOW..` or `..HIGH`, and one is enough. Each recipe keeps the limits and
any `--hold NAME=PERCENT`, and is inside the tested ranges of each response with a target. Its
predictions, as they're printed, meet every target. It differs from each one above it by at least 5%
of the batch in some ingredient, so you may get fewer than `-n`. If none is on target, the refusal
gives the least and greatest predictions that are within reach.

The chance is that of one new tile meeting every target, rounded down, and 99% at most. **It takes
the model as right, and the two responses as independent.** So heed the cautions, and don't trust it
far if a firing that dulls the gloss also changes the shrinkage. It also takes an untested trio to
have no effect, and there's no caution for that.

A weight that's less than 0.0001 from a fixed or held percentage counts as it, so 1 g in 300 g is
0.3333%. `--csv` prints rows to append, with just that percentage, and cautions go to standard
error.

A recipe also counts as inside the tested ranges if some matching row is inside them all and keeps
the holds, and it's then written and predicted as such a row. If any tile is such a row, it's the
first of those. Limits stay exact, and so do the marks of `predict` and `map`.

With up to 1,000,000 recipes to choose from, every one is tried. With more, `find` searches, and
says `Not every recipe was tried.` on standard error. Five recipes then take a few seconds. The
search can fall short if a gram, or one `--step`, moves a prediction by many times its margin, and a
larger batch then helps.

## A coarse scale
If your scale reads in steps, give `next` or `find` a `--step GRAMS`, from 1 to 1,000,000,000.

    $ tmp/main find examples/celadon.csv --gloss 70..80 --shrinkage ..10.5 --batch 10000 --step 50 -n 3
    Grams for a batch of 10000 g, in steps of 50 g, likeliest first.

    #  feldspar  silica  whiting  kaolin  chance  gloss         shrinkage
    1      4700    3100     1450     750     96%  75.0 +/- 4.6  9.93 +/- 0.32
    2      5200    2800     1350     650     96%  75.0 +/- 4.7  9.82 +/- 0.32
    3      4200    3500     1450     850     95%  74.7 +/- 4.7  9.96 +/- 0.32

    About 95% of new tiles should fall within the margins.

Both commands then choose only among recipes whose weights are all multiples of the step, which 0
is. Nothing is rounded afterward, so the chance, the predictions and the `--csv` rows are those of
the weights that are shown. Only such recipes count toward `find`'s 1,000,000.

The batch has to be a multiple of the step. The step applies to every ingredient, so a colorant
that's limited to less than one step gets 0 g, or the batch is refused if it can't be left out.

## Exit codes
It exits with 1 for a mistake in the tiles or the request, 2 for a wrong option or a file that can't
be read, and 3 if output was lost. It never writes a file.

## What's proved, and what's only tested
The proofs are about calls that return, so they don't rule out a crash. They begin once the file and
the options have been read, and end at the cells of a table or a map.

### Proved
- **Blends.** Every blend that's fitted, predicted, mapped or proposed totals exactly 100%.
- **Readings.** Each distinct blend is counted once, with all of its tiles' readings and no others.
  Each model is made from its own response's readings.
- **Terms.** A model has its own term for each ingredient that varies, no term with a fixed one, no
  term twice, and no more terms than there are distinct blends with a reading.
- **Blending terms.** Each one in a model improves the fit by enough to be kept, and none that's
  left out and can be tested would do so if it alone were added, apart from ties. Measuring the fit,
  deciding what can be tested, and that "enough" means passing the F test are only tested.
- **Refusals to fit.** A response goes unfitted only if its tiles have fewer than two distinct
  blends, or fewer blends than ingredients that vary, or blends that are judged too alike. That
  judgment is only tested.
- **Fixed ingredients.** No number is predicted, for a table or a map, at another amount of a fixed
  ingredient. A cell of `predict`'s table is `unknown *` exactly then. That a map is drawn whenever
  it can be is only tested.
- **Marks.** A cell of `predict`'s table ends in `*` exactly when its row's blend has more or less
  of some ingredient than every tile with a reading of that response. So does a cell of a map,
  unless it's drawn as a tile. Finding the cells that have tiles is only tested.
- **Holds.** Every blend that a map predicts has each `--hold` ingredient at the given percentage.
- **Next tiles.** Each row of `next`'s table totals the batch weight in multiples of the step, and
  keeps the limits. Each row of `next --csv` keeps the limits too, and is within 0.0001 of such a
  recipe's exact percentages. You get as many as you asked for, and are refused only if there's no
  such recipe.
- **Repeats.** What `next` calls a repeat is written by `--csv` with exactly the percentages of a
  tile, or of an earlier row of the plan. That it's the first matching tile is only tested.
- **Found recipes.** Each row of `find`'s table totals the batch in multiples of the step, and keeps
  the limits and holds. It's predicted from the percentages that `find --csv` writes. Those keep the
  holds exactly, and are inside the tested ranges of each response with a target. Their predictions,
  rounded to the decimals that are printed, meet every target.
- **None on target.** When `find` tries every recipe, it says that none is on target only if none
  within the limits, holds and tested ranges is. That includes each recipe with a matching row
  that's inside them and keeps the holds, such as a tile with a reading for each target. That `find`
  tries every recipe when there are up to 1,000,000 is only tested, and so is its refusal of a batch
  that has no recipe.
- **Output.** A report that's been made is printed unchanged, or else the exit code isn't 0.

Both rules about `find` take it that the percentages it predicts from match the grams it shows.
Except for held ingredients, that's only tested.

### Checked as it runs
- A typed blend or a tile is refused unless it totals 100%, by a check that's proved exact.
- Every tile that's fitted has a percentage for each ingredient.
- A `*` after a prediction is always the mark, and never part of how a number was written.
- Each recipe from `find`'s search totals the batch, and keeps the limits, holds and tested ranges.

### Only tested
- Reading the file and the options, and laying out tables and maps. Generated files, with their
  columns and rows in any order, go through `fit`, `predict` and `next`, and the rules are checked
  on what's printed. Maps are compared cell by cell with known planes.
- Refusing pasted rows and stray quote marks, on drawn files.
- That an ingredient that's 0 in every tile adds only its own remark to `fit`'s report.
- That a weight which the batch can't vary is one percentage, on drawn limits and batches, and that
  it's the one that every tile has.
- That `next` spends no tile on a colorant's rounding, against exact arithmetic on drawn limits, and
  gives the same plan however its tiles were rounded.
- A map's caution about its margins, against `predict`'s margins on drawn series.
- That `find` lists no recipe that isn't inside, and writes a fired one as its first tile, against
  every rounding of every recipe on drawn files.
- The verdict on the misfit, on drawn planes that are rounded, with and without a bump.
- Writing a percentage. All 1,000,001 of them read back as they were.
- The arithmetic of fits, margins and F tests, against a textbook's example, tables, and a second
  method of least squares. Whether blends are too alike is compared with exact arithmetic.
- The cautions. On drawn designs, a model that has none gives the same predictions with its columns
  reversed, and its tiles tell all the pairs apart. A plan from scratch can be fitted, unless the
  limits allow just one recipe.
- The rest of what's printed: `fit`'s report, the predicted numbers, and a map's bands, corners and
  choice of what else to hold.
- That proposals teach the most. The search is local, and is compared with trying every recipe on
  small batches of three ingredients.
- `find`'s chances, order and ties, against a slow model on drawn files with small batches or coarse
  steps. On those files, `predict` is given its `--csv` rows, and the percentages of the weights
  that are shown, and has to print the same cells.
- That `find`'s search comes within a point of the best chance. The tests compare it with trying
  every recipe for a few targets.
