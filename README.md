# Glaze Blend Test Model

`glaze` helps you find a glaze recipe from a few test tiles. You fire blends of three to five
ingredients, and measure two *responses* on each tile: its gloss and its shrinkage. The program
proposes which tiles to fire, fits a Scheffé mixture model to each response, and finds the recipes
that are likeliest to hit your target. It also predicts untried blends, and draws them as maps.

Build it with `stet build`, which writes tmp/main. The examples run from the project's top folder,
and their readings are made up.

## From limits to a recipe

### 1. Plan the tiles
A study is one CSV file. Start it with a column for each ingredient, and the least and the most of
each that a recipe may have, in percent. This is examples/limits.csv:

    tile,feldspar,silica,whiting,gloss,shrinkage
    min,40,20,10,,
    max,70,50,40,,

`next` proposes the tiles that would teach the most, in whole grams.

    $ tmp/main next examples/limits.csv --batch 200 -n 12
    Grams for a batch of 200 g. For fewer tiles, take them from the top.

     #  feldspar  silica  whiting  why
     1       140      40       20  measures something that no tile does yet
     2        80     100       20  measures something that no tile does yet
     3        80      40       80  measures something that no tile does yet
     4       110      40       50  measures something that no tile does yet
     5       110      70       20  measures something that no tile does yet
     6        80      70       50  measures something that no tile does yet
     7       100      60       40  fills a gap, to test the misfit
     8       140      40       20  a repeat, to measure the scatter
     9        80      85       35  fills a gap, to test the misfit
    10        80      40       80  a repeat, to measure the scatter
    11        96      84       20  fills a gap, to test the misfit
    12       110      40       50  a repeat, to measure the scatter

With `--csv`, it prints the same tiles as rows of percentages, for you to append to the file.

    $ tmp/main next examples/limits.csv --batch 200 -n 12 --csv
    ,70,20,10,,
    ,40,50,10,,
    ,40,20,40,,
    ,55,20,25,,
    ,55,35,10,,
    ,40,35,25,,
    ,50,30,20,,
    ,70,20,10,,
    ,40,42.5,17.5,,
    ,40,20,40,,
    ,48,42,10,,
    ,55,20,25,,

### 2. Fit their readings
Fire the tiles, and fill in each row's name and readings. That's been done in examples/fired.csv,
whose first tile is `T1,70,20,10,72,11.0`. Then `fit` shows each model, and says how well it fits.

    $ tmp/main fit examples/fired.csv
    gloss: 12 tiles, 9 distinct blends, 4 terms

      term                coefficient  95% margin  tested
      feldspar                   65.1         9.2  40 to 70%
      silica                     53.2         8.7  20 to 50%
      whiting                  -157.9        41.9  10 to 40%
      feldspar x whiting        461.5       110.7

      A tile typically misses the model by 1.3, and R squared is 0.987.
      Misfit 1.2 against scatter 1.4 among repeats: F(5, 3) = 0.74, p = 0.642.
      The misfit is no more than scatter could explain.

    shrinkage: 12 tiles, 9 distinct blends, 3 terms

      term      coefficient  95% margin  tested
      feldspar        12.50        0.27  40 to 70%
      silica           2.87        0.38  20 to 50%
      whiting         16.23        0.42  10 to 40%

      The tiles support no blending term.
      A tile typically misses the model by 0.08, and R squared is 0.997.
      Misfit 0.06 against scatter 0.12 among repeats: F(6, 3) = 0.22, p = 0.944.
      The misfit is no more than scatter could explain.

Each ingredient has a term. A pair or a trio gets a *blending term*, such as `feldspar x whiting`,
only if the tiles support one. The last two lines compare the model's misfit with the scatter among
repeated tiles. If they say `POOR FIT`, treat its predictions with caution.

### 3. Find a recipe
Give `find` a target for one response or both, as `LOW..HIGH`, `LOW..` or `..HIGH`.

    $ tmp/main find examples/fired.csv --gloss 64..72 --shrinkage ..10.5 --batch 200 -n 3
    Grams for a batch of 200 g, likeliest first.

    #  feldspar  silica  whiting  chance  gloss         shrinkage
    1       121      57       22     97%  67.9 +/- 3.3  10.17 +/- 0.21
    2       111      59       30     94%  66.6 +/- 3.2  10.22 +/- 0.20
    3       113      67       20     72%  64.9 +/- 3.2  9.65 +/- 0.21

    About 95% of new tiles should fall within the margins.

The chance is that of one new tile meeting every target, rounded down, and 99% at most. **It takes
the model as right, and the two responses as independent.** So heed any cautions, and don't trust it
far if a firing that dulls the gloss also changes the shrinkage. It also takes an untested trio to
have no effect, and there's no caution for that.

To try these recipes, append the rows from `find --csv` to the file, and fire them. To learn more
about all the blends, run `next` again.

## Looking at other blends
These examples use examples/celadon.csv, a study of four ingredients.

### Predict
Give `predict` each blend's percentages, in the order of the columns.

    $ tmp/main predict examples/celadon.csv 48,30,14,8 60,20,15,5
    feldspar  silica  whiting  kaolin  gloss           shrinkage
          48      30       14       8  72.6 +/- 4.6    10.07 +/- 0.32
          60      20       15       5  75.0 +/- 5.1 *  9.93 +/- 0.34 *

    About 95% of new tiles should fall within the margins.
    * Outside the tested ranges, where the margin can't be trusted.
      gloss was tested with feldspar at 35 to 55%
      shrinkage was tested with feldspar at 35 to 55%

### Map
`map` draws the predictions on a triangle, in which three ingredients vary.

    $ tmp/main map examples/celadon.csv --only gloss --hold kaolin=10
    gloss, kaolin held at 10%

                          A: more feldspar
                          1*                      5  80 to 85
                         1*1*                     4  75 to 80
                        1*1*1*                    3  70 to 75
                       1*1*1*1*                   2  65 to 70
                      1 1 1 1 1                   1  60 to 65
                     1 1 1 1 1 1                  0  55 to 60
                    1 1 1 1 1 1 1
                   1 1 1 1 1 1 1 1
                  o 1 2 2 2 1 1 1 1
                 1 1 2 2 2 2 2 1 1 0
                1 1 2 2 2 2 2 2 1 1 0
               1 1 2 2 2 2 2 2 2 1 1 0
              1 1 2 2 2 2 o 2 2 2 1 1 0
             1*1 2 2 2 3 3 2 2 2 2 1 1 0*
            1*1*2 2 3 3 3 3 3 2 2 2 1 1*0*
           1*1*2*2 3 3 3 3 3 3 3 2 2 1*1*0*
          1*1*2*2*3 3 3 3 3 3 3 3 2 2*1*1*0*
         1*1*2*3*3*3 4 4 4 4 4 3 3 2*2*1*1*0*
        1*2*2*3*3*4*4 4 4 4 4 4 3 3*3*2*1*0*0*
       1*2*2*3*3*4*4*4 4 4 4 4 4 4*3*3*2*1*0*0*
      1*2*2*3*4*4*4*5*o 5 5 5 5 4*4*3*3*2*1*0*-*
      B: more silica            C: more whiting

      corner  feldspar  silica  whiting  kaolin
           A        60      20       10      10
           B        35      45       10      10
           C        35      20       35      10

      3* is outside the tested ranges, o is a fired tile, and - or + is off the scale.

Unless you `--hold` others, the ingredients that varied least are held near their averages. The
triangle starts from the least that was tested of each, or from 0 with `--whole`.

## Fine points and limits

### The file
- `gloss` and `shrinkage` hold the readings, and are blank where there's none. `tile` and `notes`
  are optional. Each of the other 3 to 5 columns is an ingredient.
- A tile's ingredients are percentages, with up to 4 decimals, that total exactly 100. A blend is
  never rescaled, so that a typing slip is caught. Write thirds as 33.33, 33.33 and 33.34.
- The optional rows `min` and `max` are the limits that proposed recipes keep.

Every command refuses two slips that are still valid CSV:
- **A row pasted twice** has a reading, and the same tile name, blend and readings as an earlier
  one, whatever its notes. Names ignore case and outer spaces, and numbers go by their values. A
  true repeat needs its own name. A pasted row isn't caught if it has no name, or if its name or a
  reading was changed.
- **Two ditto marks (`"`)** quote all that's between them. Any cell is refused if it has a line
  break (LF or CR) and at least as many commas as separate a row's cells, even a real note. Other
  notes of several lines are read, so a swallowed row that was short of commas can be missed.

### Reading a fit
Multiply each coefficient by its ingredients' fractions and add them up to get a prediction. So an
ingredient's own coefficient is what it would give alone, which can be absurd if it was only tested
in a narrow range. There, one blending term can also stand in for a similar one.

A fit is poor at p < 0.05, unless the model misses every blend's mean reading by less than one unit
of the readings' last digit. So a real misfit that small isn't called poor either, and rounding can
still earn a tiny blending term. The finest reading sets the digit, and trailing zeros don't count:
a column of 10.0 and 8.0 is taken as whole numbers.

A series that adds more and more of one ingredient to one base **may be fitted or refused, depending
on its rounding.** The others vary only in step, but a file can't show which small differences were
weighed. If it's fitted, trust it only along the series.

### Margins and cautions
The margins take the chosen terms as right, so they're too narrow if the tiles missed a term. In
simulated studies of 6 to 26 tiles, they held 88 to 95% of new tiles. `predict`, `map` and `find`
add a caution if the model fits poorly, or if the tiles can't tell which blending terms it should
have. An untested trio gets no caution, and only `fit` names it. So 34,33,33 can get a tight margin
though no tile had three ingredients.

A map's cell can be inside every tested range, and yet far from all the tiles. If the widest margin
among the cells that are inside is over three times the widest at any of that response's tiles, the
map ends with a line like this:

    Caution: gloss margins on this map reach 653.6, against 4.3 at the tiles.

### Fixed ingredients
An ingredient is *fixed* for a response if every tile with that reading has exactly the same
percentage of it, even 0. It gets no term, and `fit` says so. The others' coefficients still
multiply their fractions of the whole blend. At any other amount of it, a prediction is `unknown *`.

A map holds a fixed ingredient at its amount. A response isn't drawn if the triangle would have any
other amount, and a line names the ingredient. If no map is left, the exit code is 1. Both maps
share the triangle of the first that's drawn, so if an ingredient is fixed only for shrinkage,
`--hold` it or use `--only shrinkage`.

### What `next` plans for
`next` plans for both readings, unless the study has none of one. So if shrinkage was read on just
one tile, it plans almost from scratch.

It prints a caution on standard error if the limits allow just one weight of some ingredient, as up
to 0.5% does in a batch of 100 g.

### What `find` lists
Each recipe keeps the limits and any `--hold NAME=PERCENT`, and is inside the tested ranges of each
response with a target. Its predictions, as they're printed, meet every target. It differs from each
one above it by at least 5% of the batch in some ingredient, so you may get fewer than `-n`. If none
is on target, the refusal gives the least and greatest predictions that are within reach. With
`--csv`, cautions go to standard error.

With up to 1,000,000 recipes to choose from, every one is tried. With more, `find` searches, and
says `Not every recipe was tried.` on standard error. Five recipes then take a few seconds. The
search can fall short if a gram, or one `--step`, moves a prediction by many times its margin, and a
larger batch then helps.

### A coarse scale
If your scale reads in steps, give `next` or `find` a `--step GRAMS`, from 1 to 1,000,000,000.

    $ tmp/main find examples/celadon.csv --gloss 70..80 --shrinkage ..10.5 --batch 10000 --step 50 -n 3
    Grams for a batch of 10000 g, in steps of 50 g, likeliest first.

    #  feldspar  silica  whiting  kaolin  chance  gloss         shrinkage
    1      4700    3100     1450     750     96%  75.0 +/- 4.6  9.93 +/- 0.32
    2      5200    2800     1350     650     96%  75.0 +/- 4.7  9.82 +/- 0.32
    3      4200    3500     1450     850     95%  74.7 +/- 4.7  9.96 +/- 0.32

    About 95% of new tiles should fall within the margins.

Both commands then choose only among recipes whose weights are all multiples of the step, which 0
is. Nothing is rounded afterward, so the chance, the predictions and the `--csv` rows are those of
the weights that are shown. Only such recipes count toward `find`'s 1,000,000.

The batch has to be a multiple of the step. The step applies to every ingredient, so a colorant
that's limited to less than one step gets 0 g, or the batch is refused if it can't be left out.

### Grams as percentages
A row *matches* a recipe if it totals 100, and each percentage is less than 0.0001 from the recipe's
exact one. So 1 g in 300 g can be 0.3333 or 0.3334. `next` and `find` take a matching tile as that
recipe, whoever rounded it. For `fit`, repeats have to have exactly equal percentages. In what
follows, a tile counts even if it has no readings yet.

`next --csv` writes a recipe as the first tile in the file that matches it, so that `fit` sees the
repeat. Otherwise, an ingredient that the limits allow just one weight is written as one percentage,
so that `fit` finds it fixed. If every tile has the same percentage, less than 0.0001 from the
weight, it's that one.

**If no matching row has all such percentages, the row is rounded without regard to them.** Two
colorants of 2 g in 300 g, both at 0.6666, can leave more over than the others can take up. Make
such a row agree by hand, or `fit` takes the ingredient to vary.

For `find`, a weight that's less than 0.0001 from a fixed or held percentage counts as it. A recipe
also counts as inside the tested ranges if some matching row is inside them all and keeps the holds.
The marks of `predict` and `map` stay exact, and so do the limits: with a `max` of 0.3333, `find`
never lists 1 g in 300 g.

`find` predicts a recipe from the row that `--csv` writes. That's the first matching tile that's
inside the tested ranges and keeps the holds. If there's none, the recipe is rounded as `next` would
round it with no tiles, and the other ingredients take up the difference to a fixed or held
percentage, or to a tested range.

### Exit codes
The program exits with 1 for a mistake in the tiles or the request, 2 for a wrong option or a file
that can't be read, and 3 if output was lost. It never writes a file.

## What's proved, and what's only tested
`stet prove` checks the proofs, which hold for every input, and `stet test --scripts` runs the
tests. The proofs are about calls that return, so they don't rule out a crash. They begin once the
file and the options have been read, and end at the cells of a table or a map.

### Proved
- **Blends.** Every blend that's fitted, predicted, mapped or proposed totals exactly 100%.
- **Readings.** Each distinct blend is counted once, with all of its tiles' readings and no others.
  Each model is made from its own response's readings.
- **Terms.** A model has its own term for each ingredient that varies, no term with a fixed one, no
  term twice, and no more terms than there are distinct blends with a reading.
- **Blending terms.** Each one in a model improves the fit by enough to be kept, and none that's
  left out and can be tested would do so if it alone were added, apart from ties. Measuring the fit,
  deciding what can be tested, and that "enough" means passing the F test are only tested.
- **Refusals to fit.** A response goes unfitted only if its tiles have fewer than two distinct
  blends, or fewer blends than ingredients that vary, or blends that are judged too alike. That
  judgment is only tested.
- **Fixed ingredients.** No number is predicted, for a table or a map, at another amount of a fixed
  ingredient. A cell of `predict`'s table is `unknown *` exactly then. That a map is drawn whenever
  it can be is only tested.
- **Marks.** A cell of `predict`'s table ends in `*` exactly when its row's blend has more or less
  of some ingredient than every tile with a reading of that response. So does a cell of a map,
  unless it's drawn as a tile. Finding the cells that have tiles is only tested.
- **Holds.** Every blend that a map predicts has each `--hold` ingredient at the given percentage.
- **Next tiles.** Each row of `next`'s table totals the batch weight in multiples of the step, and
  keeps the limits. Each row of `next --csv` keeps the limits too, and is within 0.0001 of such a
  recipe's exact percentages. You get as many as you asked for, and are refused only if there's no
  such recipe.
- **Repeats.** What `next` calls a repeat is written by `--csv` with exactly the percentages of a
  tile, or of an earlier row of the plan. That it's the first matching tile is only tested.
- **Found recipes.** Each row of `find`'s table totals the batch in multiples of the step, and keeps
  the limits and holds. It's predicted from the percentages that `find --csv` writes. Those keep the
  holds exactly, and are inside the tested ranges of each response with a target. Their predictions,
  rounded to the decimals that are printed, meet every target.
- **None on target.** When `find` tries every recipe, it says that none is on target only if none
  within the limits, holds and tested ranges is. That includes each recipe with a matching row
  that's inside them and keeps the holds, such as a tile with a reading for each target. That `find`
  tries every recipe when there are up to 1,000,000 is only tested, and so is its refusal of a batch
  that has no recipe.
- **Output.** A report that's been made is printed unchanged, or else the exit code isn't 0.

Both rules about `find` take it that the percentages it predicts from match the grams it shows.
Except for held ingredients, that's only tested.

### Checked as it runs
- A typed blend or a tile is refused unless it totals 100%, by a check that's proved exact.
- Every tile that's fitted has a percentage for each ingredient.
- A `*` after a prediction is always the mark, and never part of how a number was written.
- Each recipe from `find`'s search totals the batch, and keeps the limits, holds and tested ranges.

### Only tested
- **Reading and layout.** Random files, with their columns and rows in any order, go through `fit`,
  `predict` and `next`, and the rules are checked on what's printed. Maps are compared cell by cell
  with known planes. Other random files check that pasted rows and stray quote marks are refused.
- **Percentages.** Each of the 1,000,001 percentages is written, and has to read back as it was.
- **Arithmetic.** Fits, margins and F tests are compared with a textbook's example, with tables, and
  with a second method of least squares. Whether blends are too alike is compared with exact
  arithmetic.
- **The fit's report.** The verdict on the misfit is tried on random planes that are rounded, with
  and without a bump. An ingredient that's 0 in every tile has to add only its own remark.
- **Cautions.** On random designs, a model that has no caution gives the same predictions with its
  columns reversed, and its tiles tell all the pairs apart. A map's caution about its margins is
  compared with `predict`'s margins on random series.
- **What a plan teaches.** `next`'s search is local, and is compared with trying every recipe on
  small batches of three ingredients. Random plans from scratch can be fitted, unless the limits
  allow just one recipe.
- **A plan's rounding.** On random limits and batches, exact arithmetic shows that `next` spends no
  tile on a colorant's rounding. Up to 500,000 steps, it gives the same plan however its tiles were
  rounded. A weight that the batch can't vary is one percentage, and is the one that every tile has.
- **What `find` lists.** Every rounding of every recipe is tried on random files, to check that
  `find` lists no recipe that isn't inside, and writes a fired one as its first tile.
- **Its chances and order.** Chances, order and ties are compared with a slow model, on random files
  with small batches or coarse steps. On those files, `predict` is given the `--csv` rows, and the
  percentages of the weights that are shown, and has to print the same cells.
- **Its search.** Nothing proves that the search comes within a point of the best chance. It's
  compared with trying every recipe for a few targets.
- **The rest of what's printed.** Worked examples check `fit`'s report, the predicted numbers, and a
  map's bands, corners and choice of what else to hold. Each command on this page is run, and has to
  print what's shown.
