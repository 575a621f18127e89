# Notes

## Open questions about the spec
None.

## Rules that must always hold
A row *matches* a recipe if it totals 100, and each percentage is less than 0.0001 from the recipe's
exact one.

1. Every blend that's fitted, predicted or mapped totals exactly 100%.
2. Every proposed recipe totals exactly the batch weight, in whole grams. Every weight that `next` or
   `find` lists is a multiple of `--step`.
3. No proposed recipe breaks an ingredient's limits, and `next` refuses a batch only if no recipe
   in its steps could keep them.
4. A model never has more terms than there are distinct blends, however often a tile is repeated.
5. A blending term is in a model only if the tiles support it.
6. A prediction is marked exactly when some ingredient is outside the range that was tested.
7. No number is predicted or drawn for another amount of a fixed ingredient.
8. Adding an ingredient that's 0 in every tile changes no term, coefficient, margin or verdict.
9. Every recipe that `find` lists keeps rules 2 and 3 and the holds, and is inside the tested ranges
   of each response with a target, as it's weighed or as a matching row that keeps the holds.
10. `predict`, given a `--csv` row from `find`, prints the same cells, and they meet every target.
11. With up to 1,000,000 candidates, `find` never says that none is on target when one is. Only
    recipes in its steps are candidates.
12. The chance and predictions beside a recipe are those of the weights that are shown.
13. `find` never takes a recipe as untested when it matches a tile with a reading for each target.
    With a `--hold`, that's a tile with just the held percentage.
14. `next` never takes the rounding of a percentage for something to measure.
15. A repeat that `next --csv` writes is a repeat to `fit`.

## Other rules
- Headings, `min`, `max` and the names in `--hold` ignore case. Rows with only commas are skipped.
- A blend is never rescaled to 100%, so that a typing slip is caught. Thirds are written as 33.33,
  33.33 and 33.34.
- A reading is within a million of 0, and a batch is at most 1,000,000,000 g.
- A batch that isn't a multiple of the step has no recipe, by rule 2. It's refused with exit code 1,
  like any other batch that has none, and is never rounded.
- A step changes only which recipes there are. So 500 g in steps of 5 g gets the recipes of 100 g in
  whole grams, five times as heavy, and the same `--csv` rows. A refusal or a caution about the
  batch names a step above 1, and gives its weights in grams.
- Tiles are repeats only if their percentages are exactly equal. Blends that are almost equal count
  as distinct, but can't carry a term by their difference.
- Every command refuses a row that has a reading, and the same tile name, blend and readings as an
  earlier row, whatever its notes. Names ignore case and outer spaces, and numbers go by their
  values. A row with no name is never refused for this.
- A cell in any column is refused, as a stray quote mark, if it has a line break (LF or CR) and at
  least as many commas as separate the headings.
- Each response has its own tiles, model and tested ranges. If one can't be fitted, the other is
  still reported, with exit code 0.
- An ingredient is fixed for a response if every tile with that reading has exactly the same
  percentage of it, even 0. It's in no term, and only the others count toward the blends that a fit
  needs. A single distinct blend is refused.
- The tiles support a blending term if it passes an F test at 5%, shared among all the blending
  terms of the ingredients that vary. That's cautious: a few tiles will often miss a weak term.
- The blending terms are pairs and trios of ingredients. A trio can be in without its pairs. A term
  needs a tile to spare, and if the tiles can't tell terms apart, `fit` names the rivals.
- Noise and scatter are never taken to be less than the rounding of the readings' last digit.
- The last digit is the finest decimal that any of a response's readings needs, from 1 to 0.000001.
  Trailing zeros don't count.
- The misfit is called poor at p < 0.05, unless the model misses every blend's mean reading by less
  than one unit of the last digit.
- `predict` and `map` carry a caution if the fit is poor, if some pair couldn't be tested, if the
  blends can't tell all the pairs apart at once, or if a term in the model has a rival. Telling the
  pairs apart takes three percentages of each ingredient that varies.
- An untested trio carries no caution, since few studies can test every trio. Only `fit` names it.
- Predictions aren't clamped, so one far from the tiles can be negative.
- Limits only bind proposals. A tile or a predicted blend may be outside them.
- Maps that are drawn together share one triangle, which is chosen from the tiles of the first
  response that's drawn, and holds its fixed ingredients unless told otherwise. A response isn't
  drawn if the triangle has any other amount of one of its own.
- A map shows a tile, at the nearest cell, only if it has exactly the held percentages.
- The tiles that teach the most are those whose predictions are least certain, along with the
  repeats and spare blends that the misfit test needs. `next` doesn't look for the glossiest glaze.
- `next` goes by blends and not by readings. It first measures each ingredient and pair, then adds
  spare blends and repeats until there are three of each, and then goes where predictions are least
  certain. It repeats only a tile that matches one of this batch's recipes.
- `next` counts a tile as the recipe that it matches, whoever rounded it. So two roundings of one
  recipe are one blend to `next`, and can share its two readings, though they're two to `fit`.
- The first matching tile, whose percentages `next` and `find` write, is the first in the file,
  whichever readings it has.
- For `next`, a tile with no readings is waiting to be fired, and counts. So delete the row of one
  that broke. If the study reads both responses, a tile with just one counts only when another of
  the same blend gives the second.
- Where the limits allow an ingredient just one weight, `--csv` writes it as one percentage, which
  depends on the limits, the order of the columns, the batch, the step and any percentages that it
  keeps from the tiles. The others take up the rounding. A row that repeats a tile is the exception.
- For `next`, "every tile has the same percentage" includes the tiles that have no readings yet.
- In a plan, each weight of a colorant is one amount, however a recipe or a tile rounds it. That's
  an ingredient with one weight, two that are under 3% apart, or a range under 0.1% in a batch of up
  to 500,000 steps.
- The same file and options always give the same proposals.
- A target is refused if it can be read in two ways, as `0...5` can.
- For `find`, a weight that's less than 0.0001 from a held or fixed percentage counts as it. That
  includes one that's fixed for a response with no target, if the holds and the other ranges let it.
- A weight never passes a limit because it counts as a fixed, held or tested percentage. So with
  cobalt fixed at 0.3333% and a `max` of 0.3333, `find` refuses 1 g in 300 g, and names cobalt.
- Holds and fixed percentages have to agree exactly with each other, and to allow a total of exactly
  100%. So `find` refuses three holds of 33.3333.
- `find` predicts a recipe from its `--csv` row. Unless that's a tile's, it's rounded as `next`
  would, and the other ingredients take up the difference to a fixed or held percentage, or to a
  tested range. A tile's row is kept even if it misses what's fixed for a response with no target,
  and so is a matching row that the recipe needs to be inside.
- A chance comes from the prediction and margin before they're rounded for printing. Chances tie if
  they're equal as fractions rounded to six decimals, and a tie goes to more of the first
  ingredient, then the second, and so on.
- With over 1,000,000 candidates, `find` always says that not every recipe was tried, even beside a
  refusal, whose least and greatest predictions are then those it found. It tries a fixed or held
  ingredient only at the nearest weight that it can have.
