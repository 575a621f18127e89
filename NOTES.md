# Notes

## Open questions about the spec
None.

## Rules that must always hold
README.md says what it means for a row to *match* a recipe, and for an ingredient to be *fixed*.

1. Every blend that's fitted, predicted or mapped totals exactly 100%.
2. Every recipe that `next` or `find` lists totals exactly the batch weight, in whole grams that are
   multiples of `--step`, and keeps every ingredient's limits. `next` refuses a batch only if it has
   no such recipe. One from `find` also keeps the holds, and is inside the tested ranges of each
   response with a target, as it's weighed or as a matching row that keeps the holds.
3. A model never has more terms than there are distinct blends, however often a tile is repeated.
4. A blending term is in a model only if the tiles support it.
5. A prediction is marked exactly when some ingredient is outside the range that was tested.
6. No number is predicted or drawn for another amount of a fixed ingredient.
7. Adding an ingredient that's 0 in every tile changes no term, coefficient, margin or verdict.
8. The chance and predictions beside a recipe from `find` are those of the weights that are shown.
   `predict`, given its `--csv` row, prints the same cells, and they meet every target.
9. `find`'s candidates are the recipes that rule 2 allows. With up to 1,000,000 of them, it never
   says that none is on target when one is. It never takes a recipe as untested when it matches a
   tile that has a reading for each target, and just the percentage of each `--hold`.
10. `next` never takes the rounding of a percentage for something to measure.
11. A repeat that `next --csv` writes is a repeat to `fit`.

## Other rules
These are the ones that neither SPEC.md nor README.md gives.

### The file and the options
- Headings, `min`, `max` and the names in `--hold` ignore case. Rows with only commas are skipped.
- A reading is within a million of 0, and a batch is at most 1,000,000,000 g.
- A tile or a predicted blend may be outside the limits.
- A target is refused if it can be read in two ways, as `0...5` can.
- A step changes only which recipes there are. So 500 g in steps of 5 g gets the recipes of 100 g in
  whole grams, five times as heavy, and the same `--csv` rows. A refusal or a caution about the
  batch names a step above 1, and gives its weights in grams.
- The same file and options always give the same proposals.

### Fits, predictions and maps
- Each response has its own tiles, model and tested ranges. If one can't be fitted, the other is
  still reported, with exit code 0.
- A response can't be fitted from a single distinct blend, or from fewer than it has ingredients
  that vary. Blends that are almost equal are distinct, but can't carry a term by their difference.
- The tiles support a blending term if it passes an F test at 5%, shared among all the blending
  terms of the ingredients that vary. That's cautious: a few tiles will often miss a weak term.
- A trio can be in a model without its pairs. A term needs a tile to spare, and if the tiles can't
  tell terms apart, `fit` names the rivals.
- Noise and scatter are never taken to be less than the rounding of the readings' last digit, which
  is from 1 to 0.000001.
- The cautions about blending are given if some pair couldn't be tested, if the blends can't tell
  all the pairs apart at once, or if a term in the model has a rival. Telling the pairs apart takes
  three percentages of each ingredient that varies.
- Predictions aren't clamped, so one far from the tiles can be negative.
- A map shows a tile, at the nearest cell, only if it has exactly the held percentages.

### `next`
- It goes by blends and not by readings, so it doesn't look for the glossiest glaze. It first
  measures each ingredient and pair, then adds spare blends and repeats until the misfit test has
  three of each, and then goes where predictions are least certain. It repeats only a tile that
  matches one of this batch's recipes.
- A tile with no readings is waiting to be fired, and counts. So delete the row of one that broke.
- If the study reads both responses, a tile with just one counts only when another gives the second.
  That one has to have the same blend, or match the same recipe.
- The one percentage that `--csv` writes for an ingredient with just one weight depends on the
  limits, the order of the columns, the batch, the step and any percentages that it keeps from the
  tiles. The others take up the rounding.
- In a plan, each weight of a colorant is one amount, however a recipe or a tile rounds it. That's
  an ingredient with one weight, two that are under 3% apart, or a range under 0.1% in a batch of up
  to 500,000 steps.

### `find`
- A weight also counts as a percentage that's fixed for a response with no target, if the holds and
  the other ranges let it. But a tile's row is kept even if it misses that percentage, and so is a
  matching row that the recipe needs to be inside.
- Holds and fixed percentages have to agree exactly with each other, and to allow a total of exactly
  100%. So three holds of 33.3333 are refused.
- A chance comes from the prediction and margin before they're rounded for printing. Chances tie if
  they're equal as fractions rounded to six decimals, and a tie goes to more of the first
  ingredient, then the second, and so on.
- When it searches, it says so even beside a refusal, whose least and greatest predictions are then
  those it found. It tries a fixed or held ingredient only at the nearest weight that it can have.
