# Notes

## Open questions about the spec
- **Should an ingredient that's fixed only for shrinkage move gloss's map?** We say no, since gloss
  has to keep its numbers, and the two share a triangle. So shrinkage may need `--only` or `--hold`
  to be drawn. The other way is to hold it at shrinkage's amount in both maps.
- **Should the refusal of blends that are too alike be reworded?** It says "an ingredient never
  varies, or varies only in step with others", though only the second half can be the reason.

## Rules that must always hold
1. Every blend that's fitted, predicted or mapped totals exactly 100%.
2. Every proposed recipe totals exactly the batch weight, in whole grams.
3. No proposed recipe breaks an ingredient's limits, and a batch is refused only if no recipe could
   keep them.
4. A model never has more terms than there are distinct blends, however often a tile is repeated.
5. A blending term is in a model only if the tiles support it.
6. A prediction is marked exactly when some ingredient is outside the range that was tested.
7. No number is predicted or drawn for another amount of a fixed ingredient.
8. Adding an ingredient that's 0 in every tile changes no term, coefficient, margin or verdict.

## Other rules
- Headings, `min`, `max` and the names in `--hold` ignore case. Rows with only commas are skipped.
- A blend is never rescaled to 100%, so that a typing slip is caught. Thirds are written as 33.33,
  33.33 and 33.34.
- A reading is within a million of 0, and a batch is at most 1,000,000,000 g.
- Tiles are repeats only if their percentages are exactly equal. Blends that are almost equal count
  as distinct, but can't carry a term by their difference.
- Every command refuses a row that has a reading, and the same tile name, blend and readings as an
  earlier row, whatever its notes. Names ignore case and outer spaces, and numbers go by their
  values. A row with no name is never refused for this.
- A cell in any column is refused, as a stray quote mark, if it has a line break (LF or CR) and at
  least as many commas as separate the headings.
- Each response has its own tiles, model and tested ranges. If one can't be fitted, the other is
  still reported, with exit code 0.
- An ingredient is fixed for a response if every tile with that reading has exactly the same
  percentage of it, even 0. It's in no term, and only the others count toward the blends that a fit
  needs. A single distinct blend is refused.
- The tiles support a blending term if it passes an F test at 5%, shared among all the blending
  terms of the ingredients that vary. That's cautious: a few tiles will often miss a weak term.
- The blending terms are pairs and trios of ingredients. A trio can be in without its pairs. A term
  needs a tile to spare, and if the tiles can't tell terms apart, `fit` names the rivals.
- Noise and scatter are never taken to be less than the rounding of the readings' last digit.
- The last digit is the finest decimal that any of a response's readings needs, from 1 to 0.000001.
  Trailing zeros don't count.
- The misfit is called poor at p < 0.05, unless the model misses every blend's mean reading by less
  than one unit of the last digit.
- `predict` and `map` carry a caution if the fit is poor, if some pair couldn't be tested, if the
  blends can't tell all the pairs apart at once, or if a term in the model has a rival. Telling the
  pairs apart takes three percentages of each ingredient that varies.
- An untested trio carries no caution, since few studies can test every trio. Only `fit` names it.
- Predictions aren't clamped, so one far from the tiles can be negative.
- Limits only bind proposals. A tile or a predicted blend may be outside them.
- Maps that are drawn together share one triangle, which is chosen from the tiles of the first
  response that's drawn, and holds its fixed ingredients unless told otherwise. A response isn't
  drawn if the triangle has any other amount of one of its own.
- A map shows a tile, at the nearest cell, only if it has exactly the held percentages.
- The tiles that teach the most are those whose predictions are least certain, along with the
  repeats and spare blends that the misfit test needs. `next` doesn't look for the glossiest glaze.
- `next` goes by blends and not by readings. It first measures each ingredient and pair, then adds
  spare blends and repeats until there are three of each, and then goes where predictions are least
  certain. It repeats only a blend that this batch can make exactly.
- For `next`, a tile with no readings is waiting to be fired, and counts. So delete the row of one
  that broke. If the study reads both responses, a tile with just one counts only when another of
  the same blend gives the second.
- Where the limits allow an ingredient just one weight, `--csv` writes it as one percentage, which
  depends only on the limits, the order of the columns and the batch. The others take up the
  rounding, and a later plan counts such a row as the recipe that it was written for.
- The same file and options always give the same proposals.
