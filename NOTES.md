# Notes

## Open questions about the spec
- **Must a blend total exactly 100?** We say yes, and never rescale one, so that a typing slip is
  caught. Thirds are written as 33.33, 33.33 and 33.34.
- **When do the tiles "support" a blending term?** We ask for an F test at 5%, shared among all
  the terms that could be tried. That's cautious: a few tiles will often miss a weak term.
- **What "would teach the most"?** We take it to mean the blend whose prediction is least certain,
  along with the few repeats and spare blends that the misfit test needs. It doesn't look for the
  glossiest glaze.
- **Should a study with a fixed ingredient be fitted?** Today `fit` refuses one, such as a study
  with 2% bentonite in every tile, and `next` cautions before planning it. The other way is to fit
  the rest, and mark any other amount of the fixed one.
- **Should an untested trio carry a caution?** Today only `fit` names it, since few studies can test
  every trio. So with only pure and half-and-half tiles, `predict` gives 34,33,33 a tight margin and
  no mark, though no tile had three ingredients.
- **Is a misfit that's only rounding a poor fit?** Today it can be. If three or more repeats read
  exactly alike, a model that meets every reading to its last digit is often called poor, and may
  gain a tiny term. We could ignore any misfit under half a digit, and would miss some real ones.
- **Should a slip that's still valid CSV be refused?** Today rows that are pasted twice count as
  repeats even with the same tile names, which narrows the margins and can make a fit look poor. And
  two ditto marks (`"`) typed in `notes` quote all that's between them, so a tile is lost unnoticed.
- **Must every blend have both readings?** `next` takes it so. If shrinkage was read on just one
  tile, it plans almost from scratch. The other way is an option to plan for one response.

## Rules that must always hold
1. Every blend that's fitted, predicted or mapped totals exactly 100%.
2. Every proposed recipe totals exactly the batch weight, in whole grams.
3. No proposed recipe breaks an ingredient's limits, and a batch is refused only if no recipe could
   keep them.
4. A model never has more terms than there are distinct blends, however often a tile is repeated.
5. A blending term is in a model only if the tiles support it.
6. A prediction is marked exactly when some ingredient is outside the range that was tested.

## Other rules
- Headings, `min`, `max` and the names in `--hold` ignore case. Rows with only commas are skipped.
- A reading is within a million of 0, and a batch is at most 1,000,000,000 g.
- Tiles are repeats only if their percentages are exactly equal. Blends that are almost equal count
  as distinct, but can't carry a term by their difference.
- Each response has its own tiles, model and tested ranges. If one can't be fitted, the other is
  still reported, with exit code 0.
- The blending terms are pairs and trios of ingredients. A trio can be in without its pairs. A term
  needs a tile to spare, and if the tiles can't tell terms apart, `fit` names the rivals.
- Noise and scatter are never taken to be less than the rounding of the readings' last digit.
- The misfit is called poor at p < 0.05, and `predict` and `map` then carry a caution. So they do if
  some pair couldn't be tested, if the blends can't tell all the pairs apart at once, or if a term
  in the model has a rival. Telling the pairs apart takes three percentages of each ingredient.
- Predictions aren't clamped, so one far from the tiles can be negative.
- Limits only bind proposals. A tile or a predicted blend may be outside them.
- Maps that are drawn together share one triangle, which is chosen from the tiles with a gloss.
- A map shows a tile, at the nearest cell, only if it has exactly the held percentages.
- `next` goes by blends and not by readings. It first measures each ingredient and pair, then adds
  spare blends and repeats until there are three of each, and then goes where predictions are least
  certain. It repeats only a blend that this batch can make exactly.
- For `next`, a tile with no readings is waiting to be fired, and counts. So delete the row of one
  that broke. If the study reads both responses, a tile with just one counts only when another of
  the same blend gives the second.
- The same file and options always give the same proposals.
