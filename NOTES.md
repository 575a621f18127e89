# Notes

## Open questions about the spec
- **Must a blend total exactly 100?** We say yes, and never rescale one, so that a typing slip is
  caught. Thirds are written as 33.33, 33.33 and 33.34.
- **When do the tiles "support" a blending term?** We ask for an F test at 5%, shared among all
  the terms that could be tried. That's cautious: a few tiles will often miss a weak term.
- **What "would teach the most"?** We take it to mean the blend whose prediction is least certain,
  along with the few repeats and spare blends that the misfit test needs. It doesn't look for the
  glossiest glaze.

## Rules that must always hold
1. Every blend that's fitted, predicted or mapped totals exactly 100%.
2. Every proposed recipe totals exactly the batch weight, in whole grams.
3. No proposed recipe breaks an ingredient's limits, and a batch is refused only if no recipe could
   keep them.
4. A model never has more terms than there are distinct blends, however often a tile is repeated.
5. A blending term is in a model only if the tiles support it.
6. A prediction is marked exactly when some ingredient is outside the range that was tested.
