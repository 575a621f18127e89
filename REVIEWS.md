# Reviews

## 2027-01-08, at 464af6f
One bug was found.

### Bug: `find` leaves out recipes that were fired, and can then say that none is on target
These are rows that `next --batch 300 --csv` wrote for 0 g and 1 g of cobalt, with names and
readings filled in:

    tile,cobalt,spar,silica,gloss,shrinkage
    T1,0,70,30,60,
    T2,0,50,50,64,
    T3,0,60,40,63,
    T4,0.3333,69.6667,30,74,
    T5,0.3333,50,49.6667,78,
    T6,0.3333,60,39.6667,75,

    $ tmp/main find tiles.csv --gloss 70..80 --batch 300
    glaze: no recipe for 300 g is on target: gloss is predicted from 60.3 to 64.4

**The right answer** lists recipes with 1 g of cobalt. T6 is 1, 180 and 119 g of this very batch. It
read 75, and `predict` gives its row `75.6 +/- 2.4`, with no mark. `find` itself lists such recipes
at 99%, as inside the tested ranges, if `--hold cobalt=0.3333` is added, and a hold should only
narrow the choice. So the refusal breaks rule 11 in NOTES.md, and what it says is within reach is
wrong. README.md lets only a fixed or held percentage count as a weight, but no owner would want a
fired recipe taken as untested.

It can also give a worse answer with no warning. With `--gloss 64..`, it exits with 0 and lists just
0, 150 and 150 g, at 65%. With the hold, the first recipe has 99%.

It needs no colorant, and a coarse step makes it worse. Here the rows are all those of
`next --batch 600 --step 50 -n 8 --csv`:

    tile,spar,silica,whiting,gloss,shrinkage
    min,40,20,10,,
    max,60,40,30,,
    T1,41.6666,33.3334,25,60,
    T2,58.3333,25,16.6667,76,
    T3,50,25,25,65,
    T4,50,33.3333,16.6667,72,
    T5,41.6666,33.3334,25,61,
    T6,50,25,25,64,
    T7,58.3333,25,16.6667,75,
    T8,50,33.3333,16.6667,73,

    $ tmp/main find tiles.csv --gloss 70..80 --batch 600 --step 50
    glaze: no recipe for 600 g in steps of 50 g is on target: gloss is predicted from 60.7 to 64.3

It should list T2 (350, 150 and 100 g) and T4 (300, 200 and 100 g).

In 608 drawn studies, `next` planned the tiles, and `find` got the same batch and step, and a target
around a fired tile's prediction. It refused 44. Most had a small number of steps that's a multiple
of 3, so that's not the rate in everyday use. Some refusals denied that the batch had any recipe, as
in `no whole number of steps makes a 16.6667 to 33.3333%` for 300 g in steps of 50 g.

### For the owner to decide
README.md names both of these gaps.
- **Should `next --csv` write a fixed ingredient as the file already has it?** Six tiles had cobalt,
  the first ingredient, at 0.6667, which is 2 g in 300 g, with limits of 0.5 to 0.8.
  `next --batch 300 --csv` wrote it as 0.6666. With three such rows filled in, `fit` gave cobalt a
  coefficient of -2311187.4, and 1% cobalt was predicted as `-7689.9 +/- 4989.9 *`, not `unknown *`.
  No message says to make the rows agree.
- **Should `find` caution about an untested trio?** That was settled as no before there was a
  `find`. With only pure and half-and-half tiles, its first recipe was 32, 38 and 30 g, at 98% and
  with no caution, though no tile had three ingredients.

Two gaps that the owner has accepted are as README.md says. The celadon rows, pasted again without
names, narrow a margin from 4.6 to 4.0 and make both fits poor. Two ditto marks swallow a row that's
short of commas, without a word.

### What else was tried, and held
- 1,000 drawn studies through `next`, `fit`, `predict` and `map`, with 3 to 5 ingredients, colorants
  and steps. Nothing panicked. Totals, steps, limits, `--csv` rows and `next`'s refusals were right.
- `find`'s recipes, chances and cells on 608 of them, against exact fractions and a separate t
  distribution. Apart from the bug, they differed only as rounding to 0.0001% explains.
- 660 pairs of maps, cell by cell, for bands and marks.
- `find`'s search against trying every recipe in coarser steps, on 257 studies. Its first recipe was
  never more than a point short.
- 7,800 studies with no true blending. About 5% got a blending term, and the margins held 89 to 96%
  of new tiles.
- The edges of `--step`, targets and `-n`, odd ways to write numbers, CR and CRLF, a byte-order
  mark, a link, a pipe, a file cut short or joined to itself, and `--csv` appended to its own input.
- A batch of 1,000,000,000 g, and `-n 1000`. On the celadon tiles, none took over 4 s.
