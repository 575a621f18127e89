# Reviews
The three bugs in these two reviews have since been fixed, and the owner has settled their questions.

## 2027-01-08, at 464af6f
One bug was found.

### Bug: `find` leaves out recipes that were fired, and can then say that none is on target
These are rows that `next --batch 300 --csv` wrote for 0 g and 1 g of cobalt, with names and
readings filled in:

    tile,cobalt,spar,silica,gloss,shrinkage
    T1,0,70,30,60,
    T2,0,50,50,64,
    T3,0,60,40,63,
    T4,0.3333,69.6667,30,74,
    T5,0.3333,50,49.6667,78,
    T6,0.3333,60,39.6667,75,

    $ tmp/main find tiles.csv --gloss 70..80 --batch 300
    glaze: no recipe for 300 g is on target: gloss is predicted from 60.3 to 64.4

**The right answer** lists recipes with 1 g of cobalt. T6 is 1, 180 and 119 g of this very batch. It
read 75, and `predict` gives its row `75.6 +/- 2.4`, with no mark. `find` itself lists such recipes
at 99%, as inside the tested ranges, if `--hold cobalt=0.3333` is added, and a hold should only
narrow the choice. So the refusal breaks rule 11 in NOTES.md, and what it says is within reach is
wrong. README.md lets only a fixed or held percentage count as a weight, but no owner would want a
fired recipe taken as untested.

It can also give a worse answer with no warning. With `--gloss 64..`, it exits with 0 and lists just
0, 150 and 150 g, at 65%. With the hold, the first recipe has 99%.

It needs no colorant, and a coarse step makes it worse. Here the rows are all those of
`next --batch 600 --step 50 -n 8 --csv`:

    tile,spar,silica,whiting,gloss,shrinkage
    min,40,20,10,,
    max,60,40,30,,
    T1,41.6666,33.3334,25,60,
    T2,58.3333,25,16.6667,76,
    T3,50,25,25,65,
    T4,50,33.3333,16.6667,72,
    T5,41.6666,33.3334,25,61,
    T6,50,25,25,64,
    T7,58.3333,25,16.6667,75,
    T8,50,33.3333,16.6667,73,

    $ tmp/main find tiles.csv --gloss 70..80 --batch 600 --step 50
    glaze: no recipe for 600 g in steps of 50 g is on target: gloss is predicted from 60.7 to 64.3

It should list T2 (350, 150 and 100 g) and T4 (300, 200 and 100 g).

In 608 drawn studies, `next` planned the tiles, and `find` got the same batch and step, and a target
around a fired tile's prediction. It refused 44. Most had a small number of steps that's a multiple
of 3, so that's not the rate in everyday use. Some refusals denied that the batch had any recipe, as
in `no whole number of steps makes a 16.6667 to 33.3333%` for 300 g in steps of 50 g.

### For the owner to decide
README.md names both of these gaps.
- **Should `next --csv` write a fixed ingredient as the file already has it?** Six tiles had cobalt,
  the first ingredient, at 0.6667, which is 2 g in 300 g, with limits of 0.5 to 0.8.
  `next --batch 300 --csv` wrote it as 0.6666. With three such rows filled in, `fit` gave cobalt a
  coefficient of -2311187.4, and 1% cobalt was predicted as `-7689.9 +/- 4989.9 *`, not `unknown *`.
  No message says to make the rows agree.
- **Should `find` caution about an untested trio?** That was settled as no before there was a
  `find`. With only pure and half-and-half tiles, its first recipe was 32, 38 and 30 g, at 98% and
  with no caution, though no tile had three ingredients.

Two gaps that the owner has accepted are as README.md says. The celadon rows, pasted again without
names, narrow a margin from 4.6 to 4.0 and make both fits poor. Two ditto marks swallow a row that's
short of commas, without a word.

### What else was tried, and held
- 1,000 drawn studies through `next`, `fit`, `predict` and `map`, with 3 to 5 ingredients, colorants
  and steps. Nothing panicked. Totals, steps, limits, `--csv` rows and `next`'s refusals were right.
- `find`'s recipes, chances and cells on 608 of them, against exact fractions and a separate t
  distribution. Apart from the bug, they differed only as rounding to 0.0001% explains.
- 660 pairs of maps, cell by cell, for bands and marks.
- `find`'s search against trying every recipe in coarser steps, on 257 studies. Its first recipe was
  never more than a point short.
- 7,800 studies with no true blending. About 5% got a blending term, and the margins held 89 to 96%
  of new tiles.
- The edges of `--step`, targets and `-n`, odd ways to write numbers, CR and CRLF, a byte-order
  mark, a link, a pipe, a file cut short or joined to itself, and `--csv` appended to its own input.
- A batch of 1,000,000,000 g, and `-n 1000`. On the celadon tiles, none took over 4 s.

## 2027-01-08, a second review, at 05fbe0e
This one looked at what `next`'s plans teach, at studies of several rounds, and at tiles planned by
hand. Two more bugs were found. The one above is still open.

### Bug 1: with a fixed colorant, `next` spends tiles on recipes that are a gram apart
    tile,spar,cobalt,silica,gloss,shrinkage
    min,50,0.2,30,,
    max,70,0.5,50,,

    $ tmp/main next tiles.csv --batch 300 -n 4
    glaze: caution: the limits allow only 1 g of cobalt in 300 g, so these tiles won't vary it
    Grams for a batch of 300 g. For fewer tiles, take them from the top.

    #  spar  cobalt  silica  why
    1   150       1     149  measures something that no tile does yet
    2   208       1      91  measures something that no tile does yet
    3   209       1      90  measures something that no tile does yet
    4   152       1     147  measures something that no tile does yet

**The right answer** is both ends of the line, then its middle, then a gap. That's what the same
limits get with cobalt as the first column: 209, 150, 179 and 194 g of spar. Here tiles 3 and 4 all
but copy 2 and 1, so the reason beside them is false, and nothing is fired from 153 to 207 g. SPEC.md
asks for the tiles that would teach the most, and these can hardly show a curve.

The limits in the fixed-ingredient ticket do it too (spar 30 to 60, silica 20 to 40, cobalt 0.2 to
0.5, whiting 10 to 30, in 300 g). Tiles 5 and 6 are a gram from tiles 1 and 2, and the first repeat
is tile 10, against tile 8 with cobalt first. So after nine tiles `fit` can't judge the misfit. That
ticket said to keep the grams as they were, and a test in src/plan_report.tests expects those six
recipes, so a fix has to change that test.

It was tried on 150 drawn sets of limits, each with a colorant whose one weight isn't an exact
percentage to four decimals. With the colorant between other columns, every plan had 3 to 7 more
tiles that "measure something" than there were ingredients and pairs to measure, and in 144 two such
tiles were within 2 g of each other. With it first, two plans had one extra, and none had such a pair.

### Bug 2: a repeat that `next --csv` writes isn't counted as a repeat
These are the rows of `next --batch 300 -n 10 --csv`, planned with a cobalt `min` of 0. The `min` was
then raised to 0.2, to keep the cobalt in:

    tile,spar,silica,cobalt,whiting,gloss,shrinkage
    min,30,20,0.2,10,,
    max,60,40,0.5,30,,
    T1,30,40,0,30,50,
    T2,49.6666,20,0.3334,30,60,
    T3,49.6666,40,0.3334,10,61,
    T4,60,30,0,10,57,
    T5,30,39.6666,0.3334,30,55,
    T6,50,20,0,30,56,
    T7,60,23,0.3333,16.6667,65,
    T8,42,40,0,18,53,
    T9,40,30,0,30,53,
    T10,60,20.6666,0,19.3334,59,

`next --batch 300 -n 3` lists the grams of T5, T3 and T2, each as `a repeat, to measure the scatter`.
But with `--csv` it writes other percentages for them:

    ,30,39.6667,0.3333,30,,
    ,49.6667,40,0.3333,10,,
    ,49.6667,20,0.3333,30,,

With those appended, and read as 54, 62 and 60, `fit` says `13 tiles, 13 distinct blends` and `The
misfit can't be judged, because no blend was repeated.`

**The right answer** is 10 distinct blends and `F(5, 3) = 0.95, p = 0.553`, which `fit` gives once
the rows are made to agree by hand. SPEC.md counts repeated tiles as one blend, and the program wrote
every row, for one batch. So three tiles were fired for a test that isn't made. README.md's advice to
make rows agree is about keeping an ingredient fixed, and cobalt does vary here. It happened in 65 of
700 drawn studies of two rounds, where about 60% narrowed the colorant to one weight for the second.

### For the owner to decide
README.md says that the judgment of blends as too alike is only tested.
- **Should a base glaze with a rising additive be refused however it's rounded?** Here 0 to 10 parts
  of tin are added to 100 of one base, so the other three vary only in step. With four decimals it's
  refused for that. With two, it's fitted from the rounding:

      tile,spar,silica,whiting,tin,gloss,shrinkage
      T0,45,24,31,0,81,
      T1,44.56,23.76,30.69,0.99,78,
      T2,44.12,23.53,30.39,1.96,76,
      T3,43.69,23.3,30.1,2.91,73,
      T4,43.26,23.08,29.81,3.85,73,
      T5,42.45,22.64,29.25,5.66,67,
      T6,41.67,22.22,28.7,7.41,66,
      T7,40.91,21.82,28.18,9.09,60,

  `map` then draws unmarked bands of gloss from -100 to 300, and its only caution is about blending.
  `predict` does show the doubt, with `161.2 +/- 309.9` for 44,23,29,4. Of 210 such series with one
  or two decimals, 193 were fitted, and of 90 with four, none was.

### What else was tried, and held
- The first round of those 700 studies could always be fitted. Where the colorant had three weights
  and there were tiles to spare, no pair was left untested.
- 300 studies with 0 or 1 g of a colorant in 1,500 to 3,000 g. Each kept its caution about blending,
  though 1 g was written as two percentages.
- Inch marks and three ditto marks in notes are refused. Names with commas or in Chinese are read,
  an option that's given twice takes its last value, and `--batch 1,000` is refused.
- `next -n 500` took under a second, and `find -n 100` on five unlimited ingredients took 8 s.
- Too small to count: a row of commas above the headings is refused and not skipped, and `--hold`
  can't name an ingredient that has `=` in its name.
