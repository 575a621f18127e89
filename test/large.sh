#!/bin/sh
# Runs each command of the built program, $PROGRAM, on far more tiles than any kiln has fired.
set -eu

awk 'BEGIN {
  srand(1)
  print "tile,a,b,c,d,e,gloss,shrinkage"
  print "min,5,5,5,5,5,,"
  for (i = 0; i < 100000; i++) {
    a = int(rand() * 25); b = int(rand() * 25); c = int(rand() * 25); d = int(rand() * 25)
    gloss = 20 + a + 0.05 * a * b + rand()
    printf "T%d,%d,%d,%d,%d,%d,%.2f,%.2f\n", i, a, b, c, d, 100 - a - b - c - d, gloss, 8 + c / 10 + rand()
  }
}' > tiles.csv

"$PROGRAM" fit tiles.csv > out
grep -q '^gloss: 100000 tiles' out
grep -Eq '^  a x b +(499|500)\.' out

"$PROGRAM" predict tiles.csv 10,20,10,10,50 > out
grep -Eq ' 40\.(49|50)[0-9] \+/- 0\.56' out

"$PROGRAM" map tiles.csv > out
test "$(grep -c 'A: more' out)" = 2

"$PROGRAM" next tiles.csv --batch 1000000000 -n 20 > out
test "$(awk 'NR > 3 && $2 + $3 + $4 + $5 + $6 == 1000000000' out | wc -l)" -eq 20
