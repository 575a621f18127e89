#!/bin/sh
# Runs each command of the built program, $PROGRAM, on far more tiles than any kiln has fired.
set -eu

awk 'BEGIN {
  srand(1)
  print "tile,a,b,c,d,e,gloss,shrinkage"
  print "min,5,5,5,5,5,,"
  for (i = 0; i < 100000; i++) {
    a = int(rand() * 25); b = int(rand() * 25); c = int(rand() * 25); d = int(rand() * 25)
    gloss = 20 + a + 0.05 * a * b + rand()
    printf "T%d,%d,%d,%d,%d,%d,%.2f,%.2f\n", i, a, b, c, d, 100 - a - b - c - d, gloss, 8 + c / 10 + rand()
  }
}' > tiles.csv

"$PROGRAM" fit tiles.csv > out
grep -q '^gloss: 100000 tiles' out
grep -Eq '^  a x b +(499|500)\.' out

"$PROGRAM" predict tiles.csv 10,20,10,10,50 > out
grep -Eq ' 40\.(49|50)[0-9] \+/- 0\.56' out

"$PROGRAM" map tiles.csv > out
test "$(grep -c 'A: more' out)" = 2

"$PROGRAM" next tiles.csv --batch 1000000000 -n 20 > out
test "$(awk 'NR > 3 && $2 + $3 + $4 + $5 + $6 == 1000000000' out | wc -l)" -eq 20

"$PROGRAM" find tiles.csv --gloss 40..41 --shrinkage 9..10 --batch 1000000000 > out 2> err
test "$(awk '$2 + $3 + $4 + $5 + $6 == 1000000000 && $7 ~ /^8[234]%$/' out | wc -l)" -eq 5
test "$(cat err)" = 'Not every recipe was tried.'

# There are 923,521 candidates, and all of them tie.
"$PROGRAM" find tiles.csv --gloss 0..100 --batch 160 > out 2> err
grep -Eq '^1 +38 +38 +38 +38 +8 +99% ' out
test ! -s err

# In steps, the largest batch has just as many, and they're still all tried.
"$PROGRAM" find tiles.csv --gloss 0..100 --batch 1000000000 --step 6250000 > out 2> err
grep -Eq '^1( +237500000){4} +50000000 +99% ' out
test ! -s err

# Here even the steps leave too many to try.
in_steps='NR > 3 && $2 + $3 + $4 + $5 + $6 == 1000000000 && !($2 % 50 + $3 % 50 + $4 % 50 + $5 % 50)'
"$PROGRAM" find tiles.csv --gloss 40..41 --batch 1000000000 --step 50 > out 2> err
test "$(awk "$in_steps" out | wc -l)" -eq 5
test "$(cat err)" = 'Not every recipe was tried.'

"$PROGRAM" next tiles.csv --batch 1000000000 --step 50 -n 20 > out
test "$(awk "$in_steps" out | wc -l)" -eq 20

# The limits meet the tested ranges only at 24% of a, b and c. Trillions of recipes come within
# 0.0001 of that and yet have no row inside, and find mustn't go through them all.
sed 's/^min,.*/min,24,24,24,,,,/' tiles.csv > corner.csv
"$PROGRAM" find corner.csv --gloss 0..100 --batch 1000000000 --csv > out 2> err
test "$(grep -c '^,24,24,24,' out)" -eq 5
test "$(cat err)" = 'Not every recipe was tried.'

# Here d and e are fixed, and every tile has one name, so only its readings tell it from the rest.
awk 'BEGIN {
  print "tile,a,b,c,d,e,gloss,shrinkage"
  for (i = 0; i < 100000; i++) {
    a = 20 * (i % 2); b = 20 * (i % 3)
    printf "T,%d,%d,%d,20,0,%.5f,\n", a, b, 80 - a - b, a + i / 100000
  }
}' > tiles.csv

"$PROGRAM" map tiles.csv > out
grep -q '^gloss, d held at 20%, e held at 0%' out

echo 't,0,0,80,20,0,0,' >> tiles.csv
if "$PROGRAM" fit tiles.csv 2> err; then exit 1; fi
grep -q 'line 100002: tile t .* on line 2,' err
