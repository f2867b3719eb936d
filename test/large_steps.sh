#!/bin/sh
# Displays the first, a middle and the last step of a procedure that has 200,000.
set -eu

awk 'BEGIN {
  print "@manual Large\n@edition 1\n@model m: Model\n@procedure p: P\n@button 1"
  for (s = 1; s <= 200000; s++) print "@step Turn screw " s ".\n@item Check nut " s "."
}' > manual
"$PROGRAM" build manual --first-edition --out v1 > built

for s in 1 100000 200000; do
  "$PROGRAM" press v1/m.hlp 1 --step $s > shown
  printf 'P\n=\n\n%2d. Turn screw %d.\n  - Check nut %d.\n\nStep %d of 200000.\n' $s $s $s $s | cmp - shown
done

code=0
"$PROGRAM" show v1/m.hlp p --step 200001 > shown 2> err || code=$?
test $code -eq 1
test ! -s shown
grep -q 'which has 200,000 steps$' err
