#!/bin/sh
# Builds and checks editions of a manual far larger than a real one: 20,000 procedures for 10
# models. In the second, half of them are gone, and one topic replaces them all. Then all the models
# leave the manual, and come back. Last, a new model gets the procedures without their warnings.
set -eu

write_manual() {
  awk -v edition="$1" 'BEGIN {
    print "@manual Large\n@edition " edition
    for (m = 0; m < 10; m++) print "@model m" m ": Model " m
    for (w = 0; w < 100; w++) {
      if (edition == 2 && w % 2) continue
      print "@warning w" w ": Warning " w "\nKeep clear of part " w "."
    }
    print "@topic top: Top"
    for (t = 0; t < 20000; t++) if (edition == 2 && t % 2) print "@replaces t" t
    for (t = 0; t < 20000; t++) {
      if (edition == 2 && t % 2) continue
      print "@procedure t" t ": Procedure " t "\n@under top\n@for not m" t % 10
      print "@button " t "\n@index term " t % 5000 "\n@requires w" t % 100
      for (s = 0; s < 5; s++) print "@step Turn the handle until it clicks, and then see [[top]]."
      print "@if m1 m2\n@step Close the guard.\n@end"
    }
  }'
}

write_manual 1 > one
write_manual 2 > two
"$PROGRAM" build one --first-edition --out v1 > built
grep -qx 'm0.hlp: 18,001 topics, 18,000 buttons' built
"$PROGRAM" build two --shipped v1 --out v2 > built
grep -qx 'm0.hlp: 8,001 topics, 18,000 buttons' built
"$PROGRAM" check v1 v2 > changes
grep -qx "m0: button 19999 moves from 't19999' to 'top'" changes

test "$("$PROGRAM" contents v1/m0.hlp | wc -l)" -eq 18003
test "$("$PROGRAM" index v1/m0.hlp | wc -l)" -eq 22500
test "$("$PROGRAM" buttons v2/m0.hlp | wc -l)" -eq 18000
"$PROGRAM" press v2/m0.hlp 19999 > shown
test "$(head -n 1 shown)" = Top
"$PROGRAM" show v2/m1.hlp t19998 > shown
grep -qx '! WARNING: Warning 98' shown
grep -qx ' 6. Close the guard.' shown

printf '@manual Large\n@edition 3\n@model other: Other\n' > three
"$PROGRAM" build three --shipped v2 --new-model other --out v3 > built
cmp v2/m9.hlp v3/discontinued/m9.hlp
sed 's/clicks/stops/; s/Keep clear/Stay clear/' two > four
"$PROGRAM" build four --shipped v3 --out v4 > built
grep -qx 'm0.hlp: 8,001 topics, 18,000 buttons' built
"$PROGRAM" check v3 v4 --discontinued other > changes
test "$(grep -c '^m1: the warning .* is reworded$' changes)" -eq 50
test "$(grep -c '^m1: the topic .* is reworded$' changes)" -eq 10000

awk '/^@requires/ { $0 = "@if not m10\n" $0 "\n@end" } 1; /^@model m9/ { print "@model m10: M" }' one > five
"$PROGRAM" build five --shipped v1 --new-model m10 --out v5 > built
"$PROGRAM" check v1 v5 --new-model m10 > changes
test "$(grep -c '^m10: the topic .* which another model has$' changes)" -eq 20000
