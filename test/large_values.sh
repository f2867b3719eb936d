#!/bin/sh
# Builds 20,000 procedures for 10 models, which use 5,000 values in their titles, index terms and
# steps. One model's file is compared with that of the same manual typed out by hand.
set -eu

# With "typed", it has the text of model m7 in the place of each value, and no groups.
write_manual() {
  awk -v form="$1" '
    function value(v) { return form == "typed" ? v " Nm for m7" : "{{v" v "}}" }
    BEGIN {
      print "@manual Large\n@edition 1"
      for (m = 0; m < 10; m++) print "@model m" m ": Model " m
      if (form != "typed") {
        print "@group odd: m1 m3 m5 m7 m9\n@group most: odd m0 m2"
        for (v = 0; v < 5000; v++) {
          for (m = 0; m < 10; m++) print "@value v" v " for m" m ": " v " Nm for m" m
        }
      }
      most = form == "typed" ? "m0 m1 m2 m3 m5 m7 m9" : "most"
      for (w = 0; w < 100; w++) print "@warning w" w ": Over " value(w) "\nStop at " value(w) "."
      for (t = 0; t < 20000; t++) {
        print "@procedure t" t ": Setting " value(t % 5000) "\n@for " most
        print "@button " t "\n@index " value(t % 5000) "\n@requires w" t % 100
        for (s = 0; s < 5; s++) print "@step Turn it to " value(s) ", and see [[t0|" value(0) "]]."
      }
    }'
}

write_manual values > manual
write_manual typed > typed
"$PROGRAM" build manual --first-edition --out v1 > built
"$PROGRAM" build typed --first-edition --out by-hand > built
cmp v1/m7.hlp by-hand/m7.hlp

"$PROGRAM" values manual > listed
test "$(wc -l < listed)" -eq 55000
grep -qx '  m7: 4999 Nm for m7 (in t14999, t19999, t4999, t9999)' listed
grep -qx '  m8: 4999 Nm for m8 (unused)' listed
