#!/bin/sh
# Runs the largest letter that's allowed, from a font's finest usual grid, through the built program.
set -eu

awk 'BEGIN {
  print "em 1000"
  print "letter o ring"
  for (y = 0; y < 1000; y++) {
    row = ""
    for (x = 0; x < 1000; x++) {
      distance = (x - 500) ^ 2 + (y - 500) ^ 2
      row = row (distance > 200 ^ 2 && distance < 500 ^ 2 ? "#" : ".")
    }
    print row
  }
}' > letters

sed 's/^letter o ring$/letter o twin/' letters | cat letters - > twins

# The largest print keeps just one core busy, so the two commands run side by side.
"$PROGRAM" compare twins --sizes 144,12,0.5 --stock newsprint --sheets 1 > compared &
comparing=$!
trap 'kill "$comparing" 2> /dev/null || true' EXIT
"$PROGRAM" rank letters --sizes 144,12,0.5 --stock newsprint --sheets 1 --no-pictures > out
wait "$comparing"
trap - EXIT

grep -q '1  ring     12 pt  *ok  *ok  *0/1$' out
grep -q '0.5 pt  a hole closes' out
grep -q '^twin  *0  newsprint  *0  *1  *0  12 pt  12 pt  unclear$' compared
grep -q '^The font survives to 12 pt, held back by o.$' compared
