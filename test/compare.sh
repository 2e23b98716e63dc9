#!/bin/sh
# Compares the sample m and e on all sixty papers, which is too slow without an optimized build.
set -eu

project=$(dirname "$0")/..
awk '/^letter/ { is_left_out = $2 == "ñ" || $0 == "letter e notched" } !is_left_out' \
  "$project/examples/letters.txt" > letters

"$PROGRAM" compare letters --sizes 6,5.5,5,4.5,4,3.5 > out
diff - out <<'END'
Test papers: coated 1 to 20, book 1 to 20, newsprint 1 to 20

== m: against plain ==
variant  changed  stock      wins  ties  losses  was     now     verdict
notched       12  coated        0    20       0  3.5 pt  3.5 pt  both pass
notched       12  book         10    10       0  4 pt    3.5 pt  helps
notched       12  newsprint    17     3       0  5.5 pt  4.5 pt  helps
deep          24  coated        0    20       0  3.5 pt  3.5 pt  both pass
deep          24  book         11     9       0  4 pt    3.5 pt  helps
deep          24  newsprint    18     2       0  5.5 pt  4.5 pt  helps

== e: against plain ==
variant  changed  stock      wins  ties  losses  was     now     verdict
deep          18  coated        0    20       0  3.5 pt  3.5 pt  both pass
deep          18  book          3    17       0  3.5 pt  3.5 pt  unclear
deep          18  newsprint     1    18       1  4.5 pt  4.5 pt  unclear

== Choices ==
letter  choice  survives to
e       plain   5.5 pt
m       deep    5 pt
The font survives to 5.5 pt, held back by e.
END

# README.md shows the start of the table for m.
grep -A 3 '^    variant  changed' "$project/README.md" | cut -c 5- > table
grep -m 1 -A 3 '^variant  changed' out | diff table -
