# Notes

## Open questions
- **Should "fewer marked gaps" be left out when two variants mark the same cells?** It isn't. If a
  notch takes away the ink between two marks that meet at a corner, they become one gap. `rank` then
  says that this variant's test may be easier, though it's the same test. No rank changes.

## Rules that must always hold
1. No ink appears or vanishes: wet and dried ink total the amount applied, after every step.
2. Holes and pieces are counted exactly, by one rule for touching, in my drawing and in its prints.
3. A variant never passes a size if any test paper changes either count.
4. A variant is never said to survive down to a size if it failed there, or at a larger one. Where
   `compare` goes sheet by sheet, that holds on each sheet.
5. A variant that survives smaller always ranks higher, and equals share a rank.
6. The test is fair and repeatable: a seed gives the same fibers to every variant, in every run.
7. Swapping the base and a variant swaps wins with losses, and `helps` with `hurts`. Equal drawings
   tie on every sheet.
8. A variant that hurts on any stock, or isn't compared, never replaces the base, even if it's
   preferred.
9. The font is never said to survive to a size if any choice fails on any test paper there, or at a
   larger size.
10. `--prefer` changes nothing above `== Choices ==`, and nothing at all unless it's given.
11. The size beside each choice is the one that `rank` gives that very variant on the same papers.
12. `rank` always notes a variant that `compare` would leave out against the letter's first.
13. Every size that's asked for is tested.
14. Marks in different holes are never one gap.
15. Any paper that a report names can be looked at, with `--stock` and `--seed`.

## Other rules
- A letter may be at most 144 pt wide or tall as printed, since memory grows with its area. A larger
  one is refused before anything is printed. For `soak`, only the variant that's named has to fit.
- A size is above 0 and has at most two decimals. Sizes may come in any order, and repeats are dropped.
  Several `--sizes` add up, and the usual sizes apply only if there's none.
- Every command but `count` is refused, naming `--seed`, if its last seed would be above 4294967295.
- An `em` is from 1 to 16,384, and a later `em` line applies to the grids after it.
- A grid's rows are all indented alike, and a blank line ends it. A row that breaks either rule is
  refused. A comment line whose first word after `//` is `letter` counts as a blank line. Other
  comments don't end a grid.
- On an `em` line, or after the letter's name in a heading, a word that begins with `//` starts a
  comment. A heading that's left with no variant is refused, and so is a comment after a row.
- Each variant is judged against its own drawing, and `rank` ranks them all together. It notes one
  whose counts differ from the first variant's, one that has an open gap and no marks, and one with
  fewer marked gaps than another. A variant's last note says if its `em` isn't the first variant's,
  or else if its marked cells aren't, whatever its counts. No note changes a rank. An open gap is
  white around the letter that lies between two parts of one piece, in a row or a column.
- Marks that share a side are one gap. So are marks that meet at a corner, unless the other two cells
  there are both ink. A gap fills if the paper under the middle of any of its marks looks black.
- Every grid is placed with its top left corner at the same spot on the paper.
- Each failure is reported once, at the largest size where it happens. Its row and column are the
  drawing's, counted from 1, and name the top left of the hole, piece or gap. Two holes or two
  accents are two failures. So are two new holes, unless a straight line of white joins them in the
  drawing. Stray specks have no place in the drawing, and are all one failure.
- `show`, `soak` and the picture in `rank` use the paper that spoils the most prints, or the last of
  equals. `rank` pictures the smallest size that the winner survives, or if all tie, where they fail.
- `compare` takes each letter once, in the file's order, however `--letter` lists them. It refuses
  all that `rank` does, even a variant that's too large and wouldn't be compared, and a `--base` that
  any requested letter lacks.
- `--prefer NAME` makes NAME a letter's choice if it's the base, or is compared and hurts on no stock.
  Any other letter gets its usual choice, and is named right after the font's size, in the file's
  order. NAME is refused only if no requested letter has such a variant, and not if none can take it.
- A variant that differs from the base in several ways is left out for the first of `em`, `counts`
  and `marks`. For marks and changed cells, grids align at the top left and are white beyond their
  edges.
- The table of choices has the weakest letter first, and equals in the file's order. No letter holds
  the font back if every choice passes every size. Choices that have an open gap and no marks are
  named last, in the file's order.
- Names are compared in Unicode's composed form, so both spellings of ñ match. Case matters.
- The exit code is 0 even if variants fail, 2 for a mistake in the command or the file, and 3 if
  output was lost, even the help.
