# Notes

## Open questions
- **Is a letter that keeps both counts always legible?** No. An m has one piece and no holes, and so
  has a blot. An e whose eye fills while its mouth seals still has one hole. SPEC.md says that a
  variant passes "only if" it keeps both counts, so the program asks for that and for two things
  more: they are the same holes and pieces, and any cell that the designer marked stays white.
- **What is "how small they survive" when a variant fails one size and passes a smaller one?** The
  pass is taken for luck. A variant survives down to the last size before its first failure.
- **Which real papers and ink?** SPEC.md names none. The stocks are plausible, not measured, so the
  order of the variants means more than the sizes do.
- **Are three sheets of each stock enough to rank by?** One bad sheet fails a size, so close ranks
  depend on the seed. The sample ñ's notches beat its plain form on seed 1, and tie on seed 4.
  The default stays at three, for speed. It could be raised, or ranks could go by the share of sheets.
- **Should variants that face different tests be ranked together?** They are, so a solid o beats a
  ring, with a note. There's no note if variants have equally many marks in different places, or if
  one sits elsewhere in its grid and so meets other fibers, which can move it by a size. Such a letter
  could be refused instead.

## Rules that must always hold
1. No ink appears or vanishes: wet and dried ink total the amount applied, after every step.
2. Holes and pieces are counted exactly, by one rule for touching, in my drawing and in its prints.
3. A variant never passes a size if any test paper changes either count.
4. A variant is never said to survive down to a size if it failed there, or at a larger one.
5. A variant that survives smaller always ranks higher, and equals share a rank.
6. The test is fair and repeatable: a seed gives the same fibers to every variant, in every run.

## Other rules
- A letter may be at most 144 pt wide or tall as printed, since memory grows with its area. A larger
  one is refused before anything is printed.
- A size is above 0 and has at most two decimals. Sizes may come in any order, and repeats are dropped.
- An `em` is from 1 to 16,384, and a later `em` line applies to the grids after it.
- A grid's rows are all indented alike, and a blank line ends it. A row that breaks either rule is
  refused. A comment doesn't end a grid.
- Each variant is judged against its own drawing. `rank` notes one whose counts differ from the first
  variant's, one that has an open gap and no marks, and one with fewer marked gaps than another. An
  open gap is white around the letter that lies between two parts of one piece, in a row or a column.
- Marks that touch are one gap. It fills if the paper under the middle of any of them looks black.
- Every grid is placed with its top left corner at the same spot on the paper.
- Each failure is reported once, at the largest size where it happens. Its row and column are the
  drawing's, counted from 1, and name the top left of the hole, piece or gap. Two holes or two
  accents are two failures. So are two new holes, unless a straight line of white joins them in the
  drawing. Stray specks have no place in the drawing, and are all one failure.
- `show`, `soak` and the picture in `rank` use the paper that spoils the most prints, or the last of
  equals. `rank` pictures the smallest size that the winner survives, or if all tie, where they fail.
- Names are compared in Unicode's composed form, so both spellings of ñ match. Case matters.
- The exit code is 0 even if variants fail, 2 for a mistake in the command or the file, and 3 if
  output was lost.
