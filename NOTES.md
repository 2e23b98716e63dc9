# Notes

## Open questions
There are none.

## Rules that must always hold
1. No ink appears or vanishes: wet and dried ink total the amount applied, after every step.
2. Holes and pieces are counted exactly, by one rule for touching, in a drawing and in its prints.
   Marks in different holes are never one gap.
3. Every size that's asked for is tested, and a variant never passes one if any test paper changes
   either count.
4. A variant is never said to survive to a size if it failed there, or at a larger one. The same
   holds on each sheet in `compare`, and for the font, which fails wherever any of its choices does.
5. A variant that survives smaller always ranks higher, and equals share a rank.
6. The test is fair and repeatable: a seed gives the same fibers to every variant, in every run. So
   equal drawings tie on every sheet, and any paper that a report names can be looked at again, with
   `--stock` and `--seed`.
7. Swapping the base and a variant swaps wins with losses, and `helps` with `hurts`.
8. A variant that hurts on any stock, or isn't compared, never replaces the base, even if it's
   preferred.
9. `--prefer` changes nothing above `== Choices ==`.
10. `rank` and `compare` agree. The size beside each choice is the one that `rank` gives that very
    variant on the same papers, and `rank` notes any variant that `compare` would leave out against
    the letter's first.

## Other rules
These are the ones that neither SPEC.md nor README.md gives.

### The file
- An `em` is from 1 to 16,384, and holds until the next `em` line.
- A grid's rows are all indented alike, and a row that isn't is refused. So is a row with a comment
  after it, and a heading that has no variant before its comment.
- A commented-out heading is a comment line whose first word after `//` is `letter`. No other comment
  ends a grid.
- Grids align at their top left corners, both on the paper and when their marks or cells are
  compared, and are white beyond their edges.

### The command line
- Names are compared in Unicode's composed form, so both spellings of ñ match. Case matters.
- A size is above 0 and has at most two decimals. Sizes may come in any order, and repeats are dropped.
- `--sheets` is from 1 to 65,535.
- A letter may be at most 144 pt wide or tall as printed, since memory grows with its area. A larger
  one is refused before anything is printed. Every variant of a requested letter has to fit, even one
  that wouldn't be compared, but `soak` needs only the one that's named.
- `rank` follows `--letter` as given, repeats included. `compare` takes each letter once, in the
  file's order. It refuses all that `rank` does, and a `--base` that any requested letter lacks.
- The exit code is 0 even if variants fail, 2 for a mistake in the command or the file, and 3 if
  output was lost, even the help.

### The reports
- `rank` notes, in this order, a variant whose counts differ from the first variant's; one that has an
  open gap and no marks, or else fewer marked gaps than another; and one whose `em`, or else whose
  marked cells, differ from the first variant's. No note changes a rank.
- The note on fewer marked gaps goes by the number of gaps that `count` gives, even when two variants
  mark the same cells.
- An open gap is white around the letter that lies between two parts of one piece, in a row or a
  column.
- A failure's row and column are the drawing's, counted from 1, and name the top left of the hole,
  piece or gap. Two holes or two accents are two failures. So are two new holes, unless a straight
  line of white joins them in the drawing. Stray specks have no place in the drawing, and are all one
  failure.
- `show`, `soak` and the picture in `rank` use the paper that spoils the most prints, or the last of
  equals. `rank` pictures the smallest size that the winner survives, or if all tie, where they fail.
- A variant that differs from the base in several ways is left out for the first of `em`, `counts`
  and `marks`.
- The table of choices has the weakest letter first. Its equals, and the letters in each line below
  it, are in the file's order. No letter holds the font back if every choice passes every size.
