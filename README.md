# inkspread

Soaks simulated ink from letter shapes into fibrous paper. It shows the printed shapes, reports the
sizes at which holes close and accents fuse, and ranks each letter's variants by how small they
survive, so you can see whether an ink trap earns its place.

    stet build -o tmp/inkspread
    tmp/inkspread rank examples/letters.txt                  # test and rank every letter
    tmp/inkspread rank examples/letters.txt --letter m --sizes 5,4.75,4.5,4.25 --sheets 10
    tmp/inkspread compare examples/letters.txt               # does each trap help, and on which stock?
    tmp/inkspread compare examples/letters.txt --prefer deep # the whole font in one style of trap
    tmp/inkspread show examples/letters.txt ñ 5              # the variants side by side at 5 pt
    tmp/inkspread soak examples/letters.txt e plain 4        # the ink spreading and drying
    tmp/inkspread count examples/letters.txt                 # pieces and holes, as drawn

The report on the sample m begins with this table. A size is `ok` if every test paper keeps the
shape, and otherwise shows how many did. Below it come the failures, and a picture.

    rank  variant  survives to  12  10   9   8   7  6.5   6  5.5    5  4.5    4  3.5    3
       1  deep     4.5 pt       ok  ok  ok  ok  ok   ok  ok   ok   ok   ok  6/9  6/9  3/9
       2  notched  5 pt         ok  ok  ok  ok  ok   ok  ok   ok   ok  8/9  6/9  6/9  3/9
       3  plain    5.5 pt       ok  ok  ok  ok  ok   ok  ok   ok  6/9  6/9  5/9  5/9  3/9

## Drawing letters

    // Ten cells span the point size, in all the grids below this line.
    em 10

    letter n plain
    ######
    ######
    ##++##
    ##..##
    ##..##

A `#` is ink and a `.` is white, so don't draw white with spaces or blank lines. A `+` is white that
has to stay open. Mark the gaps of a letter such as m, n or e with it, since they aren't holes, and a
blot has the same counts as an m. Put the mark in the middle of its gap, because ink soon covers one
that's beside a stroke. A notch that's meant to fill needs no mark.

Repeat `letter NAME VARIANT` for each variant. Put the letter and its marks at the same place in all
the grids, so that the variants meet the same fibers and face the same test. `rank` notes a variant
whose `em`, counts or marks differ from the first one's, but still ranks it with the rest.

A line that begins with `//` is a comment. So is the rest of an `em` line or a heading, from a word
that begins with `//`, as in `letter e deep // second try`. A letter may still be named `//`, and a
variant `a//b`. A commented-out heading ends the grid above it, as a blank line does, so the rows
below it are refused unless you comment them out too.

## How a variant is judged

- **Paper.** There are three stocks: `coated`, `book` and `newsprint`. Each is tested with three
  seeds, or twenty in `compare`, unless you give `--stock`, `--sheets` or `--seed`. To look at the
  paper that a report calls "newsprint 2", add `--stock newsprint --seed 2 --sheets 1`. Seeds end at
  4294967295, and a command whose sheets would go past that is refused.
- **Sizes.** `rank` and `compare` try 13 sizes from 12 pt to 3, unless you give `--sizes`. If you
  give it more than once, the lists add up.
- **Ink.** The paper is divided into cells of about 0.02 mm. In each of 64 steps, wet ink seeps
  between cells, fastest along fibers, and some of it dries. A cell looks black if it and its
  surroundings hold a quarter of a full film. Each dot in a picture is one cell.
- **Touching.** Ink touches ink along a side or at a corner. White touches white only along a side.
  A hole is white that isn't joined to the outside. Marks join into one gap along a side, and at a
  corner unless the other two cells there are both ink.
- **Passing.** A variant passes a size if, on every paper, it has as many pieces and holes as its
  drawing, they are the same ones, and the middle of every `+` is still white.
- **Ranking.** A variant survives down to the last size before its first failure. Equals share a
  rank, and finer `--sizes` may tell them apart.

The stocks aren't measured from real paper, so trust the order of the variants more than the sizes.
A lead of a single size can be the luck of the fibers, so check it with `compare`.

## What the test can miss

- **A narrow notch can leave a pinhole** as it fills. Counts are exact, so that fails the size, even
  a large one. Each failure is listed only at its largest size, so the pinhole also hides the same
  gap sealing at a smaller one. To see that, give only the smaller `--sizes`.
- **A hole passes with one cell left,** which is about 0.02 mm, unless you mark it. Put a `+` on each
  part of it that has to stay white.
- **A thin stroke can vanish and still pass,** if the counts stay the same. An L that loses its foot
  is still one piece.
- **One mark silences the warning** for a letter's other gaps, so mark each of them. A gap inside a
  hole, like that of the c in a ©, gets no warning at all.

## Whether a trap really helps

One bad sheet can decide a rank, so `compare` goes sheet by sheet. It sets each variant against a
base, which is the letter's first variant, or the one that `--base NAME` names. It takes `--letter`
and `--sizes` as `rank` does. This is the sample m, with `--sizes 6,5.5,5,4.5,4,3.5`:

    variant  changed  stock      wins  ties  losses  was     now     verdict
    notched       12  coated        0    20       0  3.5 pt  3.5 pt  both pass
    notched       12  book         10    10       0  4 pt    3.5 pt  helps
    notched       12  newsprint    17     3       0  5.5 pt  4.5 pt  helps

A variant wins a sheet if it survives smaller than the base on that sheet alone, and loses if the
base survives smaller. "No size" is worst. `changed` counts the cells that are ink in just one of
the two drawings. `was` and `now` are the smallest sizes that the base and the variant survive on at
least half of the sheets, so they're typical sizes and not safe ones.

| Verdict | Meaning |
|-|-|
| `helps` | Wins lead by more than luck is likely to give: (wins − losses)² > 4 × (wins + losses). So 5 to 0 helps, and 4 to 0 doesn't. |
| `hurts` | Losses lead, by the same rule. |
| `both pass` | Both pass every size on every sheet of this stock. Smaller `--sizes` may tell them apart. |
| `unclear` | Neither leads by enough. More `--sheets` or finer `--sizes` may settle it. |

A variant isn't compared if its `em`, its counts of pieces and holes, or its marked cells differ from
the base's, since it would face a different test. **Shifting an unmarked letter in its grid can
change a verdict.** It then meets other fibers, and with no marks to differ, it's still compared. So
keep each letter at the same place in all its grids.

**The choice** for a letter is made among the variants that help on some stock and hurt on none. It's
the one that survives the most sizes, added up over all the papers, where a size below a failure
doesn't count. Of equals, it's the one with the fewest changed cells, and then the first in the file.
If none qualifies, the base is kept. A choice may do better on most sheets and still have a worse
worst sheet than the base, which can make the font's size larger than it would be with the base.

The report ends with each letter's choice, and the size that `rank` gives it on the same papers. The
font survives to the weakest of those sizes, and the letters that hold it back are named. So are
those whose choice has an open gap and no marks, since it could pass with that gap filled.

## One style for the whole font

`compare --prefer NAME` makes the variant of that name each letter's choice. It needn't be shown to
help, and another may survive more sizes. If NAME is a letter's base, the base is kept. Names match
as they do for `--base`, and you can give both options. Nothing changes above `== Choices ==`, and
everything below it follows the new choices.

**A variant that hurts on any stock, or isn't compared, still never replaces the base.** Such a letter
gets its usual choice, as does one with no variant of that name. These letters are named right after
the font's size, and a letter's own section shows if its variant hurts or wasn't compared:

    notched is not used in o, e.

To see the font in that style regardless, give `--base NAME --prefer NAME`, for letters that all have
the variant. If no requested letter has it, `--prefer` is refused, with exit code 2.

## What's proved

These hold for every input, in any run that doesn't panic. They cover just the sizes and papers that
were tried, so a letter that survives to 5.5 pt may still fail at a larger size that wasn't.

- **Ink.** After every step, wet and dried ink total exactly the amount applied. A print is only
  judged once all its ink is dry. That the amount applied matches the letter's area is only tested.
- **Counting.** Pieces and holes are counted exactly, in drawings and in prints, by the rule under
  "Touching". Marks in different holes are never one gap. That every mark is in a gap, and that
  marks which should join do, is only tested.
- **Papers.** Every command that prints a letter tests it on just the papers that were asked for,
  each once, and on at least one. None has a seed that's too large for `--seed`. That a command is
  refused for its seeds only if they go past the last is only tested.
- **Sizes.** `rank` and `compare` try just the sizes in all your `--sizes` lists, or the usual ones
  if there's no list. Reading each list is only tested.
- **Passing.** A variant never passes a size if its print on any of those papers changes either
  count, or blackens the middle of any `+`. Finding the marks and the paper under them is only
  tested. So are the rule that the holes and pieces are the same ones, and that a good print passes.
- **Surviving.** Each variant is tried at every size on every paper. It survives to the smallest size
  that passes along with all the larger ones, and to "no size" only if it fails the largest.
- **Ranking.** A variant's rank is one more than the number that survive smaller, so equals share
  one. The best come first, with equals in the file's order.
- **Notes.** `rank` has a note for each variant that `compare` would leave out against the first,
  with the same reason. Printing it, and that a fair variant gets no such note, are only tested.
- **Failures.** Each failure that's found is listed once, at the largest size where it's found. New
  holes count as one failure if a straight line of white joins them in the drawing, even if they
  appear at different sizes. Finding each failure, its place and that line is only tested.
- **Verdicts.** A drawing's size on a sheet is the one that `rank` gives it on that sheet alone. Wins,
  ties and losses count those sizes, and the verdict follows the table above. Swapping the base and
  a variant swaps wins with losses and `helps` with `hurts`. That equal drawings tie on every sheet
  is only tested, and so are `changed`, `was` and `now`.
- **The choice.** A variant is compared exactly when its em, counts and marked cells are the base's.
  Without `--prefer`, the choice is a compared variant that helps on some stock and hurts on none,
  or the base if there's no such variant. Picking the best of several is only partly proved: adding
  up the sizes survived, and taking the first of equals, are only tested.
- **A preferred style.** The preferred variant is chosen if it's the base, or is compared and hurts
  on no stock. Otherwise the usual choice stands. Either way, a variant that hurts or isn't compared
  never replaces the base. That `--prefer` leaves the rest of the report alone is only tested.
- **The font.** Each variant in the table of choices has the size that `rank` gives it, and the
  weakest come first. The font's size is the weakest of those, so none of them fails on any test
  paper there, or at a larger size. That the table has every requested letter, each with the variant
  that was chosen for it, is only tested.

Everything else is only tested:

- **Reading** the file and the options, which includes finding the letters, the base and the
  preferred variant that you name.
- **Making a print:** scaling the drawing, laying the fibers, where the ink flows, and which cells
  look black. So it's only tested that every variant meets the same fibers, in every run.
- **Writing the report:** putting the results above into tables, messages and pictures. That includes
  the notes on untested gaps, the reason that a variant isn't compared, and naming the letters that
  hold the font back or don't use the preferred style.

No cell's ink is ever negative or more than a full film. That's checked as the program runs, unless
the compiler can rule it out, and so are indexes and overflow.
