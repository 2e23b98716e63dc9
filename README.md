# inkspread

inkspread is a command that tells a type designer how small a letter can be printed before it loses
its shape. Ink spreads as it soaks into paper, so at small sizes holes close, gaps fill and accents
fuse with their letters. An *ink trap* is a small notch that's cut into a tight corner of a letter,
so that the spreading ink fills the notch and leaves the gap open.

You draw each letter as a grid, in as many variants as you like, with traps and without. The command
simulates printing them on fibrous paper at several sizes, and ranks them by how small they survive.

## A first run

Save these two variants of an n as `n.txt`, in the project's folder. A `#` is ink, a `.` is white, and
a `+` is white that has to stay open.

    // Twenty cells span the point size.
    em 20

    letter n plain
    ########
    ########
    ########
    ###..###
    ###++###
    ###..###
    ###..###

    letter n trapped
    ########
    ########
    ##....##
    ##....##
    ###++###
    ###..###
    ###..###

Then build the command, and rank the variants at four sizes:

    stet build -o tmp/inkspread
    tmp/inkspread rank n.txt --sizes 8,7,6,5

The second command prints this:

    Test papers: coated 1 to 3, book 1 to 3, newsprint 1 to 3
    A size is ok if every paper keeps the shape. Otherwise it shows how many did.

    == n: 1 piece, 0 holes ==

    rank  variant  survives to   8   7    6    5
       1  trapped  6 pt         ok  ok   ok  7/9
       2  plain    7 pt         ok  ok  6/9  4/9

    trapped  5 pt  a marked gap fills (row 5, column 4), on 2 papers, such as newsprint 2
    plain    6 pt  a marked gap fills (row 5, column 4), on 3 papers, such as newsprint 1

    n at 6 pt on newsprint 3

    plain: fails on 3 of 9      trapped: passes
    1 piece, 0 holes            1 piece, 0 holes
     ⣠⣶⣶⣶⣶⣶⣶⣶⣿⣿⣶⣶⣷⣶⣶⣶⣶⣶⣶⣶⣶⣦⣄     ⣠⣶⣶⣶⣶⣶⣶⣶⣿⣿⣶⣶⣷⣶⣶⣶⣶⣶⣶⣶⣶⣦⣄
    ⢸⣿⣿⣿⣿⣿⣿⣿⣿⣿⣿⣿⣿⣿⣿⣿⣿⣿⣿⣿⣿⣿⣿⣿⡆   ⢸⣿⣿⣿⣿⣿⣿⣿⣿⣿⣿⣿⣿⣿⣿⣿⣿⣿⣿⣿⣿⣿⣿⣿⡆
    ⢸⣿⣿⣿⣿⣿⣿⣿⣿⣿⣿⣿⣿⣿⣿⣿⣿⣿⣿⣿⣿⣿⣿⣿⡇   ⢸⣿⣿⣿⣿⣿⣿⣿⣿⣿⣿⣿⣿⣿⣿⣿⣿⣿⣿⣿⣿⣿⣿⣿⡇
    ⣸⣿⣿⣿⣿⣿⣿⣿⣿⣿⣿⣿⣿⣿⣿⣿⣿⣿⣿⣿⣿⣿⣿⣿⡇   ⣸⣿⣿⣿⣿⣿⣿⣿⣿⣿⣿⣿⣿⣿⣿⣿⣿⣿⣿⣿⣿⣿⣿⣿⡇
    ⣿⣿⣿⣿⣿⣿⣿⣿⣿⣿⣿⣿⣿⣿⣿⣿⣿⣿⣿⣿⣿⣿⣿⣿⡇   ⣿⣿⣿⣿⣿⣿⣿⣿⡏⠉     ⠉⣿⣿⣿⣿⣿⣿⣿⣿⡇
    ⢸⣿⣿⣿⣿⣿⣿⣿⣿⣿⣿⡿⠛⢿⣿⣿⣿⣿⣿⣿⣿⣿⣿⣿⡇   ⢸⣿⣿⣿⣿⣿⣿⣿⣷⡀     ⣠⣿⣿⣿⣿⣿⣿⣿⣿⡇
    ⣿⣿⣿⣿⣿⣿⣿⣿⣿⣿⣿  ⢸⣿⣿⣿⣿⣿⣿⣿⣿⣿⣿⡇   ⣿⣿⣿⣿⣿⣿⣿⣿⣿⣿⡆   ⣾⣿⣿⣿⣿⣿⣿⣿⣿⣿⡇
    ⢻⣿⣿⣿⣿⣿⣿⣿⣿⣿⣿   ⣿⣿⣿⣿⣿⣿⣿⣿⣿⣿⡇   ⢻⣿⣿⣿⣿⣿⣿⣿⣿⣿⣿   ⣿⣿⣿⣿⣿⣿⣿⣿⣿⣿⡇
    ⣿⣿⣿⣿⣿⣿⣿⣿⣿⣿⡿   ⣿⣿⣿⣿⣿⣿⣿⣿⣿⣿⡇   ⣿⣿⣿⣿⣿⣿⣿⣿⣿⣿⡿   ⣿⣿⣿⣿⣿⣿⣿⣿⣿⣿⡇
    ⢸⣿⣿⣿⣿⣿⣿⣿⣿⣿⡇   ⣿⣿⣿⣿⣿⣿⣿⣿⣿⣿⠃   ⢸⣿⣿⣿⣿⣿⣿⣿⣿⣿⡇   ⣿⣿⣿⣿⣿⣿⣿⣿⣿⣿⠃
     ⠙⠿⠿⠿⠿⠿⠿⠿⠛    ⠈⠛⠿⠿⠿⣿⠿⠿⠟⠁     ⠙⠿⠿⠿⠿⠿⠿⠿⠛    ⠈⠛⠿⠿⠿⣿⠿⠿⠟⠁
    plain: a marked gap fills (row 5, column 4)

The trapped n survives down to 6 pt, and the plain one only to 7 pt. At 6 pt, the plain one keeps its
shape on six of the nine test papers. Below the table, the report says what goes wrong and where, and
then shows the two prints.

## The commands

| Command | What it does |
|-|-|
| `rank FILE` | It tests and ranks the variants of every letter, or of those that you name with `--letter`. |
| `compare FILE` | It says whether each trap helps, and on which paper, and chooses a variant for each letter. |
| `show FILE LETTER SIZE` | It shows a letter's variants side by side, as printed at one size. |
| `soak FILE LETTER VARIANT SIZE` | It follows one variant's ink as it spreads and dries. |
| `count FILE` | It counts the pieces, holes and marked gaps of each variant, as drawn. |

Add `--help` to any of them to see its options. `examples/letters.txt` has a sample m, e and ñ to try.

## Drawing letters

An `em` line says how many cells span the point size, in the grids below it. Each grid comes after a
heading, `letter NAME VARIANT`, as in `n.txt` above.

A `#` is ink and a `.` is white, so don't draw white with spaces or blank lines. A `+` is white that
has to stay open. Mark the gaps of a letter such as m, n or e with it, since they aren't holes, and a
blot has the same counts as an m. Put the mark in the middle of its gap, because ink soon covers one
that's beside a stroke. A notch that's meant to fill needs no mark.

Give each variant its own heading and grid. Put the letter and its marks at the same place in all
the grids, so that the variants meet the same fibers and face the same test. `rank` notes a variant
whose `em`, counts or marks differ from the first one's, but still ranks it with the rest.

A line that begins with `//` is a comment. So is the rest of an `em` line or a heading, from a word
that begins with `//`, as in `letter e deep // second try`. A letter may still be named `//`, and a
variant `a//b`. A commented-out heading ends the grid above it, as a blank line does, so the rows
below it are refused unless you comment them out too.

## How a variant is judged

- **Paper.** There are three stocks: `coated`, `book` and `newsprint`. Each is tested with three
  seeds, or twenty in `compare`, unless you give `--stock`, `--sheets` or `--seed`. To look at the
  paper that a report calls "newsprint 2", add `--stock newsprint --seed 2 --sheets 1`. Seeds end at
  4294967295, and a command whose sheets would go past that is refused for its `--seed`. `count`
  uses no paper, so its seed doesn't matter.
- **Sizes.** `rank` and `compare` try 13 sizes from 12 pt to 3, unless you give `--sizes`. If you
  give it more than once, the lists add up.
- **Ink.** The paper is divided into cells of about 0.02 mm. In each of 64 steps, wet ink seeps
  between cells, fastest along fibers, and some of it dries. A cell looks black if it and its
  surroundings hold a quarter of a full film. Each dot in a picture is one cell.
- **Touching.** Ink touches ink along a side or at a corner. White touches white only along a side.
  A hole is white that isn't joined to the outside. Marks join into one gap along a side, and at a
  corner unless the other two cells there are both ink.
- **Passing.** A variant passes a size if, on every paper, it has as many pieces and holes as its
  drawing, they are the same ones, and the middle of every `+` is still white.
- **Ranking.** A variant survives down to the last size before its first failure. Equals share a
  rank, and finer `--sizes` may tell them apart.

The stocks aren't measured from real paper, so trust the order of the variants more than the sizes.
A lead of a single size can be the luck of the fibers, so check it with `compare`.

## What the test can miss

- **A narrow notch can leave a pinhole** as it fills. Counts are exact, so that fails the size, even
  a large one. Each failure is listed only at its largest size, so the pinhole also hides the same
  gap sealing at a smaller one. To see that, give only the smaller `--sizes`.
- **A hole passes with one cell left,** which is about 0.02 mm, unless you mark it. Put a `+` on each
  part of it that has to stay white.
- **A thin stroke can vanish and still pass,** if the counts stay the same. An L that loses its foot
  is still one piece.
- **One mark silences the warning** for a letter's other gaps, so mark each of them. A gap inside a
  hole, like that of the c in a ©, gets no warning at all.

## Whether a trap really helps

One bad sheet can decide a rank, so `compare` goes sheet by sheet. It sets each variant against a
base, which is the letter's first variant, or the one that `--base NAME` names. It takes `--letter`
and `--sizes` as `rank` does. This is the sample m, with `--sizes 6,5.5,5,4.5,4,3.5`:

    variant  changed  stock      wins  ties  losses  was     now     verdict
    notched       12  coated        0    20       0  3.5 pt  3.5 pt  both pass
    notched       12  book         10    10       0  4 pt    3.5 pt  helps
    notched       12  newsprint    17     3       0  5.5 pt  4.5 pt  helps

A variant wins a sheet if it survives smaller than the base on that sheet alone, and loses if the
base survives smaller. "No size" is worst. `changed` counts the cells that are ink in just one of
the two drawings. `was` and `now` are the smallest sizes that the base and the variant survive on at
least half of the sheets, so they're typical sizes and not safe ones.

| Verdict | Meaning |
|-|-|
| `helps` | Wins lead by more than luck is likely to give: (wins − losses)² > 4 × (wins + losses). So 5 to 0 helps, and 4 to 0 doesn't. |
| `hurts` | Losses lead, by the same rule. |
| `both pass` | Both pass every size on every sheet of this stock. Smaller `--sizes` may tell them apart. |
| `unclear` | Neither leads by enough. More `--sheets` or finer `--sizes` may settle it. |

A variant isn't compared if its `em`, its counts of pieces and holes, or its marked cells differ from
the base's, since it would face a different test. **Shifting an unmarked letter in its grid can
change a verdict.** It then meets other fibers, and with no marks to differ, it's still compared. So
keep each letter at the same place in all its grids.

**The choice** for a letter is made among the variants that help on some stock and hurt on none. It's
the one that survives the most sizes, added up over all the papers, where a size below a failure
doesn't count. Of equals, it's the one with the fewest changed cells, and then the first in the file.
If none qualifies, the base is kept. A choice may do better on most sheets and still have a worse
worst sheet than the base, which can make the font's size larger than it would be with the base.

The report ends with each letter's choice, and the size that `rank` gives it on the same papers. The
font survives to the weakest of those sizes, and the letters that hold it back are named. So are
those whose choice has an open gap and no marks, since it could pass with that gap filled.

## One style for the whole font

`compare --prefer NAME` makes the variant of that name each letter's choice. It needn't be shown to
help, and another may survive more sizes. If NAME is a letter's base, the base is kept. Names match
as they do for `--base`, and you can give both options. Nothing changes above `== Choices ==`, and
everything below it follows the new choices.

**A variant that hurts on any stock, or isn't compared, still never replaces the base.** Such a letter
gets its usual choice, as does one with no variant of that name. These letters are named right after
the font's size, and a letter's own section shows if its variant hurts or wasn't compared:

    notched is not used in o, e.

To see the font in that style regardless, give `--base NAME --prefer NAME`, for letters that all have
the variant. `--prefer` is refused, with exit code 2, only if no requested letter has the variant.

## What's proved

These hold for every input, in any run that doesn't panic. They cover just the sizes and papers that
were tried, so a letter that survives to 5.5 pt may still fail at a larger size that wasn't.

- **Ink.** Wet and dried ink total exactly the amount applied, after every step. A print is judged
  only once it's dry.
- **Counting.** Pieces and holes are counted exactly, in drawings and in prints. Marks in different
  holes are never one gap.
- **Papers and sizes.** Letters are tested on just the papers that were asked for. There's at least
  one, none is repeated, and `--seed` can name each. `rank` and `compare` try just the sizes in your
  lists, or the usual ones.
- **Passing.** A variant never passes a size if any of those papers changes either count, or blackens
  the spot that was found under a mark.
- **Ranking.** A variant survives to the smallest size that passes along with all the larger ones. One
  that survives smaller ranks higher, and equals share a rank and stay in the file's order.
- **Failures.** Each failure that's found is kept once, at the largest size where it's found.
- **Comparing.** A variant is compared exactly when its em, counts and marks are the base's. `rank`
  has a note for any that wouldn't be compared with the first.
- **Verdicts.** Wins, ties and losses go by the size that `rank` gives on each sheet alone, and
  verdicts follow the table above. Swapping the base and a variant swaps `helps` with `hurts`.
- **The choice.** A preferred variant is chosen if it's the base, or is compared and hurts on no
  stock. Otherwise the choice is a compared variant that helps on some stock and hurts on none, or
  the base if there's no such variant.
- **The font.** Each choice has the size that `rank` gives it, and the font's size is the weakest of
  those, so no choice fails there or at a larger size.

## What's only tested

Everything else is only tested, including these jobs that the proofs rely on:

- **Reading** the file and the options, gathering the marks into gaps, and finding the letters and
  variants that you name.
- **Making a print:** how much ink a drawing gets, where the fibers lie, where the ink flows, and
  which cells look black. So it's only tested that every variant meets the same fibers in every run,
  and that equal drawings tie.
- **Inspecting a print:** finding the paper under each mark, telling whether the holes and pieces are
  the same ones, and finding each failure and its place. So it's only tested that a good print passes.
- **Weighing variants:** `changed`, `was` and `now`, and picking the best of several that help.
- **Writing the report:** its tables, notes, messages and pictures, that it has every requested letter
  with the variant that was chosen for it, and that `--prefer` changes nothing above the choices.

The program checks as it runs that no cell's ink is negative or more than a full film, and that no
index or sum is out of range, wherever the compiler can't rule those out.
