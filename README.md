# inkspread

Soaks simulated ink from letter shapes into fibrous paper. It shows the printed shapes, reports the
sizes at which holes close and accents fuse, and ranks each letter's variants by how small they
survive, so you can see whether an ink trap earns its place.

    stet build -o tmp/inkspread
    tmp/inkspread rank examples/letters.txt                  # test and rank every letter
    tmp/inkspread rank examples/letters.txt --letter m --sizes 5,4.75,4.5,4.25 --sheets 10
    tmp/inkspread show examples/letters.txt ñ 5              # the variants side by side at 5 pt
    tmp/inkspread soak examples/letters.txt e plain 4        # the ink spreading and drying
    tmp/inkspread count examples/letters.txt                 # pieces and holes, as drawn

The report on the sample m begins with this table. A size is `ok` if every test paper keeps the
shape, and otherwise shows how many did. Below it come the failures, and a picture.

    rank  variant  survives to  12  10   9   8   7  6.5   6  5.5    5  4.5    4  3.5    3
       1  deep     4.5 pt       ok  ok  ok  ok  ok   ok  ok   ok   ok   ok  6/9  6/9  3/9
       2  notched  5 pt         ok  ok  ok  ok  ok   ok  ok   ok   ok  8/9  6/9  6/9  3/9
       3  plain    5.5 pt       ok  ok  ok  ok  ok   ok  ok   ok  6/9  6/9  5/9  5/9  3/9

## Drawing letters

    // Ten cells span the point size, in all the grids below this line.
    em 10

    letter n plain
    ######
    ######
    ##++##
    ##..##
    ##..##

A `#` is ink and a `.` is white. A `+` is white that has to stay open. Mark the gaps of a letter
such as m or n with it, since they aren't holes, and a blot has the same counts as an m. Repeat
`letter NAME VARIANT` for each variant, and put each mark at the same place in all of them.

## How a variant is judged

- **Paper.** There are three stocks: `coated`, `book` and `newsprint`. Each is tested with three
  seeds, unless you give `--stock`, `--sheets` or `--seed`. To look at the paper that a report calls
  "newsprint 2", add `--stock newsprint --seed 2 --sheets 1`.
- **Ink.** The paper is divided into cells of about 0.02 mm. In each of 64 steps, wet ink seeps
  between cells, fastest along fibers, and some of it dries. A cell looks black if it and its
  surroundings hold a quarter of a full film. Each dot in a picture is one cell.
- **Touching.** Ink touches ink along a side or at a corner. White touches white only along a side.
  A hole is white that isn't joined to the outside.
- **Passing.** A variant passes a size if, on every paper, it has as many pieces and holes as its
  drawing, they are the same ones, and every `+` is still white.
- **Ranking.** A variant survives down to the last size before its first failure. Equals share a
  rank, and finer `--sizes` may tell them apart.

The stocks aren't measured from real paper, so trust the order of the variants more than the sizes.

## What's proved

- After every step, wet and dried ink total exactly the amount applied, and after the last step none
  is wet. That the amount applied matches the letter's area is only tested.
- A picture is divided exactly: cells that touch are in one region, and each region is joined and of
  one color. The rule for touching itself, and counting the regions as pieces and holes, are only
  tested, against a plain count and Euler's formula.
- A variant never passes a size if its print on any test paper changes either count.
- A variant's score has a result for every size and paper, and never has it survive down to a size
  if it failed there or at a larger one.
- A variant that survives smaller has a better rank, and equals share one.

Everything else is only tested: reading the file, the fibers and their repeatability, where the ink
flows, telling which hole or piece went wrong, the `+` marks, and the reports and pictures. That no
cell's ink is ever negative is part of its type, which is checked as the program runs unless the
compiler can rule it out.
