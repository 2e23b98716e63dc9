# Reviews

## 2027-01-09, at 77c1b90

One small bug, in how marked gaps are counted and reported. I found no wrong count of pieces or
holes, and no wrong pass, rank, verdict or choice.

### Bug: marks on the two sides of a diagonal stroke are taken for one gap

    em 10
    letter 0 slashed
    .###.
    #...#
    #.+##
    #.#+#
    ##..#
    #...#
    .###.

**The right answer** is two gaps. README.md says that a `+` is white, and that white touches white
only along a side, and NOTES.md joins only marks that touch. These two meet at a corner, across the
slash, and are in different holes. With one mark at a time, `rank` says that row 4, column 4 fills
at 4.5 pt, and row 3, column 3 at 4 pt. It should report both.

**What it did.** `count` gives 2 holes and 1 gap. `rank` reports one failure, and sends the designer
to the hole whose mark is still white at that size:

    slashed  4.5 pt  a marked gap fills (row 3, column 3), on 2 papers, such as newsprint 1

The size that the letter survives to is right.

### For the owner to decide
Each of these follows the rules as they're written, but could hurt a user.

1. **Should a pinhole fail a size?** A narrow trap often leaves one as it fills, and does so at the
   large sizes, which wipes out all the smaller ones. In the sample `m plain`, make columns 6, 9, 15
   and 18 white in rows 3 to 5. `rank` goes from 5.5 pt to `no size`, for holes of 1 to 5 paper cells
   at 12 pt, and `compare` says `hurts` on coated and book. An unaltered M of DejaVu Sans Mono Bold,
   at `em 64`, also gets `no size`. SPEC.md asks for exact counts, but README.md says only that "a
   notch that's meant to fill needs no mark".
   - Cut just rows 4 and 5, and `compare` chooses that trap. The font then goes from 5.5 pt to
     `no size`, for a pinhole on 2 of the 60 papers. You accepted that a choice can make the size
     larger, but perhaps not by this much.
   - A pinhole reads just like the whole gap sealing, and can hide it. The deeper trap's right gap
     seals at 4 pt, which `rank` reports with `--sizes 6,5,4.5,4` and leaves out by default.
2. **Should one mark silence the warning for all of a letter's gaps?** Take an m at `em 40` with five
   rows of ink above eleven of `#####.......#####.#####`, and a `+` in the middle of the wide gap
   alone. At 5 pt it prints as an n. With `--sizes 6,5,4` it survives to 4 pt, and neither `rank`
   nor `compare` mentions an untested gap.
3. **Should a stroke that vanishes fail a size?** An L at `em 100`, with a stem 12 cells wide and a
   foot 1 cell thick, prints as an I at 3 pt. It passes, with no note, and no mark can ask for ink
   to stay.
4. **Should `--prefer` take a variant that hurts?** This is the open question in NOTES.md. The way
   round it, `--base NAME --prefer NAME`, is refused once any requested letter lacks the variant, as
   an i with no trap would. Then the only way to see the whole font in that style is to edit the file.
5. **Should a shifted letter be compared?** The sample `ñ plain`, with no mark and moved down two
   rows, `hurts` against itself on newsprint, by 7 losses to 1. README.md warns of this, but the
   report doesn't.

### What I tried
- About 2,500 random grids and glyphs of real fonts. `count` agreed with a separate count, and so
  did the counts above each picture in `show`, against the dots of the picture.
- 578 runs of `compare` on 120 generated fonts, with and without `--base` and `--prefer`. Each report
  matched one worked out separately from `rank`, sheet by sheet.
- `rank` on 63 glyphs of each of four real fonts, at `em 16` and `em 64`.
- Odd names (`-`, `#`, `//`, `em`, both spellings of ñ), odd sizes, the largest seed, CR LF, tabs and
  Latin-1. A file that's empty, doubled, cut short, linked or piped in. One that's cut at the end of
  a row is read as a shorter letter, since nothing marks a grid's end.
- Large input: `compare` at `em 2048` took 4 s, and with 501 sizes 9 s. `show` at 144 pt took 2 s.

## 2027-01-09, at ffded33

No new bug. This review looked where the one above didn't: the failures and their places, `soak`, the
pictures, the papers and the options. The program hasn't changed since, so the bug above still stands.

### For the owner to decide
None of these breaks a written rule, but each could mislead a user.

1. **Should `rank` say when the variants face different tests?** `compare` leaves out both of these,
   but `rank` puts them first with no note.
   - Add to the sample file an `em 20` line and some letter, and then a copy of `m plain` under a new
     name. The copy takes that em, so it prints twice as large, and survives to 3 pt against 5.5.
   - Copy `m plain` and move its marks to the bottom row. The same ink survives to 4.5 pt, level with
     `deep` and ahead of `notched`. README.md warns of this, but the report doesn't.
2. **Should a hole count as open when one paper cell of it is left?** The B of DejaVu Sans Mono Bold,
   at `em 40`, survives to 3 pt in `rank`. On newsprint 2 its upper hole is then a single cell, 0.02 mm
   across, and the picture shows newsprint 3, where it's wider. SPEC.md asks for exact counts, but
   README.md doesn't suggest marking a hole.
3. **Should a gap inside a hole get the warning on untested gaps?** At `em 40`, draw a © as a square
   ring 40 cells across and 3 thick, around a block of 16 by 12 with a slot of 8 by 2 in its right
   side. At 3 pt the c is a blot. With `--sizes 12,3` it survives to 3 pt, and no gap is mentioned.
4. **Should `//` start a comment after a heading?** It becomes part of the name. With
   `letter e deep // second try` in the sample, `--prefer deep` keeps `plain` and says `deep is not
   used in e.` And a heading that's commented out, with no blank line above it, joins its grid to the
   one before. Do that to `m notched`, and the font goes from 5.5 pt to `no size`.
5. **Should `compare` list the sizes that it tried?** It lists only the papers, so a slip in `--sizes`
   is hard to see. `--letter` and `--stock` add up when repeated, but a second `--sizes` replaces the
   first. On the sample, `--sizes 3 --sizes 12,6` ends with `The font survives to 6 pt.`, as if nothing
   failed, though every letter fails at 3 pt. And 5,5, written with a decimal comma, is read as 5.
6. **Are the default sizes close enough?** README.md says that a letter may fail at a size that wasn't
   tried. In steps of 0.25 pt, 7 of 132 real glyphs got a larger size. The worst was the ø of DejaVu
   Sans Mono at `em 24`, which went from 3 pt to 10.5, for a hole that splits on one paper.

### What I tried
- 25,740 prints of 220 glyphs from five real fonts, with accents, nested holes and hairlines, judged by
  a separate program. It agreed with every cell of `rank`'s tables, and with each failure's kind,
  place, size and papers. For new holes, I checked only that each one listed is really there.
- `show` and `soak` on each of those glyphs, at a random size. They chose the right paper, and their
  pictures matched the print dot for dot, as did the same drawing on a padded grid three times as
  fine. The ink applied matched the letter's area, and every line of the ledger added up.
- 120 papers, for fibers that repeat or thin out at the edge. Five plain shapes on 600 papers, and at
  up to 144 pt, for failures that the fibers alone would cause. I found neither.
- Repeated options, names such as `,` and `->`, a size of 0.01, UTF-16, and output that's full or
  closed. Lost output exits 3, except for `--help`, where it's 101. The ohm sign and omega count as
  one name, so a font that has both must call one something else.
- Large input: `compare` took 75 s on a font of 188 glyphs. `rank` slows with the square of the number
  of holes, and took 13 s on a speckled scan with 16,000 of them.
