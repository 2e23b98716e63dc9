# Reviews

## 2027-01-09, at 77c1b90

One small bug, in how marked gaps are counted and reported. I found no wrong count of pieces or
holes, and no wrong pass, rank, verdict or choice.

### Bug: marks on the two sides of a diagonal stroke are taken for one gap

    em 10
    letter 0 slashed
    .###.
    #...#
    #.+##
    #.#+#
    ##..#
    #...#
    .###.

**The right answer** is two gaps. README.md says that a `+` is white, and that white touches white
only along a side, and NOTES.md joins only marks that touch. These two meet at a corner, across the
slash, and are in different holes. With one mark at a time, `rank` says that row 4, column 4 fills
at 4.5 pt, and row 3, column 3 at 4 pt. It should report both.

**What it did.** `count` gives 2 holes and 1 gap. `rank` reports one failure, and sends the designer
to the hole whose mark is still white at that size:

    slashed  4.5 pt  a marked gap fills (row 3, column 3), on 2 papers, such as newsprint 1

The size that the letter survives to is right.

### For the owner to decide
Each of these follows the rules as they're written, but could hurt a user.

1. **Should a pinhole fail a size?** A narrow trap often leaves one as it fills, and does so at the
   large sizes, which wipes out all the smaller ones. In the sample `m plain`, make columns 6, 9, 15
   and 18 white in rows 3 to 5. `rank` goes from 5.5 pt to `no size`, for holes of 1 to 5 paper cells
   at 12 pt, and `compare` says `hurts` on coated and book. An unaltered M of DejaVu Sans Mono Bold,
   at `em 64`, also gets `no size`. SPEC.md asks for exact counts, but README.md says only that "a
   notch that's meant to fill needs no mark".
   - Cut just rows 4 and 5, and `compare` chooses that trap. The font then goes from 5.5 pt to
     `no size`, for a pinhole on 2 of the 60 papers. You accepted that a choice can make the size
     larger, but perhaps not by this much.
   - A pinhole reads just like the whole gap sealing, and can hide it. The deeper trap's right gap
     seals at 4 pt, which `rank` reports with `--sizes 6,5,4.5,4` and leaves out by default.
2. **Should one mark silence the warning for all of a letter's gaps?** Take an m at `em 40` with five
   rows of ink above eleven of `#####.......#####.#####`, and a `+` in the middle of the wide gap
   alone. At 5 pt it prints as an n. With `--sizes 6,5,4` it survives to 4 pt, and neither `rank`
   nor `compare` mentions an untested gap.
3. **Should a stroke that vanishes fail a size?** An L at `em 100`, with a stem 12 cells wide and a
   foot 1 cell thick, prints as an I at 3 pt. It passes, with no note, and no mark can ask for ink
   to stay.
4. **Should `--prefer` take a variant that hurts?** This is the open question in NOTES.md. The way
   round it, `--base NAME --prefer NAME`, is refused once any requested letter lacks the variant, as
   an i with no trap would. Then the only way to see the whole font in that style is to edit the file.
5. **Should a shifted letter be compared?** The sample `ñ plain`, with no mark and moved down two
   rows, `hurts` against itself on newsprint, by 7 losses to 1. README.md warns of this, but the
   report doesn't.

### What I tried
- About 2,500 random grids and glyphs of real fonts. `count` agreed with a separate count, and so
  did the counts above each picture in `show`, against the dots of the picture.
- 578 runs of `compare` on 120 generated fonts, with and without `--base` and `--prefer`. Each report
  matched one worked out separately from `rank`, sheet by sheet.
- `rank` on 63 glyphs of each of four real fonts, at `em 16` and `em 64`.
- Odd names (`-`, `#`, `//`, `em`, both spellings of ñ), odd sizes, the largest seed, CR LF, tabs and
  Latin-1. A file that's empty, doubled, cut short, linked or piped in. One that's cut at the end of
  a row is read as a shorter letter, since nothing marks a grid's end.
- Large input: `compare` at `em 2048` took 4 s, and with 501 sizes 9 s. `show` at 144 pt took 2 s.
