import random
import ./helpers { variant }
import ./letters { Em }
import ./paper { Stock }

const newsprint = Paper { stock: :newsprint, seed: 1 }

fn black_cells(image: Bitmap) -> Int { image.rows.sum(row => row.count(is_ink => is_ink)) }

test "a cell gets ink for the share of it that's covered" {
  dot = variant(12, "#")  // At 1 point, this is a cell and a half wide.
  film = Scale(dot, 1).film(dot.ink)
  expect film.width == 2 + 2 * margin and film.height() == film.width
  expect film.rows[margin][margin - 1..margin + 3] == [0, 65_536, 32_768, 0]
  expect film.rows[margin + 1][margin - 1..margin + 3] == [0, 32_768, 16_384, 0]
}

type SmallSize = Int where 1 <= it <= 400
type SmallEm = Em where 6 <= it <= 200

test "the ink applied is the letter's area, less under one unit a cell" (
  em: SmallEm,
  hundredths: SmallSize,
  seed: Int,
) {
  var rng = random.new(seed)
  ink = grid.filled_by(5, 7, _ => rng.chance(0.5))
  inked = stamp(Variant { name: "", em, ink, gaps: [] }, Points.units(hundredths), newsprint)
  side = F64(hundredths) / 100.0 * 18.0 / F64(em)
  shortfall = F64(black_cells(ink)) * side * side * 65_536.0 - F64(inked.applied)
  expect -0.001 < shortfall < (5.0 * side + 1.0) * (7.0 * side + 1.0)
}

test "the longest letter is inked as fully at its far end as at its start" {
  (shape, across, down) = each(("#".repeat(96), 2592, 27), ("# ".repeat(96), 27, 2592))
  bar = variant(96, shape)  // At 144 points, each of its cells is 27 of the paper's wide.
  expected: Grid<Ink> = grid.filled_by(across + 2 * margin, down + 2 * margin, cell => {
    is_covered = margin <= cell.x < margin + across and margin <= cell.y < margin + down
    if is_covered { 65_536 } else { 0 }
  })

  expect Scale(bar, 144).film(bar.ink) == expected
}

test "an even stain looks black from a quarter of a full film" {
  ink: Ink = each(16_383, 16_384)
  seen = appearance(Sheet(grid.filled_by(5, 5, _ => ink), newsprint))
  expect seen.at(Cell { x: 2, y: 2 }) == (ink == 16_384)
}

test "a finer grid of the same shape prints the same" {
  size: Points = each(1.0, 3.37)
  expect print(variant(3, "#. ##"), size, newsprint)
    == print(variant(6, "##.. ##.. #### ####"), size, newsprint)
}

type Padding = Int where 0 <= it <= 12

test "a variant meets the same fibers, whatever its name and the size of its grid" (
  paper: Paper,
  right: Padding,
  below: Padding,
) {
  plain = variant(8, "### #.# ##.")
  ink = grid.filled_by(3 + right, 3 + below, cell => grid.is_ink(plain.ink, cell))
  small = print(plain, 3, paper)
  large = print(Variant { ..plain, name: "padded", ink }, 3, paper)
  expect large == grid.filled_by(large.width, large.height(), cell => grid.is_ink(small, cell))
}

test "a shape grows as it prints, and most on newsprint" {
  areas = Stock.all.map(stock => black_cells(print(variant(1, "#"), 2, Paper { stock, seed: 1 })))
  expect 36 * 36 < areas[0] < areas[1] < areas[2]
}

test "the middle of a drawn cell is found on the paper" {
  expect Scale(variant(4, "##"), 2).under(Cell { x: 1, y: 0 })
    == Cell { x: margin + 13, y: margin + 4 }
}

test "a letter may be two inches long, and no more" {
  expect fits(variant(1, "##"), 72) and not fits(variant(1, "##"), 72.01)
  expect not fits(variant(16_384, "# #"), Points.units(Int.max_value()))
}
