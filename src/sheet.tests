import random
import ./grid { Cell }

type Side = Int where 0 <= it <= 12

fn random_film(width: Size, height: Size, seed: Int) -> Grid<Ink> {
  var rng = random.new(seed)
  grid.filled_by(width, height, _ => if rng.chance(0.5) {
    0
  } else {
    i32(rng.between(0, full_film))
  })
}

test "wet and dried ink total what was applied, after every step" (
  width: Side,
  height: Side,
  paper: Paper,
) {
  film = random_film(width, height, paper.seed)
  applied = film.rows.sum(row => row.sum(ink => Int(ink)))
  var sheet = Sheet(film, paper)
  expect sheet.totals() == Totals { wet: applied, dried: 0 }
  for _ in 0..steps_to_dry {
    dried_before = sheet.totals().dried
    sheet.step()
    expect sheet.totals().wet + sheet.totals().dried == applied
    expect sheet.totals().dried >= dried_before
    expect sheet.stain().rows.sum(row => row.sum()) == applied
  }

  expect sheet.totals() == Totals { wet: 0, dried: applied }
}

// Every two cells that share a side, in the order that they trade ink.
fn trading_pairs(width: Size, height: Size) -> List<(Cell, Cell)> {
  var pairs = List<(Cell, Cell)>()
  for turn in 0..2 {
    for (right, down) in [(1, 0), (0, 1)] {
      for y in 0..height - down {
        for x in 0..width - right {
          if (x * right + y * down) % 2 == turn {
            pairs.push((Cell { x, y }, Cell { x: x + right, y: y + down }))
          }
        }
      }
    }
  }

  pairs
}

// A slow, plain version of a sheet. Returns the ink that dries in each cell.
fn plain_stain(film: Grid<Ink>, paper: Paper) -> Grid<Int> {
  openness = paper.cut(film.width, film.height())
  pairs = trading_pairs(film.width, film.height())
  var wet = grid.filled_by(film.width, film.height(), cell => Int(film.at(cell)))
  var dried = grid.filled_by(film.width, film.height(), _ => 0)
  for _ in 0..64 {
    for (a, b) in pairs {
      flow = (wet.at(a) - wet.at(b)) * min(openness.at(a), openness.at(b)) / 256
      wet.set(a, wet.at(a) - flow)
      wet.set(b, wet.at(b) + flow)
    }

    dried =
      grid.filled_by(wet.width, wet.height(), cell => dried.at(cell) + min(wet.at(cell), 1024))
    wet = grid.filled_by(wet.width, wet.height(), cell => max(wet.at(cell) - 1024, 0))
  }

  dried
}

fn check_stain(width: Size, height: Size, paper: Paper) {
  film = random_film(width, height, paper.seed)
  var sheet = Sheet(film, paper)
  sheet.dry()
  expect sheet.stain() == plain_stain(film, paper)
}

test "ink dries just where a plain version has it" (width: Side, height: Side, paper: Paper) {
  check_stain(width, height, paper)
}

test "it does so along the whole length of the largest letter" {
  (width, height) = each((2620, 3), (3, 2620))
  check_stain(width, height, Paper { stock: :newsprint, seed: 1 })
}

test "ink goes from wet to dry, at the pace of the less open cell" {
  var wet: List<Ink> = [1000, 0]
  seep(edit wet, [128, 64], 0, 1)
  expect wet == [750, 250]
  seep(edit wet, [0, 128], 0, 1)
  expect wet == [750, 250]
  seep(edit wet, [128, 128], 1, 0)
  expect wet == [500, 500]
}

// A sheet of 31 by 31 cells, with a square of ink in the middle.
fn blot() -> Sheet {
  film: Grid<Ink> = grid.filled_by(31, 31, cell => {
    if 12 <= cell.x <= 18 and 12 <= cell.y <= 18 { full_film } else { 0 }
  })

  Sheet(film, Paper { stock: :newsprint, seed: 1 })
}

test "on even paper, ink spreads about equally in all four directions" {
  var sheet = blot()
  sheet.openness.fill(64)
  sheet.dry()
  stain = sheet.stain()
  amounts = [(10, 15), (20, 15), (15, 10), (15, 20)].map(((x, y)) => stain.at(Cell { x, y }))
  expect amounts.all(a => a > 0 and amounts.all(b => 10 * a > 9 * b))
}

test "ink runs further along a fiber than beside it" {
  var sheet = blot()
  sheet.openness.fill(10)
  for x in 0..31 { sheet.openness[15 * 31 + x] = 128 }
  sheet.dry()
  expect sheet.stain().at(Cell { x: 22, y: 15 }) > 0
  expect sheet.stain().at(Cell { x: 15, y: 22 }) == 0
}

test "ink doesn't wrap around from one row to the next" {
  film: Grid<Ink> = grid.filled_by(30, 4, cell => if cell.x >= 27 { full_film } else { 0 })
  var sheet = Sheet(film, Paper { stock: :newsprint, seed: 1 })
  sheet.dry()
  expect sheet.stain().rows.all(row => row[0] == 0)
}

test "a solid block's ink stays within reach, even on paper that's all fiber" {
  edge = each(60, 61)
  film: Grid<Ink> = grid.filled_by(100, 2, cell => if cell.x < edge { full_film } else { 0 })
  var sheet = Sheet(film, Paper { stock: :newsprint, seed: 1 })
  sheet.openness.fill(fully_open)
  sheet.dry()
  expect sheet.stain().rows.all(row => row[edge + reach..].all(ink => ink == 0))
}
