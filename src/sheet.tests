import random
import ./grid { Cell }

type Side = Int where 0 <= it <= 12

fn random_film(width: Side, height: Side, seed: Int) -> Grid<Ink> {
  var rng = random.new(seed)
  grid.filled_by(width, height, _ => if rng.chance(0.5) {
    0
  } else {
    i32(rng.between(0, full_film))
  })
}

test "wet and dried ink total what was applied, after every step" (
  width: Side,
  height: Side,
  paper: Paper,
) {
  film = random_film(width, height, paper.seed)
  applied = film.rows.sum(row => row.sum(ink => Int(ink)))
  var sheet = Sheet(film, paper)
  expect sheet.totals() == Totals { wet: applied, dried: 0 }
  for _ in 0..steps_to_dry {
    dried_before = sheet.totals().dried
    sheet.step()
    expect sheet.totals().wet + sheet.totals().dried == applied
    expect sheet.totals().dried >= dried_before
    expect sheet.stain().rows.sum(row => row.sum()) == applied
  }

  expect sheet.totals() == Totals { wet: 0, dried: applied }
}

test "ink goes from wet to dry, at the pace of the less open cell" {
  var wet: List<Ink> = [1000, 0]
  seep(edit wet, [128, 64], 0, 1)
  expect wet == [750, 250]
  seep(edit wet, [0, 128], 0, 1)
  expect wet == [750, 250]
  seep(edit wet, [128, 128], 1, 0)
  expect wet == [500, 500]
}

// A sheet of 31 by 31 cells, with a square of ink in the middle.
fn blot() -> Sheet {
  film: Grid<Ink> = grid.filled_by(31, 31, cell => {
    if 12 <= cell.x <= 18 and 12 <= cell.y <= 18 { full_film } else { 0 }
  })

  Sheet(film, Paper { stock: :newsprint, seed: 1 })
}

test "on even paper, ink spreads about equally in all four directions" {
  var sheet = blot()
  sheet.openness.fill(64)
  sheet.dry()
  stain = sheet.stain()
  amounts = [(10, 15), (20, 15), (15, 10), (15, 20)].map(((x, y)) => stain.at(Cell { x, y }))
  expect amounts.all(a => a > 0 and amounts.all(b => 10 * a > 9 * b))
}

test "ink runs further along a fiber than beside it" {
  var sheet = blot()
  sheet.openness.fill(10)
  for x in 0..31 { sheet.openness[15 * 31 + x] = 128 }
  sheet.dry()
  expect sheet.stain().at(Cell { x: 22, y: 15 }) > 0
  expect sheet.stain().at(Cell { x: 15, y: 22 }) == 0
}

test "ink doesn't wrap around from one row to the next" {
  film: Grid<Ink> = grid.filled_by(30, 4, cell => if cell.x >= 27 { full_film } else { 0 })
  var sheet = Sheet(film, Paper { stock: :newsprint, seed: 1 })
  sheet.dry()
  expect sheet.stain().rows.all(row => row[0] == 0)
}

test "a solid block's ink stays within reach, even on paper that's all fiber" {
  edge = each(60, 61)
  film: Grid<Ink> = grid.filled_by(100, 2, cell => if cell.x < edge { full_film } else { 0 })
  var sheet = Sheet(film, Paper { stock: :newsprint, seed: 1 })
  sheet.openness.fill(fully_open)
  sheet.dry()
  expect sheet.stain().rows.all(row => row[edge + reach..].all(ink => ink == 0))
}
