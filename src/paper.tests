type Side = Int where 0 <= it <= 140

test "a smaller piece has the same fibers as a larger one" (
  paper: Paper,
  width: Side,
  height: Side,
) {
  small = paper.cut(width, height)
  large = paper.cut(200, 200)
  expect small == grid.filled_by(width, height, cell => large.at(cell))
}

test "another seed gives other fibers" {
  stock = each(Stock.all)
  expect Paper { stock, seed: 1 }.cut(40, 40) != Paper { stock, seed: each(0, 2, -1) }.cut(40, 40)
}

test "a fiber is unbroken, and reaches no further than the next tile" (seed: Int) {
  var rng = random.new(seed)
  cells = fiber_cells(edit rng, Cell { x: 0, y: 0 })
  expect cells.size >= shortest_fiber / 2
  for i in 1..cells.size {
    expect (cells[i].x - cells[i - 1].x).abs() + (cells[i].y - cells[i - 1].y).abs() == 1
  }

  expect cells.all(cell => -64 <= cell.x < 128 and -64 <= cell.y < 128)
}

fn total_openness(stock: Stock) -> Int {
  Paper { stock, seed: 1 }.cut(100, 100).rows.sum(row => row.sum(cell => Int(cell)))
}

test "newsprint is the most open stock, and coated paper the least" {
  expect total_openness(:coated) < total_openness(:book) < total_openness(:newsprint)
}
