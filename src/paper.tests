type Side = Int where 0 <= it <= 140

test "a smaller piece has the same fibers as a larger one" (
  paper: Paper,
  width: Side,
  height: Side,
) {
  small = paper.cut(width, height)
  large = paper.cut(200, 200)
  expect small == grid.filled_by(width, height, cell => large.at(cell))
}

test "another seed gives other fibers" {
  stock = each(Stock.all)
  expect Paper { stock, seed: 1 }.cut(40, 40) != Paper { stock, seed: each(0, 2, -1) }.cut(40, 40)
}

test "a fiber is unbroken, and reaches no further than the next tile" (seed: Int) {
  var rng = random.new(seed)
  cells = fiber_cells(edit rng, Cell { x: 0, y: 0 })
  expect cells.size >= shortest_fiber / 2
  for i in 1..cells.size {
    expect (cells[i].x - cells[i - 1].x).abs() + (cells[i].y - cells[i - 1].y).abs() == 1
  }

  expect cells.all(cell => -64 <= cell.x < 128 and -64 <= cell.y < 128)
}

fn total_openness(stock: Stock) -> Int {
  Paper { stock, seed: 1 }.cut(100, 100).rows.sum(row => row.sum(cell => Int(cell)))
}

test "newsprint is the most open stock, and coated paper the least" {
  expect total_openness(:coated) < total_openness(:book) < total_openness(:newsprint)
}

// The largest letter, with its margins, spans 41 tiles.
const most_tiles = 42

test "no two tiles of the usual papers start with the same fiber" {
  var seen = Set<List<Cell>>(), tiles = 0
  for stock in Stock.all {
    for seed in 1..=3 {
      for y in -1..=most_tiles {
        for x in -1..=most_tiles {
          var rng = Paper { stock, seed }.tile_generator(Cell { x, y })
          seen.add(fiber_cells(edit rng, Cell { x: 0, y: 0 }))
          tiles += 1
        }
      }
    }
  }

  expect seen.size == tiles
}

// Cuts a strip as long as the largest letter, and returns the cells of each tile along it.
fn tiles_along(paper: Paper, step: Cell) -> List<List<Openness>> {
  length = (most_tiles - 1) * tile_side
  strip = paper.cut(tile_side + step.x * length, tile_side + step.y * length)
  List.filled_by(most_tiles, tile => List.filled_by(tile_side * tile_side, at => strip.at(Cell {
    x: step.x * tile * tile_side + at % tile_side,
    y: step.y * tile * tile_side + at / tile_side,
  })))
}

test "fibers never repeat or thin out, across or down the largest letter" {
  paper = Paper { stock: each(Stock.all), seed: 1 }
  tiles = tiles_along(paper, each(Cell { x: 1, y: 0 }, Cell { x: 0, y: 1 }))
  for later, tile in tiles {
    expect tile.size / 4 < tile.count(cell => cell > paper.stock.bare) < tile.size * 3 / 4

    // By chance alone, two tiles agree in about a third of their cells.
    for earlier in tiles[..later] {
      var alike = 0
      for at, cell in tile {
        if cell == earlier[at] { alike += 1 }
      }

      expect alike < tile.size / 2
    }
  }
}

test "the largest letter has the same fibers as a small one, where they overlap" {
  paper = Paper { stock: :book, seed: 1 }
  small = paper.cut(70, 70)
  (width, height) = each((most_tiles * tile_side, 70), (70, most_tiles * tile_side))
  large = paper.cut(width, height)
  expect small == grid.filled_by(70, 70, cell => large.at(cell))
}
