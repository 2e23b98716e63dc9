// Test papers: mats of seeded fibers, along which ink wicks faster than it seeps between them.
import math { tau }
import random
import ./grid { Cell, Grid }

// Paper is simulated in square cells of about 0.02 mm, which is the width of a fiber.
pub const cells_per_point = 18

// How readily ink crosses a cell, in 256ths of the difference from its neighbor at each step. At
// the most, the two end level.
pub const fully_open = 128
pub type Openness = u8 where it <= fully_open

// `bare` is a cell's openness with no fiber, and each fiber that crosses it adds `per_fiber`.
pub table Stock | bare: Openness | per_fiber: Openness | fibers_per_tile: Int {
  coated        | 6              | 3                   | 70
  book          | 18             | 10                  | 60
  newsprint     | 32             | 22                  | 50
}

pub data Paper { stock: Stock, seed: Int }

Paper is Shown {
  fn text(self) -> Text { "{@stock.name} {@seed}" }
}

// Each tile seeds the fibers that start in it, so a larger piece of a paper has the same fibers as
// a smaller one where they overlap. No fiber is longer than a tile is wide.
const tile_side = 64
const shortest_fiber = 20

// How far a fiber may turn in the length of one cell, in radians.
const most_curl = 0.03

fn Paper.number(self) -> i128 { i128(@seed) * Stock.all.size + Int(@stock) }

// Tiles are counted from -1, since fibers also reach in from above and from the left.
fn tile_number(tile: Cell) -> Int { ((tile.y + 1) << 30) + tile.x + 1 }

fn Paper.tile_generator(self, tile: Cell) -> random.Rng {
  random.stream(@number(), tile_number(tile))
}

// A billion tiles is far more than any print spans.
spec fn is_in_use(tile: Cell) -> Bool {
  -1 <= tile.x < 1_000_000_000 and -1 <= tile.y < 1_000_000_000
}

// If they did, the same fibers would repeat, within a letter or from one paper to another.
pub proof fn tiles_never_share_a_seed(a: Paper, b: Paper, here: Cell, there: Cell) {
  require is_in_use(here), is_in_use(there)
  claim if a != b { a.number() != b.number() }
  claim if here != there { tile_number(here) != tile_number(there) }
}

fn cell_under(position: F64) -> Int {
  position.floor().to_int() else panic("a fiber is near its tile")
}

// Returns the cells of one fiber. Each shares a side with the last, since ink only crosses sides.
fn fiber_cells(edit rng: random.Rng, tile: Cell) -> List<Cell> {
  var x = (F64(tile.x) + rng.float()) * F64(tile_side)
  var y = (F64(tile.y) + rng.float()) * F64(tile_side)
  var heading = rng.float() * tau
  curl = (2.0 * rng.float() - 1.0) * most_curl
  var cells = List<Cell>()
  for _ in 0..rng.between(shortest_fiber, tile_side) {
    x += heading.cos()
    cells.push(Cell { x: cell_under(x), y: cell_under(y) })
    y += heading.sin()
    cells.push(Cell { x: cell_under(x), y: cell_under(y) })
    heading += curl
  }

  cells.dedup()
  cells
}

// Returns the openness of each cell in a piece that's cut from the paper's top left corner.
pub fn Paper.cut(self, width: Size, height: Size) -> Grid<Openness> {
  var piece: Grid<Openness> = grid.filled_by(width, height, _ => @stock.bare)
  for tile_y in -1..=height.ceil_div(tile_side) {
    for tile_x in -1..=width.ceil_div(tile_side) {
      tile = Cell { x: tile_x, y: tile_y }
      var rng = @tile_generator(tile)
      for _ in 0..@stock.fibers_per_tile {
        for cell in fiber_cells(edit rng, tile) {
          if not piece.has(cell) { continue }
          piece.set(cell, u8(min(Int(piece.at(cell)) + @stock.per_fiber, fully_open)))
        }
      }
    }
  }

  piece
}
