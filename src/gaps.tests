import random
import ./helpers { variant }

// Whether two marks share a side, or a corner where ink doesn't run between them.
fn meet(a: Cell, b: Cell, ink: Bitmap) -> Bool {
  match ((a.x - b.x).abs(), (a.y - b.y).abs()) {
    (0, 1) | (1, 0) => true
    (1, 1) => not ink.rows[a.y][b.x] or not ink.rows[b.y][a.x]
    else => false
  }
}

// Adds the marks one at a time, and merges each with all the gaps that it meets.
fn plain_gaps(marks: [Cell], ink: Bitmap) -> List<List<Cell>> {
  var found = List<List<Cell>>()
  for mark in marks {
    met = found.filter(gap => gap.any(other => meet(mark, other, ink)))
    found.retain(gap => not met.has(gap))
    found.push(in_reading_order(met.flat_map(gap => copy gap) + [mark]))
  }

  found.sorted_by(gap => (gap[0].y, gap[0].x))
}

fn in_reading_order(cells: [Cell]) -> List<Cell> { cells.sorted_by(cell => (cell.y, cell.x)) }

test "gaps agree with a plain version, start at their top left and stay in one hole" (seed: Int) {
  var rng = random.new(seed), marks = List<Cell>()
  mix = ["#.+", "##+", "#++", "###.++", "#..++"][rng.below(5)]
  symbols = grid.filled_by(rng.between(1, 9), rng.between(1, 9), _ => mix[rng.below(mix.size)])
  rows = symbols.rows.map(row => "{row.utf8_lossy()}#")
  for y, row in rows {
    for x, symbol in row.bytes {
      if symbol == '+' { marks.push(Cell { x, y }) }
    }
  }

  drawing = variant(8, rows.join(" "))
  expect drawing.gaps.map(gap => in_reading_order(gap)) == plain_gaps(marks, drawing.ink)
  drawn = regions.find(drawing.ink)
  for gap in drawing.gaps {
    expect gap[0] == in_reading_order(gap)[0]
    expect gap.all(mark => drawn.label_at(mark) == drawn.label_at(gap[0]))
  }
}
