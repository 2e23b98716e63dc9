// A rectangle of values, such as the ink in a drawing or in a print.

// A position in a grid, counted from 0 at the top left.
pub data Cell { x: Int, y: Int }

// The eight cells around this one.
pub fn Cell.neighbors(self) -> [Cell; 8] {
  claim every other: Cell {
    if max((other.x - @x).abs(), (other.y - @y).abs()) == 1 { result.has(other) }
  }

  (left, right, up, down) = (@x - 1, @x + 1, @y - 1, @y + 1)
  [
    Cell { x: left, y: up },
    Cell { x: @x, y: up },
    Cell { x: right, y: up },
    Cell { x: left, y: @y },
    Cell { x: right, y: @y },
    Cell { x: left, y: down },
    Cell { x: @x, y: down },
    Cell { x: right, y: down },
  ]
}

pub type Grid<T> { pub readonly width: Size, pub readonly rows: List<List<T>> }
  claim every row in @rows { row.size == @width }

// A black and white picture, which is true where there's ink.
pub type Bitmap = Grid<Bool>

pub fn filled_by<T>(width: Size, height: Size, value_at: fn(Cell) -> T) -> Grid<T> {
  Grid {
    width,
    rows: List.filled_by(height, y => List.filled_by(width, x => value_at(Cell { x, y }))),
  }
}

pub fn Grid.height(self) -> Size { @rows.size }

pub fn Grid.has(self, cell: Cell) -> Bool { 0 <= cell.x < @width and 0 <= cell.y < @rows.size }

pub fn Grid.at(self, cell: Cell) -> read T {
  require @has(cell)

  @rows[cell.y][cell.x]
}

pub fn Grid.set(edit self, cell: Cell, take value: T) {
  require @has(cell)

  @rows[cell.y][cell.x] = value
}

// Everything beyond a picture's edges is white.
pub fn is_ink(picture: Bitmap, cell: Cell) -> Bool { picture.has(cell) and picture.at(cell) }

// Whether a straight line from one cell to another meets no ink. It goes from cell to cell by their
// sides, so it can't slip through a diagonal stroke.
pub fn is_white_between(picture: Bitmap, from: Cell, to: Cell) -> Bool {
  (across, down) = (to.x - from.x, to.y - from.y)
  length = across.abs() + down.abs()
  for step in 0..length {
    sideways = (step * across.abs() + length / 2) / length
    cell = Cell {
      x: from.x + sideways * across.sign(),
      y: from.y + (step - sideways) * down.sign(),
    }

    if is_ink(picture, cell) { return false }
  }

  not is_ink(picture, to)
}
