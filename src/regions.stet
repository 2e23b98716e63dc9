// Finds the separate pieces of ink in a picture, and the holes in them.
import ./grid { Bitmap, Cell, Grid }

pub data Counts { pieces: Size, holes: Size }

Counts is Shown {
  fn text(self) -> Text {
    "{@pieces.with_noun("piece", "pieces")}, {@holes.with_noun("hole", "holes")}"
  }
}

// A piece of ink, a hole, or the white around the letter.
pub data Region { is_ink: Bool, cells: List<Cell> }

// A region's label is its position in `all`.
pub type Regions { pub readonly all: List<Region>, labels: Grid<Int> }

// The label of the white around the letter.
pub const outside = 0

const unlabeled = -1

// The one rule for touching. Ink touches ink along a side or at a corner, but white touches white
// only along a side. So a diagonal stroke holds together, and no white leaks through it.
fn touches(picture: Bitmap, a: Cell, b: Cell) -> Bool {
  if not picture.has(a) or not picture.has(b) or picture.at(a) != picture.at(b) { return false }
  across = (a.x - b.x).abs()
  down = (a.y - b.y).abs()
  if picture.at(a) { max(across, down) == 1 } else { across + down == 1 }
}

// Labels `start` and every cell that's joined to it, and returns them.
fn flood(picture: Bitmap, edit labels: Grid<Int>, start: Cell, label: Size) -> List<Cell> {
  var found: List<Cell> = [start], next = 0
  labels.set(start, label)
  while next < found.size {
    cell = found[next]
    for y in cell.y - 1..cell.y + 2 {
      for x in cell.x - 1..cell.x + 2 {
        neighbor = Cell { x, y }
        if touches(picture, cell, neighbor) and labels.at(neighbor) == unlabeled {
          labels.set(neighbor, label)
          found.push(neighbor)
        }
      }
    }

    next += 1
  }

  found
}

// Divides a picture into regions, in the order that their first cells would be read.
fn divide(picture: Bitmap) -> Regions {
  var labels = grid.filled_by(picture.width, picture.height(), _ => unlabeled)
  var all = List<Region>()
  for y in 0..picture.height() {
    for x in 0..picture.width {
      start = Cell { x, y }
      if labels.at(start) != unlabeled { continue }
      cells = flood(picture, edit labels, start, all.size)
      all.push(Region { is_ink: picture.at(start), cells })
    }
  }

  Regions { all, labels }
}

// The picture gets a white frame, so that all the white that reaches an edge is one region, and the
// first. A region's cells include the frame, so they count from 1, as rows and columns do.
pub fn find(picture: Bitmap) -> Regions {
  divide(grid.filled_by(picture.width + 2, picture.height() + 2, cell => {
    grid.is_ink(picture, Cell { x: cell.x - 1, y: cell.y - 1 })
  }))
}

// Returns the label of a cell of the picture that was passed to `find`.
pub fn Regions.label_at(self, cell: Cell) -> Int {
  @labels.at(Cell { x: cell.x + 1, y: cell.y + 1 })
}

pub fn Regions.counts(self) -> Counts {
  Counts {
    pieces: @all.count(region => region.is_ink),
    holes: @all[outside + 1..].count(region => not region.is_ink),
  }
}
