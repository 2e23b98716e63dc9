// Finds the separate pieces of ink in a picture, and the holes in them.
import ./grid { Bitmap, Cell, Grid }

pub data Counts { pieces: Size, holes: Size }

Counts is Shown {
  fn text(self) -> Text {
    "{@pieces.with_noun("piece", "pieces")}, {@holes.with_noun("hole", "holes")}"
  }
}

// A piece of ink, a hole, or the white around the letter. Its cells are in the framed picture.
pub data Region { is_ink: Bool, cells: List<Cell> }

// A region's label is its position in `all`.
pub type Regions { pub readonly all: List<Region>, labels: Grid<Int> }

// The label of the white around the letter.
pub const outside = 0

const unlabeled = -1

// The one rule for touching. Ink touches ink along a side or at a corner, but white touches white
// only along a side. So a diagonal stroke holds together, and no white leaks through it.
fn touches(picture: Bitmap, a: Cell, b: Cell) -> Bool {
  if not picture.has(a) or not picture.has(b) or picture.at(a) != picture.at(b) { return false }
  across = (a.x - b.x).abs()
  down = (a.y - b.y).abs()
  if picture.at(a) { max(across, down) == 1 } else { across + down == 1 }
}

// Each cell after the first touches an earlier one, so the cells are all joined.
spec fn is_joined(picture: Bitmap, cells: [Cell]) -> Bool {
  every later in 1..cells.size {
    any earlier in 0..later { touches(picture, cells[earlier], cells[later]) }
  }
}

spec fn has_same_shape(labels: Grid<Int>, picture: Bitmap) -> Bool {
  labels.width == picture.width and labels.rows.size == picture.rows.size
}

// Labels `start` and every cell that's joined to it, and returns them.
fn flood(picture: Bitmap, edit labels: Grid<Int>, start: Cell, label: Size) -> List<Cell> {
  proved require has_same_shape(labels, picture), picture.has(start), labels.at(start) == unlabeled
  claim has_same_shape(labels, picture)
  claim result.size > 0 and result[0] == start and is_joined(picture, result)
  claim every cell in result {
    picture.has(cell)
      and picture.at(cell) == picture.at(start)
      and (old labels).at(cell) == unlabeled
  }

  claim every cell: Cell {
    if picture.has(cell) {
      labels.at(cell) == if result.has(cell) { label } else { (old labels).at(cell) }
    }
  }

  claim every cell in result {
    every other: Cell {
      if touches(picture, cell, other) { labels.at(other) != unlabeled }
    }
  }

  var found: List<Cell> = [start], next = 0
  labels.set(start, label)
  while next < found.size {
    // A cell is only found from one that was found before, which keeps the region joined.
    invariant found.size > 0 and found[0] == start and is_joined(picture, found)
    invariant every each in found {
      picture.has(each)
        and picture.at(each) == picture.at(start)
        and (old labels).at(each) == unlabeled
    }

    invariant every done in 0..next {
      every other: Cell {
        if touches(picture, found[done], other) { labels.at(other) != unlabeled }
      }
    }

    cell = found[next]
    neighbors = cell.neighbors()
    for tried, neighbor in neighbors {
      invariant every each: Cell {
        if picture.has(each) {
          labels.at(each) == if found.has(each) { label } else { (old labels).at(each) }
        }
      }

      invariant every done in 0..next {
        every other: Cell {
          if touches(picture, found[done], other) { labels.at(other) != unlabeled }
        }
      }

      invariant every i in 0..tried {
        if touches(picture, cell, neighbors[i]) { labels.at(neighbors[i]) != unlabeled }
      }

      if touches(picture, cell, neighbor) and labels.at(neighbor) == unlabeled {
        labels.set(neighbor, label)
        found.push(neighbor)
      }
    }

    next += 1
  }

  found
}

// Every label names a region that lists its cell, and cells that touch have the same label. Every
// region is joined and of one color, and holds only cells with its label.
spec fn is_exact_so_far(picture: Bitmap, all: [Region], labels: Grid<Int>) -> Bool {
  has_same_shape(labels, picture)
    and every cell: Cell {
      if picture.has(cell) and labels.at(cell) != unlabeled {
        0 <= labels.at(cell) < all.size and all[labels.at(cell)].cells.has(cell)
      }
    }
    and every a: Cell {
      every b: Cell {
        if touches(picture, a, b) { labels.at(a) == labels.at(b) }
      }
    }
    and every label in 0..all.size {
      all[label].cells.size > 0
        and is_joined(picture, all[label].cells)
        and every cell in all[label].cells {
          picture.has(cell) and picture.at(cell) == all[label].is_ink and labels.at(cell) == label
        }
    }
}

// Divides a picture into regions, in the order that their first cells would be read.
fn divide(picture: Bitmap) -> Regions {
  claim is_exact_so_far(picture, result.all, result.labels)
  claim every cell: Cell {
    if picture.has(cell) { result.labels.at(cell) != unlabeled }
  }

  var labels = grid.filled_by(picture.width, picture.height(), _ => unlabeled)
  var all = List<Region>()
  for y in 0..picture.height() {
    invariant is_exact_so_far(picture, all, labels)

    for x in 0..picture.width {
      invariant is_exact_so_far(picture, all, labels)
      invariant every cell: Cell {
        if picture.has(cell) and (cell.y < y or (cell.y == y and cell.x < x)) {
          labels.at(cell) != unlabeled
        }
      }

      start = Cell { x, y }
      if labels.at(start) != unlabeled { continue }
      cells = flood(picture, edit labels, start, all.size)
      all.push(Region { is_ink: picture.at(start), cells })
    }
  }

  Regions { all, labels }
}

// The picture gets a white frame, so that all the white that reaches an edge is one region, and the
// first.
pub fn find(picture: Bitmap) -> Regions {
  divide(grid.filled_by(picture.width + 2, picture.height() + 2, cell => {
    grid.is_ink(picture, Cell { x: cell.x - 1, y: cell.y - 1 })
  }))
}

// Returns the label of a cell of the picture that was passed to `find`.
pub fn Regions.label_at(self, cell: Cell) -> Int {
  @labels.at(Cell { x: cell.x + 1, y: cell.y + 1 })
}

pub fn Regions.counts(self) -> Counts {
  Counts {
    pieces: @all.count(region => region.is_ink),
    holes: @all[outside + 1..].count(region => not region.is_ink),
  }
}

// Returns the cells of a piece or a hole in the picture that was passed to `find`, top left first.
pub fn Region.picture_cells(self) -> List<Cell> {
  @cells.map(cell => Cell { x: cell.x - 1, y: cell.y - 1 })
}
