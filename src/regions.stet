// Finds the separate pieces of ink in a picture, and the holes in them.
import ./grid { Bitmap, Cell, Grid }

pub data Counts { pieces: Size, holes: Size }

Counts is Shown {
  fn text(self) -> Text {
    "{@pieces.with_noun("piece", "pieces")}, {@holes.with_noun("hole", "holes")}"
  }
}

// A piece of ink, a hole, or the white around the letter. Its cells are in the framed picture.
pub data Region { is_ink: Bool, cells: List<Cell> }

// A region's label is its position in `all`, and `labels` has one for each cell of the framed
// picture.
pub type Regions { pub readonly all: List<Region>, pub readonly labels: Grid<Int> }

// The label of the white around the letter.
pub const outside = 0

const unlabeled = -1
const top_left = Cell { x: 0, y: 0 }

spec fn are_adjacent(a: Int, b: Int) -> Bool { a + 1 == b or b + 1 == a }

spec fn share_a_side(a: Cell, b: Cell) -> Bool {
  (a.x == b.x and are_adjacent(a.y, b.y)) or (a.y == b.y and are_adjacent(a.x, b.x))
}

spec fn share_a_corner(a: Cell, b: Cell) -> Bool {
  are_adjacent(a.x, b.x) and are_adjacent(a.y, b.y)
}

// The one rule for touching. Ink touches ink along a side or at a corner, but white touches white
// only along a side. So a diagonal stroke holds together, and no white leaks through it.
fn touches(picture: Bitmap, a: Cell, b: Cell) -> Bool {
  claim result
    == (picture.has(a)
      and picture.has(b)
      and picture.at(a) == picture.at(b)
      and (share_a_side(a, b) or (picture.at(a) and share_a_corner(a, b))))

  if not picture.has(a) or not picture.has(b) or picture.at(a) != picture.at(b) { return false }
  across = (a.x - b.x).abs()
  down = (a.y - b.y).abs()
  if picture.at(a) { max(across, down) == 1 } else { across + down == 1 }
}

// Each cell after the first touches an earlier one, so the cells are all joined.
spec fn is_joined(picture: Bitmap, cells: [Cell]) -> Bool {
  every later in 1..cells.size {
    any earlier in 0..later { touches(picture, cells[earlier], cells[later]) }
  }
}

spec fn has_same_shape(labels: Grid<Int>, picture: Bitmap) -> Bool {
  labels.width == picture.width and labels.rows.size == picture.rows.size
}

// Labels `start` and every cell that's joined to it, and returns them.
fn flood(picture: Bitmap, edit labels: Grid<Int>, start: Cell, label: Size) -> List<Cell> {
  proved require has_same_shape(labels, picture), picture.has(start), labels.at(start) == unlabeled
  claim has_same_shape(labels, picture)
  claim result.size > 0 and result[0] == start and is_joined(picture, result)
  claim every cell in result {
    picture.has(cell)
      and picture.at(cell) == picture.at(start)
      and (old labels).at(cell) == unlabeled
  }

  claim every cell: Cell {
    if picture.has(cell) {
      labels.at(cell) == if result.has(cell) { label } else { (old labels).at(cell) }
    }
  }

  claim every cell in result {
    every other: Cell {
      if touches(picture, cell, other) { labels.at(other) != unlabeled }
    }
  }

  var found: List<Cell> = [start], next = 0
  labels.set(start, label)
  while next < found.size {
    // A cell is only found from one that was found before, which keeps the region joined.
    invariant found.size > 0 and found[0] == start and is_joined(picture, found)
    invariant every each in found {
      picture.has(each)
        and picture.at(each) == picture.at(start)
        and (old labels).at(each) == unlabeled
    }

    invariant every done in 0..next {
      every other: Cell {
        if touches(picture, found[done], other) { labels.at(other) != unlabeled }
      }
    }

    cell = found[next]
    neighbors = cell.neighbors()
    for tried, neighbor in neighbors {
      invariant every each: Cell {
        if picture.has(each) {
          labels.at(each) == if found.has(each) { label } else { (old labels).at(each) }
        }
      }

      invariant every done in 0..next {
        every other: Cell {
          if touches(picture, found[done], other) { labels.at(other) != unlabeled }
        }
      }

      invariant every i in 0..tried {
        if touches(picture, cell, neighbors[i]) { labels.at(neighbors[i]) != unlabeled }
      }

      if touches(picture, cell, neighbor) and labels.at(neighbor) == unlabeled {
        labels.set(neighbor, label)
        found.push(neighbor)
      }
    }

    next += 1
  }

  found
}

// Every label names a region that lists its cell, and cells that touch have the same label. Every
// region is joined and of one color, and holds only cells with its label.
spec fn is_exact_so_far(picture: Bitmap, all: [Region], labels: Grid<Int>) -> Bool {
  has_same_shape(labels, picture)
    and every cell: Cell {
      if picture.has(cell) and labels.at(cell) != unlabeled {
        0 <= labels.at(cell) < all.size and all[labels.at(cell)].cells.has(cell)
      }
    }
    and every a: Cell {
      every b: Cell {
        if touches(picture, a, b) { labels.at(a) == labels.at(b) }
      }
    }
    and every label in 0..all.size {
      all[label].cells.size > 0
        and is_joined(picture, all[label].cells)
        and every cell in all[label].cells {
          picture.has(cell) and picture.at(cell) == all[label].is_ink and labels.at(cell) == label
        }
    }
}

// The same, with every cell in a region.
spec fn is_exact(picture: Bitmap, regions: Regions) -> Bool {
  is_exact_so_far(picture, regions.all, regions.labels) and every cell: Cell {
    if picture.has(cell) { regions.labels.at(cell) != unlabeled }
  }
}

// Divides a picture into regions, in the order that their first cells would be read.
fn divide(picture: Bitmap) -> Regions {
  claim is_exact(picture, result)
  claim if picture.has(top_left) { result.labels.at(top_left) == 0 }

  var labels = grid.filled_by(picture.width, picture.height(), _ => unlabeled)
  var all = List<Region>()
  for y in 0..picture.height() {
    for x in 0..picture.width {
      invariant is_exact_so_far(picture, all, labels)
      invariant if picture.has(top_left) {
        if y == 0 and x == 0 { all.size == 0 } else { labels.at(top_left) == 0 }
      }

      invariant every cell: Cell {
        if picture.has(cell) and (cell.y < y or (cell.y == y and cell.x < x)) {
          labels.at(cell) != unlabeled
        }
      }

      start = Cell { x, y }
      if labels.at(start) != unlabeled { continue }
      cells = flood(picture, edit labels, start, all.size)
      all.push(Region { is_ink: picture.at(start), cells })
    }
  }

  Regions { all, labels }
}

spec fn is_on_edge(picture: Bitmap, cell: Cell) -> Bool {
  picture.has(cell)
    and (cell.x == 0
      or cell.y == 0
      or cell.x == picture.width - 1
      or cell.y == picture.rows.size - 1)
}

spec fn is_framed(whole: Bitmap, picture: Bitmap) -> Bool {
  whole.width == picture.width + 2
    and whole.rows.size == picture.rows.size + 2
    and every cell: Cell {
      if whole.has(cell) {
        whole.at(cell) == (not is_on_edge(whole, cell) and picture.rows[cell.y - 1][cell.x - 1])
      }
    }
}

// Returns the picture with a white frame, so that all the white that reaches an edge is joined.
fn framed(picture: Bitmap) -> Bitmap {
  claim is_framed(result, picture)

  grid.filled_by(picture.width + 2, picture.height() + 2, cell => {
    grid.is_ink(picture, Cell { x: cell.x - 1, y: cell.y - 1 })
  })
}

// A white frame is all one region, since each of its cells touches the next.
proof fn frame_is_one_region(picture: Bitmap, regions: Regions, cell: Cell) {
  require is_exact(picture, regions), is_on_edge(picture, cell)
  require every each: Cell {
    if is_on_edge(picture, each) { not picture.at(each) }
  }

  claim regions.labels.at(cell) == regions.labels.at(top_left)
  decreases cell.x + cell.y

  if cell != top_left {
    is_in_row = cell.x > 0 and (cell.y == 0 or cell.y == picture.rows.size - 1)
    previous = if is_in_row {
      Cell { x: cell.x - 1, y: cell.y }
    } else {
      Cell { x: cell.x, y: cell.y - 1 }
    }

    frame_is_one_region(picture, regions, previous)

    // Cells that touch have the same label, so it's passed along the frame.
    prove touches(picture, previous, cell)
  }
}

// A hole is white that doesn't reach the frame.
spec fn is_hole(picture: Bitmap, region: Region) -> Bool {
  every cell in region.cells {
    picture.has(cell) and not picture.at(cell) and not is_on_edge(picture, cell)
  }
}

spec fn is_piece(picture: Bitmap, region: Region) -> Bool {
  every cell in region.cells { grid.is_ink(picture, cell) }
}

// A cell of the picture itself is in a region of its color, and white on an edge is never a hole.
spec fn label_fits(picture: Bitmap, regions: Regions, cell: Cell) -> Bool {
  label = regions.label_at(cell)
  regions.all[label].is_ink == picture.at(cell)
    and (picture.at(cell) or not is_on_edge(picture, cell) or label == outside)
}

proof fn frame_keeps_labels(picture: Bitmap, whole: Bitmap, regions: Regions, cell: Cell) {
  require is_framed(whole, picture), is_exact(whole, regions), picture.has(cell)
  require every each: Cell {
    if is_on_edge(whole, each) { regions.labels.at(each) == outside }
  }

  claim label_fits(picture, regions, cell)

  inner = Cell { x: cell.x + 1, y: cell.y + 1 }
  if is_on_edge(picture, cell) and not picture.at(cell) {
    // White on an edge touches one of the frame's four sides.
    prove touches(whole, inner, Cell { ..inner, x: 0 })
      or touches(whole, inner, Cell { ..inner, y: 0 })
      or touches(whole, inner, Cell { ..inner, x: whole.width - 1 })
      or touches(whole, inner, Cell { ..inner, y: whole.rows.size - 1 })
  }
}

// Returns the regions of the framed picture.
pub fn find(picture: Bitmap) -> Regions {
  spec whole = framed(picture)
  claim is_exact(whole, result)

  // The first region is the white around the letter.
  claim result.all.size > outside and not result.all[outside].is_ink
  claim every cell: Cell {
    if is_on_edge(whole, cell) { result.labels.at(cell) == outside }
  }

  // Every other white region is a hole.
  claim every label, region in result.all {
    is_piece(whole, region) == region.is_ink
      and is_hole(whole, region) == (label != outside and not region.is_ink)
  }

  claim result.counts().pieces == result.all.count(region => is_piece(whole, region))
  claim result.counts().holes == result.all.count(region => is_hole(whole, region))
  claim every cell: Cell {
    if picture.has(cell) { label_fits(picture, result, cell) }
  } by {
    frame_keeps_labels(picture, whole, result, cell)
  }

  regions = divide(framed(picture))
  prove every cell: Cell {
    if is_on_edge(whole, cell) { regions.labels.at(cell) == outside }
  } by {
    frame_is_one_region(whole, regions, cell)
  }

  prove is_on_edge(whole, top_left) and regions.all[outside].cells.has(top_left)
  prove every label, region in regions.all {
    is_piece(whole, region) == region.is_ink
      and is_hole(whole, region) == (label != outside and not region.is_ink)
  }

  prove regions.all[outside + 1..].count(region => not region.is_ink)
    == regions.all[outside + 1..].count(region => is_hole(whole, region))

  regions
}

// Returns the label of a cell of the picture that was passed to `find`.
pub fn Regions.label_at(self, cell: Cell) -> Int {
  @labels.at(Cell { x: cell.x + 1, y: cell.y + 1 })
}

pub proof fn white_neighbors_share_a_label(picture: Bitmap, regions: Regions, a: Cell, b: Cell) {
  require regions == find(picture), a == b or share_a_side(a, b)
  require picture.has(a), picture.has(b), not picture.at(a), not picture.at(b)
  claim regions.label_at(a) == regions.label_at(b)

  if a != b {
    prove touches(framed(picture), Cell { x: a.x + 1, y: a.y + 1 }, Cell { x: b.x + 1, y: b.y + 1 })
  }
}

pub fn Regions.counts(self) -> Counts {
  Counts {
    pieces: @all.count(region => region.is_ink),
    holes: @all[outside + 1..].count(region => not region.is_ink),
  }
}

// Returns the cells of a piece or a hole in the picture that was passed to `find`, top left first.
pub fn Region.picture_cells(self) -> List<Cell> {
  @cells.map(cell => Cell { x: cell.x - 1, y: cell.y - 1 })
}
