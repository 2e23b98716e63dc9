// The gaps of a drawing. A marked gap is a group of marks, which has to stay white in print. An
// open gap is found from the ink alone, and only serves to warn that marks are missing.
import ./grid { Bitmap, Cell }
import ./regions { Regions, outside }

spec fn is_white(ink: Bitmap, cell: Cell) -> Bool { ink.has(cell) and not ink.at(cell) }

// Two marks are linked along a side, or at a corner unless the other two cells there are both ink.
spec fn are_linked(ink: Bitmap, a: Cell, b: Cell) -> Bool {
  is_white(ink, a)
    and is_white(ink, b)
    and -1 <= a.x - b.x <= 1
    and -1 <= a.y - b.y <= 1
    and (a.x == b.x
      or a.y == b.y
      or is_white(ink, Cell { x: a.x, y: b.y })
      or is_white(ink, Cell { x: b.x, y: a.y }))
}

// Each mark after the first is linked to an earlier one.
spec fn is_one_gap(ink: Bitmap, gap: [Cell]) -> Bool {
  gap.size > 0 and is_white(ink, gap[0]) and every later in 1..gap.size {
    any earlier in 0..later { are_linked(ink, gap[earlier], gap[later]) }
  }
}

spec fn are_on_white(marks: Bitmap, ink: Bitmap) -> Bool {
  every cell: Cell {
    if grid.is_ink(marks, cell) { is_white(ink, cell) }
  }
}

// Whether ink runs between two neighboring marks. If they share a side, the cells that this looks
// at are the marks themselves, which are white.
fn are_split(ink: Bitmap, a: Cell, b: Cell) -> Bool {
  ink.at(Cell { x: a.x, y: b.y }) and ink.at(Cell { x: b.x, y: a.y })
}

// Takes `start` and every mark that's joined to it out of `marks`, and returns them.
fn take_gap(edit marks: Bitmap, ink: Bitmap, start: Cell) -> List<Cell> {
  proved require are_on_white(marks, ink), marks.has(start), marks.at(start)
  claim are_on_white(marks, ink) and is_one_gap(ink, result)

  var gap: List<Cell> = [start], next = 0
  marks.set(start, false)
  while next < gap.size {
    invariant are_on_white(marks, ink) and is_one_gap(ink, gap)

    mark = gap[next]
    for neighbor in mark.neighbors() {
      if marks.has(neighbor) and marks.at(neighbor) and not are_split(ink, mark, neighbor) {
        marks.set(neighbor, false)
        gap.push(neighbor)
      }
    }

    next += 1
  }

  gap
}

// Returns the marked gaps in reading order, each with its top left mark first. `marks` is true
// where the drawing has a mark.
pub fn find_marked(take marks: Bitmap, ink: Bitmap) -> List<List<Cell>> {
  proved require are_on_white(marks, ink)
  claim every gap in result { is_one_gap(ink, gap) }
  claim every gap in result {
    if regions.find(ink) returns drawn {
      every mark in gap { drawn.label_at(mark) == drawn.label_at(gap[0]) }
    }
  } by {
    if regions.find(ink) returns drawn { gap_is_in_one_region(ink, drawn, gap) }
  }

  var found = List<List<Cell>>()
  for y in 0..marks.height() {
    for x in 0..marks.width {
      start = Cell { x, y }
      if marks.at(start) { found.push(take_gap(edit marks, ink, start)) }
    }
  }

  found
}

proof fn linked_marks_share_a_region(ink: Bitmap, drawn: Regions, a: Cell, b: Cell) {
  require drawn == regions.find(ink), are_linked(ink, a, b)
  claim drawn.label_at(a) == drawn.label_at(b)

  // White leads from one to the other through this cell, by its sides.
  between = if is_white(ink, Cell { x: a.x, y: b.y }) {
    Cell { x: a.x, y: b.y }
  } else {
    Cell { x: b.x, y: a.y }
  }

  regions.white_neighbors_share_a_label(ink, drawn, a, between)
  regions.white_neighbors_share_a_label(ink, drawn, between, b)
}

// All of a gap is in one hole, or else in the white around the letter.
proof fn gap_is_in_one_region(ink: Bitmap, drawn: Regions, gap: [Cell]) {
  require drawn == regions.find(ink), is_one_gap(ink, gap)
  claim every mark in gap { drawn.label_at(mark) == drawn.label_at(gap[0]) }
  decreases gap.size

  last = gap.size - 1
  if last > 0 { gap_is_in_one_region(ink, drawn, gap[..last]) }
  prove every earlier in 0..last {
    if are_linked(ink, gap[earlier], gap[last]) {
      drawn.label_at(gap[earlier]) == drawn.label_at(gap[last])
    }
  } by {
    if are_linked(ink, gap[earlier], gap[last]) {
      linked_marks_share_a_region(ink, drawn, gap[earlier], gap[last])
    }
  }
}

// Whether these labels, along a row or a column, have the outside between two parts of one piece.
fn crosses_open_gap(take line: List<Int>) -> Bool {
  line.dedup()
  for i in 1..line.size - 1 {
    if line[i] == outside and line[i - 1] == line[i + 1] { return true }
  }

  false
}

// An open gap, such as the one between the stems of an n, can fill without changing either count.
fn has_open_gap(drawn: Regions) -> Bool {
  labels = drawn.labels
  columns = List.filled_by(labels.width, x => labels.rows.map(row => row[x]))
  labels.rows.any(row => crosses_open_gap(row)) or columns.any(column => crosses_open_gap(column))
}

// One mark is enough to count as tested. `drawn` is the regions of the drawing with these gaps.
pub fn has_untested_gap(marked_gaps: [List<Cell>], drawn: Regions) -> Bool {
  marked_gaps.is_empty() and has_open_gap(drawn)
}
