// Scales a drawing to a print size, inks the paper with it, and says what the eye then sees.
import ./grid { Bitmap, Cell, Grid }
import ./letters { Variant }
import ./paper { Paper, cells_per_point }
import ./sheet { Ink, Sheet, full_film }
import ./sizes { Points }

// A letter this wide or tall, which is two inches, already takes seven million cells of paper.
pub const longest_side_points = 144

// Light scatters inside paper, so each cell looks like the average of those around it. Without
// this, the tip of a notch would break up into pinholes far too small to see.
const scatter_passes = 2

// A cell looks black once it has this much of a full film of ink.
const visible_ink = full_film / 4

// The blank paper on each side of a letter, in cells.
const margin = sheet.reach + scatter_passes

// The lengths of a drawing's cell and of a paper's cell, in a unit that makes both whole.
pub type Scale { drawn: Int, printed: Int }

// Whether the variant is small enough to simulate at this size.
pub fn fits(variant: Variant, size: Points) -> Bool {
  side = max(variant.ink.width, variant.ink.height())
  i128(side) * size.units <= longest_side_points * 100 * variant.em
}

pub fn Scale.new(variant: Variant, size: Points) -> Scale {
  require fits(variant, size)

  Scale { drawn: size.units * cells_per_point, printed: 100 * variant.em }
}

// Along one axis, a cell of the drawing and a cell of the paper that share some length.
data Overlap { drawn: Int, printed: Int, length: Int }

fn Scale.overlaps(self, drawn_cells: Size) -> List<Overlap> {
  var overlaps = List<Overlap>(), at = 0
  while at < drawn_cells * @drawn {
    (drawn, printed) = (at / @drawn, at / @printed)
    end = min((drawn + 1) * @drawn, (printed + 1) * @printed)
    overlaps.push(Overlap { drawn, printed: margin + printed, length: end - at })
    at = end
  }

  overlaps
}

// Calls `visit` with each cell of the drawing, each cell of the paper under it, and the area that
// the two share.
pub fn Scale.each_overlap(self, drawing: Bitmap, visit: fn(Cell, Cell, Int)) {
  columns = @overlaps(drawing.width)
  for row in @overlaps(drawing.height()) {
    for column in columns {
      visit(
        Cell { x: column.drawn, y: row.drawn },
        Cell { x: column.printed, y: row.printed },
        column.length * row.length,
      )
    }
  }
}

// Returns the cell of the paper that's under the middle of a cell of the drawing.
pub fn Scale.under(self, cell: Cell) -> Cell {
  Cell {
    x: margin + (2 * cell.x + 1) * @drawn / (2 * @printed),
    y: margin + (2 * cell.y + 1) * @drawn / (2 * @printed),
  }
}

fn Scale.sheet_side(self, drawn_cells: Size) -> Size {
  (drawn_cells * @drawn).ceil_div(@printed) + 2 * margin
}

// Each cell gets ink for the share of it that the letter covers, so that a notch counts even when
// it's smaller than a cell.
fn Scale.film(self, drawing: Bitmap) -> Grid<Ink> {
  var covered = grid.filled_by(@sheet_side(drawing.width), @sheet_side(drawing.height()), _ => 0)
  @each_overlap(drawing, (drawn, printed, area) => {
    if drawing.at(drawn) { covered.set(printed, covered.at(printed) + area) }
  })

  grid.filled_by(covered.width, covered.height(), cell => {
    i32(covered.at(cell) * full_film / (@printed * @printed))
  })
}

// Returns the sheet while its ink is still wet.
pub fn stamp(variant: Variant, size: Points, paper: Paper) -> Sheet {
  Sheet(Scale(variant, size).film(variant.ink), paper)
}

fn scattered(stain: Grid<Int>) -> Grid<Int> {
  grid.filled_by(stain.width, stain.height(), cell => {
    var total = stain.at(cell)
    for neighbor in cell.neighbors() {
      if stain.has(neighbor) { total += stain.at(neighbor) }
    }

    total / 9
  })
}

// Returns the shape that a reader would see.
pub fn appearance(sheet: Sheet) -> Bitmap {
  var stain = sheet.stain()
  for _ in 0..scatter_passes { stain = scattered(stain) }
  grid.filled_by(stain.width, stain.height(), cell => stain.at(cell) >= visible_ink)
}

pub fn print(variant: Variant, size: Points, paper: Paper) -> Bitmap {
  // The print is made on the paper that was given, and is only looked at once it's dry.
  claim before Sheet.new(_, used) { used == paper }
  claim before appearance(seen) { seen.steps == sheet.steps_to_dry }

  var inked = stamp(variant, size, paper)
  inked.dry()
  appearance(inked)
}
