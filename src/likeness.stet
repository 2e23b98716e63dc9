// Tells how two drawings differ. Their grids align at the top left, and are white beyond their
// edges.
import ./grid { Bitmap, Cell }
import ./letters { Variant }
import ./regions { Regions }

// A reason that two drawings would face different tests.
pub type Difference = em | counts | marks

spec fn is_marked(variant: Variant, cell: Cell) -> Bool {
  any gap in variant.gaps { gap.has(cell) }
}

fn marked_cells(variant: Variant) -> Set<Cell> {
  claim every cell: Cell { result.has(cell) == is_marked(variant, cell) }

  Set.of(variant.gaps.flat_map(gap => copy gap))
}

// Returns every reason. `drawn` is the regions of `b`, which are too slow to find twice.
pub fn differences(a: Variant, b: Variant, drawn: Regions) -> List<Difference> {
  var found = List<Difference>()
  if a.em != b.em { found.push(:em) }
  if regions.find(a.ink).counts() != drawn.counts() { found.push(:counts) }
  if marked_cells(a) != marked_cells(b) { found.push(:marks) }
  found
}

// Returns the first reason, or none if it's fair to compare them.
pub fn difference(a: Variant, b: Variant) -> Difference? {
  claim (result is none)
    == (a.em == b.em
      and regions.find(a.ink).counts() == regions.find(b.ink).counts()
      and every cell: Cell { is_marked(a, cell) == is_marked(b, cell) })

  // This only saves time, since the em would come first whatever the regions are.
  if a.em != b.em { return :em }
  differences(a, b, regions.find(b.ink)).first()
}

// Counts the cells that are ink in just one of the two.
pub fn changed_cells(a: Bitmap, b: Bitmap) -> Int { ink_only_in(a, b) + ink_only_in(b, a) }

fn ink_only_in(picture: Bitmap, other: Bitmap) -> Int {
  var count = 0
  for y, row in picture.rows {
    for x, is_ink in row {
      if is_ink and not grid.is_ink(other, Cell { x, y }) { count += 1 }
    }
  }

  count
}
