import random
import ./helpers { fault, picture, variant }
import ./paper { Paper }
import ./sizes { Points }

// Inspects a made-up print, whose cells are the same size as the drawing's.
fn outcome_of(drawing: Variant, shape: Bitmap) -> Outcome {
  scale = Scale(drawing, 1)
  corner = scale.under(Cell { x: 0, y: 0 })
  print = grid.filled_by(shape.width + 2 * corner.x, shape.height() + 2 * corner.y, cell => {
    grid.is_ink(shape, Cell { x: cell.x - corner.x, y: cell.y - corner.y })
  })

  inspect(drawing, regions.find(drawing.ink), scale, print)
}

fn faults_of(drawing: Str, shape: Str) -> List<Fault> {
  outcome_of(variant(18, drawing), picture(shape)).faults
}

test "a print that's only bolder has no faults" {
  expect faults_of("####. #..#. ####. ..... #....", "##### ##.## ##### ..... ###..") == []
}

test "names and places each kind of damage" {
  expect faults_of("### #.# ###", "### ### ###") == [fault(:hole_closes, 1, 1)]
  expect faults_of(".# .. ## ##", ".# .# ## ##") == [fault(:pieces_fuse, 1, 0)]
  expect faults_of("## ## .. .#", "## ## .# .#") == [fault(:pieces_fuse, 1, 3)]
  expect faults_of("### #+# #.#", "### ### #.#") == [fault(:gap_fills, 1, 1)]
  expect faults_of("### #.# #.#", "### #.# ###") == [fault(:new_hole, 1, 1)]
  expect faults_of("##### #...# #####", "##### #.#.# #####") == [fault(:hole_splits, 1, 1)]
  expect faults_of("### #.# ###", "### #.. ###") == [fault(:hole_opens, 1, 1)]
  expect faults_of("###", "#.#") == [fault(:piece_breaks, 0, 0)]
  expect faults_of("#.#", "#..") == [fault(:piece_vanishes, 2, 0)]
  expect faults_of("#..", "#.#") == [Fault { damage: :speck, at: none }]
  expect faults_of("### ### ###", "### #.# ###") == [Fault { damage: :new_hole, at: none }]
}

test "marks that join are one gap, which fills if any of them does" {
  drawing = "####### #++#++# #..#..#"
  expect faults_of(drawing, "####### #.##..# #..#..#") == [fault(:gap_fills, 1, 1)]
  expect faults_of(drawing, "####### ####### #..#..#")
    == [fault(:gap_fills, 1, 1), fault(:gap_fills, 4, 1)]
}

test "every gap is watched, to its last mark" {
  drawing = "######### #+#+#+#+# #+#+#+#+# #+#+#+#+# #+#+#+#+#"
  expect faults_of(drawing, "######### #.#.#.#.# #.#.#.#.# #.#.#.#.# #.#.#.#.#") == []
  expect faults_of(drawing, "######### #.#.#.#.# #.#.#.#.# #.#.#.#.# #.#.#.###")
    == [fault(:new_hole, 7, 1), fault(:gap_fills, 7, 1)]
}

test "both dots are blamed when they fuse, and so is a hole that's larger than the outside" {
  expect faults_of("#.# ... ###", "#.# #.# ###")
    == [fault(:pieces_fuse, 0, 0), fault(:pieces_fuse, 2, 0)]

  (wall, middle) = ("#".repeat(12), "#{".".repeat(10)}# ".repeat(10))
  expect faults_of("{wall} {middle}{wall}", "{wall} {middle}#.##########")
    == [fault(:hole_opens, 1, 1)]
}

test "an e that loses its eye and seals its mouth is caught, though its counts are the same" {
  outcome = outcome_of(variant(18, "### #.# ### #.. ###"), picture("### ### ### #.# ###"))
  expect outcome.counts == Counts { pieces: 1, holes: 1 }
  expect outcome.faults == [fault(:new_hole, 1, 3), fault(:hole_closes, 1, 1)]
}

test "a change in either count always comes with a fault that explains it" (seed: Int) {
  var rng = random.new(seed)
  ink = grid.filled_by(6, 6, _ => rng.chance(0.6))
  drawing = Variant { name: "", em: 18, ink, gaps: [] }
  expect outcome_of(drawing, ink).faults == []
  outcome = outcome_of(drawing, grid.filled_by(6, 6, cell => ink.at(cell) != rng.chance(0.06)))
  expect outcome.counts == regions.find(ink).counts() or outcome.faults.size > 0
}

// The regions of `other` that share a cell, and its color, with a piece or a hole.
fn overlapped(region: Region, other: Regions) -> Set<Int> {
  labels = region.picture_cells().map(cell => other.label_at(cell))
  Set.of(labels.filter(label => other.all[label].is_ink == region.is_ink))
}

// Counts each kind of damage plainly, from a drawing and a print that lie cell on cell.
fn plain_damage(drawn: Regions, printed: Regions) -> Map<Damage, Int> {
  var found = Map<Damage, Int>()
  for region in drawn.all[1..] {
    prints = overlapped(region, printed)
    if prints.size == 0 {
      found.increment(if region.is_ink { :piece_vanishes } else { :hole_closes })
    }

    if prints.size > 1 {
      found.increment(if region.is_ink { :piece_breaks } else { :hole_splits })
    }

    if prints.has(outside) { found.increment(:hole_opens) }
  }

  for region in printed.all[1..] {
    sources = overlapped(region, drawn)
    if sources.size == 0 {
      found.increment(if region.is_ink { :speck } else { :new_hole })
    }

    if sources.has(outside) { found.increment(:new_hole) }
    for _ in 1..sources.size {
      found.increment(if region.is_ink { :pieces_fuse } else { :hole_opens })
    }
  }

  found
}

test "a drawing with many pieces and holes has just the faults that a plain count finds" (
  seed: Int,
) {
  var rng = random.new(seed)
  density = 0.2 + 0.6 * rng.float()
  ink = grid.filled_by(14, 14, _ => rng.chance(density))
  shape = grid.filled_by(14, 14, cell => ink.at(cell) != rng.chance(0.1))
  var found = Map<Damage, Int>()
  for each in outcome_of(Variant { name: "", em: 18, ink, gaps: [] }, shape).faults {
    found.increment(each.damage)
  }

  expect found == plain_damage(regions.find(ink), regions.find(shape))
}

fn damage_in_print(drawing: Variant, size: Points) -> List<Damage> {
  print = press.print(drawing, size, Paper { stock: :newsprint, seed: 1 })
  inspect(drawing, regions.find(drawing.ink), Scale(drawing, size), print).faults
    .map(each => each.damage)
}

test "real ink closes a small ring and fuses a small dot, and spares large ones" {
  ring = variant(10, "### #.# ###")
  dotted = variant(10, "## .. ## ##")
  expect damage_in_print(ring, 10) == [] and damage_in_print(ring, 2) == [:hole_closes]
  expect damage_in_print(dotted, 10) == [] and damage_in_print(dotted, 2) == [:pieces_fuse]
}
