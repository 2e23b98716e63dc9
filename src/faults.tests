import random
import ./paper { Paper }
import ./pictures { picture, variant }

// Inspects a made-up print, whose cells are the same size as the drawing's.
fn outcome_of(drawing: Variant, shape: Bitmap) -> Outcome {
  scale = Scale(drawing, 1)
  corner = scale.under(Cell { x: 0, y: 0 })
  print = grid.filled_by(shape.width + 2 * corner.x, shape.height() + 2 * corner.y, cell => {
    grid.is_ink(shape, Cell { x: cell.x - corner.x, y: cell.y - corner.y })
  })

  inspect(drawing, regions.find(drawing.ink), scale, print)
}

fn faults_of(drawing: Str, shape: Str) -> List<Fault> {
  outcome_of(variant(18, drawing), picture(shape)).faults
}

fn fault(damage: Damage, x: Int, y: Int) -> Fault { Fault { damage, at: Cell { x, y } } }

test "a print that's only bolder has no faults" {
  expect faults_of("####. #..#. ####. ..... #....", "##### ##.## ##### ..... ###..") == []
}

test "names and places each kind of damage" {
  expect faults_of("### #.# ###", "### ### ###") == [fault(:hole_closes, 1, 1)]
  expect faults_of(".# .. ## ##", ".# .# ## ##") == [fault(:pieces_fuse, 1, 0)]
  expect faults_of("## ## .. .#", "## ## .# .#") == [fault(:pieces_fuse, 1, 3)]
  expect faults_of("### #+# #.#", "### ### #.#") == [fault(:gap_fills, 1, 1)]
  expect faults_of("### #.# #.#", "### #.# ###") == [fault(:new_hole, 1, 1)]
  expect faults_of("##### #...# #####", "##### #.#.# #####") == [fault(:hole_splits, 1, 1)]
  expect faults_of("### #.# ###", "### #.. ###") == [fault(:hole_opens, 1, 1)]
  expect faults_of("###", "#.#") == [fault(:piece_breaks, 0, 0)]
  expect faults_of("#.#", "#..") == [fault(:piece_vanishes, 2, 0)]
  expect faults_of("#..", "#.#") == [Fault { damage: :speck, at: none }]
  expect faults_of("### ### ###", "### #.# ###") == [Fault { damage: :new_hole, at: none }]
}

test "marks that touch are one gap, which fills if any of them does" {
  drawing = "####### #++#++# #..#..#"
  expect faults_of(drawing, "####### #.##..# #..#..#") == [fault(:gap_fills, 1, 1)]
  expect faults_of(drawing, "####### ####### #..#..#")
    == [fault(:gap_fills, 1, 1), fault(:gap_fills, 4, 1)]
}

test "an e that loses its eye and seals its mouth is caught, though its counts are the same" {
  outcome = outcome_of(variant(18, "### #.# ### #.. ###"), picture("### ### ### #.# ###"))
  expect outcome.counts == Counts { pieces: 1, holes: 1 }
  expect outcome.faults == [fault(:new_hole, 1, 3), fault(:hole_closes, 1, 1)]
}

test "a change in either count always comes with a fault that explains it" (seed: Int) {
  var rng = random.new(seed)
  ink = grid.filled_by(6, 6, _ => rng.chance(0.6))
  drawing = Variant { name: "", em: 18, ink, gaps: [] }
  expect outcome_of(drawing, ink).faults == []
  outcome = outcome_of(drawing, grid.filled_by(6, 6, cell => ink.at(cell) != rng.chance(0.06)))
  expect outcome.counts == regions.find(ink).counts() or outcome.faults.size > 0
}

fn damage_in_print(drawing: Variant, size: press.Points) -> List<Damage> {
  print = press.print(drawing, size, Paper { stock: :newsprint, seed: 1 })
  inspect(drawing, regions.find(drawing.ink), Scale(drawing, size), print).faults
    .map(each => each.damage)
}

test "real ink closes a small ring and fuses a small dot, and spares large ones" {
  ring = variant(10, "### #.# ###")
  dotted = variant(10, "## .. ## ##")
  expect damage_in_print(ring, 10) == [] and damage_in_print(ring, 2) == [:hole_closes]
  expect damage_in_print(dotted, 10) == [] and damage_in_print(dotted, 2) == [:pieces_fuse]
}
