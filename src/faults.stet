// Compares a print with its drawing. Equal counts aren't enough, since an e can lose its eye and
// seal its mouth at once. So each piece and hole is followed to whatever it overlaps in the print.
import ./grid { Bitmap, Cell }
import ./letters { Variant }
import ./press { Scale }
import ./regions { Counts, Region, Regions, outside }

pub table Damage | message: Str {
  hole_closes    | "a hole closes"
  pieces_fuse    | "an accent or other piece fuses"
  gap_fills      | "a marked gap fills"
  new_hole       | "a gap seals into a new hole"
  hole_splits    | "a hole splits"
  hole_opens     | "a hole breaks open"
  piece_breaks   | "a piece breaks up"
  piece_vanishes | "a piece vanishes"
  speck          | "a stray speck appears"
}

// `at` is a cell of the drawing, or none if the fault is over nothing of its own color.
pub data Fault { damage: Damage, at: Cell? }

// What became of a drawing in one print.
pub data Outcome { counts: Counts, faults: List<Fault> }

// The labels of a drawn and a printed region that overlap, and have the same color.
data Link { drawn: Int, printed: Int }

// Returns each link, with the first cell of the drawing at which it's found.
fn find_links(
  variant: Variant,
  scale: Scale,
  drawn: Regions,
  printed: Regions,
) -> Map<Link, Cell?> {
  var links = Map<Link, Cell?>()
  links[Link { drawn: outside, printed: outside }] = none  // They always meet beyond the drawing.
  scale.each_overlap(variant.ink, (drawn_cell, printed_cell, _) => {
    link = Link { drawn: drawn.label_at(drawn_cell), printed: printed.label_at(printed_cell) }
    if drawn.all[link.drawn].is_ink == printed.all[link.printed].is_ink and not links.has(link) {
      links[link] = drawn_cell
    }
  })

  links
}

fn fault_in(region: Region, if_ink: Damage, if_white: Damage) -> Fault {
  Fault { damage: if region.is_ink { if_ink } else { if_white }, at: region.picture_cells()[0] }
}

// A print is sound if the links pair its regions with the drawing's, one to one.
fn region_faults(drawn: Regions, printed: Regions, links: Map<Link, Cell?>) -> List<Fault> {
  var faults = List<Fault>()
  var print_counts = List.filled(drawn.all.size, 0)
  var sources = List.filled(printed.all.size, List<Int>())
  for link, at in links {
    print_counts[link.drawn] += 1
    sources[link.printed].push(link.drawn)
    if link.drawn == outside and link.printed != outside {
      faults.push(Fault { damage: :new_hole, at })
    }
  }

  for label, region in drawn.all {
    if label == outside { continue }
    if print_counts[label] == 0 { faults.push(fault_in(region, :piece_vanishes, :hole_closes)) }
    if print_counts[label] > 1 { faults.push(fault_in(region, :piece_breaks, :hole_splits)) }
  }

  for label, region in printed.all {
    // Of the regions that merged, the largest is the body, and the others are blamed.
    merged = sources[label].sorted_by(source => (source != outside, -drawn.all[source].cells.size))
    if merged.is_empty() {
      faults.push(Fault { damage: if region.is_ink { :speck } else { :new_hole }, at: none })
      continue
    }

    for source in merged[1..] {
      faults.push(fault_in(drawn.all[source], :pieces_fuse, :hole_opens))
    }
  }

  faults
}

fn is_filled(gap: [Cell], scale: Scale, print: Bitmap) -> Bool {
  claim result or every mark in gap { not print.at(scale.under(mark)) }

  gap.any(mark => print.at(scale.under(mark)))
}

// `drawn` is the variant's regions, and `print` is a print of it at this scale.
pub fn inspect(variant: Variant, drawn: Regions, scale: Scale, print: Bitmap) -> Outcome {
  claim every gap in variant.gaps {
    if is_filled(gap, scale, print) {
      result.faults.any(fault => fault.damage is :gap_fills and fault.at == gap.first())
    }
  }

  printed = regions.find(print)
  var faults = region_faults(drawn, printed, find_links(variant, scale, drawn, printed))
  for gap in variant.gaps {
    if is_filled(gap, scale, print) { faults.push(Fault { damage: :gap_fills, at: gap[0] }) }
  }

  Outcome { counts: printed.counts(), faults }
}
