// These tests read the cautions as `rank` words them.
import random
import ./helpers { variant }
import ./reports/rank_report

// What stands above a letter's gaps: nothing, an accent, a ring, or an eye of its own.
const tops = ["", "### ... ", "### #.# ### ... ", "### #.# "]

// A letter with a gap for each of these symbols, which opens in one of the four directions.
fn gapped(name: Str, top: Str, symbols: [u8], is_flipped: Bool, is_turned: Bool) -> Variant {
  stems = "###" + symbols.map(symbol => "{Char(symbol)}#").join("")
  var rows = top.words().map(row => row.pad_end(stems.size, '.'))
  rows.append(["#".repeat(stems.size), stems])
  if is_flipped { rows.reverse() }
  if is_turned {
    rows = List.filled_by(stems.size, x => rows.map(row => row[x..x + 1]).join(""))
  }

  Variant { ..variant(10, rows.join(" ")), name }
}

test "a variant is warned of if it marks none of its gaps or fewer than a rival, and only then" (
  seed: Int,
  is_flipped: Bool,
  is_turned: Bool,
) {
  var rng = random.new(seed)
  (top, gap_count) = (tops[rng.below(tops.size)], rng.below(4))
  markings =
    List.filled_by(rng.between(1, 3), _ => List.filled_by(gap_count, _ => ".+"[rng.below(2)]))
  marked = markings.map(symbols => symbols.count(symbol => symbol == '+'))
  variants =
    List.filled_by(markings.size, i => gapped("v{i}", top, markings[i], is_flipped, is_turned))
  notes = rank_report.notes(Letter { name: "x", variants })
  for i, count in marked {
    is_less_tested = (count == 0 and gap_count > 0) or marked.any(other => other > count)
    warnings = notes.count("Note: v{i} could pass ") + notes.count("Note: v{i} has fewer ")
    expect warnings == if is_less_tested { 1 } else { 0 }
    expect notes.count("Note: v{i} ") == warnings + if markings[i] == markings[0] { 0 } else { 1 }
  }
}

test "a variant's last note says if its em or marks aren't the first's, whatever its counts" (
  seed: Int,
) {
  var rng = random.new(seed)
  ems = List.filled_by(3, _ => if rng.chance(0.2) { 11 } else { 10 })
  marks = List.filled_by(3, _ => ["+.", ".+", ".."][rng.below(3)])
  variants = List.filled_by(3, i => {
    // These add nothing, a hole, a piece, or just a white row.
    below = ["", "####", ".... #...", "...."][rng.below(4)]
    Variant { ..variant(ems[i], "#### #{marks[i]}# {below}"), name: "v{i}" }
  })

  notes = rank_report.notes(Letter { name: "n", variants }).lines().map(line => copy line)
  for i, each in variants {
    own = notes.filter(note => note.starts_with("Note: v{i} "))
    is_same_test = ems[i] == ems[0] and marks[i] == marks[0]
    reason = if ems[i] != ems[0] { "em" } else { "marks" }
    expect own.count(note => note.contains("different")) == if is_same_test { 0 } else { 1 }
    expect is_same_test
      or own.last() == "Note: v{i} faces a different test from v0: different {reason}."
    expect own.any(note => note.contains("is drawn with"))
      == (regions.find(each.ink).counts() != regions.find(variants[0].ink).counts())
  }
}
