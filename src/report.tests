import random
import ./faults { Damage, Outcome }
import ./letters { Variant }
import ./helpers { fault, variant }
import ./press { Hundredths, Points }
import ./regions { Counts }

// With only a few sizes, there are many ties. 0 stands for a variant that survives none.
type Smallest = Int where 0 <= it <= 12

test "each printed rank is one more than the number that survive smaller" (sizes: List<Smallest>) {
  in_order = sizes.filter(size => size > 0).sorted() + sizes.filter(size => size == 0)
  if in_order.is_empty() { return }
  scores = List.filled_by(in_order.size, index => Score {
    variant: Variant { ..variant(1, "#"), name: "v{index}" },
    trials: [],
    smallest: Points.of(Hundredths.units(100 * in_order[index])),
  })

  rows = ranking_table(scores).lines()[1..].map(line => line.words().list().join(" "))
  expect rows.size == in_order.size
  for index, size in in_order {
    first_equal = in_order.find(size) else index
    expect rows[index]
      == "{first_equal + 1} v{index} {if size == 0 { "no size" } else { "{size} pt" }}"
  }
}

// A made-up trial, with these faults on each paper.
fn trial_with(size: Points, faults_by_paper: [List<Fault>]) -> Trial {
  counts = Counts { pieces: 1, holes: 2 }
  Trial { size, drawn: counts, outcomes: faults_by_paper.map(faults => Outcome { counts, faults }) }
}

fn failures_in(results: List<Trial>) -> List<Text> {
  papers = List.filled_by(3, index => Paper { stock: :book, seed: index + 1 })
  event_rows(
    Score { variant: variant(10, "####### #..#..# #..#..#"), trials: results, smallest: none },
    papers,
  ).map(row => "{row[1]}: {row[2]}")
}

test "the same damage in another place is another failure, with its own count of papers" {
  damage = each(Damage.all.filter(kind => kind != :new_hole))
  (first, beside, below) = (fault(damage, 0, 0), fault(damage, 1, 0), fault(damage, 0, 1))
  results: List<Trial> = [
    trial_with(9, [[], [first], []]),
    trial_with(6, [[first], [first], [first, beside]]),
    trial_with(3, [[beside], [below], [first, beside, below]]),
  ]
  expect failures_in(results) == [
    "9 pt: {damage.message} (row 1, column 1), on book 2",
    "6 pt: {damage.message} (row 1, column 2), on book 3",
    "3 pt: {damage.message} (row 2, column 1), on 2 papers, such as book 2",
  ]
}

test "other damage in the same place is another failure, and so is a new hole in another gap" {
  pinhole = Fault { damage: :new_hole, at: none }
  results: List<Trial> = [
    trial_with(9, [[], [pinhole], [fault(:new_hole, 4, 1), fault(:hole_splits, 1, 1)]]),
    trial_with(6, [[fault(:new_hole, 5, 2), fault(:hole_closes, 1, 1)], [pinhole], []]),
    trial_with(3, [[fault(:new_hole, 2, 1)], [fault(:new_hole, 4, 1)], [fault(:new_hole, 1, 2)]]),
  ]
  expect failures_in(results) == [
    "9 pt: a gap seals into a new hole, on book 2",
    "9 pt: a gap seals into a new hole (row 2, column 5), on book 3",
    "9 pt: a hole splits (row 2, column 2), on book 3",
    "6 pt: a hole closes (row 2, column 2), on book 1",
    "3 pt: a gap seals into a new hole (row 2, column 3), on 2 papers, such as book 1",
  ]
}

// A bar with stems that hang from it, like an m. Returns it with the columns of each gap.
fn random_comb(edit rng: random.Rng) -> (Variant, List<List<Int>>) {
  var stems = "####", gaps = List<List<Int>>()
  for _ in 0..rng.between(2, 4) {
    width = rng.between(2, 5)
    gaps.push(List.filled_by(width, x => stems.size + x))
    stems.add("{".".repeat(width)}####")
  }

  (variant(40, "{"#".repeat(stems.size)} ".repeat(4) + "{stems} ".repeat(16)), gaps)
}

fn seals_in(outcome: Outcome, columns: [Int]) -> Bool {
  outcome.faults.any(each => each.damage == :new_hole and each.at is some(at) and columns.has(at.x))
}

// Reads the column, counted from 0, that a line of the report names.
fn column_in(line: Str) -> Int? {
  (_, rest) = line.cut_text("column ")
  (digits, _) = (try rest).cut(')')
  (try digits.to_int()) - 1
}

test "each gap that seals is reported once, at its own size and with its own papers" (seed: u32) {
  var rng = random.new(Int(seed))
  (comb, gaps) = random_comb(edit rng)
  letter = Letter { name: "m", variants: [comb] }
  papers = List.filled_by(2, sheet => Paper { stock: :newsprint, seed: Int(seed) + sheet })
  scores = trials.score(letter, [7, 5, 3.5], papers)
  output = ranking(letter, scores, papers)
  seals = output.lines().filter(line => line.contains("a gap seals"))
  for columns in gaps {
    lines = seals.filter(line => column_in(line) is some(x) and columns.has(x))
    first =
      scores[0].trials.first_where(trial => trial.outcomes.any(each => seals_in(each, columns)))
    if first is some(trial) {
      expect lines.size == 1 and lines[0].contains(" {size_text(trial.size)} pt")
      expect lines[0].contains("on 2 papers") == trial.outcomes.all(each => seals_in(each, columns))
    } else {
      expect lines.is_empty()
    }
  }
}

// What stands above a letter's gaps: nothing, an accent, a ring, or an eye of its own.
const tops = ["", "### ... ", "### #.# ### ... ", "### #.# "]

// A letter with a gap for each of these symbols, which opens in one of the four directions.
fn gapped(name: Str, top: Str, symbols: [u8], is_flipped: Bool, is_turned: Bool) -> Variant {
  stems = "###" + symbols.map(symbol => "{Char(symbol)}#").join("")
  var rows = top.words().map(row => row.pad_end(stems.size, '.'))
  rows.append(["#".repeat(stems.size), stems])
  if is_flipped { rows.reverse() }
  if is_turned {
    rows = List.filled_by(stems.size, x => rows.map(row => row[x..x + 1]).join(""))
  }

  Variant { ..variant(10, rows.join(" ")), name }
}

test "a variant is warned of if it marks none of its gaps or fewer than a rival, and only then" (
  seed: Int,
  is_flipped: Bool,
  is_turned: Bool,
) {
  var rng = random.new(seed)
  (top, gap_count) = (tops[rng.below(tops.size)], rng.below(4))
  markings =
    List.filled_by(rng.between(1, 3), _ => List.filled_by(gap_count, _ => ".+"[rng.below(2)]))
  marked = markings.map(symbols => symbols.count(symbol => symbol == '+'))
  variants =
    List.filled_by(markings.size, i => gapped("v{i}", top, markings[i], is_flipped, is_turned))
  notes = cautions(Letter { name: "x", variants })
  for i, count in marked {
    is_less_tested = (count == 0 and gap_count > 0) or marked.any(other => other > count)
    warnings = notes.count("Note: v{i} could pass ") + notes.count("Note: v{i} has fewer ")
    expect warnings == if is_less_tested { 1 } else { 0 }
    expect notes.count("Note: v{i} ") == warnings + if markings[i] == markings[0] { 0 } else { 1 }
  }
}

test "a variant's last note says if its em or marks aren't the first's, whatever its counts" (
  seed: Int,
) {
  var rng = random.new(seed)
  ems = List.filled_by(3, _ => if rng.chance(0.2) { 11 } else { 10 })
  marks = List.filled_by(3, _ => ["+.", ".+", ".."][rng.below(3)])
  variants = List.filled_by(3, i => {
    // These add nothing, a hole, a piece, or just a white row.
    below = ["", "####", ".... #...", "...."][rng.below(4)]
    Variant { ..variant(ems[i], "#### #{marks[i]}# {below}"), name: "v{i}" }
  })

  notes = cautions(Letter { name: "n", variants }).lines().map(line => copy line)
  for i, each in variants {
    own = notes.filter(note => note.starts_with("Note: v{i} "))
    is_same_test = ems[i] == ems[0] and marks[i] == marks[0]
    reason = if ems[i] != ems[0] { "em" } else { "marks" }
    expect own.count(note => note.contains("different")) == if is_same_test { 0 } else { 1 }
    expect is_same_test
      or own.last() == "Note: v{i} faces a different test from v0: different {reason}."
    expect own.any(note => note.contains("is drawn with"))
      == (regions.find(each.ink).counts() != regions.find(variants[0].ink).counts())
  }
}
