// These tests read the events as `rank` words them, which shows each one's size and papers too.
import random
import ./faults { Damage, Outcome }
import ./helpers { fault, variant }
import ./letters { Letter, Variant }
import ./paper { Paper }
import ./regions { Counts }
import ./reports/rank_report
import ./sizes { Points, Sizes, size_text }
import ./trials { Score }

// A made-up trial, with these faults on each paper.
fn trial_with(size: Points, faults_by_paper: [List<Fault>]) -> Trial {
  counts = Counts { pieces: 1, holes: 2 }
  Trial { size, drawn: counts, outcomes: faults_by_paper.map(faults => Outcome { counts, faults }) }
}

fn failures_in(results: List<Trial>) -> List<Text> {
  papers = List.filled_by(3, index => Paper { stock: :book, seed: index + 1 })
  rank_report.failure_rows(
    Score { variant: variant(10, "####### #..#..# #..#..#"), trials: results, smallest: none },
    papers,
  ).map(row => "{row[1]}: {row[2]}")
}

test "the same damage in another place is another failure, with its own count of papers" {
  damage = each(Damage.all.filter(kind => kind != :new_hole))
  (first, beside, below) = (fault(damage, 0, 0), fault(damage, 1, 0), fault(damage, 0, 1))
  results: List<Trial> = [
    trial_with(9, [[], [first], []]),
    trial_with(6, [[first], [first], [first, beside]]),
    trial_with(3, [[beside], [below], [first, beside, below]]),
  ]
  expect failures_in(results) == [
    "9 pt: {damage.message} (row 1, column 1), on book 2",
    "6 pt: {damage.message} (row 1, column 2), on book 3",
    "3 pt: {damage.message} (row 2, column 1), on 2 papers, such as book 2",
  ]
}

test "other damage in the same place is another failure, and so is a new hole in another gap" {
  pinhole = Fault { damage: :new_hole, at: none }
  results: List<Trial> = [
    trial_with(9, [[], [pinhole], [fault(:new_hole, 4, 1), fault(:hole_splits, 1, 1)]]),
    trial_with(6, [[fault(:new_hole, 5, 2), fault(:hole_closes, 1, 1)], [pinhole], []]),
    trial_with(3, [[fault(:new_hole, 2, 1)], [fault(:new_hole, 4, 1)], [fault(:new_hole, 1, 2)]]),
  ]
  expect failures_in(results) == [
    "9 pt: a gap seals into a new hole, on book 2",
    "9 pt: a gap seals into a new hole (row 2, column 5), on book 3",
    "9 pt: a hole splits (row 2, column 2), on book 3",
    "6 pt: a hole closes (row 2, column 2), on book 1",
    "3 pt: a gap seals into a new hole (row 2, column 3), on 2 papers, such as book 1",
  ]
}

// A bar with stems that hang from it, like an m. Returns it with the columns of each gap.
fn random_comb(edit rng: random.Rng) -> (Variant, List<List<Int>>) {
  var stems = "####", gaps = List<List<Int>>()
  for _ in 0..rng.between(2, 4) {
    width = rng.between(2, 5)
    gaps.push(List.filled_by(width, x => stems.size + x))
    stems.add("{".".repeat(width)}####")
  }

  (variant(40, "{"#".repeat(stems.size)} ".repeat(4) + "{stems} ".repeat(16)), gaps)
}

fn seals_in(outcome: Outcome, columns: [Int]) -> Bool {
  outcome.faults.any(each => each.damage == :new_hole and each.at is some(at) and columns.has(at.x))
}

// Reads the column, counted from 0, that a line of the report names.
fn column_in(line: Str) -> Int? {
  (_, rest) = line.cut_text("column ")
  (digits, _) = (try rest).cut(')')
  (try digits.to_int()) - 1
}

test "each gap that seals is reported once, at its own size and with its own papers" (seed: u32) {
  var rng = random.new(Int(seed))
  (comb, gaps) = random_comb(edit rng)
  letter = Letter { name: "m", variants: [comb] }
  papers = List.filled_by(2, offset => Paper { stock: :newsprint, seed: Int(seed) + offset })
  scores = trials.score(letter, Sizes([7, 5, 3.5]), papers)
  output = rank_report.letter_section(letter, scores, papers)
  seals = output.lines().filter(line => line.contains("a gap seals"))
  for columns in gaps {
    lines = seals.filter(line => column_in(line) is some(x) and columns.has(x))
    first =
      scores[0].trials.first_where(trial => trial.outcomes.any(each => seals_in(each, columns)))
    if first is some(trial) {
      expect lines.size == 1 and lines[0].contains(" {size_text(trial.size)} pt")
      expect lines[0].contains("on 2 papers") == trial.outcomes.all(each => seals_in(each, columns))
    } else {
      expect lines.is_empty()
    }
  }
}
