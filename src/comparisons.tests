import random
import ./grid
import ./helpers { variant }
import ./tallies { Verdict }

fn score_named(name: Str) -> Score {
  Score { variant: Variant { ..variant(1, "#"), name }, trials: [], smallest: none }
}

// A made-up challenger, with these verdicts on the first stocks.
fn challenger(name: Str, verdicts: [Verdict], sizes_survived: Int, changed: Int) -> Challenger {
  tallies =
    List.filled_by(verdicts.size, i => Tally { ..Tally(Stock.all[i], [], 1), verdict: verdicts[i] })
  Challenger { score: score_named(name), changed, tallies, sizes_survived }
}

fn chosen_from(challengers: List<Challenger>, preferred: Text? = none) -> Text {
  comparison = Comparison { letter: "x", base: score_named("base"), left_out: [], challengers }
  comparison.choice(preferred).variant.name
}

test "the base is kept unless a variant helps on some stock and hurts on none" {
  mixed = challenger("mixed", [:helps, :helps, :hurts], 99, 1)
  lucky = challenger("lucky", [:both_pass, :unclear, :unclear], 99, 1)
  expect chosen_from([]) == "base" and chosen_from([mixed, lucky]) == "base"
  expect chosen_from([mixed, lucky, challenger("trap", [:both_pass, :unclear, :helps], 9, 9)])
    == "trap"
}

test "the choice survives the most sizes, then changes the fewest cells, then comes first" {
  (first, second) = (challenger("first", [:helps], 10, 5), challenger("second", [:helps], 10, 5))
  expect chosen_from([first, second]) == "first"
  expect chosen_from([first, second, challenger("subtle", [:helps], 10, 4)]) == "subtle"
  expect chosen_from([first, challenger("strong", [:helps], 11, 50), second]) == "strong"
}

test "a preferred variant needn't help or be the best, but it mustn't hurt" {
  challengers: List<Challenger> = [
    challenger("mixed", [:helps, :helps, :hurts], 99, 1),
    challenger("best", [:helps], 50, 1),
    challenger("weaker", [:helps], 10, 1),
    challenger("idle", [:both_pass, :unclear], 1, 1),
  ]
  for name in ["base", "best", "weaker", "idle"] { expect chosen_from(challengers, name) == name }
  for name in ["mixed", "absent", "Idle"] { expect chosen_from(challengers, name) == "best" }
  expect chosen_from(challengers[..1], "mixed") == "base"
}

test "a drawing ties with its twin on every sheet, however much white follows it" (seed: u32) {
  var rng = random.new(Int(seed))
  (width, height) = (rng.between(3, 8), rng.between(3, 8))
  ink = grid.filled_by(width, height, cell => cell.x == 0 or rng.below(4) > 0)
  padded =
    grid.filled_by(width + rng.below(20), height + rng.below(20), cell => grid.is_ink(ink, cell))
  base = Variant { name: "base", em: rng.between(8, 40), ink, gaps: [] }
  letter = Letter { name: "x", variants: [Variant { ..base, name: "twin", ink: padded }, base] }
  papers = Stock.all.map(stock => Paper { stock, seed: Int(seed) })
  comparison = compare(letter, base, Sizes.read("5,3") else panic("they're sizes"), papers)
  [twin] = comparison.challengers else panic("the twin is compared")
  expect twin.changed == 0 and twin.tallies.map(tally => tally.ties) == [1, 1, 1]
  expect comparison.choice().variant.name == "base"
}
