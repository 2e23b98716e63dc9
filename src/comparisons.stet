// Sets a letter's variants against its base.
import ./letters { Letter, Variant }
import ./likeness { Difference }
import ./paper { Paper, Stock }
import ./sizes { Sizes }
import ./tallies { Pair, Tally }
import ./trials { Score }

// A variant that was set against the base. It has a tally for each stock that was tested, and
// `sizes_survived` is added up over all the papers.
pub data Challenger { score: Score, changed: Int, tallies: List<Tally>, sizes_survived: Int }

// `left_out` names the variants that can't be compared fairly. Both lists are in the file's order.
pub data Comparison {
  letter: Text,
  base: Score,
  left_out: List<(Text, Difference)>,
  challengers: List<Challenger>,
}

fn pairs_on(stock: Stock, base: Score, score: Score, papers: [Paper]) -> List<Pair> {
  var pairs = List<Pair>()
  for position, paper in papers {
    if paper.stock != stock { continue }
    pairs.push(Pair { base: base.smallest_on(position), variant: score.smallest_on(position) })
  }

  pairs
}

fn Challenger.new(base: Score, take score: Score, sizes: Sizes, papers: [Paper]) -> Challenger {
  stocks = Stock.all.filter(stock => papers.any(paper => paper.stock == stock))
  Challenger {
    changed: likeness.changed_cells(base.variant.ink, score.variant.ink),
    tallies: stocks.map(
      stock => Tally(stock, pairs_on(stock, base, score, papers), sizes.smallest())
    ),
    sizes_survived: List.filled_by(papers.size, paper => score.sizes_survived_on(paper)).sum(),
    score,
  }
}

pub fn compare(letter: Letter, base: Variant, sizes: Sizes, papers: [Paper]) -> Comparison {
  base_score = trials.score_variant(base, sizes.largest_first, papers)
  var left_out = List<(Text, Difference)>(), challengers = List<Challenger>()
  for variant in letter.variants {
    if variant.name == base.name { continue }
    if likeness.difference(base, variant) is some(reason) {
      left_out.push((variant.name, reason))
    } else {
      score = trials.score_variant(variant, sizes.largest_first, papers)
      challengers.push(Challenger(base_score, score, sizes, papers))
    }
  }

  Comparison { letter: letter.name, base: base_score, left_out, challengers }
}

fn Challenger.qualifies(self) -> Bool {
  @tallies.any(tally => tally.verdict == :helps)
    and not @tallies.any(tally => tally.verdict == :hurts)
}

// Returns the score of the variant to use, which is the base if no other qualifies.
pub fn Comparison.choice(self) -> Score {
  qualified = @challengers.filter(each => each.qualifies())
  best = qualified.min_by(each => (-each.sizes_survived, each.changed)) else return @base
  best.score
}
