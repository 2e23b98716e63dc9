// Sets a letter's variants against its base.
import ./letters { Letter, Variant }
import ./likeness { Difference }
import ./paper { Paper, Stock }
import ./sizes { Sizes }
import ./tallies { Pair, Tally }
import ./trials { Score }

// A variant that was set against the base. It has a tally for each stock that was tested.
pub data Challenger { score: Score, changed: Int, tallies: List<Tally> }

// `left_out` names the variants that can't be compared fairly. Both lists are in the file's order.
pub data Comparison {
  letter: Text,
  base: Score,
  left_out: List<(Text, Difference)>,
  challengers: List<Challenger>,
}

fn pairs_on(stock: Stock, base: Score, score: Score, papers: [Paper]) -> List<Pair> {
  var pairs = List<Pair>()
  for position, paper in papers {
    if paper.stock != stock { continue }
    pairs.push(Pair { base: base.smallest_on(position), variant: score.smallest_on(position) })
  }

  pairs
}

fn Challenger.new(base: Score, take score: Score, sizes: Sizes, papers: [Paper]) -> Challenger {
  stocks = Stock.all.filter(stock => papers.any(paper => paper.stock == stock))
  Challenger {
    changed: likeness.changed_cells(base.variant.ink, score.variant.ink),
    tallies: stocks.map(
      stock => Tally(stock, pairs_on(stock, base, score, papers), sizes.smallest())
    ),
    score,
  }
}

pub fn compare(letter: Letter, base: Variant, sizes: Sizes, papers: [Paper]) -> Comparison {
  base_score = trials.score_variant(base, sizes.largest_first, papers)
  var left_out = List<(Text, Difference)>(), challengers = List<Challenger>()
  for variant in letter.variants {
    if variant.name == base.name { continue }
    if likeness.difference(base, variant) is some(reason) {
      left_out.push((variant.name, reason))
    } else {
      score = trials.score_variant(variant, sizes.largest_first, papers)
      challengers.push(Challenger(base_score, score, sizes, papers))
    }
  }

  Comparison { letter: letter.name, base: base_score, left_out, challengers }
}
