// Sets a letter's variants against its base.
import ./letters { Letter, Variant }
import ./likeness { Difference }
import ./paper { Paper, Stock }
import ./sizes { Sizes }
import ./tallies { Pair, Tally }
import ./trials { Score }

// A variant that was set against the base. It has a tally for each stock that was tested, and
// `sizes_survived` is added up over all the papers.
pub data Challenger { score: Score, changed: Int, tallies: List<Tally>, sizes_survived: Int }

// `left_out` names the variants that can't be compared fairly. Both lists are in the file's order.
pub data Comparison {
  letter: Text,
  base: Score,
  left_out: List<(Text, Difference)>,
  challengers: List<Challenger>,
}

fn positions_of(stock: Stock, papers: [Paper]) -> List<Size> {
  claim every at: Size {
    result.has(at) == (at < papers.size and papers[at].stock == stock)
  }

  List.filled_by(papers.size, at => Size(at)).filter(at => papers[at].stock == stock)
}

fn pairs_on(stock: Stock, base: Score, score: Score, papers: [Paper]) -> List<Pair> {
  claim result.size == positions_of(stock, papers).size
  claim every i, at in positions_of(stock, papers) {
    result[i].base == base.smallest_on(at) and result[i].variant == score.smallest_on(at)
  }

  positions_of(stock, papers)
    .map(at => Pair { base: base.smallest_on(at), variant: score.smallest_on(at) })
}

fn Challenger.new(base: Score, take score: Score, sizes: Sizes, papers: [Paper]) -> Challenger {
  // No stock is overlooked, since the variant could hurt there.
  claim every paper in papers {
    result.tallies.has(
      Tally(paper.stock, pairs_on(paper.stock, base, score, papers), sizes.smallest())
    )
  }

  stocks = Stock.all.filter(stock => papers.any(paper => paper.stock == stock))
  Challenger {
    changed: likeness.changed_cells(base.variant.ink, score.variant.ink),
    tallies: stocks.map(
      stock => Tally(stock, pairs_on(stock, base, score, papers), sizes.smallest())
    ),
    sizes_survived: List.filled_by(papers.size, at => score.sizes_survived_on(at)).sum(),
    score,
  }
}

pub proof fn swapping_mirrors_the_tally(
  stock: Stock,
  a: Score,
  b: Score,
  sizes: Sizes,
  papers: [Paper],
) {
  claim if pairs_on(stock, a, b, papers) returns forward
      and pairs_on(stock, b, a, papers) returns backward {
    tallies.mirrors(
      Tally(stock, forward, sizes.smallest()),
      Tally(stock, backward, sizes.smallest()),
    )
  }

  if pairs_on(stock, a, b, papers) returns forward
      and pairs_on(stock, b, a, papers) returns backward {
    tallies.swapped_pairs_mirror(stock, forward, backward, sizes.smallest())
  }
}

pub proof fn equal_prints_tie(stock: Stock, a: Score, b: Score, papers: [Paper]) {
  require a.trials == b.trials
  claim every pair in pairs_on(stock, a, b, papers) { pair.base == pair.variant }
}

pub fn compare(letter: Letter, base: Variant, sizes: Sizes, papers: [Paper]) -> Comparison {
  claim result.base == trials.score_variant(base, sizes, papers)
  claim every each in result.challengers {
    letter.variants.has(each.score.variant)
      and likeness.difference(base, each.score.variant) is none
      and each.score == trials.score_variant(each.score.variant, sizes, papers)
      and each == Challenger(result.base, each.score, sizes, papers)
  }

  claim every variant in letter.variants {
    if variant.name != base.name and likeness.difference(base, variant) is none {
      any each in result.challengers { each.score.variant == variant }
    }
  }

  base_score = trials.score_variant(base, sizes, papers)
  var left_out = List<(Text, Difference)>(), challengers = List<Challenger>()
  for variant in letter.variants {
    if variant.name == base.name { continue }
    if likeness.difference(base, variant) is some(reason) {
      left_out.push((variant.name, reason))
    } else {
      score = trials.score_variant(variant, sizes, papers)
      challengers.push(Challenger(base_score, score, sizes, papers))
    }
  }

  Comparison { letter: letter.name, base: base_score, left_out, challengers }
}

fn Challenger.hurts(self) -> Bool { @tallies.any(tally => tally.verdict == :hurts) }

fn Challenger.qualifies(self) -> Bool {
  @tallies.any(tally => tally.verdict == :helps) and not @hurts()
}

spec fn only_helps(challenger: Challenger) -> Bool {
  (any tally in challenger.tallies { tally.verdict == :helps })
    and every tally in challenger.tallies { tally.verdict != :hurts }
}

spec fn outdoes(a: Challenger, b: Challenger) -> Bool {
  a.sizes_survived > b.sizes_survived
    or (a.sizes_survived == b.sizes_survived and a.changed < b.changed)
}

// Returns the score of the variant that the verdicts favor, which is the base if no other
// qualifies.
fn Comparison.usual_choice(self) -> Score {
  claim if any each in @challengers { only_helps(each) } {
    any best in @challengers {
      result == best.score and only_helps(best) and every rival in @challengers {
        if only_helps(rival) { not outdoes(rival, best) }
      }
    }
  } else {
    result == @base
  }

  qualified = @challengers.filter(each => each.qualifies())
  best = qualified.min_by(each => (-each.sizes_survived, each.changed)) else return @base
  best.score
}

spec fn never_hurts(challenger: Challenger) -> Bool {
  every tally in challenger.tallies { tally.verdict != :hurts }
}

// A variant of this name may be the choice.
spec fn Comparison.allows(self, name: Text) -> Bool {
  name == @base.variant.name
    or any each in @challengers { each.score.variant.name == name and never_hurts(each) }
}

// Returns the score of the variant to use. A preferred variant needn't help, but like any other, it
// can't replace the base if it hurts or wasn't compared.
pub fn Comparison.choice(self, preferred: Text? = none) -> Score {
  claim if preferred is some(name) and @allows(name) {
    result.variant.name == name
  } else {
    result == @usual_choice()
  }

  // Whatever is preferred, a variant that hurts or wasn't compared never replaces the base.
  claim result == @base or any each in @challengers { result == each.score and never_hurts(each) }

  name = preferred else return @usual_choice()
  if name == @base.variant.name { return @base }
  named = @challengers.first_where(each => each.score.variant.name == name and not each.hurts())
  named?.score else @usual_choice()
}
