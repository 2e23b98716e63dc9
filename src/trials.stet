// Prints the variants on every test paper at every size, and ranks them by how small they survive.
import parallel
import ./faults { Outcome }
import ./letters { Letter, Variant }
import ./paper { Paper }
import ./press { Scale }
import ./regions { Counts }
import ./sizes { Points, Sizes }

// One variant at one size. There's an outcome for each test paper, in the papers' order.
pub data Trial { size: Points, drawn: Counts, outcomes: List<Outcome> }

fn is_sound(outcome: Outcome, drawn: Counts) -> Bool {
  outcome.counts == drawn and outcome.faults.is_empty()
}

pub fn Trial.sound_prints(self) -> Size { @outcomes.count(outcome => is_sound(outcome, @drawn)) }

pub fn Trial.passes(self) -> Bool {
  claim result == every outcome in @outcomes {
    outcome.counts.holes == @drawn.holes
      and outcome.counts.pieces == @drawn.pieces
      and outcome.faults.size == 0
  }

  @outcomes.all(outcome => is_sound(outcome, @drawn))
}

// The trial holds what became of this variant's own drawing at this size, on each of these papers.
spec fn is_trial_of(trial: Trial, variant: Variant, size: Points, papers: [Paper]) -> Bool {
  drawn = regions.find(variant.ink)
  trial.size == size
    and trial.drawn == drawn.counts()
    and trial.outcomes.size == papers.size
    and every i, paper in papers {
      trial.outcomes[i]
        == faults.inspect(variant, drawn, Scale(variant, size), press.print(variant, size, paper))
    }
}

spec fn keeps_counts(variant: Variant, size: Points, papers: [Paper]) -> Bool {
  every paper in papers {
    regions.find(press.print(variant, size, paper)).counts() == regions.find(variant.ink).counts()
  }
}

pub fn run(variant: Variant, size: Points, papers: [Paper]) -> Trial {
  claim is_trial_of(result, variant, size, papers)

  // No paper that changes a count is overlooked.
  claim if result.passes() { keeps_counts(variant, size, papers) }

  drawn = regions.find(variant.ink)
  outcomes = parallel.map(papers, paper => {
    faults.inspect(variant, drawn, Scale(variant, size), press.print(variant, size, paper))
  })

  Trial { size, drawn: drawn.counts(), outcomes }
}

spec fn survives_down_to(trials: [Trial], size: Points) -> Bool {
  every trial in trials {
    if trial.size >= size { trial.passes() }
  }
}

// It's a size that was tried and survived, and it's only none if there's no such size.
spec fn is_smallest_survived(smallest: Points?, trials: [Trial]) -> Bool {
  (smallest is none
      or (smallest is some(size)
        and survives_down_to(trials, size)
        and trials.any(trial => trial.size == size)))
    and every trial in trials {
      if survives_down_to(trials, trial.size) { smallest is some(size) and size <= trial.size }
    }
}

// Returns the smallest size that passes along with all those above it. A pass below a failure is
// luck, and doesn't count.
fn smallest_safe_size(trials: [Trial]) -> Points? {
  claim is_smallest_survived(result, trials)

  safe = trials.filter(trial => trials.all(other => other.size < trial.size or other.passes()))
  safe.map(trial => trial.size).min()
}

// `smallest` is none if the variant fails at the largest size.
pub data Score { variant: Variant, trials: List<Trial>, smallest: Points? }
  where every i in 1..trials.size { trials[i - 1].size > trials[i].size }

// Surviving any size is better than surviving none.
spec fn survives_smaller(a: Score, b: Score) -> Bool {
  a.smallest is some(size) and (b.smallest is none or (b.smallest is some(other) and size < other))
}

// Compares two sizes that were survived, where none is the worst.
pub fn is_better(survived: Points?, other: Points?) -> Bool {
  claim result == (survived is some(a) and (other is none or (other is some(b) and a < b)))

  size = survived else return false
  other_size = other else return true
  size < other_size
}

fn Score.beats(self, other: Score) -> Bool { is_better(@smallest, other.smallest) }

fn Score.trials_on(self, paper_index: Size) -> List<Trial> {
  claim result.size == @trials.size
  claim every i, trial in @trials {
    result[i].size == trial.size
      and result[i].drawn == trial.drawn
      and result[i].outcomes.size == 1
      and result[i].outcomes[0] == trial.outcomes[paper_index]
  }

  @trials.map(trial => Trial {
    size: trial.size,
    drawn: trial.drawn,
    outcomes: [trial.outcomes[paper_index]],
  })
}

// Returns the size that the variant survives to on the paper at this position alone.
pub fn Score.smallest_on(self, paper_index: Size) -> Points? {
  claim is_smallest_survived(result, @trials_on(paper_index))

  smallest_safe_size(@trials_on(paper_index))
}

// Going sheet by sheet gives just what ranking on that paper alone would.
pub proof fn one_sheet_agrees_with_rank(
  variant: Variant,
  sizes: Sizes,
  papers: [Paper],
  paper_index: Size,
  together: Score,
  alone: Score,
) {
  require paper_index < papers.size
  require together == score_variant(variant, sizes, papers)
  require alone == score_variant(variant, sizes, [papers[paper_index]])
  claim if together.smallest_on(paper_index) returns size { size == alone.smallest }

  if together.trials_on(paper_index) returns cut { prove cut == alone.trials }
}

// Counts the sizes that the variant survives on the paper at this position.
pub fn Score.sizes_survived_on(self, paper_index: Size) -> Size {
  smallest = @smallest_on(paper_index) else return 0
  @trials.count(trial => trial.size >= smallest)
}

// The best rank is 1. Variants that survive equally share a rank.
pub fn Score.rank_among(self, rivals: [Score]) -> Int {
  claim result == 1 + rivals.count(rival => survives_smaller(rival, self))

  1 + rivals.count(rival => rival.beats(self))
}

pub proof fn smaller_ranks_higher(scores: [Score], a: Score, b: Score) {
  require scores.has(a)
  claim if a.smallest == b.smallest { a.rank_among(scores) == b.rank_among(scores) }
  claim if survives_smaller(a, b) { a.rank_among(scores) < b.rank_among(scores) }
}

// No score is listed below one that it survives smaller than.
pub spec fn is_best_first(scores: [Score]) -> Bool {
  every later in 0..scores.size {
    every earlier in 0..later { not survives_smaller(scores[later], scores[earlier]) }
  }
}

spec fn keeps_order_of_equals(sorted: [Score], original: [Score]) -> Bool {
  every later in 0..sorted.size {
    every earlier in 0..later {
      if sorted[earlier].smallest == sorted[later].smallest {
        appears_before(original, sorted[earlier], sorted[later])
      }
    }
  }
}

fn best_first(scores: [Score]) -> List<Score> {
  claim is_permutation(result, scores)
  claim is_best_first(result) and keeps_order_of_equals(result, scores)

  scores.sorted_by(each => each.rank_among(scores))
}

pub fn score_variant(variant: Variant, sizes: Sizes, papers: [Paper]) -> Score {
  claim result.variant == variant and result.trials.size == sizes.largest_first.size
  claim every i, size in sizes.largest_first {
    is_trial_of(result.trials[i], variant, size, papers)
  }

  claim is_smallest_survived(result.smallest, result.trials)

  // A designer is never told that a size is safe if a paper changes a count there or above it.
  claim if result.smallest is some(smallest) {
    every size in sizes.largest_first {
      if size >= smallest { keeps_counts(variant, size, papers) }
    }
  }

  trials = parallel.map(sizes.largest_first, size => run(variant, size, papers))
  Score { variant, smallest: smallest_safe_size(trials), trials }
}

// Returns the variants' scores, best first. Equals stay in the order of the file.
pub fn score(letter: Letter, sizes: Sizes, papers: [Paper]) -> List<Score> {
  // Each variant has one score, which is its own.
  spec in_file_order = letter.variants.map(variant => score_variant(variant, sizes, papers))
  claim is_permutation(result, in_file_order)

  // Every size is tried on every paper, and no variant is credited with a size below a failure.
  claim every each in result {
    each.trials.size == sizes.largest_first.size and every i in 0..sizes.largest_first.size {
      each.trials[i].size == sizes.largest_first[i] and each.trials[i].outcomes.size == papers.size
    }
  }

  claim every each in result { is_smallest_survived(each.smallest, each.trials) }
  claim is_best_first(result) and keeps_order_of_equals(result, in_file_order)

  best_first(letter.variants.map(variant => score_variant(variant, sizes, papers)))
}

// Returns the position of the paper on which the most of these trials go wrong. Of equals it takes
// the last, since the stocks run from the tightest to the most open.
pub fn harshest_paper_index(trials: [Trial]) -> Size {
  damage = List.filled_by(trials[0].outcomes.size, paper_index => {
    (trials.count(trial => not is_sound(trial.outcomes[paper_index], trial.drawn)), paper_index)
  })

  damage.find_max_by(each => each) else panic("there's at least one paper")
}

// Returns the size that's most worth a look. That's the smallest that the winner survives, or if
// they all survive that, the one where they fail. `scores` has the best first.
pub fn deciding_size(scores: [Score]) -> Points {
  winner = scores[0]
  if winner.smallest is some(size) and scores.any(each => winner.beats(each)) { return size }
  first_failure = winner.trials.first_where(trial => not trial.passes())
  first_failure?.size else winner.trials[winner.trials.size - 1].size
}
