// Weighs a variant against the base on one stock, from the size that each survives to on each
// sheet.
import ./paper { Stock }
import ./sizes { Points }
import ./trials { is_better }

// The sizes that the base and the variant survive to on the same sheet.
pub data Pair { base: Points?, variant: Points? }

pub table Verdict | label: Str {
  helps           | "helps"
  hurts           | "hurts"
  both_pass       | "both pass"
  unclear         | "unclear"
}

// `was` and `now` are the sizes that the base and the variant survive on at least half the sheets.
pub data Tally {
  stock: Stock,
  wins: Size,
  ties: Size,
  losses: Size,
  was: Points?,
  now: Points?,
  verdict: Verdict,
}

// If luck decided each sheet, a lead this large would be over two standard deviations.
fn is_clear_lead(wins: Size, losses: Size) -> Bool {
  lead = i128(wins) - losses
  lead * lead > 4 * (wins + losses)
}

// Returns the smallest size that's survived on at least half of the sheets.
fn median_size(survived: [Points?]) -> Points? {
  survived.filter_map(size => size).sorted().get(survived.size.ceil_div(2) - 1)
}

spec fn leads_clearly(ahead: Int, behind: Int) -> Bool {
  ahead > behind and (ahead - behind) * (ahead - behind) > 4 * (ahead + behind)
}

// `smallest_tried` is the last of the print sizes, so whatever survives to it passes them all.
pub fn Tally.new(stock: Stock, pairs: [Pair], smallest_tried: Points) -> Tally {
  claim result.stock == stock
  claim result.wins == pairs.count(pair => is_better(pair.variant, pair.base))
  claim result.losses == pairs.count(pair => is_better(pair.base, pair.variant))
  claim result.ties == pairs.count(pair => pair.base == pair.variant)
  claim (result.verdict == :helps) == leads_clearly(result.wins, result.losses)
  claim (result.verdict == :hurts) == leads_clearly(result.losses, result.wins)
  claim (result.verdict == :both_pass) == every pair in pairs {
    pair.base == smallest_tried and pair.variant == smallest_tried
  }

  // A few lucky sheets never decide a verdict.
  claim if result.verdict == :helps { result.wins >= result.losses + 5 }
  claim if result.verdict == :hurts { result.losses >= result.wins + 5 }

  wins = pairs.count(pair => is_better(pair.variant, pair.base))
  losses = pairs.count(pair => is_better(pair.base, pair.variant))
  verdict: Verdict = if is_clear_lead(wins, losses) {
    if wins > losses { :helps } else { :hurts }
  } else if pairs.all(pair => pair.base == smallest_tried and pair.variant == smallest_tried) {
    :both_pass
  } else {
    :unclear
  }

  Tally {
    stock,
    wins,
    ties: pairs.size - wins - losses,
    losses,
    was: median_size(pairs.map(pair => pair.base)),
    now: median_size(pairs.map(pair => pair.variant)),
    verdict,
  }
}

pub spec fn mirrors(a: Tally, b: Tally) -> Bool {
  a.stock == b.stock
    and a.wins == b.losses
    and a.losses == b.wins
    and a.ties == b.ties
    and (a.verdict == :helps) == (b.verdict == :hurts)
    and (a.verdict == :hurts) == (b.verdict == :helps)
}

pub proof fn swapped_pairs_mirror(
  stock: Stock,
  pairs: [Pair],
  swapped: [Pair],
  smallest_tried: Points,
) {
  require swapped == pairs.map(pair => Pair { base: pair.variant, variant: pair.base })
  claim mirrors(Tally(stock, pairs, smallest_tried), Tally(stock, swapped, smallest_tried))
}
