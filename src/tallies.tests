fn pairs_of(count: Size, base: Points?, variant: Points?) -> List<Pair> {
  List.filled(count, Pair { base, variant })
}

test "a lead has to be more than luck would give, however many sheets tie" {
  (wins, losses, verdict): (Size, Size, Verdict) = each(
    (5, 0, :helps),
    (4, 0, :unclear),
    (0, 5, :hurts),
    (0, 4, :unclear),
    (12, 4, :unclear),
    (13, 4, :helps),
    (4, 13, :hurts),
    (0, 0, :unclear),
  )
  ties = each(1, 100)
  pairs = pairs_of(wins, none, 9) + pairs_of(ties, none, none) + pairs_of(losses, 4, 6)
  tally = Tally(:book, pairs, 4)
  expect (tally.wins, tally.ties, tally.losses, tally.verdict) == (wins, ties, losses, verdict)
}

test "both pass only if neither fails any size on any sheet" {
  passing = pairs_of(9, 4, 4)
  expect Tally(:book, passing, 4).verdict == :both_pass
  odd_one = each(pairs_of(1, 4, 6), pairs_of(1, 6, 4), pairs_of(1, 6, 6))
  expect Tally(:book, passing + odd_one, 4).verdict == :unclear
}

test "was and now are the smallest sizes survived on at least half of the sheets" {
  expect median_size([6]) == 6 and median_size([none]) == none
  expect median_size([9, 4, 6]) == 6 and median_size([9, 4, 6, 5]) == 5
  expect median_size([none, 4]) == 4 and median_size([none, 4, none]) == none
  tally = Tally(:book, pairs_of(2, 9, 6) + pairs_of(1, 4, 4), 4)
  expect tally.was == 9 and tally.now == 6
}
