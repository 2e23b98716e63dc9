import ./faults { Fault }
import ./helpers { ring_lines, variant }
import ./paper { Stock }

const ring = Counts { pieces: 1, holes: 1 }
const sound = Outcome { counts: ring, faults: [] }
const filled = Outcome { counts: Counts { pieces: 1, holes: 0 }, faults: [] }

test "one bad paper fails a size" {
  bad = each(
    filled,
    Outcome { counts: Counts { pieces: 2, holes: 1 }, faults: [] },
    Outcome { counts: ring, faults: [Fault { damage: :gap_fills, at: none }] },
  )
  expect Trial { size: 5, drawn: ring, outcomes: [sound, sound] }.passes()
  trial = Trial { size: 5, drawn: ring, outcomes: [sound, bad, sound] }
  expect not trial.passes() and trial.sound_prints() == 2
}

fn smallest_of(passed: [Points], failed: [Points]) -> Points? {
  smallest_safe_size(
    passed.map(size => Trial { size, drawn: ring, outcomes: [sound] })
      + failed.map(size => Trial { size, drawn: ring, outcomes: [filled] })
  )
}

test "a lucky pass below a failure doesn't count, in whatever order the sizes come" {
  expect smallest_of([4, 8, 6], [5, 3]) == 6
  expect smallest_of([4, 8], []) == 4
  expect smallest_of([4], [8]) == none
  expect smallest_of([], []) == none
}

test "equals share a rank, and a variant that never survives is last" {
  sizes: List<Points?> = [5, none, 4, 4, none]
  scores = sizes.map(smallest => Score { variant: variant(1, "#"), trials: [], smallest })
  expect scores.map(each => each.rank_among(scores)) == [3, 4, 1, 1, 4]
}

test "a wider hole survives smaller, and a copy of a variant does exactly as well" {
  narrow = variant(20, "##### ##### ##.## ##### #####")
  wide = variant(20, "##### #...# #...# #...# #####")
  variants: List<Variant> = [
    Variant { ..narrow, name: "narrow" },
    Variant { ..wide, name: "wide" },
    Variant { ..narrow, name: "twin" },
  ]
  papers: List<Paper> = [Paper { stock: :coated, seed: 1 }, Paper { stock: :newsprint, seed: 2 }]
  scores = score(Letter { name: "o", variants }, Sizes([12, 5, 1]), papers)
  expect scores.map(each => each.variant.name) == ["wide", "narrow", "twin"]
  expect scores[0].smallest == 5 and scores[1].smallest == 12
  expect scores[1].trials == scores[2].trials
}

test "each of many variants is scored on its own drawing, and on every paper" {
  widths: List<Size> = [2, 9, 1, 4, 5, 3]
  rings = widths.map(width => ring_lines("{width}", width))
  variants = letters.parse("em 20\n{rings.join("")}")[0].variants
  sizes: List<Points> = [6, 4, 3, 2, 1.5]
  papers = List.filled_by(5, seed => Paper { stock: Stock.all[seed % 3], seed })
  scores = score(Letter { name: "o", variants }, Sizes(sizes), papers)
  expect scores.map(each => each.variant.name) == ["9", "5", "4", "3", "2", "1"]
  expect scores.map(each => each.smallest) == [1.5, 2, 3, 4, 6, none]
  for each in scores {
    drawing =
      variants.first_where(other => other.name == each.variant.name) else panic("it's listed")
    for index, size in sizes {
      expect each.trials[index].outcomes
        == papers.map(paper => run(drawing, size, [paper]).outcomes[0])
    }
  }
}

test "the harshest paper is the one that spoils the most prints, or else the last" {
  first = Trial { size: 5, drawn: ring, outcomes: [filled, filled, sound] }
  second = Trial { size: 5, drawn: ring, outcomes: [filled, sound, sound] }
  expect harshest_paper_index([first, second]) == 0
  expect harshest_paper_index([first]) == 1
}

fn failing_below(limit: Points) -> Score {
  sizes: List<Points> = [8, 6, 4]
  trials = sizes.map(size => Trial {
    size,
    drawn: ring,
    outcomes: [if size < limit { filled } else { sound }],
  })

  Score { variant: variant(1, "#"), smallest: smallest_safe_size(trials), trials }
}

test "the deciding size tells the variants apart, or else shows how they all fail" {
  expect deciding_size([failing_below(6), failing_below(8)]) == 6
  expect deciding_size([failing_below(6), failing_below(6)]) == 4
  expect deciding_size([failing_below(9)]) == 8
  expect deciding_size([failing_below(1)]) == 4
}

test "on one paper, a lucky pass doesn't count, and nor does another paper's failure" {
  trials: List<Trial> = [
    Trial { size: 8, drawn: ring, outcomes: [sound, sound, filled] },
    Trial { size: 6, drawn: ring, outcomes: [sound, filled, sound] },
    Trial { size: 4, drawn: ring, outcomes: [sound, sound, sound] },
  ]
  score = Score { variant: variant(1, "#"), trials, smallest: none }
  expect List.filled_by(3, paper_index => score.smallest_on(paper_index)) == [4, 8, none]
  expect List.filled_by(3, paper_index => score.sizes_survived_on(paper_index)) == [3, 1, 0]
}
