import ./helpers { variant }

fn choices_of(sizes: [Points?]) -> List<Choice> {
  List.filled_by(sizes.size, i => Choice {
    letter: "{i}",
    variant: variant(1, "#"),
    smallest: sizes[i],
  })
}

test "the weakest letters come first, and equals in the file's order" {
  choices = choices_of([4, none, 10, 4.25, none, 10, 4])
  expect weakest_first(choices).map(choice => choice.letter).join("") == "1425306"
}

test "the font is held back by every letter at its weakest size, unless all pass every size" {
  (sizes, weakest, blamed): (List<Points?>, Points?, Str) = each(
    ([4, 6, 5, 6], 6, "13"),
    ([6, 6], 6, "01"),
    ([none, 12, none], none, "02"),
    ([4, 4], 4, ""),
  )
  expect survives_to(choices_of(sizes)) == weakest
  expect held_back_by(choices_of(sizes), 4).join("") == blamed
}
