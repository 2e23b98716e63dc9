import ./pictures { variant }

fn choices_of(sizes: [Points?]) -> List<Choice> {
  List.filled_by(sizes.size, i => Choice {
    letter: "{i}",
    variant: variant(1, "#"),
    smallest: sizes[i],
  })
}

test "the weakest letters come first, and equals in the file's order" {
  choices = choices_of([4, none, 10, 4.25, none, 10, 4])
  expect weakest_first(choices).map(choice => choice.letter).join("") == "1425306"
}
