// Sums up the whole font, from the variant that was chosen for each letter.
import ./letters { Variant }
import ./paper { Paper }
import ./sizes { Points, Sizes }
import ./trials { Score }

// It leaves out the score's trials, so that a large font needn't keep the faults of all its prints.
pub data Choice { letter: Text, variant: Variant, smallest: Points? }

pub fn Choice.new(letter: Str, score: Score) -> Choice {
  Choice { letter, variant: score.variant, smallest: score.smallest }
}

// Equals stay in the order that they're given.
pub fn weakest_first(choices: [Choice]) -> List<Choice> {
  claim is_permutation(result, choices)
  claim every later in 0..result.size {
    every earlier in 0..later {
      not trials.is_better(result[earlier].smallest, result[later].smallest)
    }
  }

  var sorted = copy choices
  sorted.sort_with((earlier, later) => trials.is_better(later.smallest, earlier.smallest))
  sorted
}

// Returns the size that every choice survives to.
pub fn survives_to(choices: [Choice]) -> Points? {
  claim if result is some(size) {
    every choice in choices { choice.smallest is some(own) and own <= size }
  }

  claim if choices.size > 0 {
    any choice in choices { choice.smallest == result }
  }

  if choices.any(choice => choice.smallest is none) { return none }
  choices.filter_map(choice => choice.smallest).max()
}

// No choice fails on any paper at the font's size, or at a larger one.
pub proof fn every_choice_passes(
  choices: [Choice],
  choice: Choice,
  sizes: Sizes,
  size: Points,
  papers: [Paper],
) {
  require choices.has(choice), sizes.largest_first.has(size)
  require choice.smallest == trials.score_variant(choice.variant, sizes, papers).smallest
  claim if survives_to(choices) is some(promised) and size >= promised {
    trials.run(choice.variant, size, papers).passes()
  }
}

// Returns the letters at the weakest size, unless every choice passes every size.
pub fn held_back_by(choices: [Choice], smallest_tried: Points) -> List<Text> {
  weakest = survives_to(choices)
  if weakest == smallest_tried { return [] }
  choices.filter(choice => choice.smallest == weakest).map(choice => choice.letter)
}
