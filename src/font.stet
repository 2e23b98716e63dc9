// Sums up the whole font, from the variant that was chosen for each letter.
import ./letters { Variant }
import ./press { Points }
import ./trials { Score }

// It leaves out the score's trials, so that a large font needn't keep the faults of all its prints.
pub data Choice { letter: Text, variant: Variant, smallest: Points? }

pub fn Choice.new(letter: Str, score: Score) -> Choice {
  Choice { letter, variant: score.variant, smallest: score.smallest }
}

// Equals stay in the order that they're given.
pub fn weakest_first(choices: [Choice]) -> List<Choice> {
  choices.sorted_by(choice => if choice.smallest is some(size) { (1, -size.units) } else { (0, 0) })
}

// Returns the size that every choice survives to.
pub fn survives_to(choices: [Choice]) -> Points? {
  if choices.any(choice => choice.smallest is none) { return none }
  choices.filter_map(choice => choice.smallest).max()
}

// Returns the letters at the weakest size, unless every choice passes every size.
pub fn held_back_by(choices: [Choice], smallest_tried: Points) -> List<Text> {
  weakest = survives_to(choices)
  if weakest == smallest_tried { return [] }
  choices.filter(choice => choice.smallest == weakest).map(choice => choice.letter)
}
