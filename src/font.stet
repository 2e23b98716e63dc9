// Sums up the whole font, from the variant that was chosen for each letter.
import ./letters { Variant }
import ./press { Points }
import ./trials { Score }

// It leaves out the score's trials, so that a large font needn't keep the faults of all its prints.
pub data Choice { letter: Text, variant: Variant, smallest: Points? }

pub fn Choice.new(letter: Str, score: Score) -> Choice {
  Choice { letter, variant: score.variant, smallest: score.smallest }
}

// Equals stay in the order that they're given.
pub fn weakest_first(choices: [Choice]) -> List<Choice> {
  choices.sorted_by(choice => if choice.smallest is some(size) { (1, -size.units) } else { (0, 0) })
}
