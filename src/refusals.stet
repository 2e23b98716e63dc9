// Refuses a command that asks for more than can be tested.
import ./letters { Letter, Variant }
import ./paper_requests { PaperRequest, highest_seed }
import ./press
import ./sizes { Points, size_text }

// Something that the user has to put right before the command can run.
pub data Refusal { message: Text }

pub fn check_seeds(request: PaperRequest) {
  if request.last_seed() <= highest_seed { return }
  fail Refusal {
    message: "--seed is too large: the last paper would be {request.last_seed()}, and seeds end at {highest_seed}",
  }
}

pub fn check_variants_fit(letter: Str, variants: [Variant], size: Points) {
  for variant in variants {
    if press.fits(variant, size) { continue }
    fail Refusal {
      message: "at {size_text(size)} pt, {letter} {variant.name} is over {press.longest_side_points} pt across, which is too large to simulate",
    }
  }
}

// The refusal names the first of these letters that's too large.
pub fn check_letters_fit(requested: [Letter], size: Points) {
  for letter in requested { check_variants_fit(letter.name, letter.variants, size) }
}
