// Sets a letter's variants against its base.
import ./letters { Letter, Variant }
import ./likeness { Difference }

// `left_out` names the variants that can't be compared fairly, in the file's order.
pub data Comparison { letter: Text, base: Variant, left_out: List<(Text, Difference)> }

pub fn compare(letter: Letter, base: Variant) -> Comparison {
  var left_out = List<(Text, Difference)>()
  for variant in letter.variants {
    if likeness.difference(base, variant) is some(reason) { left_out.push((variant.name, reason)) }
  }

  Comparison { letter: letter.name, base, left_out }
}
