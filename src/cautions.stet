// Decides which notes a variant earns in `rank`.
import ./gaps
import ./letters { Letter, Variant }
import ./likeness { Difference }
import ./regions

// A reason that a variant's rank may not mean what it seems to.
pub type Caution = differs(Difference) | untested_gap | fewer_gaps(than: Text)

// Returns them in the order that they're printed.
pub fn earned_by(variant: Variant, letter: Letter) -> List<Caution> {
  // Whatever keeps `compare` from setting a variant against the first, `rank` says too.
  claim if likeness.difference(letter.variants[0], variant) is some(reason) {
    result.has(:differs(reason))
  }

  drawn = regions.find(variant.ink)
  differences = likeness.differences(letter.variants[0], variant, drawn)
  var found = List<Caution>()
  if differences.has(:counts) { found.push(:differs(:counts)) }
  if gaps.has_untested_gap(variant.gaps, drawn) {
    found.push(:untested_gap)
  } else if letter.variants.first_where(other => other.gaps.size > variant.gaps.size)
      is some(other) {
    found.push(:fewer_gaps(other.name))
  }

  // Any other difference means a different test, and one note is enough to say so.
  if differences.first_where(each => each != :counts) is some(reason) {
    found.push(:differs(reason))
  }

  found
}
