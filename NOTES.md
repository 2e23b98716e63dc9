# Notes

## Open questions
- **Is a letter that keeps both counts always legible?** No. An m has one piece and no holes, and so
  has a blot. An e whose eye fills while its mouth seals still has one hole. SPEC.md says that a
  variant passes "only if" it keeps both counts, so the program asks for that and for two things
  more: they are the same holes and pieces, and any cell that the designer marked stays white.
- **What is "how small they survive" when a variant fails one size and passes a smaller one?** The
  pass is taken for luck. A variant survives down to the last size before its first failure.
- **Which real papers and ink?** SPEC.md names none. The stocks are plausible, not measured, so the
  order of the variants means more than the sizes do.

## Rules that must always hold
1. No ink appears or vanishes: wet and dried ink total the amount applied, after every step.
2. Holes and pieces are counted exactly, by one rule for touching, in my drawing and in its prints.
3. A variant never passes a size if any test paper changes either count.
4. A variant is never said to survive down to a size if it failed there, or at a larger one.
5. A variant that survives smaller always ranks higher, and equals share a rank.
6. The test is fair and repeatable: a seed gives the same fibers to every variant, in every run.
