import ./helpers { picture, variant }

const marked_n = "#### #++# #..#"

test "the first reason of em, counts and marks is given, whichever drawing is the base" {
  (em, drawing, reason): (Int, Str, Difference?) = each(
    (11, "#### #..# ####", :em),
    (10, "#### #..# ####", :counts),
    (10, "#..# #++# #..#", :counts),
    (10, "#### #..# #..#", :marks),
    (10, "#### #+.# #..#", :marks),
    (10, "#### #..# #++#", :marks),
    (10, ".#### .#++# .#..#", :marks),
    (10, "####.. #++#.. #..##. ......", none),
  )
  (a, b) = (variant(10, marked_n), variant(em, drawing))
  expect difference(a, b) == reason and difference(b, a) == reason
}

test "changed cells are ink in just one drawing, even beyond the other's edges" {
  (a, b, changed) = each(
    ("## #.", "## #.", 0),
    ("## #.", "##. #.. ...", 0),
    ("## #.", "#. ##", 2),
    ("###", "# # # #", 5),
  )
  expect changed_cells(picture(a), picture(b)) == changed
  expect changed_cells(picture(b), picture(a)) == changed
}
