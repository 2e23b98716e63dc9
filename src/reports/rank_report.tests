import ../helpers { variant }
import ../letters { Variant }
import ../sizes { Hundredths, Points }

// With only a few sizes, there are many ties. 0 stands for a variant that survives none.
type Smallest = Int where 0 <= it <= 12

test "each printed rank is one more than the number that survive smaller" (sizes: List<Smallest>) {
  in_order = sizes.filter(size => size > 0).sorted() + sizes.filter(size => size == 0)
  if in_order.is_empty() { return }
  scores = List.filled_by(in_order.size, index => Score {
    variant: Variant { ..variant(1, "#"), name: "v{index}" },
    trials: [],
    smallest: Points.of(Hundredths.units(100 * in_order[index])),
  })

  rows = ranking_table(scores).lines()[1..].map(line => line.words().list().join(" "))
  expect rows.size == in_order.size
  for index, size in in_order {
    first_equal = in_order.find(size) else index
    expect rows[index]
      == "{first_equal + 1} v{index} {if size == 0 { "no size" } else { "{size} pt" }}"
  }
}
