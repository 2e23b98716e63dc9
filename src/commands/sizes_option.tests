// `--sizes`, which `rank` and `compare` share.
import random
import server/scenarios { run_command }
import ../helpers { from_sample }
import ../main { expect_output, unpadded_lines, with_tool }

test "with no --sizes, the sizes tried are those that the help gives" with scenarios {
  usual = "12,10,9,8,7,6.5,6,5.5,5,4.5,4,3.5,3"
  with_tool(() => {
    expect run_command("rank --help").stdout.contains("({usual} by default)")
    output = run_command("rank rings --stock book --sheets 1").stdout
    expect unpadded_lines(output).has("rank variant survives to {usual.replace(",", " ")}")
  })
}

test "a second --sizes adds to the first" with scenarios {
  expected = """
    Test papers: coated 1 to 3, book 1 to 3, newsprint 1 to 3

    == Choices ==
    letter  choice  survives to
    m       plain   5.5 pt
    e       plain   5 pt
    The font survives to 5.5 pt, held back by m.

    """
  expect_output(
    "em 40\n{from_sample("m plain")}{from_sample("e plain")}",
    "compare font --sizes 3,5 --sizes 6,5.5 --sizes 12,6 --sheets 3",
    expected,
  )
}

test "the sizes tried are just those asked for, however they're split among options"
    with scenarios {
  var rng = random.new(each(0..12))
  known: List<Text> = ["4", "3.5", "2.25", "1", "0.5"]
  lists = List.filled_by(rng.between(1, 4), _ => {
    List.filled_by(rng.between(1, 3), _ => known[rng.below(known.size)])
  })

  asked = known.filter(size => lists.any(list => list.has(size)))
  apart = lists.map(list => "--sizes {list.join(",")}").join(" ")
  request = "rings --stock newsprint --sheets 2"
  with_tool(() => {
    output = run_command("rank {request} {apart}").stdout
    expect unpadded_lines(output).has("rank variant survives to {asked.join(" ")}")
    expect run_command("compare {request} {apart}")
      == run_command("compare {request} --sizes {asked.join(",")}")
  })
}
