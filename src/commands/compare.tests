// `compare`, with its verdicts, its choices and its refusals. `--prefer` is in prefer_option.tests.
import server/scenarios { run_command, write_file }
import ../helpers { grid_lines, open_o, plain_o, sample, solid_row }
import ../main { expect_output, refused, unpadded_lines, with_tool }

test "compare counts the sheets that a variant wins, and swapping the base swaps them"
    with scenarios {
  (base, row) = each(
    ("tight", "open 10 newsprint 5 0 0 no size 3 pt helps"),
    ("open", "tight 10 newsprint 0 0 5 3 pt no size hurts"),
  )
  with_tool(() => {
    output =
      run_command("compare rings --base {base} --stock newsprint --sheets 5 --sizes 3").stdout
    expect unpadded_lines(output).has(row)
  })
}

test "four wins out of four could be luck" with scenarios {
  expected = """
    Test papers: book 1 to 4

    == o: against plain ==
    variant  changed  stock  wins  ties  losses  was   now     verdict
    open          20  book      4     0       0  6 pt  3.5 pt  unclear

    == Choices ==
    letter  choice  survives to
    o       plain   6.5 pt
    The font survives to 6.5 pt, held back by o.

    """
  expect_output("em 60\n{plain_o}{open_o}", "compare font --stock book --sheets 4", expected)
}

test "five wins help, and of equals the first with the fewest changes is chosen" with scenarios {
  rounded =
    grid_lines("o rounded", [(1, ".#########"), (1, solid_row), (6, "##......##"), (2, solid_row)])
  padded =
    grid_lines("o padded", [(2, "{solid_row}...."), (6, "##......##...."), (2, "{solid_row}....")])
  expected = """
    Test papers: book 1 to 5

    == o: against plain ==
    variant  changed  stock  wins  ties  losses  was   now   verdict
    rounded       21  book      5     0       0  6 pt  4 pt  helps
    open          20  book      5     0       0  6 pt  4 pt  helps
    padded        20  book      5     0       0  6 pt  4 pt  helps

    == Choices ==
    letter  choice  survives to
    o       open    4 pt
    The font survives to 4 pt, held back by o.

    """
  expect_output(
    "em 60\n{plain_o}{rounded}{open_o}{padded}",
    "compare font --stock book --sheets 5 --sizes 9,6,4,3",
    expected,
  )
}

test "a variant that hurts on one stock isn't chosen, though it helps on two" with scenarios {
  blocks = "############........############"
  plain = grid_lines("l plain", [(12, "##")])
  hairline = grid_lines("l hairline", [(6, blocks), (1, "#".repeat(32)), (5, blocks)])
  expected = """
    Test papers: coated 1 to 6, book 1 to 6, newsprint 1 to 6

    == l: against plain ==
    variant   changed  stock      wins  ties  losses  was     now     verdict
    hairline      272  coated        0     0       6  3 pt    5.5 pt  hurts
    hairline      272  book          6     0       0  3.5 pt  3 pt    helps
    hairline      272  newsprint     6     0       0  4.5 pt  3 pt    helps

    == Choices ==
    letter  choice  survives to
    l       plain   5 pt
    The font survives to 5 pt, held back by l.

    """
  expect_output("em 100\n{plain}{hairline}", "compare font --sheets 6", expected)
}

test "only fair rivals are compared, and a font that passes every size isn't held back"
    with scenarios {
  drawings: List<Text> = [
    "em 20\n{plain_o}",
    grid_lines("o solid", [(10, solid_row)]),
    grid_lines("o twin", [
      (3, "{solid_row}.."),
      (4, "###....###.."),
      (3, "{solid_row}.."),
      (1, "............"),
    ]),
    grid_lines("o marked", [
      (3, solid_row),
      (1, "###....###"),
      (1, "###.+..###"),
      (2, "###....###"),
      (3, solid_row),
    ]),
    "em 21\n" + grid_lines("o smaller", [(10, solid_row)]),
    "em 10\n" + grid_lines("n plain", [(2, "######"), (3, "##..##")]),
  ]
  expected = """
    Test papers: coated 1 to 5

    == o: against plain ==
    solid is not compared: different counts.
    marked is not compared: different marks.
    smaller is not compared: different em.
    variant  changed  stock   wins  ties  losses  was   now   verdict
    twin           0  coated     0     5       0  6 pt  6 pt  both pass

    == Choices ==
    letter  choice  survives to
    o       plain   6 pt
    n       plain   6 pt
    The font survives to 6 pt.
    Open gaps are untested in n.

    """
  expect_output(drawings.join(""), "compare font --stock coated --sheets 5 --sizes 9,6", expected)
}

test "compare keeps a named base that the other variants can't match" with scenarios {
  expected = """
    Test papers: newsprint 7 to 12

    == ñ: against deep ==
    variant  changed  stock      wins  ties  losses  was   now   verdict
    plain         14  newsprint     0     0       6  4 pt  5 pt  hurts
    notched        7  newsprint     0     0       6  4 pt  5 pt  hurts

    == Choices ==
    letter  choice  survives to
    ñ       deep    4.5 pt
    The font survives to 4.5 pt, held back by ñ.

    """
  expect_output(
    sample,
    "compare font --letter ñ --base deep --stock newsprint --sheets 6 --seed 7",
    expected,
  )
}

test "compare takes each letter once, in the file's order, against the named base" with scenarios {
  drawings = ["ñ", "x", "a"].map(name => "letter {name} cut\n#.#\nletter {name} año\n###\n")
  expected = """
    Test papers: book 1

    == ñ: against año ==
    cut is not compared: different counts.

    == a: against año ==
    cut is not compared: different counts.

    """
  with_tool(() => {
    write_file("three", "em 10\n{drawings.join("")}")
    options = "--letter a --letter n\u{303} --letter a --base an\u{303}o --stock book --sheets 1"
    expect run_command("compare three {options}").stdout.starts_with(expected)
  })
}

test "letters that survive no size come first, and hold the font back" with scenarios {
  pinhole: List<(Size, Str)> = [(4, "#########"), (1, "####.####"), (4, "#########")]
  drawings: List<Text> = [
    "em 20\n" + grid_lines("l plain", [(10, "###")]),
    "em 200\n" + grid_lines("o plain", pinhole),
    grid_lines("b plain", pinhole),
    "em 201\n" + grid_lines("b smaller", pinhole),
  ]
  expected = """
    Test papers: coated 1, book 1, newsprint 1

    == b: against plain ==
    smaller is not compared: different em.

    == Choices ==
    letter  choice  survives to
    o       plain   no size
    b       plain   no size
    l       plain   4 pt
    The font survives to no size, held back by o, b.

    """
  expect_output(
    drawings.join(""),
    "compare font --letter b --letter l --letter o --letter b --sheets 1 --sizes 6,4",
    expected,
  )
}

test "compare warns of the open gaps of the choices, and not of other variants" with scenarios {
  (bare, marked) = ("###\n#.#\n#.#\n", "###\n#+#\n#.#\n")
  u = "letter u plain\n#.#\n#.#\n###\n"
  m = "letter m marked\n{marked}letter m bare\n{bare}"
  expected = """
    letter  choice  survives to
    n       plain   no size
    u       plain   6 pt
    m       marked  6 pt
    The font survives to no size, held back by n.
    Open gaps are untested in u, n.

    """
  with_tool(() => {
    write_file("open", "em 8\n{u}{m}em 2000\nletter n plain\n{bare}")
    expect run_command("compare open --sizes 6 --sheets 1").stdout.ends_with(expected)
  })
}

test "compare refuses what rank does, and a missing base, before it prints anything"
    with scenarios {
  with_tool(() => {
    write_file("late", "em 2\nletter a short\n#\nletter c long\n###\n")
    for request in ["x", "bad", "letters --letter q", "late --sizes 100", "rings --sheets 0"] {
      refusal = run_command("compare {request}")
      expect refusal.exit_code == 2 and refusal == run_command("rank {request}")
    }

    expect run_command("compare late --base short") == refused("c has no variant short")
    expect run_command("compare late --base short --letter a --sizes 1").exit_code == 0
    expect run_command("compare rings --no-pictures").exit_code == 2
    expect run_command("rank rings --base open").exit_code == 2
  })
}

test "of several letters that are too large, compare names the one that rank does" with scenarios {
  with_tool(() => {
    write_file("font", "em 1\nletter a wide\n##\nletter b wide\n##\n")
    expect run_command("{each("rank", "compare")} font --letter b --letter a --sizes 100")
      == refused("at 100 pt, b wide is over 144 pt across, which is too large to simulate")
  })
}

test "even a letter with one variant has to have the named base" with scenarios {
  with_tool(() => {
    write_file("font", "em 60\n{plain_o}{open_o}em 60\n{grid_lines("l only", [(10, "###")])}")
    expect run_command("compare font --base plain") == refused("l has no variant plain")
  })
}
