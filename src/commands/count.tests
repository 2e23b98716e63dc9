// `count`, which also shows how a file was read.
import server/scenarios { run_command, write_file }
import ../helpers { sample, slashed_zero }
import ../main { expect_output, refused, with_tool }

test "count lists every variant" with scenarios {
  expected = """
    letter  variant  pieces  holes  gaps
    m       plain         1      0     2
    m       notched       1      0     2
    m       deep          1      0     2
    e       plain         1      1     1
    e       notched       1      1     1
    e       deep          1      1     1
    ñ       plain         2      0     1
    ñ       notched       2      0     1
    ñ       deep          2      0     1

    """
  expect_output(sample, "count font", expected)
}

test "marks that meet at a corner are one gap, unless ink runs between them" with scenarios {
  drawings: List<Text> = [
    slashed_zero,
    "letter 0 back\n.###.\n#...#\n##+.#\n#+#.#\n#..##\n#...#\n.###.\n",
    "letter o open\n#####\n#+..#\n#.+.#\n#..+#\n#####\n",
    "letter o grazed\n#####\n#+#.#\n#.+.#\n#####\n",
    "letter x outside\n#+\n+#\n",
  ]
  expected = """
    letter  variant  pieces  holes  gaps
    0       slashed       1      2     2
    0       back          1      2     2
    o       open          1      1     1
    o       grazed        1      1     1
    x       outside       1      0     2

    """
  expect_output("em 10\n{drawings.join("")}", "count font", expected)
}

test "count reads a file from Windows, with an indented grid and a letter in two places"
    with scenarios {
  drawings: List<Text> = [
    "\u{feff}em 8\r\nletter n\u{303} plain\r\n  ####\r\n  ....\r\n  ####\r\n  #++#\r\n  #..#\r\n",
    "letter o deep   cut\r\n.#.\r\n#.#\r\n.#.\r\n",
    "em 9\r\nletter ñ dotted\r\n#.#\r\n...\r\n###\r\n",
  ]
  expected = """
    letter  variant   pieces  holes  gaps
    ñ       plain          2      0     1
    ñ       dotted         3      0     0
    o       deep cut       1      1     0

    """
  expect_output(drawings.join(""), "count font", expected)
}

test "a comment may follow an em or a heading, and isn't part of a name" with scenarios {
  file = """
    em 10 // cells
    letter o deep cut // second try
    ###
    // the eye
    #.#
    ###
    letter o a//b //old
    ###
    #+#
    ###
    letter // plain
    // letter // first
    #.#
    #.#

    """
  expected = """
    letter  variant   pieces  holes  gaps
    o       deep cut       1      1     0
    o       a//b           1      1     1
    //      plain          2      0     0

    """
  expect_output(file, "count font", expected)
}

test "the rows below a commented-out heading don't join the grid above" with scenarios {
  ring = "###\n#.#\n###\n"
  with_tool(() => {
    write_file("font", "em 10\nletter o plain\n{ring}// letter o notched\n{ring}")
    refusal = run_command("count font")
    expect refusal.exit_code == 2 and refusal.stdout == ""
    expect refusal.stderr.starts_with("inkspread: font:7: a blank line ends a grid")
  })
}

test "a row that's indented unlike the first is refused" with scenarios {
  with_tool(() => {
    write_file("font", "em 8\nletter / plain\n  ##\n ##\n##\n")
    expect run_command("count font")
      == refused("font:4: this row isn't indented like the first row of its grid; use . for white")
  })
}
