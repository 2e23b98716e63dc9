// `rank`, with its table, its failures and its refusals. Its notes are in rank_notes.tests.
import server/scenarios { run_command, write_file }
import ../helpers { grid_lines, ring_lines, sample, slashed_zero }
import ../main { expect_output, refused, with_tool }

test "rank says when each accent fuses, and puts the deep traps first" with scenarios {
  expected = """
    Test papers: newsprint 1 to 2
    A size is ok if every paper keeps the shape. Otherwise it shows how many did.

    == ñ: 2 pieces, 0 holes ==

    rank  variant  survives to   7    5    4
       1  deep     4 pt         ok   ok   ok
       2  plain    7 pt         ok  1/2  0/2
       2  notched  7 pt         ok  1/2  0/2

    plain    5 pt  an accent or other piece fuses (row 1, column 5), on newsprint 2
             4 pt  a gap seals into a new hole (row 5, column 8), on 2 papers, such as newsprint 1
    notched  5 pt  an accent or other piece fuses (row 1, column 5), on newsprint 2

    """
  command = "rank font --letter n\u{303} --sizes 4,7,5 --stock newsprint --sheets 2 --no-pictures"
  expect_output(sample, command, expected)
}

test "rank lists many variants best first, and equals in the file's order" with scenarios {
  widths: List<Size> = [2, 9, 1, 3, 4, 5, 2, 3, 1]
  drawings = List.filled_by(widths.size, i => ring_lines("abcdefghi"[i..i + 1], widths[i]))
  table = """
    rank  variant  survives to    6    4    3    2  1.5
       1  b        1.5 pt        ok   ok   ok   ok   ok
       2  f        2 pt          ok   ok   ok   ok  3/6
       3  e        3 pt          ok   ok   ok  4/6  2/6
       4  d        4 pt          ok   ok  4/6  2/6  0/6
       4  h        4 pt          ok   ok  4/6  2/6  0/6
       6  a        6 pt          ok  3/6  1/6  0/6  0/6
       6  g        6 pt          ok  3/6  1/6  0/6  0/6
       8  c        no size      2/6  0/6  0/6  0/6  0/6
       8  i        no size      2/6  0/6  0/6  0/6  0/6

    """
  with_tool(() => {
    write_file("many", "em 20\n{drawings.join("")}")
    output = run_command("rank many --sizes 6,4,3,2,1.5 --sheets 2").stdout
    expect output.contains("\n\n{table}\n")

    // Each has its picture too.
    expect output.contains("b: passes") and output.count(": fails on ") == 8
  })
}

test "two holes, or two accents, are each reported at their own size" with scenarios {
  eight = "######## ######## ###..### ###..### ######## ######## ##....## ##....## ##....## ##....## ######## ########"
  dotted =
    "###...... ###...... ###...### ......### ......### ......... ......... ######### #########"
  holes = """
    uneven  3 pt  a hole closes (row 3, column 4), on 2 papers, such as book 1
            2 pt  a hole closes (row 7, column 3), on book 1

    """
  accents = """
    uneven  2 pt  an accent or other piece fuses (row 3, column 7), on 2 papers, such as book 1
            1 pt  an accent or other piece fuses (row 1, column 1), on book 1

    """
  (drawing, failures) = each((eight, holes), (dotted, accents))
  with_tool(() => {
    write_file("pair", "em 20\nletter x uneven\n{drawing.replace(" ", "\n")}")
    command = "rank pair --sizes 1,8,2,6,3,4 --stock book --sheets 2 --no-pictures"
    expect run_command(command).stdout.ends_with("\n\n{failures}")
  })
}

test "two gaps that seal are each reported at their own size" with scenarios {
  (arch, stems) = ("#".repeat(27), "#####......#####......#####")
  feet = "#######..########...#######"
  drawing = "{arch}\n".repeat(5) + "{stems}\n".repeat(9) + "{feet}\n".repeat(3)
  with_tool(() => {
    write_file("footed", "em 40\nletter m footed\n{drawing}")
    output = run_command("rank footed --sizes 12,7,4 --stock newsprint --no-pictures").stdout
    seals = output.lines().filter(line => line.contains("a gap seals"))
    expect seals.size == 2
    expect seals[0].contains("7 pt  a gap seals into a new hole (row 6, column 7)")
    expect seals[1].contains("4 pt  a gap seals into a new hole (row 7, column 18)")
  })
}

test "the marks on the two sides of a slash each fill at their own size" with scenarios {
  expected = """
    Test papers: coated 1 to 3, book 1 to 3, newsprint 1 to 3
    A size is ok if every paper keeps the shape. Otherwise it shows how many did.

    == 0: 1 piece, 2 holes ==

    rank  variant  survives to  12  10   9   8   7  6.5   6  5.5   5  4.5    4  3.5    3
       1  slashed  5 pt         ok  ok  ok  ok  ok   ok  ok   ok  ok  7/9  6/9  5/9  3/9

    slashed  4.5 pt  a marked gap fills (row 4, column 4), on 2 papers, such as newsprint 1
               4 pt  a marked gap fills (row 3, column 3), on 2 papers, such as newsprint 2

    """
  expect_output("em 10\n{slashed_zero}", "rank font --no-pictures", expected)
}

test "rank follows --letter as it's given, repeats included" with scenarios {
  drawings: List<Text> = [
    "em 20\n" + ring_lines("tight", 2),
    ring_lines("open", 4),
    grid_lines("l plain", [(5, "##")]),
    grid_lines("i plain", [(3, "###"), (2, "..."), (5, "###")]),
  ]
  section_on_i = """
    == i: 2 pieces, 0 holes ==

    rank  variant  survives to   6   4    3    2
       1  plain    4 pt         ok  ok  1/4  0/4

    plain  3 pt  an accent or other piece fuses (row 1, column 1), on 3 papers, such as book 1

    i at 3 pt on newsprint 2

    plain: fails on 3 of 4
    1 piece, 0 holes
    ⢀⣴⣿⣿⣿⣦⡀
    ⢸⣿⣿⣿⣿⣿⡇
    ⠈⠻⣿⣿⣿⠟⠁
     ⣠⣿⣿⣿⣄
    ⢸⣿⣿⣿⣿⣿⣇
    ⢼⣿⣿⣿⣿⣿⣿
    ⢸⣿⣿⣿⣿⣿⡇
     ⠙⠿⠿⠿⠋
    plain: an accent or other piece fuses (row 1, column 1)
    """
  expected = """
    Test papers: book 1 to 2, newsprint 1 to 2
    A size is ok if every paper keeps the shape. Otherwise it shows how many did.

    {section_on_i}

    == o: 1 piece, 1 hole ==

    rank  variant  survives to   6    4    3    2
       1  open     3 pt         ok   ok   ok  2/4
       2  tight    6 pt         ok  1/4  0/4  0/4

    open   2 pt  a hole closes (row 3, column 3), on 2 papers, such as newsprint 1
    tight  4 pt  a hole closes (row 3, column 3), on 3 papers, such as book 1

    o at 3 pt on newsprint 2

    tight: fails on 4 of 4   open: passes
    1 piece, 0 holes         1 piece, 1 hole
     ⣠⣶⣶⣶⣿⣷⣶⣶⣤                ⣠⣶⣶⣶⣾⣷⣶⣶⣾⣶⣶⣄
    ⢸⣿⣿⣿⣿⣿⣿⣿⣿⣿⡇              ⢸⣿⣿⣿⣿⣿⣿⣿⣿⣿⣿⣿⣿⡆
    ⢸⣿⣿⣿⣿⣿⣿⣿⣿⣿⣧              ⢸⣿⣿⣿⣿⣿⠿⣿⣿⣿⣿⣿⣿⡇
    ⢸⣿⣿⣿⣿⣿⣿⣿⣿⣿⣿              ⢸⣿⣿⣿⣿⣇ ⢨⣿⣿⣿⣿⣿⡇
    ⠸⣿⣿⣿⣿⣿⣿⣿⣿⣿⠏              ⢻⣿⣿⣿⣿⣿⣿⣿⣿⣿⣿⣿⣿⡇
      ⠉⠙⠛⠛⠛⠛⠉⠁               ⢸⣿⣿⣿⣿⣿⣿⣿⣿⣿⣿⣿⣿⠇
                              ⠙⠛⠿⠿⠿⠿⠿⠿⠿⠿⠛⠋
    tight: a hole closes (row 3, column 3)

    {section_on_i}

    """
  papers = "--stock newsprint --stock book --sheets 2"
  expect_output(
    drawings.join(""),
    "rank font --letter i --letter o --letter i --sizes 6,4,3,2 {papers}",
    expected,
  )
}

test "a request that can't be met is refused before anything is printed" with scenarios {
  with_tool(() => {
    expect run_command("rank letters --letter m --letter q") == refused("the file has no letter q")
    expect run_command("rank letters --sizes 5,300")
      == refused("at 300 pt, m plain is over 144 pt across, which is too large to simulate")
    write_file("late", "em 2\nletter a b\n#\nletter c short\n#\nletter c long\n###\n")
    expect run_command("rank late --sizes 100")
      == refused("at 100 pt, c long is over 144 pt across, which is too large to simulate")
    expect run_command("rank letters --sizes 0").exit_code == 2
    expect run_command("rank letters --sizes 300 --sizes 5")
      == run_command("rank letters --sizes 5,300")
  })
}
