// The notes that `rank` prints above a letter's table.
import server/scenarios { run_command, write_file }
import ../helpers { from_sample, slashed_zero }
import ../main { expect_output, unpadded_lines, with_tool }

test "rank warns of drawings whose ranks may mislead" with scenarios {
  // A bar with nothing to lose, a variant that's cut in two, and a hairline that's too thin to
  // print.
  file = "em 20\nletter l bar\n#\n#\n#\nletter l cut\n#\n.\n#\nem 2000\nletter l hair\n#\n"
  expected = """
    Test papers: book 7
    A size is ok if every paper keeps the shape. Otherwise it shows how many did.

    == l: 1 piece, 0 holes ==
    Note: cut is drawn with 2 pieces, 0 holes, and is judged against that.
    Note: hair faces a different test from bar: different em.

    rank  variant  survives to   12    9
       1  bar      9 pt          ok   ok
       1  cut      9 pt          ok   ok
       3  hair     no size      0/1  0/1

    hair  12 pt  a piece vanishes (row 1, column 1), on book 7

    """
  command = "rank font --sizes 12,9 --stock book --sheets 1 --seed 7 --no-pictures"
  expect_output(file, command, expected)
}

test "rank notes each variant whose em or marks aren't the first one's" with scenarios {
  plain = from_sample("m plain")
  bare = plain.replace("+", ".")
  low = bare.trim_suffix("#####....#####....#####\n") + "#####.++.#####.++.#####\n"
  drawings: List<Text> = [
    "em 40\n{plain}",
    low.replace("plain", "low"),
    "letter m padded\n" + plain.lines()[1..].map(row => "{row}..\n").join(""),
    bare.replace("plain", "bare"),
    "em 20\n" + low.replace("plain", "copy"),
  ]
  expected = """
    Test papers: newsprint 1 to 3
    A size is ok if every paper keeps the shape. Otherwise it shows how many did.

    == m: 1 piece, 0 holes ==
    Note: low faces a different test from plain: different marks.
    Note: bare could pass with its gaps filled. Mark them with + to test them.
    Note: bare faces a different test from plain: different marks.
    Note: copy faces a different test from plain: different em.

    rank  variant  survives to   6    5  4.5
       1  low      4.5 pt       ok   ok   ok
       1  bare     4.5 pt       ok   ok   ok
       1  copy     4.5 pt       ok   ok   ok
       4  plain    6 pt         ok  0/3  0/3
       4  padded   6 pt         ok  0/3  0/3

    plain   5 pt  a marked gap fills (row 8, column 16), on 2 papers, such as newsprint 1
            5 pt  a marked gap fills (row 8, column 7), on newsprint 2
    padded  5 pt  a marked gap fills (row 8, column 16), on 2 papers, such as newsprint 1
            5 pt  a marked gap fills (row 8, column 7), on newsprint 2

    """
  expect_output(
    drawings.join(""),
    "rank font --sizes 6,5,4.5 --stock newsprint --no-pictures",
    expected,
  )
}

test "rank warns that the gap under a tilde's n could fill unnoticed" with scenarios {
  (bar, white, stems) = ("###########\n", "...........\n", "#####.#####\n")
  drawing = bar.repeat(3) + white.repeat(10) + bar.repeat(4) + stems.repeat(14)
  with_tool(() => {
    write_file("slit", "em 40\nletter ñ slit\n{drawing}")

    // At this size, it prints as two blots.
    output = run_command("rank slit --sizes 4 --no-pictures").stdout
    expect unpadded_lines(output).has("1 slit 4 pt ok")
    expect output.contains(
      "Note: slit could pass with its gaps filled. Mark them with + to test them.\n"
    )
  })
}

test "rank warns when a variant wins by leaving a gap unmarked" with scenarios {
  top = "#######################\n".repeat(5) + "#####..#####......#####\n".repeat(5)
  both = "letter m both\n{top}#####++#####..++..#####\n"
  one = "letter m one\n{top}#####..#####..++..#####\n"
  with_tool(() => {
    write_file("twins", "em 40\n{both}{one}")
    output = run_command("rank twins --sizes 5 --stock newsprint --no-pictures").stdout
    expect unpadded_lines(output).has("1 one 5 pt ok")
    expect unpadded_lines(output).has("2 both no size 0/3")
    expect output.contains(
      "Note: one has fewer marked gaps than both, so its test may be easier.\n"
    )
  })
}

test "the note on fewer gaps goes by their number, even if the marks are the same" with scenarios {
  drawings: List<Text> = [
    "em 10\n{slashed_zero}",
    "letter 0 notched\n.###.\n#...#\n#.+##\n#..+#\n##..#\n#...#\n.###.\n",
    "letter 0 broken\n.#.#.\n#...#\n#..##\n#.#.#\n##..#\n#...#\n.###.\n",
  ]
  expected = """
    Test papers: newsprint 1 to 3
    A size is ok if every paper keeps the shape. Otherwise it shows how many did.

    == 0: 1 piece, 2 holes ==
    Note: notched is drawn with 1 piece, 1 hole, and is judged against that.
    Note: notched has fewer marked gaps than slashed, so its test may be easier.
    Note: broken is drawn with 1 piece, 1 hole, and is judged against that.
    Note: broken could pass with its gaps filled. Mark them with + to test them.
    Note: broken faces a different test from slashed: different marks.

    rank  variant  survives to   6  4.5    4
       1  broken   4 pt         ok   ok   ok
       2  notched  4.5 pt       ok   ok  1/3
       3  slashed  6 pt         ok  1/3  0/3

    notched    4 pt  a marked gap fills (row 3, column 3), on 2 papers, such as newsprint 2
    slashed  4.5 pt  a marked gap fills (row 4, column 4), on 2 papers, such as newsprint 1
               4 pt  a marked gap fills (row 3, column 3), on 2 papers, such as newsprint 2

    """
  expect_output(
    drawings.join(""),
    "rank font --sizes 6,4.5,4 --stock newsprint --no-pictures",
    expected,
  )
}
