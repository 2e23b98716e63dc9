// `show`, and the picture that `rank` ends with.
import server/scenarios { CommandResult, run_command, write_file }
import ../main { expect_output, refused, with_tool }

test "show sets the printed shapes side by side, and rank ends with the same view" with scenarios {
  expected = """
    o at 3 pt on newsprint 2

    tight: fails on 2 of 2   open: passes
    1 piece, 0 holes         1 piece, 1 hole
     ⣠⣶⣶⣶⣿⣷⣶⣶⣤                ⣠⣶⣶⣶⣾⣷⣶⣶⣾⣶⣶⣄
    ⢸⣿⣿⣿⣿⣿⣿⣿⣿⣿⡇              ⢸⣿⣿⣿⣿⣿⣿⣿⣿⣿⣿⣿⣿⡆
    ⢸⣿⣿⣿⣿⣿⣿⣿⣿⣿⣧              ⢸⣿⣿⣿⣿⣿⠿⣿⣿⣿⣿⣿⣿⡇
    ⢸⣿⣿⣿⣿⣿⣿⣿⣿⣿⣿              ⢸⣿⣿⣿⣿⣇ ⢨⣿⣿⣿⣿⣿⡇
    ⠸⣿⣿⣿⣿⣿⣿⣿⣿⣿⠏              ⢻⣿⣿⣿⣿⣿⣿⣿⣿⣿⣿⣿⣿⡇
      ⠉⠙⠛⠛⠛⠛⠉⠁               ⢸⣿⣿⣿⣿⣿⣿⣿⣿⣿⣿⣿⣿⠇
                              ⠙⠛⠿⠿⠿⠿⠿⠿⠿⠿⠛⠋
    tight: a hole closes (row 2, column 2)

    """
  with_tool(() => {
    papers = "--stock newsprint --sheets 2"
    expect run_command("show rings o 3 {papers}") == CommandResult { stdout: expected }
    expect run_command("rank rings --sizes 6,3,1 {papers}").stdout.ends_with(expected)
    expect run_command("show rings o 999").exit_code == 2
  })
}

test "show takes the paper that spoils any variant, and gives all its faults there" with scenarios {
  with_tool(() => {
    write_file(
      "eyes",
      "em 10\nletter o one\n####\n#..#\n#..#\n####\nletter o two\n#####\n#.#.#\n#####",
    )
    output = run_command("show eyes o 5").stdout
    lines = output.lines()
    expect lines[..4] == [
      "o at 5 pt on newsprint 2",
      "",
      "one: passes             two: fails on 1 of 9",
      "1 piece, 1 hole         1 piece, 0 holes",
    ]
    expect lines.last_items(2)
      == ["two: a hole closes (row 2, column 2)", "two: a hole closes (row 2, column 4)"]

    expect run_command("rank eyes --sizes 5").stdout
      .contains("Note: two is drawn with 1 piece, 2 holes, and is judged against that.")
  })
}

test "show starts a new band when the page is full, and lists the faults below it all"
    with scenarios {
  drawings: List<Text> = [
    "em 10\nletter o tight\n###\n#.#\n###\n",
    "letter o open\n####\n#..#\n#..#\n####\n",
    "letter o two eyes\n#####\n#.#.#\n#####\n",
    "letter o slit\n###\n#.#\n#.#\n",
    "em 2000\nletter o hair\n#\n",
  ]
  expected = """
    o at 3 pt on newsprint 2

    tight: fails on 2 of 2   open: passes      two eyes: fails on 2 of 2   slit: passes
    1 piece, 0 holes         1 piece, 1 hole   1 piece, 0 holes            1 piece, 0 holes
     ⣠⣶⣶⣶⣿⣷⣶⣶⣤                ⣠⣶⣶⣶⣾⣷⣶⣶⣾⣶⣶⣄      ⣠⣶⣶⣶⣿⣿⣶⣶⣾⣿⣶⣶⣶⣦⡄             ⣠⣶⣶⣶⣿⣷⣶⣶⣤
    ⢸⣿⣿⣿⣿⣿⣿⣿⣿⣿⡇              ⢸⣿⣿⣿⣿⣿⣿⣿⣿⣿⣿⣿⣿⡆    ⢸⣿⣿⣿⣿⣿⣿⣿⣿⣿⣿⣿⣿⣿⣿⣿⡀           ⢸⣿⣿⣿⣿⣿⣿⣿⣿⣿⡇
    ⢸⣿⣿⣿⣿⣿⣿⣿⣿⣿⣧              ⢸⣿⣿⣿⣿⣿⠿⣿⣿⣿⣿⣿⣿⡇    ⢸⣿⣿⣿⣿⣿⣿⣿⣿⣿⣿⣿⣿⣿⣿⣿⡇           ⢸⣿⣿⣿⣿⣿⣿⣿⣿⣿⣧
    ⢸⣿⣿⣿⣿⣿⣿⣿⣿⣿⣿              ⢸⣿⣿⣿⣿⣇ ⢨⣿⣿⣿⣿⣿⡇    ⢸⣿⣿⣿⣿⣿⣿⣿⣿⣿⣿⣿⣿⣿⣿⣿⠃           ⢸⣿⣿⣿⣿⣿⣿⣿⣿⣿⣿
    ⠸⣿⣿⣿⣿⣿⣿⣿⣿⣿⠏              ⢻⣿⣿⣿⣿⣿⣿⣿⣿⣿⣿⣿⣿⡇    ⠸⣿⣿⣿⣿⣿⣿⣿⣿⣿⣿⣿⣿⣿⣿⡟            ⠘⢿⣿⣿⡿⠛⢿⣿⣿⣿⠇
      ⠉⠙⠛⠛⠛⠛⠉⠁               ⢸⣿⣿⣿⣿⣿⣿⣿⣿⣿⣿⣿⣿⠇      ⠉⠙⠛⠛⠛⠛⠛⠛⠛⠛⠉⠉⠁               ⠉⠁   ⠈⠉
                              ⠙⠛⠿⠿⠿⠿⠿⠿⠿⠿⠛⠋

    hair: fails on 2 of 2
    0 pieces, 0 holes
    (no visible ink)
    tight: a hole closes (row 2, column 2)
    two eyes: a hole closes (row 2, column 2)
    two eyes: a hole closes (row 2, column 4)
    hair: a piece vanishes (row 1, column 1)

    """
  expect_output(drawings.join(""), "show font o 3 --stock newsprint --sheets 2", expected)
}

test "show refuses a letter if any of its variants is too large" with scenarios {
  with_tool(() => {
    write_file(
      "font",
      "em 10\nletter o plain\n###\n#.#\n###\nem 1\nletter o big\n{"#".repeat(37)}\n",
    )
    expect run_command("show font o 4")
      == refused("at 4 pt, o big is over 144 pt across, which is too large to simulate")
  })
}
