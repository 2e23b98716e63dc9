// `show`, and the picture that `rank` ends with.
import server/scenarios { CommandResult, run_command, write_file }
import ../main { with_tool }

test "show sets the printed shapes side by side, and rank ends with the same view" with scenarios {
  expected = """
    o at 3 pt on newsprint 2

    tight: fails on 2 of 2   open: passes
    1 piece, 0 holes         1 piece, 1 hole
     ⣠⣶⣶⣶⣿⣷⣶⣶⣤                ⣠⣶⣶⣶⣾⣷⣶⣶⣾⣶⣶⣄
    ⢸⣿⣿⣿⣿⣿⣿⣿⣿⣿⡇              ⢸⣿⣿⣿⣿⣿⣿⣿⣿⣿⣿⣿⣿⡆
    ⢸⣿⣿⣿⣿⣿⣿⣿⣿⣿⣧              ⢸⣿⣿⣿⣿⣿⠿⣿⣿⣿⣿⣿⣿⡇
    ⢸⣿⣿⣿⣿⣿⣿⣿⣿⣿⣿              ⢸⣿⣿⣿⣿⣇ ⢨⣿⣿⣿⣿⣿⡇
    ⠸⣿⣿⣿⣿⣿⣿⣿⣿⣿⠏              ⢻⣿⣿⣿⣿⣿⣿⣿⣿⣿⣿⣿⣿⡇
      ⠉⠙⠛⠛⠛⠛⠉⠁               ⢸⣿⣿⣿⣿⣿⣿⣿⣿⣿⣿⣿⣿⠇
                              ⠙⠛⠿⠿⠿⠿⠿⠿⠿⠿⠛⠋
    tight: a hole closes (row 2, column 2)

    """
  with_tool(() => {
    papers = "--stock newsprint --sheets 2"
    expect run_command("show rings o 3 {papers}") == CommandResult { stdout: expected }
    expect run_command("rank rings --sizes 6,3,1 {papers}").stdout.ends_with(expected)
    expect run_command("show rings o 999").exit_code == 2
  })
}

test "show takes the paper that spoils any variant, and gives all its faults there" with scenarios {
  with_tool(() => {
    write_file(
      "eyes",
      "em 10\nletter o one\n####\n#..#\n#..#\n####\nletter o two\n#####\n#.#.#\n#####",
    )
    output = run_command("show eyes o 5").stdout
    lines = output.lines()
    expect lines[..4] == [
      "o at 5 pt on newsprint 2",
      "",
      "one: passes             two: fails on 1 of 9",
      "1 piece, 1 hole         1 piece, 0 holes",
    ]
    expect lines.last_items(2)
      == ["two: a hole closes (row 2, column 2)", "two: a hole closes (row 2, column 4)"]

    expect run_command("rank eyes --sizes 5").stdout
      .contains("Note: two is drawn with 1 piece, 2 holes, and is judged against that.")
  })
}
