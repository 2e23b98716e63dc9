// `soak`, with its snapshots and its ledger of ink.
import server/scenarios { run_command, write_file }
import ../main { expect_output, refused, with_tool }

test "soak shows the hole closing, and the ink totalling the same at each step" with scenarios {
  // The ring is 8 squares of 5.4 by 5.4 cells, which is 15,288,238 units before rounding down.
  ledger = """
    Ink applied: 15,288,224 units
    step         wet       dried       total
       0  15,288,224           0  15,288,224
       4  13,610,795   1,677,429  15,288,224
       8  11,780,523   3,507,701  15,288,224
      16   8,151,741   7,136,483  15,288,224
      32   2,166,192  13,122,032  15,288,224
      64           0  15,288,224  15,288,224

    """
  with_tool(() => {
    output = run_command("soak rings o tight 3").stdout
    expect output.starts_with("o tight at 3 pt on newsprint 3\n") and output.ends_with(ledger)
    expect output.contains("\n1 piece, 1 hole   1 piece, 1 hole   1 piece, 0 holes ")
    expect run_command("soak rings o loose 3") == refused("o has no variant loose")
    expect run_command("soak rings o tight 999").exit_code == 2
  })
}

test "soak follows a variant that fits though another doesn't, even on the last paper"
    with scenarios {
  expected = """
    o plain at 4 pt on coated 4294967295

    step 0            step 4            step 8            step 16           step 32
    1 piece, 1 hole   1 piece, 1 hole   1 piece, 1 hole   1 piece, 1 hole   1 piece, 1 hole
    ⣴⣿⣿⣿⣿⣿⣿⣿⣿⣿⣿⡆      ⣴⣿⣿⣿⣿⣿⣿⣿⣿⣿⣿⣆      ⣴⣿⣿⣿⣿⣿⣿⣿⣿⣿⣿⣆      ⣴⣿⣿⣿⣿⣿⣿⣿⣿⣿⣿⣦      ⣾⣿⣿⣿⣿⣿⣿⣿⣿⣿⣿⣦
    ⣿⣿⣿⣿⣿⣿⣿⣿⣿⣿⣿⡇      ⣿⣿⣿⣿⣿⣿⣿⣿⣿⣿⣿⣿      ⣿⣿⣿⣿⣿⣿⣿⣿⣿⣿⣿⣿      ⣿⣿⣿⣿⣿⣿⣿⣿⣿⣿⣿⣿      ⣿⣿⣿⣿⣿⣿⣿⣿⣿⣿⣿⣿
    ⣿⣿⣿⣿⡟⠉⠉⢿⣿⣿⣿⡇      ⣿⣿⣿⣿⡟⠉⠉⣿⣿⣿⣿⣿      ⣿⣿⣿⣿⡟⠉⠙⣿⣿⣿⣿⣿      ⣿⣿⣿⣿⡿⠋⠙⣿⣿⣿⣿⣿      ⣿⣿⣿⣿⣿⠋⠛⣿⣿⣿⣿⣿
    ⣿⣿⣿⣿⣧⣄⣠⣾⣿⣿⣿⡇      ⣿⣿⣿⣿⣧⣤⣤⣿⣿⣿⣿⣿      ⣿⣿⣿⣿⣧⣤⣤⣿⣿⣿⣿⣿      ⣿⣿⣿⣿⣷⣤⣤⣿⣿⣿⣿⣿      ⣿⣿⣿⣿⣿⣤⣴⣿⣿⣿⣿⣿
    ⣿⣿⣿⣿⣿⣿⣿⣿⣿⣿⣿⡇      ⣿⣿⣿⣿⣿⣿⣿⣿⣿⣿⣿⣿      ⣿⣿⣿⣿⣿⣿⣿⣿⣿⣿⣿⣿      ⣿⣿⣿⣿⣿⣿⣿⣿⣿⣿⣿⣿      ⣿⣿⣿⣿⣿⣿⣿⣿⣿⣿⣿⣿
    ⠻⠿⠿⠿⠿⠿⠿⠿⠿⠿⠿⠇      ⠻⢿⣿⣿⣿⣿⣿⣿⣿⣿⠿⠇      ⠻⢿⣿⣿⣿⣿⣿⣿⣿⣿⠿⠏      ⠻⢿⣿⣿⣿⣿⣿⣿⣿⣿⡿⠏      ⠻⣿⣿⣿⣿⣿⣿⣿⣿⣿⡿⠏

    step 64
    1 piece, 1 hole
    ⣾⣿⣿⣿⣿⣿⣿⣿⣿⣿⣿⣦
    ⣿⣿⣿⣿⣿⣿⣿⣿⣿⣿⣿⣿
    ⣿⣿⣿⣿⣿⠛⠛⣿⣿⣿⣿⣿
    ⣿⣿⣿⣿⣿⣤⣴⣿⣿⣿⣿⣿
    ⣿⣿⣿⣿⣿⣿⣿⣿⣿⣿⣿⣿
    ⠻⣿⣿⣿⣿⣿⣿⣿⣿⣿⡿⠟

    Ink applied: 27,179,052 units
    step         wet       dried       total
       0  27,179,052           0  27,179,052
       4  24,932,413   2,246,639  27,179,052
       8  22,686,853   4,492,199  27,179,052
      16  18,259,139   8,919,913  27,179,052
      32  10,055,858  17,123,194  27,179,052
      64           0  27,179,052  27,179,052

    """
  expect_output(
    "em 10\nletter o plain\n###\n#.#\n###\nem 1\nletter o big\n{"#".repeat(40)}\n",
    "soak font o plain 4 --stock coated --sheets 1 --seed 4294967295",
    expected,
  )
}

test "soak answers just as it would if the named variant were alone in the file" with scenarios {
  // At 2 pt, a row of 73 cells is 146 pt wide, which is too large.
  widths: List<Size> = [each(1, 73), each(1, 73), each(1, 73)]
  drawings = List.filled_by(3, i => "letter o v{i}\n{"#".repeat(widths[i])}\n")
  with_tool(() => {
    write_file("all", "em 1\n{drawings.join("")}")
    for i, drawing in drawings {
      write_file("one", "em 1\n{drawing}")
      request = "o v{i} 2 --stock book --sheets 1"
      alone = run_command("soak one {request}")
      expect alone.exit_code == if widths[i] == 1 { 0 } else { 2 }
      expect run_command("soak all {request}") == alone
    }
  })
}
