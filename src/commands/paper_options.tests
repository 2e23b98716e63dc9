// `--stock`, `--sheets` and `--seed`, which say what papers to test on.
import server/scenarios { run_command }
import ../main { refused, unpadded_lines, with_tool }

test "rank tries three papers of every stock, or else just those asked for" with scenarios {
  (options, listed, sound_prints) = each(
    ("", "coated 1 to 3, book 1 to 3, newsprint 1 to 3", "0/9"),
    ("--sheets 12", "coated 1 to 12, book 1 to 12, newsprint 1 to 12", "0/36"),
    (
      "--stock newsprint --stock coated --stock newsprint",
      "coated 1 to 3, newsprint 1 to 3",
      "0/6",
    ),
    ("--stock book --seed 4294967294 --sheets 2", "book 4294967294 to 4294967295", "0/2"),
  )
  with_tool(() => {
    output = run_command("rank rings --sizes 0.5 --no-pictures {options}").stdout
    expect output.starts_with("Test papers: {listed}\n")
    expect unpadded_lines(output).has("1 tight no size {sound_prints}")
  })
}

test "compare tries twenty papers of every stock, or else just those asked for" with scenarios {
  (options, listed) = each(
    ("", "coated 1 to 20, book 1 to 20, newsprint 1 to 20"),
    ("--sheets 3", "coated 1 to 3, book 1 to 3, newsprint 1 to 3"),
    ("--stock book --seed 7", "book 7 to 26"),
  )
  with_tool(() => {
    output = run_command("compare rings --sizes 0.5 {options}").stdout
    expect output.starts_with("Test papers: {listed}\n\n== o: against tight ==\n")
  })
}

test "many sheets pass or fail together just as they do one at a time" with scenarios {
  with_tool(() => {
    command = "rank rings --sizes 5 --stock newsprint --no-pictures"
    seeds: List<Int> = [1, 2, 3, 4, 5, 6, 7, 8]
    spoiled = seeds.filter(seed => {
      run_command("{command} --seed {seed} --sheets 1").stdout.contains("a hole closes")
    })

    expect spoiled == [2, 5, 8]
    expect unpadded_lines(run_command("{command} --sheets 8").stdout).has("2 tight no size 5/8")
  })
}

test "--sheets 0 has a message of its own" with scenarios {
  with_tool(() => {
    expect run_command("rank letters --sheets 0")
      == refused("--sheets: has to be at least 1 (see --help)")
  })
}

test "the range that's given for --sheets is the one that it takes" with scenarios {
  with_tool(() => {
    refusal = run_command("rank rings --sheets={each(-1, 65_536, 1_000_000)}")
    expect refusal == refused("--sheets: must be from 1 to 65535 (see --help)")
    expect run_command("count rings --sheets {each(1, 65_535)}").exit_code == 0
  })
}

test "each command goes up to the last seed and no further, but count needs no paper"
    with scenarios {
  (command, usual_per_stock) = each(
    ("rank rings --sizes 0.5", 3),
    ("compare rings --sizes 0.5", 20),
    ("show rings o 0.5", 3),
    ("soak rings o open 0.5", 3),
  )
  (option, per_stock) = each(("", usual_per_stock), ("--sheets 2", 2), ("--sheets 25", 25))
  highest = 4_294_967_295 - (per_stock - 1)
  with_tool(() => {
    allowed = run_command("{command} --stock book {option} --seed {highest}")
    expect allowed.exit_code == 0 and allowed.stdout.contains(" 4294967295\n")
    refusal = run_command("{command} --stock book {option} --seed {highest + 1}")
    expect refusal.exit_code == 2 and refusal.stdout == "" and refusal.stderr.contains("--seed")
    expect run_command("count rings {option} --seed {highest + 1}") == run_command("count rings")
  })
}
