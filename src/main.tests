// These tests run the real main on a simulated machine.
import server/scenarios { CommandResult, run_command }

const sample: [u8] = embed "../examples/letters.txt"

fn with_tool(scene: fn()) {
  files: [(Str, [u8])] = [("letters", sample), ("bad", "em 8\nletter a b\n##\n#\n")]
  scenarios.run(main, autostart: false, files: files, scene)
}

fn refused(message: Str) -> CommandResult {
  CommandResult { exit_code: 2, stderr: "inkspread: {message}\n" }
}

test "count lists every variant" with scenarios {
  expected = """
    letter  variant  pieces  holes  gaps
    m       plain         1      0     2
    m       notched       1      0     2
    m       deep          1      0     2
    e       plain         1      1     0
    e       notched       1      1     0
    e       deep          1      1     0
    ñ       plain         2      0     0
    ñ       notched       2      0     0
    ñ       deep          2      0     0

    """
  with_tool(() => {
    expect run_command("count letters") == CommandResult { stdout: expected }
  })
}

test "a file that's missing or wrong is refused" with scenarios {
  with_tool(() => {
    expect run_command("count x") == refused("x: no such file or folder")
    expect run_command("count bad")
      == refused("bad:4: this row isn't as wide as the first row of its grid")
  })
}
