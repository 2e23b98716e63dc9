// Runs the real main on a simulated machine. The tests of each command and option are in commands/,
// and use these helpers.
import server/scenarios { CommandResult, run_command, write_file }
import ./helpers { sample }

const rings = "em 10\nletter o tight\n###\n#.#\n###\nletter o open\n####\n#..#\n#..#\n####\n"

// Plays a scene on a machine that has the files "letters", "rings" and "bad".
pub fn with_tool(scene: fn()) {
  files: [(Str, [u8])] = [
    ("letters", sample),
    ("rings", rings),
    ("bad", "em 8\nletter a b\n##\n#\n"),
  ]
  scenarios.run(main, autostart: false, files: files, scene)
}

pub fn refused(message: Str) -> CommandResult {
  CommandResult { exit_code: 2, stderr: "inkspread: {message}\n" }
}

// Returns the lines with one space between words, which takes the padding out of a table.
pub fn unpadded_lines(output: Str) -> List<Text> {
  output.lines().map(line => line.words().list().join(" "))
}

// Runs a command, with `file` saved under the name "font", and checks all that it prints.
pub fn expect_output(file: [u8], command: Str, expected: Str) {
  with_tool(() => {
    write_file("font", file)
    expect run_command(command) == CommandResult { stdout: expected }
  })
}

test "a file that's missing or wrong is refused" with scenarios {
  with_tool(() => {
    expect run_command("count x") == refused("x: no such file or folder")
    expect run_command("count bad")
      == refused("bad:4: this row isn't as wide as the first row of its grid")
  })
}
