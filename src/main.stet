// The command line of inkspread. This is the only module that reads or prints.
import cli
import io
import system
import ./letters { Letter }
import ./report

// Soaks ink from letter shapes into paper, and finds how small each variant survives.
data Options { command: Command }

type Command =
  | count(file: cli.File)  // count the pieces and holes in each drawing

Options is cli.Cli { command as "COMMAND" }

// Something that the user has to put right before the command can run.
type Refusal { message: Text }

fn read_letters(file: cli.File) -> List<Letter> {
  text = io.read_text(file.path()) catch e { fail Refusal { message: "{e.unquoted()}" } }
  letters.parse(text) catch mistake {
    fail Refusal { message: "{file.text()}:{mistake.line_number}: {mistake.problem.message}" }
  }
}

fn run(options: Options) {
  match options.command {
    :count(file) => io.write_stdout(report.counts(read_letters(file)))
  }
}

fn main() -> u8 {
  options = cli.read<Options>("inkspread") catch e { return cli.report(e) }
  run(options) catch failure {
    return match failure {
      Refusal(refusal) => io.report(2, "inkspread: {system.unquoted_line(refusal.message)}")
      io.Error(e) => io.report(3, "inkspread: the output is incomplete: {e}")
    }
  }

  0
}
