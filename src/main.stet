// The command line of inkspread. This is the only module that reads or prints.
import cli
import io
import system
import ./comparisons
import ./font { Choice }
import ./letters { Letter }
import ./paper { Paper, Stock }
import ./paper_requests { PaperRequest, PapersPerStock }
import ./refusals { Refusal }
import ./reports/compare_report
import ./reports/count_report
import ./reports/rank_report
import ./selection
import ./sizes { Points, Sizes }
import ./trials
import ./views

// Soaks ink from letter shapes into paper, and finds how small each variant survives.
data Options {
  stocks: List<Stock>,         // only this kind of paper
  per_stock: PapersPerStock?,  // how many papers of each stock (3 by default, or 20 for compare)
  seed: u32 = 1,               // the seed of each stock's first paper; the others count up from it
  command: Command,
}

type Command =
  | count(file: cli.File)  // count the pieces, holes and marked gaps in each drawing
  // find where each variant fails, and rank the variants
  | rank(file: cli.File, Survey, RankOptions)
  // set each variant against a base, sheet by sheet, and choose the best
  | compare(file: cli.File, Survey, CompareOptions)
  // show a letter's variants as printed at one size
  | show(file: cli.File, letter: Text, size: Points)
  // follow one variant step by step, as its ink spreads and dries
  | soak(file: cli.File, letter: Text, variant: Text, size: Points)

data Survey {
  letters: List<Text>,  // only this letter
  // the print sizes in points (12,10,9,8,7,6.5,6,5.5,5,4.5,4,3.5,3 by default)
  size_lists: List<Sizes>,
}

data RankOptions {
  no_pictures: Bool,  // leave out the printed shapes
}

data CompareOptions {
  base: Text?,  // the variant to compare the others with (each letter's first by default)
  // choose this variant for each letter that has it, unless it hurts or isn't compared
  prefer: Text?,
}

Options is cli.Cli {
  stocks as "--stock", per_stock as "--sheets N", seed as "--seed N", command as "COMMAND"
}

Survey is cli.Cli { letters as "--letter NAME", size_lists as "--sizes LIST" }
CompareOptions is cli.Cli { base as "--base NAME", prefer as "--prefer NAME" }

fn read_letters(file: cli.File) -> List<Letter> {
  text = io.read_text(file.path()) catch e { fail Refusal { message: "{e.unquoted()}" } }
  letters.parse(text) catch mistake {
    fail Refusal { message: "{file.text()}:{mistake.line_number}: {mistake.problem.message}" }
  }
}

// A verdict needs more papers than a rank, to tell a working trap from luck.
fn Options.papers_per_stock(self) -> PapersPerStock {
  @per_stock else if @command is :compare(..) { 20 } else { 3 }
}

fn Options.paper_request(self) -> PaperRequest {
  claim result.stocks == @stocks and result.first_seed == @seed
  claim result.per_stock == @papers_per_stock()

  PaperRequest { stocks: @stocks, first_seed: @seed, per_stock: @papers_per_stock() }
}

fn count(file: cli.File) { io.write_stdout(count_report.table(read_letters(file))) }

fn rank(file: cli.File, survey: Survey, options: RankOptions, papers: [Paper]) {
  claim before trials.score(_, sizes, _) { sizes == Sizes.combined(survey.size_lists) }

  requested = selection.requested_letters(read_letters(file), survey.letters)
  asked = Sizes.combined(survey.size_lists)
  refusals.check_letters_fit(requested, asked.largest())
  io.write_stdout(rank_report.heading(papers))
  for letter in requested {
    scores = trials.score(letter, asked, papers)
    io.write_stdout(rank_report.letter_section(letter, scores, papers))
    if not options.no_pictures {
      io.write_stdout("\n" + views.printed_shapes(letter, trials.deciding_size(scores), papers))
    }
  }
}

fn compare(file: cli.File, survey: Survey, options: CompareOptions, papers: [Paper]) {
  claim before comparisons.compare(_, _, sizes, _) { sizes == Sizes.combined(survey.size_lists) }
  claim before compare_report.choices_section(listed, _, _) {
    every choice in listed {
      choice.smallest
        == trials.score_variant(choice.variant, Sizes.combined(survey.size_lists), papers).smallest
    }
  }

  all = read_letters(file)
  requested = selection.requested_letters(all, survey.letters)
  asked = Sizes.combined(survey.size_lists)
  refusals.check_letters_fit(requested, asked.largest())

  // So far, this refuses just as `rank` does. But a font has each letter once, in the file's order.
  font_letters = selection.in_file_order(requested, all)

  // A missing base or a mistyped preference is refused before anything is printed.
  bases = font_letters.map(letter => selection.base_of(letter, options.base))
  preferred = selection.preferred_among(font_letters, options.prefer)
  io.write_stdout(compare_report.heading(papers))
  var choices = List<Choice>()
  for index, letter in font_letters {
    // Without this, the claim on the choices takes a long search.
    invariant every choice in choices {
      choice.smallest == trials.score_variant(choice.variant, asked, papers).smallest
    }

    comparison = comparisons.compare(letter, bases[index], asked, papers)
    if letter.variants.size > 1 { io.write_stdout(compare_report.letter_section(comparison)) }
    choices.push(Choice(letter.name, comparison.choice(preferred)))
  }

  io.write_stdout(compare_report.choices_section(choices, asked.smallest(), preferred))
}

fn show(file: cli.File, letter_name: Str, size: Points, papers: [Paper]) {
  letter = selection.find_letter(read_letters(file), letter_name)
  refusals.check_variants_fit(letter.name, letter.variants, size)
  io.write_stdout(views.printed_shapes(letter, size, papers))
}

fn soak(file: cli.File, letter_name: Str, variant_name: Str, size: Points, papers: [Paper]) {
  letter = selection.find_letter(read_letters(file), letter_name)
  variant = selection.find_variant(letter, variant_name)
  refusals.check_variants_fit(letter.name, [variant], size)
  io.write_stdout(views.soaking(letter.name, variant, size, papers))
}

fn run(options: Options) {
  // Every command tests on all the papers that were asked for.
  claim before trials.score(_, _, papers) { papers == options.paper_request().papers() }
  claim before comparisons.compare(_, _, _, papers) { papers == options.paper_request().papers() }
  claim before views.printed_shapes(_, _, papers) { papers == options.paper_request().papers() }
  claim before views.soaking(_, _, _, papers) { papers == options.paper_request().papers() }

  request = options.paper_request()
  if options.command is not :count(..) { refusals.check_seeds(request) }
  match options.command {
    :count(file) => count(file)
    :rank(file, survey, own) => rank(file, survey, own, request.papers())
    :compare(file, survey, own) => compare(file, survey, own, request.papers())
    :show(file, letter, size) => show(file, letter, size, request.papers())
    :soak(file, letter, variant, size) => soak(file, letter, variant, size, request.papers())
  }
}

fn report_lost_output(e: io.Error) -> u8 {
  io.report(3, "inkspread: the output is incomplete: {e}")
}

// The library would print the help itself, but then it chooses the exit code if that's lost.
fn print_help(lines: [LogLine]) -> u8 {
  io.write_stdout(lines.map(line => "{line}\n").join("")) catch e { return report_lost_output(e) }
  0
}

fn main() -> u8 {
  options = cli.read<Options>("inkspread", prints_help: false) catch e {
    return if e.reason is :help { print_help(e.help) } else { cli.report(e) }
  }

  run(options) catch failure {
    return match failure {
      Refusal(refusal) => io.report(2, "inkspread: {system.unquoted_line(refusal.message)}")
      io.Error(e) => report_lost_output(e)
    }
  }

  0
}
