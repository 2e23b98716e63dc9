// The command line of inkspread. This is the only module that reads or prints.
import cli
import io
import system
import ./comparisons
import ./font { Choice }
import ./letters { Letter, Variant }
import ./paper { Paper, Stock }
import ./paper_requests { PaperRequest, PapersPerStock, highest_seed }
import ./press { Points }
import ./reports/compare_report
import ./reports/count_report
import ./reports/rank_report
import ./sizes { Sizes }
import ./trials
import ./views

// Soaks ink from letter shapes into paper, and finds how small each variant survives.
data Options {
  stocks: List<Stock>,      // only this kind of paper
  sheets: PapersPerStock?,  // how many papers of each stock (3 by default, or 20 for compare)
  seed: u32 = 1,            // the seed of each stock's first paper; the others count up from it
  command: Command,
}

type Command =
  | count(file: cli.File)  // count the pieces, holes and marked gaps in each drawing
  // find where each variant fails, and rank the variants
  | rank(file: cli.File, Survey, RankOptions)
  // set each variant against a base, sheet by sheet, and choose the best
  | compare(file: cli.File, Survey, CompareOptions)
  // show a letter's variants as printed at one size
  | show(file: cli.File, letter: Text, size: Points)
  // follow one variant step by step, as its ink spreads and dries
  | soak(file: cli.File, letter: Text, variant: Text, size: Points)

data Survey {
  letters: List<Text>,  // only this letter
  // the print sizes in points (12,10,9,8,7,6.5,6,5.5,5,4.5,4,3.5,3 by default)
  size_lists: List<Sizes>,
}

data RankOptions {
  no_pictures: Bool,  // leave out the printed shapes
}

data CompareOptions {
  base: Text?,  // the variant to compare the others with (each letter's first by default)
  // choose this variant for each letter that has it, unless it hurts or isn't compared
  prefer: Text?,
}

Options is cli.Cli {
  stocks as "--stock", sheets as "--sheets N", seed as "--seed N", command as "COMMAND"
}

Survey is cli.Cli { letters as "--letter NAME", size_lists as "--sizes LIST" }
CompareOptions is cli.Cli { base as "--base NAME", prefer as "--prefer NAME" }

// Something that the user has to put right before the command can run.
type Refusal { message: Text }

fn read_letters(file: cli.File) -> List<Letter> {
  text = io.read_text(file.path()) catch e { fail Refusal { message: "{e.unquoted()}" } }
  letters.parse(text) catch mistake {
    fail Refusal { message: "{file.text()}:{mistake.line_number}: {mistake.problem.message}" }
  }
}

// A verdict needs more papers than a rank, to tell a working trap from luck.
fn Options.papers_per_stock(self) -> PapersPerStock {
  @sheets else if @command is :compare(..) { 20 } else { 3 }
}

fn Options.paper_request(self) -> PaperRequest {
  claim result.stocks == @stocks and result.first_seed == @seed
  claim result.per_stock == @papers_per_stock()

  PaperRequest { stocks: @stocks, first_seed: @seed, per_stock: @papers_per_stock() }
}

fn find_letter(all: [Letter], name: Str) -> Letter {
  wanted = letters.normal_name(name)
  all.first_where(letter => letter.name == wanted)
    else fail Refusal { message: "the file has no letter {name}" }
}

fn find_variant(letter: Letter, name: Str) -> Variant {
  wanted = letters.normal_name(name)
  letter.variants.first_where(variant => variant.name == wanted)
    else fail Refusal { message: "{letter.name} has no variant {name}" }
}

fn check_fit(letter: Str, variants: [Variant], size: Points) {
  for variant in variants {
    if press.fits(variant, size) { continue }
    fail Refusal {
      message: "at {press.size_text(size)} pt, {letter} {variant.name} is over {press.longest_side_points} pt across, which is too large to simulate",
    }
  }
}

fn Survey.chosen_letters(self, all: [Letter]) -> List<Letter> {
  chosen = if @letters.is_empty() { all } else { @letters.map(name => find_letter(all, name)) }
  largest = Sizes.combined(@size_lists).largest_first[0]
  for letter in chosen { check_fit(letter.name, letter.variants, largest) }
  chosen
}

fn rank(file: cli.File, survey: Survey, options: RankOptions, papers: [Paper]) {
  claim before trials.score(_, sizes, _) {
    sizes == Sizes.combined(survey.size_lists).largest_first
  }

  chosen = survey.chosen_letters(read_letters(file))
  asked = Sizes.combined(survey.size_lists)
  io.write_stdout(rank_report.heading(papers))
  for letter in chosen {
    scores = trials.score(letter, asked.largest_first, papers)
    io.write_stdout(rank_report.letter_section(letter, scores, papers))
    if not options.no_pictures {
      io.write_stdout("\n" + views.printed_shapes(letter, trials.deciding_size(scores), papers))
    }
  }
}

fn CompareOptions.base_of(self, letter: Letter) -> Variant {
  if @base is some(name) { find_variant(letter, name) } else { letter.variants[0] }
}

// Returns the preferred name as the letters spell it. If none of them has it, it was mistyped.
fn CompareOptions.preferred_among(self, requested: [Letter]) -> Text? {
  name = try @prefer
  wanted = letters.normal_name(name)
  if not requested.any(letter => letter.variants.any(variant => variant.name == wanted)) {
    fail Refusal { message: "no requested letter has a variant {name}" }
  }

  wanted
}

fn compare(file: cli.File, survey: Survey, options: CompareOptions, papers: [Paper]) {
  claim before comparisons.compare(_, _, sizes, _) { sizes == Sizes.combined(survey.size_lists) }
  claim before compare_report.choices_section(listed, _, _) {
    every choice in listed {
      choice.smallest
        == trials.score_variant(
          choice.variant,
          Sizes.combined(survey.size_lists).largest_first,
          papers,
        ).smallest
    }
  }

  all = read_letters(file)
  names = Set.of(survey.chosen_letters(all).map(letter => letter.name))
  chosen = all.filter(letter => names.has(letter.name))

  // A missing base or a mistyped preference is refused before anything is printed.
  bases = chosen.map(letter => options.base_of(letter))
  preferred = options.preferred_among(chosen)
  asked = Sizes.combined(survey.size_lists)
  io.write_stdout(compare_report.heading(papers))
  var choices = List<Choice>()
  for index, letter in chosen {
    comparison = comparisons.compare(letter, bases[index], asked, papers)
    if letter.variants.size > 1 { io.write_stdout(compare_report.letter_section(comparison)) }
    choices.push(Choice(letter.name, comparison.choice(preferred)))
  }

  io.write_stdout(compare_report.choices_section(choices, asked.smallest(), preferred))
}

fn run(options: Options) {
  // Every command tests on all the papers that were asked for.
  claim before trials.score(_, _, papers) { papers == options.paper_request().papers() }
  claim before comparisons.compare(_, _, _, papers) { papers == options.paper_request().papers() }
  claim before views.printed_shapes(_, _, papers) { papers == options.paper_request().papers() }
  claim before views.soaking(_, _, _, papers) { papers == options.paper_request().papers() }

  request = options.paper_request()
  if options.command is not :count(..) and request.last_seed() > highest_seed {
    fail Refusal {
      message: "--seed is too large: the last paper would be {request.last_seed()}, and seeds end at {highest_seed}",
    }
  }

  match options.command {
    :count(file) => io.write_stdout(count_report.table(read_letters(file)))
    :show(file, name, size) => {
      letter = find_letter(read_letters(file), name)
      check_fit(letter.name, letter.variants, size)
      io.write_stdout(views.printed_shapes(letter, size, request.papers()))
    }
    :soak(file, name, variant, size) => {
      letter = find_letter(read_letters(file), name)
      named = find_variant(letter, variant)
      check_fit(letter.name, [named], size)
      io.write_stdout(views.soaking(letter.name, named, size, request.papers()))
    }
    :rank(file, survey, own) => rank(file, survey, own, request.papers())
    :compare(file, survey, own) => compare(file, survey, own, request.papers())
  }
}

fn report_lost_output(e: io.Error) -> u8 {
  io.report(3, "inkspread: the output is incomplete: {e}")
}

// The library would print the help itself, but then it chooses the exit code if that's lost.
fn print_help(lines: [LogLine]) -> u8 {
  io.write_stdout(lines.map(line => "{line}\n").join("")) catch e { return report_lost_output(e) }
  0
}

fn main() -> u8 {
  options = cli.read<Options>("inkspread", prints_help: false) catch e {
    return if e.reason is :help { print_help(e.help) } else { cli.report(e) }
  }

  run(options) catch failure {
    return match failure {
      Refusal(refusal) => io.report(2, "inkspread: {system.unquoted_line(refusal.message)}")
      io.Error(e) => report_lost_output(e)
    }
  }

  0
}
