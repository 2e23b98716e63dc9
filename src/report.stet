// Words the results for the terminal.
import unicode
import ./cautions { Caution }
import ./comparisons { Challenger, Comparison }
import ./events { first_events }
import ./faults { Fault }
import ./font { Choice }
import ./letters { Letter, Variant }
import ./paper { Paper }
import ./press { Points, size_text }
import ./regions
import ./trials { Score, Trial }

pub fn counts(letters: [Letter]) -> Text {
  var rows: List<List<Text>> = [["letter", "variant", "pieces", "holes", "gaps"]]
  for letter in letters {
    for variant in letter.variants {
      drawn = regions.find(variant.ink).counts()
      rows.push([
        letter.name,
        variant.name,
        "{drawn.pieces}",
        "{drawn.holes}",
        "{variant.gaps.size}",
      ])
    }
  }

  unicode.format_table(rows, [:left, :left, :right, :right, :right])
}

pub fn paper_list(papers: [Paper]) -> Text {
  stocks = papers.group_by(paper => paper.stock).map((stock, sheets) => {
    last = if sheets.size > 1 { " to {sheets[sheets.size - 1].seed}" } else { "" }
    "{stock.name} {sheets[0].seed}{last}"
  })

  "Test papers: {stocks.join(", ")}\n"
}

pub fn heading(papers: [Paper]) -> Text {
  "{paper_list(papers)}A size is ok if every paper keeps the shape. Otherwise it shows how many did.\n"
}

fn survival_text(smallest: Points?) -> Text {
  size = smallest else return "no size"
  "{size_text(size)} pt"
}

pub fn verdict(trial: Trial) -> Text {
  total = trial.outcomes.size
  if trial.passes() { "passes" } else { "fails on {total - trial.sound_prints()} of {total}" }
}

fn trial_text(trial: Trial) -> Text {
  if trial.passes() { "ok" } else { "{trial.sound_prints()}/{trial.outcomes.size}" }
}

fn ranking_table(scores: [Score]) -> Text {
  var rows: List<List<Text>> = [["rank", "variant", "survives to"]]
  var alignments: List<unicode.Align> = [:right, :left, :left]
  for trial in scores[0].trials {
    rows[0].push(size_text(trial.size))
    alignments.push(:right)
  }

  for score in scores {
    start: List<Text> = [
      "{score.rank_among(scores)}",
      score.variant.name,
      survival_text(score.smallest),
    ]
    rows.push(start + score.trials.map(trial => trial_text(trial)))
  }

  unicode.format_table(rows, alignments)
}

pub fn fault_text(fault: Fault) -> Text {
  at = fault.at else return fault.damage.message
  "{fault.damage.message} (row {at.y + 1}, column {at.x + 1})"
}

// Returns a row for each thing that goes wrong, at the largest size where it does.
pub fn failure_rows(score: Score, papers: [Paper]) -> List<List<Text>> {
  var rows = List<List<Text>>()
  drawing = score.variant.ink
  for event in first_events(score.trials, drawing) {
    trial = score.trials[event.trial]
    hits = trial.outcomes.count(each => each.faults.any(fault => event.includes(fault, drawing)))
    how_many = if hits > 1 { "{hits} papers, such as " } else { "" }
    name: Text = if rows.is_empty() { score.variant.name } else { "" }
    rows.push([
      name,
      "{size_text(trial.size)} pt",
      "{fault_text(event.fault)}, on {how_many}{papers[event.paper]}",
    ])
  }

  rows
}

fn caution_text(caution: Caution, variant: Variant, first: Variant) -> Text {
  match caution {
    :differs(:counts) =>
      "is drawn with {regions.find(variant.ink).counts()}, and is judged against that."
    :differs(reason) => "faces a different test from {first.name}: different {reason.name}."
    :untested_gap => "could pass with its gaps filled. Mark them with + to test them."
    :fewer_gaps(other) => "has fewer marked gaps than {other}, so its test may be easier."
  }
}

pub fn notes(letter: Letter) -> Text {
  var text = ""
  for variant in letter.variants {
    for caution in cautions.earned_by(variant, letter) {
      text.add("Note: {variant.name} {caution_text(caution, variant, letter.variants[0])}\n")
    }
  }

  text
}

// `scores` are the letter's, best first, and each has its largest size first.
pub fn ranking(letter: Letter, scores: [Score], papers: [Paper]) -> Text {
  title = "\n== {letter.name}: {regions.find(letter.variants[0].ink).counts()} ==\n{notes(letter)}"
  var sections: List<Text> = [title, ranking_table(scores)]
  events = scores.flat_map(score => failure_rows(score, papers))
  if not events.is_empty() {
    sections.push(unicode.format_table(events, [:left, :right, :left]))
  }

  sections.join("\n")
}

fn verdict_table(challengers: [Challenger]) -> Text {
  var rows: List<List<Text>> = [
    ["variant", "changed", "stock", "wins", "ties", "losses", "was", "now", "verdict"],
  ]
  for challenger in challengers {
    for tally in challenger.tallies {
      rows.push([
        challenger.score.variant.name,
        "{challenger.changed}",
        tally.stock.name,
        "{tally.wins}",
        "{tally.ties}",
        "{tally.losses}",
        survival_text(tally.was),
        survival_text(tally.now),
        tally.verdict.label,
      ])
    }
  }

  unicode.format_table(rows, [:left, :right, :left, :right, :right, :right])
}

pub fn section(comparison: Comparison) -> Text {
  var text = "\n== {comparison.letter}: against {comparison.base.variant.name} ==\n"
  for (name, difference) in comparison.left_out {
    text.add("{name} is not compared: different {difference.name}.\n")
  }

  if not comparison.challengers.is_empty() { text.add(verdict_table(comparison.challengers)) }
  text
}

fn font_size_line(all: [Choice], smallest_tried: Points) -> Text {
  weakest = font.held_back_by(all, smallest_tried)
  blame = if weakest.is_empty() { "" } else { ", held back by {weakest.join(", ")}" }
  "The font survives to {survival_text(font.survives_to(all))}{blame}.\n"
}

fn unused_line(all: [Choice], preferred: Text?) -> Text {
  name = preferred else return ""
  others = all.filter(choice => choice.variant.name != name)
  if others.is_empty() { return "" }
  "{name} is not used in {others.map(choice => choice.letter).join(", ")}.\n"
}

fn untested_line(all: [Choice]) -> Text {
  untested =
    all.filter(each => cautions.has_untested_gap(each.variant, regions.find(each.variant.ink)))
  if untested.is_empty() { return "" }
  "Open gaps are untested in {untested.map(choice => choice.letter).join(", ")}.\n"
}

// `all` is in the file's order.
pub fn choices(all: [Choice], smallest_tried: Points, preferred: Text?) -> Text {
  var rows: List<List<Text>> = [["letter", "choice", "survives to"]]
  for choice in font.weakest_first(all) {
    rows.push([choice.letter, choice.variant.name, survival_text(choice.smallest)])
  }

  table = unicode.format_table(rows, [])
  summary = font_size_line(all, smallest_tried) + unused_line(all, preferred) + untested_line(all)
  "\n== Choices ==\n{table}{summary}"
}
