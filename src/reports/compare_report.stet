// Words the results of `compare`.
import unicode
import ../comparisons { Challenger, Comparison }
import ../font { Choice }
import ../gaps
import ../paper { Paper }
import ../regions
import ../sizes { Points }
import ./wording { paper_list, survival_text }

pub fn heading(papers: [Paper]) -> Text { paper_list(papers) }

fn verdict_table(challengers: [Challenger]) -> Text {
  var rows: List<List<Text>> = [
    ["variant", "changed", "stock", "wins", "ties", "losses", "was", "now", "verdict"],
  ]
  for challenger in challengers {
    for tally in challenger.tallies {
      rows.push([
        challenger.score.variant.name,
        "{challenger.changed}",
        tally.stock.name,
        "{tally.wins}",
        "{tally.ties}",
        "{tally.losses}",
        survival_text(tally.was),
        survival_text(tally.now),
        tally.verdict.label,
      ])
    }
  }

  unicode.format_table(rows, [:left, :right, :left, :right, :right, :right])
}

pub fn letter_section(comparison: Comparison) -> Text {
  var text = "\n== {comparison.letter}: against {comparison.base.variant.name} ==\n"
  for (name, difference) in comparison.left_out {
    text.add("{name} is not compared: different {difference.name}.\n")
  }

  if not comparison.challengers.is_empty() { text.add(verdict_table(comparison.challengers)) }
  text
}

fn font_size_line(all: [Choice], smallest_tried: Points) -> Text {
  weakest = font.held_back_by(all, smallest_tried)
  blame = if weakest.is_empty() { "" } else { ", held back by {weakest.join(", ")}" }
  "The font survives to {survival_text(font.survives_to(all))}{blame}.\n"
}

fn unused_line(all: [Choice], preferred: Text?) -> Text {
  name = preferred else return ""
  others = all.filter(choice => choice.variant.name != name)
  if others.is_empty() { return "" }
  "{name} is not used in {others.map(choice => choice.letter).join(", ")}.\n"
}

fn untested_line(all: [Choice]) -> Text {
  untested =
    all.filter(each => gaps.has_untested_gap(each.variant.gaps, regions.find(each.variant.ink)))
  if untested.is_empty() { return "" }
  "Open gaps are untested in {untested.map(choice => choice.letter).join(", ")}.\n"
}

// `all` is in the file's order.
pub fn choices_section(all: [Choice], smallest_tried: Points, preferred: Text?) -> Text {
  var rows: List<List<Text>> = [["letter", "choice", "survives to"]]
  for choice in font.weakest_first(all) {
    rows.push([choice.letter, choice.variant.name, survival_text(choice.smallest)])
  }

  table = unicode.format_table(rows, [])
  summary = font_size_line(all, smallest_tried) + unused_line(all, preferred) + untested_line(all)
  "\n== Choices ==\n{table}{summary}"
}
