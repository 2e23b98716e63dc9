// Words the results of `rank`.
import unicode
import ../cautions { Caution }
import ../events { first_events }
import ../letters { Letter, Variant }
import ../paper { Paper }
import ../regions
import ../sizes { size_text }
import ../trials { Score, Trial }
import ./wording { fault_text, paper_list, survival_text }

pub fn heading(papers: [Paper]) -> Text {
  "{paper_list(papers)}A size is ok if every paper keeps the shape. Otherwise it shows how many did.\n"
}

fn trial_text(trial: Trial) -> Text {
  if trial.passes() { "ok" } else { "{trial.sound_prints()}/{trial.outcomes.size}" }
}

fn ranking_table(scores: [Score]) -> Text {
  var rows: List<List<Text>> = [["rank", "variant", "survives to"]]
  var alignments: List<unicode.Align> = [:right, :left, :left]
  for trial in scores[0].trials {
    rows[0].push(size_text(trial.size))
    alignments.push(:right)
  }

  for score in scores {
    start: List<Text> = [
      "{score.rank_among(scores)}",
      score.variant.name,
      survival_text(score.smallest),
    ]
    rows.push(start + score.trials.map(trial => trial_text(trial)))
  }

  unicode.format_table(rows, alignments)
}

// Returns a row for each thing that goes wrong, at the largest size where it does.
pub fn failure_rows(score: Score, papers: [Paper]) -> List<List<Text>> {
  var rows = List<List<Text>>()
  drawing = score.variant.ink
  for event in first_events(score.trials, drawing) {
    trial = score.trials[event.trial_index]
    hits = trial.outcomes.count(each => each.faults.any(fault => event.includes(fault, drawing)))
    how_many = if hits > 1 { "{hits} papers, such as " } else { "" }
    name: Text = if rows.is_empty() { score.variant.name } else { "" }
    rows.push([
      name,
      "{size_text(trial.size)} pt",
      "{fault_text(event.fault)}, on {how_many}{papers[event.paper_index]}",
    ])
  }

  rows
}

fn caution_text(caution: Caution, variant: Variant, first: Variant) -> Text {
  match caution {
    :differs(:counts) =>
      "is drawn with {regions.find(variant.ink).counts()}, and is judged against that."
    :differs(reason) => "faces a different test from {first.name}: different {reason.name}."
    :untested_gap => "could pass with its gaps filled. Mark them with + to test them."
    :fewer_gaps(other) => "has fewer marked gaps than {other}, so its test may be easier."
  }
}

pub fn notes(letter: Letter) -> Text {
  var text = ""
  for variant in letter.variants {
    for caution in cautions.earned_by(variant, letter) {
      text.add("Note: {variant.name} {caution_text(caution, variant, letter.variants[0])}\n")
    }
  }

  text
}

// `scores` are the letter's, best first.
pub fn letter_section(letter: Letter, scores: [Score], papers: [Paper]) -> Text {
  title = "\n== {letter.name}: {regions.find(letter.variants[0].ink).counts()} ==\n{notes(letter)}"
  var sections: List<Text> = [title, ranking_table(scores)]
  events = scores.flat_map(score => failure_rows(score, papers))
  if not events.is_empty() {
    sections.push(unicode.format_table(events, [:left, :right, :left]))
  }

  sections.join("\n")
}
