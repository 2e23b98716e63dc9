// Chooses which prints to show, and captions them.
import unicode
import ./letters { Letter, Variant }
import ./paper { Paper }
import ./press
import ./regions
import ./reports/wording { fault_text }
import ./screen { Panel }
import ./sheet { steps_to_dry }
import ./sizes { Points, size_text }
import ./trials { Trial }

fn pass_or_fail(trial: Trial) -> Text {
  total = trial.outcomes.size
  if trial.passes() { "passes" } else { "fails on {total - trial.sound_prints()} of {total}" }
}

// The variants of a letter at one size, all on the paper that treats them worst.
pub fn printed_shapes(letter: Letter, size: Points, papers: [Paper]) -> Text {
  claim before trials.run(_, _, tried) { tried == papers }

  results = letter.variants.map(variant => trials.run(variant, size, papers))
  harshest = trials.harshest_paper_index(results)
  var panels = List<Panel>(), findings = ""
  for index, variant in letter.variants {
    trial = results[index]
    outcome = trial.outcomes[harshest]
    panels.push(Panel {
      captions: ["{variant.name}: {pass_or_fail(trial)}", "{outcome.counts}"],
      picture: press.print(variant, size, papers[harshest]),
    })

    for fault in outcome.faults { findings.add("{variant.name}: {fault_text(fault)}\n") }
  }

  "{letter.name} at {size_text(size)} pt on {papers[harshest]}\n\n{screen.draw(panels)}{findings}"
}

// Most of the spreading happens early, so the snapshots start close together.
const snapshot_steps = [0, 4, 8, 16, 32, steps_to_dry]

// One variant on the paper that treats it worst, from the press until its ink is dry.
pub fn soaking(letter: Str, variant: Variant, size: Points, papers: [Paper]) -> Text {
  claim before trials.run(_, _, tried) { tried == papers }

  paper = papers[trials.harshest_paper_index([trials.run(variant, size, papers)])]
  var inked = press.stamp(variant, size, paper), panels = List<Panel>()
  var ledger: List<List<Text>> = [["step", "wet", "dried", "total"]]
  for step in snapshot_steps {
    while inked.steps < step { inked.step() }
    picture = press.appearance(inked)
    panels.push(Panel { captions: ["step {step}", "{regions.find(picture).counts()}"], picture })
    totals = inked.totals()
    ledger.push(
      [step, totals.wet, totals.dried, totals.wet + totals.dried].map(n => n.with_commas())
    )
  }

  title = "{letter} {variant.name} at {size_text(size)} pt on {paper}"
  applied = "Ink applied: {inked.applied.with_commas()} units"
  amounts = unicode.format_table(ledger, [:right, :right, :right, :right])
  "{title}\n\n{screen.draw(panels)}\n{applied}\n{amounts}"
}
