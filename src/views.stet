// Chooses which prints to show, and captions them.
import ./letters { Letter, Variant }
import ./paper { Paper }
import ./press { Points, size_text }
import ./report
import ./screen { Panel }
import ./trials { Trial }

// The variants of a letter at one size, all on the paper that treats them worst.
pub fn printed_shapes(letter: Letter, size: Points, papers: [Paper]) -> Text {
  results = letter.variants.map(variant => trials.run(variant, size, papers))
  harshest = trials.harshest_paper(results)
  var panels = List<Panel>(), findings = ""
  for index, variant in letter.variants {
    trial = results[index]
    outcome = trial.outcomes[harshest]
    panels.push(Panel {
      captions: ["{variant.name}: {report.verdict(trial)}", "{outcome.counts}"],
      picture: press.print(variant, size, papers[harshest]),
    })

    for fault in outcome.faults { findings.add("{variant.name}: {report.fault_text(fault)}\n") }
  }

  "{letter.name} at {size_text(size)} pt on {papers[harshest]}\n\n{screen.draw(panels)}{findings}"
}
