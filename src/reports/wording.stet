// Phrases that the reports of several commands share.
import ../faults { Fault }
import ../paper { Paper }
import ../sizes { Points, size_text }

pub fn paper_list(papers: [Paper]) -> Text {
  stocks = papers.group_by(paper => paper.stock).map((stock, of_stock) => {
    last = if of_stock.size > 1 { " to {of_stock[of_stock.size - 1].seed}" } else { "" }
    "{stock.name} {of_stock[0].seed}{last}"
  })

  "Test papers: {stocks.join(", ")}\n"
}

pub fn survival_text(smallest: Points?) -> Text {
  size = smallest else return "no size"
  "{size_text(size)} pt"
}

pub fn fault_text(fault: Fault) -> Text {
  at = fault.at else return fault.damage.message
  "{fault.damage.message} (row {at.y + 1}, column {at.x + 1})"
}
