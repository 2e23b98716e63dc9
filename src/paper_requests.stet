// Lists the test papers that a command asks for.
import ./paper { Paper, Stock }

// The range alone would rule out 0. The first rule is only there to give 0 a plainer message.
pub type PapersPerStock = Int
  where it != 0, "has to be at least 1", 1 <= it <= 65_535, "must be from 1 to 65535"

pub data PaperRequest { stocks: List<Stock>, first_seed: u32, per_stock: PapersPerStock }

pub const highest_seed = 4_294_967_295  // The most that `--seed` takes.

pub fn PaperRequest.last_seed(self) -> Int { Int(@first_seed) + @per_stock - 1 }

// If the command names no stock, it asks for all of them.
spec fn PaperRequest.asks_for(self, paper: Paper) -> Bool {
  (@stocks.size == 0 or @stocks.has(paper.stock))
    and @first_seed <= paper.seed < @first_seed + @per_stock
}

// The papers go stock by stock from the tightest, and then by seed, with none repeated.
spec fn are_in_order(papers: [Paper]) -> Bool {
  every later, b in papers {
    every a in papers[..later] {
      Int(a.stock) < Int(b.stock) or (a.stock == b.stock and a.seed < b.seed)
    }
  }
}

pub fn PaperRequest.papers(self) -> List<Paper> {
  proved require @last_seed() <= highest_seed
  claim every paper: Paper { result.has(paper) == @asks_for(paper) }
  claim are_in_order(result)

  // With no papers, every size would pass.
  claim result.size > 0

  // `--seed` can name each of them, so any paper in a report can be looked at.
  claim every paper in result { u32.of(paper.seed) is not none }

  var papers = List<Paper>()
  for position, stock in Stock.all {
    if not @stocks.is_empty() and not @stocks.has(stock) { continue }
    for offset in 0..@per_stock {
      invariant every paper: Paper {
        papers.has(paper)
          == (@asks_for(paper)
            and (Int(paper.stock) < position
              or (paper.stock == stock and paper.seed < @first_seed + offset)))
      }

      papers.push(Paper { stock, seed: Int(@first_seed) + offset })
    }
  }

  prove @asks_for(Paper { stock: @stocks.first() else :book, seed: @first_seed })
  papers
}
