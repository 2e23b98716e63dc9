// Ink on a piece of paper. At each step the wet ink spreads, and then some of it dries in place.
// Amounts are whole numbers, so the totals are exact and no tolerance is needed.
import ./grid { Grid }
import ./paper { Openness, Paper, fully_open }

// The ink that the press leaves on a cell that the letter covers completely.
pub const full_film = 65_536
pub type Ink = i32 where 0 <= it <= full_film

// Each cell absorbs up to the same amount at each step. So a thin stroke soon runs dry, while a
// heavy corner keeps feeding its surroundings, and that supply is what an ink trap cuts.
pub const steps_to_dry = 64
const dries_per_step = full_film / steps_to_dry

// Ink dries before it has crossed this many cells, even on paper that's all fiber.
pub const reach = 12

// The lists hold the cells row by row.
pub type Sheet {
  width: Size,
  height: Size,
  openness: List<Openness>,
  wet: List<Ink>,
  dried: List<Ink>,
  pub readonly applied: Int,
  pub readonly steps: Size,
}
  // No ink appears or vanishes.
  claim @wet.sum() + @dried.sum() == @applied
  // The ink dries on time.
  claim @steps <= steps_to_dry
  claim every ink in @wet { ink <= full_film - @steps * dries_per_step }
  claim every ink in @dried { ink <= @steps * dries_per_step }
  claim @dried.size == @wet.size

// Returns the paper just as the press leaves it, with all the ink still wet.
pub fn Sheet.new(film: Grid<Ink>, paper: Paper) -> Sheet {
  claim result.applied == film.rows.sum(row => row.sum()) and result.steps == 0

  var wet = List<Ink>()
  for row in film.rows { wet.extend(row) }
  Sheet {
    width: film.width,
    height: film.height(),
    openness: paper.cut(film.width, film.height()).rows.flat_map(row => copy row),
    dried: List.filled(wet.size, 0),
    applied: total(wet),
    wet,
    steps: 0,
  }
}

fn total(amounts: [Ink]) -> Int {
  claim result == amounts.sum()

  amounts.sum(ink => Int(ink))
}

// Moves ink from the wetter of two cells to the drier, as fast as the less open of them allows.
inline fn seep(edit wet: [Ink], openness: [Openness], a: Size, b: Size) {
  flow = (wet[a] - wet[b]) * i32(min(openness[a], openness[b])) / (2 * fully_open)
  wet[a] -= flow
  wet[b] += flow
}

// Lets each cell trade with its four neighbors. The pairs take turns, like the squares of a
// chessboard, so that ink doesn't race ahead in the direction of the loops.
fn spread(edit wet: [Ink], openness: [Openness], width: Size, height: Size) {
  claim wet.sum() == (old wet).sum()
  claim every most: Int {
    if (old wet).all(ink => ink <= most) { wet.all(ink => ink <= most) }
  }

  for turn in 0..2 {
    for y in 0..height {
      for x in turn..width - 1 by 2 { seep(edit wet, openness, y * width + x, y * width + x + 1) }
    }

    for y in turn..height - 1 by 2 {
      for at in y * width..(y + 1) * width { seep(edit wet, openness, at, at + width) }
    }
  }
}

pub fn Sheet.step(edit self) {
  require @steps < steps_to_dry
  claim @applied == old @applied and @steps == old @steps + 1

  spread(edit @wet, @openness, @width, @height)
  for at in 0..@wet.size {
    absorbed = min(@wet[at], dries_per_step)
    @wet[at] -= absorbed
    @dried[at] += absorbed
  }

  @steps += 1
}

pub fn Sheet.dry(edit self) {
  claim @applied == old @applied and @wet.all(ink => ink == 0)

  while @steps < steps_to_dry { @step() }
}

pub data Totals { wet: Int, dried: Int }

// Adds up the ink that's really in the cells.
pub fn Sheet.totals(self) -> Totals {
  claim result.wet + result.dried == @applied

  Totals { wet: total(@wet), dried: total(@dried) }
}

// Returns the ink in each cell, wet and dried together.
pub fn Sheet.stain(self) -> Grid<Int> {
  grid.filled_by(@width, @height, cell => {
    at = cell.y * @width + cell.x
    Int(@wet[at]) + @dried[at]
  })
}
