// Drawings and faults that the tests of several modules make up. There are no tests here.
import ./faults { Damage, Fault }
import ./grid { Bitmap, Cell }
import ./letters { Em, Variant }

// Reads a picture whose rows are separated by spaces, such as "### #.# ###".
pub fn picture(text: Str) -> Bitmap {
  rows = text.words().list()
  grid.filled_by(rows[0].size, rows.size, cell => rows[cell.y][cell.x] == '#')
}

// Reads a drawing in the same form, which may also have marks.
pub fn variant(em: Em, text: Str) -> Variant {
  letters.parse("em {em}\nletter x plain\n{text.replace(" ", "\n")}")[0].variants[0]
}

pub fn fault(damage: Damage, x: Int, y: Int) -> Fault { Fault { damage, at: Cell { x, y } } }

pub const sample: [u8] = embed "../examples/letters.txt"

// Returns the variants of the sample whose headings begin like this.
pub fn from_sample(heading: Str) -> Text {
  blocks = sample.utf8_lossy().split_text("\n\n").map(block => "{block}\n")
  blocks.filter(block => block.starts_with("letter {heading}")).join("")
}

// A variant as it's written in a file, from runs of equal rows.
pub fn grid_lines(heading: Str, runs: [(Size, Str)]) -> Text {
  "letter {heading}\n" + runs.map(((count, row)) => "{row}\n".repeat(count)).join("")
}

// A variant of o as it's written in a file. Its square hole has this width, and its walls are two
// cells thick.
pub fn ring_lines(name: Str, width: Size) -> Text {
  wall = "#".repeat(width + 4) + "\n"
  middle = "##{".".repeat(width)}##\n"
  "letter o {name}\n{wall.repeat(2)}{middle.repeat(width)}{wall.repeat(2)}"
}

pub const solid_row = "##########"
pub const plain_o = grid_lines("o plain", [(3, solid_row), (4, "###....###"), (3, solid_row)])
pub const open_o = grid_lines("o open", [(2, solid_row), (6, "##......##"), (2, solid_row)])

pub const slashed_zero = "letter 0 slashed\n.###.\n#...#\n#.+##\n#.#+#\n##..#\n#...#\n.###.\n"
