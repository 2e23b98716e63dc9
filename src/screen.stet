// Draws prints in the terminal. Each Braille dot is one cell of paper, so nothing is smoothed away,
// and the shape that's shown is the shape that was counted.
import unicode
import ./grid { Bitmap, Cell }

// A picture with some lines of text above it.
pub data Panel { captions: List<Text>, picture: Bitmap }

const page_width = 100
const gutter = 3

// The bit for each dot of a Braille character, by its row and column.
const dot_bits = [[0x01, 0x08], [0x02, 0x10], [0x04, 0x20], [0x40, 0x80]]
const blank_braille = 0x2800

fn braille(picture: Bitmap, corner: Cell) -> Char {
  var dots = 0
  for y, row in dot_bits {
    for x, bit in row {
      if grid.is_ink(picture, Cell { x: corner.x + x, y: corner.y + y }) { dots += bit }
    }
  }

  if dots == 0 {
    ' '
  } else {
    Char.of(u32(blank_braille + dots)) else panic("Braille has 256 characters")
  }
}

// The top left corner of all the panels' ink. They share it, so that their letters line up.
fn shared_corner(panels: [Panel]) -> Cell? {
  tops = panels.filter_map(panel => panel.picture.rows.find_where(row => row.has(true)))
  lefts = panels.flat_map(panel => panel.picture.rows.filter_map(row => row.find(true)))
  Cell { x: try lefts.min(), y: try tops.min() }
}

fn picture_lines(picture: Bitmap, corner: Cell) -> List<Text> {
  bottom = picture.rows.find_last_where(row => row.has(true)) else return ["(no visible ink)"]
  var lines = List<Text>()
  for y in corner.y..=bottom by 4 {
    var line = ""
    for x in corner.x..picture.width by 2 { line.push_char(braille(picture, Cell { x, y })) }
    lines.push(line.trim_end())
  }

  lines
}

fn widest(lines: [Text]) -> Int { lines.map(line => unicode.display_width(line)).max() else 0 }

// Adds a column of lines to the right of a block.
fn add_column(edit block: List<Text>, column: [Text]) {
  indent = if block.is_empty() { 0 } else { widest(block) + gutter }
  block.grow_to(column.size, "")
  for index, line in column {
    if line.is_empty() { continue }
    block[index] += " ".repeat(indent - unicode.display_width(block[index])) + line
  }
}

// Sets the panels side by side, and starts a new band when the page is full.
pub fn draw(panels: [Panel]) -> Text {
  corner = shared_corner(panels) else Cell { x: 0, y: 0 }
  caption_lines = panels.map(panel => panel.captions.size).max() else 0
  var bands = List<Text>(), band = List<Text>()
  for panel in panels {
    var column = copy panel.captions
    column.grow_to(caption_lines, "")
    column.append(picture_lines(panel.picture, corner))
    if not band.is_empty() and widest(band) + gutter + widest(column) > page_width {
      bands.push(band.join("\n"))
      band.clear()
    }

    add_column(edit band, column)
  }

  bands.push(band.join("\n"))
  bands.join("\n\n") + "\n"
}
