// Helpers for the tests.
import ./grid { Bitmap }

// Reads a picture whose rows are separated by spaces, such as "### #.# ###".
pub fn picture(text: Str) -> Bitmap {
  rows = text.words().list()
  grid.filled_by(rows[0].size, rows.size, cell => rows[cell.y][cell.x] == '#')
}
