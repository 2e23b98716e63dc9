// Helpers for the tests.
import ./grid { Bitmap }
import ./letters { Em, Variant }

// Reads a picture whose rows are separated by spaces, such as "### #.# ###".
pub fn picture(text: Str) -> Bitmap {
  rows = text.words().list()
  grid.filled_by(rows[0].size, rows.size, cell => rows[cell.y][cell.x] == '#')
}

// Reads a drawing in the same form, which may also have marks.
pub fn variant(em: Em, text: Str) -> Variant {
  letters.parse("em {em}\nletter x plain\n{text.replace(" ", "\n")}")[0].variants[0]
}
