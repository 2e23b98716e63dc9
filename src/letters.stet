// Reads the designer's file of letters. README.md describes the format.
import unicode
import ./gaps
import ./grid { Bitmap, Cell }
import ./regions

// How many cells of a drawing span the point size. The limit is OpenType's.
pub type Em = Int where 1 <= it <= 16_384

// One drawing of a letter. Each gap is a group of marks that `gaps.find_marked` has joined, and all
// of them have to stay white in print.
pub data Variant { name: Text, em: Em, ink: Bitmap, gaps: List<List<Cell>> }

pub data Letter { name: Text, variants: List<Variant> }

pub table Problem | message: Str {
  bad_em          | "expected `em N`, where N is a whole number from 1 to 16384"
  missing_em      | "an `em N` line has to come first, to say how many cells span the point size"
  bad_heading     | "expected `letter NAME VARIANT`"
  repeated        | "this letter already has a variant of that name"
  bad_row         | "a row may only have # for ink, . for white and + for white that has to stay open"
  stray_row       | "a `letter NAME VARIANT` line has to come before its rows"
  uneven_row      | "this row isn't as wide as the first row of its grid"
  shifted_row     | "this row isn't indented like the first row of its grid; use . for white"
  detached_row    | "a blank line ends a grid, as does a `// letter` comment; use . for a white row, or `letter NAME VARIANT` for a new grid"
  no_ink          | "this variant has no ink"
  no_letters      | "the file has no letters"
}

pub data Mistake { line_number: Int, problem: Problem }

// A variant whose rows are still being read.
type Draft {
  line_number: Int,
  letter: Text,
  variant: Text,
  em: Em,
  rows: List<Text> = [],
  indent: Text = "",
  has_ended: Bool = false,
}

type Reader { letters: Map<Text, List<Variant>> = Map(), em: Em? = none, draft: Draft? = none }

// An ñ may be typed as one character or as two, and both name the same letter.
pub fn normal_name(name: Str) -> Text { unicode.nfc(name) }

fn Draft.cells_with(self, symbol: u8) -> Bitmap {
  grid.filled_by(@rows[0].size, @rows.size, cell => @rows[cell.y][cell.x] == symbol)
}

fn Draft.variant_drawn(self) -> Variant {
  // Marks in different holes are never one gap.
  claim if succeeds {
    if regions.find(result.ink) returns drawn {
      every gap in result.gaps {
        every mark in gap { drawn.label_at(mark) == drawn.label_at(gap[0]) }
      }
    }
  }

  if not @rows.any(row => row.has('#')) {
    fail Mistake { line_number: @line_number, problem: :no_ink }
  }

  ink = @cells_with('#')
  Variant { name: @variant, em: @em, gaps: gaps.find_marked(@cells_with('+'), ink), ink }
}

fn Reader.finish_draft(edit self) {
  draft = @draft.take() else return
  edit variants = @letters.get_or_insert(draft.letter, [])
  if variants.any(variant => variant.name == draft.variant) {
    fail Mistake { line_number: draft.line_number, problem: :repeated }
  }

  variants.push(draft.variant_drawn())
}

// Spaces and blank lines look like white, so dropping them from a grid would change its shape.
fn Reader.add_row(edit self, line: Str) {
  row = line.trim()
  indent = line[..line.size - line.trim_start().size]
  if not row.bytes.all(symbol => symbol is '#' | '.' | '+') { fail Problem.bad_row }
  edit draft = @draft else fail Problem.stray_row
  if draft.has_ended { fail Problem.detached_row }
  if draft.rows.is_empty() { draft.indent = indent }
  if indent != draft.indent { fail Problem.shifted_row }
  if draft.rows.first() is some(first) and first.size != row.size { fail Problem.uneven_row }
  draft.rows.push(row)
}

fn Reader.end_grid(edit self) {
  if edit @draft is some(draft) { draft.has_ended = not draft.rows.is_empty() }
}

fn before_comment(words: [Str]) -> [Str] {
  words[..words.find_where(word => word.starts_with("//")) else words.size]
}

fn Reader.add_line(edit self, line: Str, line_number: Int) {
  if line.trim().strip_prefix("//") is some(comment) {
    // The rows below a heading that's commented out mustn't join the grid above.
    if comment.words().first() == "letter" { @end_grid() }
    return
  }

  words = line.words().list()
  match words {
    [] => @end_grid()
    ["em", ..] => {
      @finish_draft()
      [_, digits] = before_comment(words) else fail Problem.bad_em
      @em = Em.of(digits.to_int() else fail Problem.bad_em) else fail Problem.bad_em
    }
    ["letter", ..] => {
      @finish_draft()
      em = @em else fail Problem.missing_em

      // A letter may be named //, so a comment can only start after its name.
      [_, letter, ..] = words else fail Problem.bad_heading
      variant = before_comment(words[2..]).join(" ")
      if variant.is_empty() or "{letter}{variant}".chars.any(c => c.is_unsafe_to_print()) {
        fail Problem.bad_heading
      }

      @draft = Draft { line_number, letter: normal_name(letter), variant: normal_name(variant), em }
    }
    else => @add_row(line)
  }
}

// Returns the letters in the order that they first appear.
pub fn parse(text: Str) -> List<Letter> {
  var reader = Reader {}
  for index, line in text.trim_prefix("\u{feff}").lines() {
    line_number = index + 1
    reader.add_line(line, line_number) catch Problem(problem) {
      fail Mistake { line_number, problem }
    }
  }

  reader.finish_draft()
  if reader.letters.is_empty() { fail Mistake { line_number: 1, problem: :no_letters } }
  reader.letters.map((name, variants) => Letter { name, variants })
}
