// Words the results of `count`.
import unicode
import ../letters { Letter }
import ../regions

pub fn table(letters: [Letter]) -> Text {
  var rows: List<List<Text>> = [["letter", "variant", "pieces", "holes", "gaps"]]
  for letter in letters {
    for variant in letter.variants {
      drawn = regions.find(variant.ink).counts()
      rows.push([
        letter.name,
        variant.name,
        "{drawn.pieces}",
        "{drawn.holes}",
        "{variant.gaps.size}",
      ])
    }
  }

  unicode.format_table(rows, [:left, :left, :right, :right, :right])
}
