import random
import ./helpers { picture }

test "groups the variants by letter, each with its own em" {
  text = "// A comment\nem 8\n\nletter m plain\n###\n#+#\nletter i plain\n#\nem 9\nletter m deep  traps\n.#\n"
  plain = Variant { name: "plain", em: 8, ink: picture("### #.#"), gaps: [[Cell { x: 1, y: 1 }]] }
  trapped = Variant { name: "deep traps", em: 9, ink: picture(".#"), gaps: [] }
  letters = parse(text)
  expect letters.map(letter => letter.name) == ["m", "i"]
  expect letters[0].variants == [plain, trapped]
}

type Many = Int where 0 <= it <= 40

test "a file of many drawings reads back as it was written" (extra: Many, seed: Int) {
  var rng = random.new(seed), text = "", expected = Map<Text, List<Variant>>()
  for index in 0..=extra {
    symbols = grid.filled_by(rng.between(1, 9), rng.between(1, 9), cell => {
      if cell == Cell { x: 0, y: 0 } { '#' } else { "#..+"[rng.below(4)] }
    })

    (letter, em) = ("l{rng.below(3)}", rng.between(1, 16_384))
    text.add("em {em}\nletter {letter} v{index}\n")
    for row in symbols.rows { text.add("{row.utf8_lossy()}\n") }
    ink = grid.filled_by(symbols.width, symbols.height(), cell => symbols.at(cell) == '#')
    expected.get_or_insert(letter, []).push(Variant { name: "v{index}", em, ink, gaps: [] })
  }

  letters = parse(text)
  expect letters.map(letter => letter.name) == expected.keys()
  for letter in letters {
    expect letter.variants.map(each => Variant { ..each, gaps: [] }) == expected[letter.name]
  }

  expect letters.sum(letter => letter.variants.sum(each => each.gaps.sum(gap => gap.size)))
    == text.count("+")
}

test "reads a file from Windows, and both spellings of ñ" {
  letters = parse("\u{feff}em 8\r\nletter n\u{303} a\r\n#\r\nletter ñ b\r\n #. \r\n")
  expect letters.size == 1 and letters[0].name == "ñ" and letters[0].variants.size == 2
}

fn check_mistake(text: Str, line_number: Int, problem: Problem) {
  _ = parse(text) catch mistake {
    expect mistake == Mistake { line_number, problem }
    return
  }

  panic("the file was accepted")
}

test "says where each mistake is" {
  check_mistake(each("em", "em 0", "em 16385", "em x", "em 8 9"), 1, :bad_em)
  check_mistake("letter a b\n#", 1, :missing_em)
  check_mistake("em 8\nletter a\n#", 2, :bad_heading)
  check_mistake(each("em // 8", "em 8// cells", "em 8 9 // cells"), 1, :bad_em)
  check_mistake("em 8\nletter {each("a // b", "a //b", "// // b", "//")}\n#", 2, :bad_heading)
  check_mistake("em 8\nletter a \u{1b}[2J\n#", 2, :bad_heading)
  check_mistake("em 8\nletter a b\n#\nletter a b\n#", 4, :repeated)
  check_mistake("em 8\nletter a b\n# #", 3, :bad_row)
  check_mistake("em 8\n#", 2, :stray_row)
  check_mistake("em 8\nletter a b\n#\nem 9\n#", 5, :stray_row)
  check_mistake("em 8\nletter a b\n##\n#", 4, :uneven_row)
  check_mistake("em 8\nletter a b\n.+", 2, :no_ink)
  check_mistake("em 8\nletter a b\nletter a c\n#", 2, :no_ink)
  check_mistake("", 1, :no_letters)
}

test "a damaged file is read or refused" (position: u8, new_byte: u8?) {
  var input = copy "em 8\n// c\nletter m a\n###\n#+#\n\nletter m b\n#.\n".bytes
  index = Int(position) % input.size
  if new_byte is some(byte) { input[index] = byte } else { input.truncate(index) }
  letters = parse(input.utf8_lossy()) catch _ { return }
  expect letters.size > 0 and letters.all(letter => letter.variants.size > 0)
}

test "a blank line doesn't join a dot to its stem, or one grid to the next" {
  check_mistake("em 8\nletter i plain\n##\n\n##\n##\n", 5, :detached_row)
  check_mistake(
    "em 8\nletter o a\n###\n#.#\n###\n\n// letter o b\n###\n#.#\n###\n",
    8,
    :detached_row,
  )
}

test "a slash that's drawn with spaces isn't read as a bar" {
  check_mistake("em 8\nletter / plain\n  ##\n ##\n##\n", 4, :shifted_row)
}

// Where the ink is on the page, counted from its leftmost column and its top row.
fn ink_places(lines: [Text]) -> List<Cell> {
  var places = List<Cell>()
  for y, line in lines {
    for x, symbol in line.bytes {
      if symbol == '#' { places.push(Cell { x, y }) }
    }
  }

  left = places.map(place => place.x).min() else panic("there's ink")
  places.map(place => Cell { x: place.x - left, y: place.y - places[0].y })
}

test "however it's spaced, a drawing is read as it looks, or else refused" (seed: Int) {
  var rng = random.new(seed), lines = List<Text>()
  (width, indent) = (rng.between(1, 4), rng.below(4))
  has_blanks = rng.chance(0.4)
  is_ragged = rng.chance(0.4)
  for _ in 0..rng.between(1, 5) {
    if has_blanks and rng.chance(0.5) { lines.push(" ".repeat(rng.below(3))) }
    var symbols = List.filled_by(width, _ => "#.+"[rng.below(3)])
    symbols[rng.below(width)] = '#'
    spaces = if is_ragged { rng.below(4) } else { indent }
    lines.push("{" ".repeat(spaces)}{symbols.utf8_lossy()}{" ".repeat(rng.below(3))}")
  }

  letters = parse("em 8\nletter x plain\n\n{lines.join("\n")}\n\n") catch _ {
    expect has_blanks or is_ragged
    return
  }

  read_back: List<Text> = letters[0].variants[0].ink.rows.map(row => {
    row.map(is_ink => if is_ink { "#" } else { "." }).join("")
  })

  expect ink_places(read_back) == ink_places(lines)
}

// The lines of a file with no comments or blank lines, though some of its names have slashes.
fn uncommented_lines(edit rng: random.Rng) -> List<Text> {
  var lines = List<Text>()
  for index in 0..rng.between(1, 4) {
    if index == 0 or rng.chance(0.3) { lines.push("em {rng.between(1, 99)}") }
    letter = ["o", "/", "//", "//o", "letter"][rng.below(5)]
    variant = ["deep", "a//b", "a//", "/", "two words"][rng.below(5)]
    lines.push("letter {letter} v{index} {variant}")
    for _ in 0..rng.between(1, 3) { lines.push(["#.", "#+", "##"][rng.below(3)]) }
  }

  lines
}

// None of these has `letter` as its first word.
const remarks = ["", "old", "em 9", "##", "letters", "Letter o", "a letter", "/ letter", "\u{1b}"]

fn random_comment(edit rng: random.Rng) -> Text {
  "//{" ".repeat(rng.below(2))}{remarks[rng.below(remarks.size)]}"
}

test "comments never change the letters that are read" (seed: Int) {
  var rng = random.new(seed), commented = ""
  lines = uncommented_lines(edit rng)
  for line in lines {
    if rng.chance(0.3) {
      commented.add("{" ".repeat(rng.below(2))}{random_comment(edit rng)}\n")
    }

    commented.add(line)
    if not line.starts_with("#") and rng.chance(0.5) {
      commented.add("{[" ", "\t"][rng.below(2)]}{random_comment(edit rng)}")
    }

    commented.add("\n")
  }

  letters = parse(commented)
  expect letters == parse(lines.join("\n"))
  for letter in letters {
    expect letter.variants.all(variant => lines.has("letter {letter.name} {variant.name}"))
  }
}

type Reading = accepted(List<Letter>) | refused(Mistake)

fn reading_with(lines: [Text], at: Size, extra: Text) -> Reading {
  text = (lines[..at] + [extra] + lines[at..]).join("\n")
  :accepted(parse(text) catch mistake { return :refused(mistake) })
}

test "a commented-out heading is read as a blank line, wherever it is" (seed: Int) {
  var rng = random.new(seed)
  lines = uncommented_lines(edit rng)
  heading = ["// letter o b", "//letter o b", " //\tletter", "// letter // c"][rng.below(4)]
  for at in 0..=lines.size {
    expect reading_with(lines, at, heading) == reading_with(lines, at, "")
  }
}
