import random
import ./helpers { picture }

fn panel(caption: Str, shape: Str) -> Panel {
  Panel { captions: [caption], picture: picture(shape) }
}

test "panels are cropped alike, and set side by side" {
  panels = [panel("ñ", ".... .##. .##. .##. .##. .#.."), panel("dot", ".... .... ..#.")]
  expect draw(panels) == "ñ   dot\n⣿   ⠐\n⠁\n"
}

test "the white between an accent and its letter is kept, in any panel" {
  dotted = panel("i", "# . . . . . . . #")
  expect draw([dotted, dotted]) == "i   i\n⠁   ⠁\n\n⠁   ⠁\n"
}

test "a panel that doesn't fit starts a new band" {
  wide = "x".repeat(97)
  expect draw([panel(wide, "#"), panel("b", "#")]) == "{wide}\n⠁\n\nb\n⠁\n"
}

test "a print with no ink says so" { expect draw([panel("a", "..")]) == "a\n(no visible ink)\n" }

test "each dot is in its place" {
  shapes = [
    "#. .. .. ..", ".. #. .. ..", ".. .. #. ..", ".# .. .. ..", ".. .# .. ..", ".. .. .# ..",
    ".. .. .. #.", ".. .. .. .#",
  ]
  expect shapes.map(shape => braille(picture(shape), Cell { x: 0, y: 0 })) == "⠁⠂⠄⠈⠐⠠⡀⢀".char_list()
}

test "there's a dot for every inked cell" (seed: Int) {
  var rng = random.new(seed)
  image = grid.filled_by(rng.between(1, 11), rng.between(1, 11), _ => rng.chance(0.3))
  shown =
    draw([Panel { captions: [], picture: image }]).char_list().filter(c => Int(c) > blank_braille)
  expect shown.sum(c => Int(u8(Int(c) - blank_braille).count_ones()))
    == image.rows.sum(row => row.count(is_ink => is_ink))
}
