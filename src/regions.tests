import random
import ./helpers { picture }

fn counts_of(text: Str) -> Text { "{find(picture(text)).counts()}" }

test "counts pieces and holes" {
  expect counts_of("...") == "0 pieces, 0 holes"
  expect counts_of("### #.# ###") == "1 piece, 1 hole"
  expect counts_of("##### #.#.# #####") == "1 piece, 2 holes"
  expect counts_of("# . # #") == "2 pieces, 0 holes"
  expect counts_of("##### #...# #.#.# #...# #####") == "2 pieces, 1 hole"
}

test "white that reaches an edge isn't a hole" {
  expect counts_of("##### #.#.# #.#.#") == "1 piece, 0 holes"
  expect find(picture("#.# ### #.#")).label_at(Cell { x: 1, y: 2 }) == outside
}

test "ink touches at a corner, and white doesn't" {
  expect counts_of("#. .#") == "1 piece, 0 holes"
  expect counts_of(".#. #.# .#.") == "1 piece, 1 hole"
  expect counts_of("#### #.## ##.# ####") == "1 piece, 2 holes"
}

// Counts pieces by giving each inked cell a number, and copying the smallest to its neighbors until
// nothing changes.
fn plain_pieces(image: Bitmap) -> Int {
  var numbers = Map<(Int, Int), Int>()
  for y, row in image.rows {
    for x, is_ink in row {
      if is_ink { numbers[(x, y)] = numbers.size }
    }
  }

  loop {
    before = copy numbers
    for (x, y), number in before {
      for dy in -1..=1 {
        for dx in -1..=1 {
          if edit numbers.get((x + dx, y + dy)) is some(other) { other = min(other, number) }
        }
      }
    }

    if numbers == before { return Set.of(numbers.values()).size }
  }
}

// Euler's formula gives pieces less holes from the 2 by 2 windows alone, with no search.
fn euler_number(image: Bitmap) -> Int {
  var total = 0
  for top in -1..image.height() {
    for left in -1..image.width {
      window = [(0, 0), (1, 0), (0, 1), (1, 1)].map(((dx, dy)) => grid.is_ink(image, Cell {
        x: left + dx,
        y: top + dy,
      }))

      total += match window.count(is_ink => is_ink) {
        1 => 1
        2 if window[0] == window[3] => -2
        3 => -1
        else => 0
      }
    }
  }

  total / 4
}

fn check_counts(image: Bitmap) {
  pieces = plain_pieces(image)
  expect find(image).counts() == Counts { pieces, holes: pieces - euler_number(image) }
}

test "every 4 by 3 picture agrees with the plain count and Euler's formula" {
  for bits in 0..4096 {
    check_counts(grid.filled_by(4, 3, cell => ((bits >> (cell.y * 4 + cell.x)) & 1) == 1))
  }
}

type Side = Int where 0 <= it <= 14

test "random pictures agree with them too" (width: Side, height: Side, seed: Int) {
  var rng = random.new(seed)
  density = 0.3 + 0.5 * rng.float()
  check_counts(grid.filled_by(width, height, _ => rng.chance(density)))
}

test "a piece or a hole lists its own cells, top left first" (
  width: Side,
  height: Side,
  seed: Int,
) {
  var rng = random.new(seed)
  image = grid.filled_by(width, height, _ => rng.chance(0.6))
  found = find(image)
  for label, region in found.all {
    if label == outside { continue }
    cells = region.picture_cells()
    expect cells.all(cell => found.label_at(cell) == label and image.at(cell) == region.is_ink)
    expect cells[1..].all(cell => (cells[0].y, cells[0].x) < (cell.y, cell.x))
  }
}
