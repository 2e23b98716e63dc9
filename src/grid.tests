import ./helpers { picture }

fn sees(shape: Str, a: Cell, b: Cell) -> Bool { is_white_between(picture(shape), a, b) }

test "a line follows a slanted gap, and is stopped by the thinnest diagonal stroke" {
  (top, bottom) = (Cell { x: 3, y: 0 }, Cell { x: 0, y: 3 })
  (a, b) = each((top, bottom), (bottom, top))
  expect sees("##.. #... ...# ..##", a, b)
  expect not sees("#... .#.. ..#. ...#", a, b)
  expect sees("....", top, top) and not sees("...#", top, top)
}

type Place = Int where 0 <= it < 9

test "a wall only stops a line that has to meet it" (
  from: (Place, Place),
  to: (Place, Place),
  wall: Place,
) {
  (a, b) = (Cell { x: from.0, y: from.1 }, Cell { x: to.0, y: to.1 })
  expect is_white_between(filled_by(9, 9, cell => cell.x == wall), a, b)
    == (wall < min(a.x, b.x) or wall > max(a.x, b.x))
  expect is_white_between(filled_by(9, 9, cell => cell.y == wall), a, b)
    == (wall < min(a.y, b.y) or wall > max(a.y, b.y))
}
