// Print sizes, and the list of them that a command tests.

// A print size, in points.
pub type Points = Hundredths where it > 0
pub type Hundredths = Decimal(2)

pub fn size_text(size: Points) -> Text { size.text().without_trailing_zeros() }

pub type Sizes { pub readonly largest_first: List<Points> }
  // The report relies on this order to give each failure at its largest size.
  claim every later in 0..@largest_first.size {
    every earlier in 0..later { @largest_first[earlier] > @largest_first[later] }
  }
  claim @largest_first.size > 0

// The sizes may come in any order, and with repeats.
pub fn Sizes.new(asked: [Points]) -> Sizes {
  proved require asked.size > 0
  claim every size: Points { result.largest_first.has(size) == asked.has(size) }

  var sizes = List<Points>()
  for size in asked {
    invariant every later in 0..sizes.size {
      every earlier in 0..later { sizes[earlier] != sizes[later] }
    }

    sizes.push_unique(size)
  }

  Sizes { largest_first: sizes.sorted().reversed() }
}

pub fn Sizes.usual() -> Sizes {
  Sizes { largest_first: [12, 10, 9, 8, 7, 6.5, 6, 5.5, 5, 4.5, 4, 3.5, 3] }
}

// Adds up the lists of a repeated `--sizes`.
pub fn Sizes.combined(lists: [Sizes]) -> Sizes {
  claim if lists.size == 0 {
    result == Sizes.usual()
  } else {
    every size: Points {
      result.largest_first.has(size) == any list in lists { list.largest_first.has(size) }
    }
  }

  if lists.is_empty() { return Sizes.usual() }
  Sizes(lists.flat_map(list => list.largest_first))
}

pub fn Sizes.largest(self) -> Points { @largest_first[0] }

pub fn Sizes.smallest(self) -> Points { @largest_first[@largest_first.size - 1] }

Sizes is Shown {
  fn text(self) -> Text { @largest_first.map(size => size_text(size)).join(",") }
}

pub Sizes is FromText {
  misfit = "has to be sizes above 0 with at most two decimals, such as 9,6,4.25"

  fn read(text: Str) -> Sizes? {
    var sizes = List<Points>()
    for word in text.split(',') { sizes.push(try Points.of(try Hundredths.read(word.trim()))) }
    Sizes(sizes)
  }
}

expect Sizes.read("4.25, 9,6,9.0")?.largest_first == [9, 6, 4.25]
expect Sizes.read(each("", "9,", "0", "-1", "x", "1.005")) is none

expect Sizes.read("{Sizes.usual()}") == Sizes.usual()
