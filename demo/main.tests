import random
import system { FakeStdout }

test "a toppling can unsettle cells both behind the walk and ahead of it" {
  var pile = Sandpile(3)
  for column in 0..3 { pile.pour(1, column, 3) }
  pile.pour(1, 1, 1)
  expect pile.settle() == 3
  expect all_heights(pile) == [1, 1, 1, 0, 2, 0, 1, 1, 1]
}

type Side = Int where 1 <= it <= 10
type Pour { cell: u8, grains: u8 }
type Pours = List<Pour> where it.size <= 4

// A sandpile comes to the same rest, in as many topplings, whatever order its cells topple in.
test "it settles as a scan of every cell does" (side: Side, pours: Pours) {
  var pile = Sandpile(side), heights = List.filled(side * side, 0)
  for pour in pours {
    cell = Int(pour.cell) % heights.size
    pile.pour(cell / side, cell % side, pour.grains)
    heights[cell] += pour.grains
  }

  var topplings = 0
  while heights.find_last_where(height => height >= 4) is some(cell) {
    heights[cell] -= 4
    if cell >= side { heights[cell - side] += 1 }
    if cell + side < heights.size { heights[cell + side] += 1 }
    if cell % side > 0 { heights[cell - 1] += 1 }
    if cell % side < side - 1 { heights[cell + 1] += 1 }
    topplings += 1
  }

  expect pile.settle() == topplings
  expect all_heights(pile) == heights and pile.unstable.is_empty()
}

test "toppling at random settles the thousand grains into the same pile as a walk" {
  var rng = random.new(each(1, 2, 3)), walked = Sandpile(32_000), picked = Sandpile(32_000)
  walked.pour(16_000, 16_000, 1000)
  picked.pour(16_000, 16_000, 1000)
  var topplings = 0
  while not picked.unstable.is_empty() {
    cell = picked.unstable.nth(rng.below(picked.unstable.count)) else panic("a cell is missing")
    picked.topple(cell)
    topplings += 1
  }

  expect topplings == 18_226 and walked.settle() == 18_226
  expect picked.heights == walked.heights
}

fn all_heights(pile: Sandpile) -> List<Int> {
  List.filled_by(pile.side * pile.side, cell => pile.height(cell / pile.side, cell % pile.side))
}

test "the picture shows every grain" {
  var stdout = FakeStdout.new()
  with Console = edit stdout { main() }
  picture = stdout.out.utf8_lossy()
  expect picture.count("░░") + 2 * picture.count("▒▒") + 3 * picture.count("██") == 1000
}
