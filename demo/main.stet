// A sandpile on a table of a billion cells. A cell with four grains or more is unstable, and
// topples by giving one to each of its neighbors, which may make them unstable in turn.
import cellset { CellSet }

const toppling_height = 4

// The cells are numbered row by row. Only those that sand has reached have an entry in `heights`.
type Sandpile { side: Size, heights: Map<Int, Int>, unstable: CellSet }

fn Sandpile.new(side: Size) -> Sandpile {
  Sandpile { side, heights: Map(), unstable: CellSet(side * side) }
}

fn Sandpile.height(self, row: Int, column: Int) -> Int { @heights.get(row * @side + column) else 0 }

// Grains that go over the table's edge are lost.
fn Sandpile.pour(edit self, row: Int, column: Int, grains: Size) {
  if not (0 <= row < @side and 0 <= column < @side) { return }
  cell = row * @side + column
  edit height = @heights.get_or_insert(cell, 0)
  height += grains
  if height >= toppling_height { @unstable.set(cell) }
}

fn Sandpile.topple(edit self, cell: Int) {
  edit height = @heights.get(cell) else panic("an unstable cell has sand on it")
  height -= toppling_height
  if height < toppling_height { @unstable.clear(cell) }

  (row, column) = (cell / @side, cell % @side)
  for (down, right) in [(-1, 0), (0, -1), (0, 1), (1, 0)] { @pour(row + down, column + right, 1) }
}

// Topples cells until all are at rest, and returns how many topplings that took.
fn Sandpile.settle(edit self) -> Int {
  var topplings = 0, at = @unstable.first()
  while at is some(cell) {
    @topple(cell)
    topplings += 1

    // That changed the set. The walk meets what's now ahead, and starts over for what's behind.
    at = @unstable.next_after(cell) else @unstable.first()
  }

  topplings
}

fn main() {
  side = 32_000
  middle = side / 2
  grains = 1000
  reach = 12  // That many grains spread this far from the middle.
  var pile = Sandpile(side)
  pile.pour(middle, middle, grains)
  topplings = pile.settle()

  for row in middle - reach..=middle + reach {
    var line = ""
    for column in middle - reach..=middle + reach {
      line.add(["  ", "░░", "▒▒", "██"][pile.height(row, column)])
    }

    Console.print(line.trim_end())
  }

  cells = pile.unstable.size.with_commas()
  Console.print("{grains} grains on {cells} cells settled after {topplings} topplings.")
}
