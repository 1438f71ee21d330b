// Times picks and counts on a billion cells, when a few are set and when all are.
import cellset { CellSet }
import random
import ./limit { check_time }

const size = 1_000_000_000
const width = 32_000
const unstable_cells = 4000

// A pick scans one region of 2^19 cells. So its worst patch is a band that's spread over just one.
const region_cells = 1 << 19

type Shape = scattered | patch | run | band

fn Shape.random_cell(self, edit rng: random.Rng) -> Int {
  match self {
    :scattered => rng.below(size)
    :patch => (16_000 + rng.below(80)) * width + 16_000 + rng.below(100)
    :run => size - 1 - rng.below(2 * unstable_cells)
    :band => 1855 * region_cells + rng.below(region_cells)
  }
}

fn time_sparse(shape: Shape) {
  var rng = random.new(1), cells = CellSet(size)
  check_time("a million rounds, {shape.name}", 2s, () => {
    for _ in 0..1_000_000 {
      while cells.count < unstable_cells { cells.set(shape.random_cell(edit rng)) }
      cells.clear(cells.nth(rng.below(cells.count)) else panic("a pick found nothing"))
      if cells.count == unstable_cells { panic("a pick wasn't set") }
    }
  })
}

// One cell at a time is clear, so every answer is known.
fn time_full() {
  var rng = random.new(1), cells = CellSet(size)

  // Blocks that come into use out of order lie out of order, which makes them slowest to scan.
  for _ in 0..1_000_000 { cells.set(rng.below(size)) }
  _ = cells.set_range(0, size)
  check_time("100,000 picks, full", 5s, () => {
    for _ in 0..100_000 {
      (hole, position) = (rng.below(size), rng.below(size - 1))
      cells.clear(hole)
      if cells.nth(position) != position + Int(position >= hole) { panic("a pick was wrong") }
      cells.set(hole)
    }
  })

  check_time("100,000 counts, full", 5s, () => {
    for _ in 0..100_000 {
      (hole, low) = (rng.below(size), rng.below(size))
      high = rng.between(low, size)
      cells.clear(hole)
      expected = high - low - Int(low <= hole < high)
      if cells.count_range(low, high) != expected { panic("a count was wrong") }
      cells.set(hole)
    }
  })
}

fn main() {
  for shape in Shape.all { time_sparse(shape) }
  time_full()
}
