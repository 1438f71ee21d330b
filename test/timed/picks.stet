// Times picks and counts on a billion cells, when a few are set and when all are.
import cellset { CellSet }
import random
import ./limit { check_time }

const size = 1_000_000_000
const width = 32_000
const unstable_cells = 4000

// A pick scans one region of 2^19 cells, from either end. So its worst patches are a band that's
// spread over just one, and such a band with a heap at its very middle.
const region_cells = 1 << 19

type Shape = scattered | patch | run | band | heaped_band

fn Shape.random_cell(self, edit rng: random.Rng) -> Int {
  match self {
    :scattered => rng.below(size)
    :patch => (16_000 + rng.below(80)) * width + 16_000 + rng.below(100)
    :run => size - 1 - rng.below(2 * unstable_cells)
    :band => 1855 * region_cells + rng.below(region_cells)
    :heaped_band => {
      spread = if rng.chance(0.25) { 4096 } else { region_cells }
      1855 * region_cells + (region_cells - spread) / 2 + rng.below(spread)
    }
  }
}

fn time_sparse(shape: Shape) {
  var rng = random.new(1), cells = CellSet(size)
  check_time("a million rounds, {shape.name}", 2s, () => {
    for _ in 0..1_000_000 {
      while cells.count < unstable_cells { cells.set(shape.random_cell(edit rng)) }
      cells.clear(cells.nth(rng.below(cells.count)) else panic("a pick found nothing"))
      if cells.count == unstable_cells { panic("a pick wasn't set") }
    }
  })
}

type Rectangle { top: Int, rows: Int, left: Int, columns: Int }

// Sets the even columns of each rectangle. A picked cell moves between its column and the next.
fn time_rectangles(name: Str, row_width: Int, rectangles: [Rectangle], expected_sum: Int) {
  var cells = CellSet(size), sum = 0
  for area in rectangles {
    for row in area.top..area.top + area.rows {
      for column in area.left..area.left + area.columns by 2 { cells.set(row * row_width + column) }
    }
  }

  check_time("a million rounds, {name}", 2s, () => {
    for round in 0..1_000_000 {
      cell = cells.nth(1237 * round % unstable_cells) else panic("a pick found nothing")
      cells.clear(cell)
      cells.set(cell ^ 1)
      sum += cell
    }
  })

  if sum != expected_sum { panic("the picks add up to {sum}, and not {expected_sum}") }
}

fn time_tall_patches() {
  trail = Rectangle { top: 128_000, rows: 120, left: 500, columns: 4 }
  heap = Rectangle { top: 128_120, rows: 8, left: 500, columns: 940 }
  time_rectangles("a trail that ends in a heap", 4096, [trail, heap], 524_779_068_780_000)

  tall = Rectangle { top: 128_000, rows: 125, left: 500, columns: 64 }
  time_rectangles("a rectangle in rows of 4,096", 4096, [tall], 524_542_483_500_000)
  lower = Rectangle { ..tall, top: 131_072 }
  time_rectangles("a rectangle in rows of 4,000", 4000, [lower], 524_536_531_500_000)
}

// One cell at a time is clear, so every answer is known.
fn time_full() {
  var rng = random.new(1), cells = CellSet(size)

  // Blocks that come into use out of order lie out of order, which makes them slowest to scan.
  for _ in 0..1_000_000 { cells.set(rng.below(size)) }
  _ = cells.set_range(0, size)
  check_time("100,000 picks, full", 5s, () => {
    for _ in 0..100_000 {
      (hole, position) = (rng.below(size), rng.below(size - 1))
      cells.clear(hole)
      if cells.nth(position) != position + Int(position >= hole) { panic("a pick was wrong") }
      cells.set(hole)
    }
  })

  check_time("100,000 counts, full", 5s, () => {
    for _ in 0..100_000 {
      (hole, low) = (rng.below(size), rng.below(size))
      high = rng.between(low, size)
      cells.clear(hole)
      expected = high - low - Int(low <= hole < high)
      if cells.count_range(low, high) != expected { panic("a count was wrong") }
      cells.set(hole)
    }
  })

  check_time("100,000 counts between the ends of regions, full", 5s, () => {
    for round in 0..100_000 {
      low = 524_288 * (617 * round % 950) + 524_000
      cells.clear(low)
      if cells.count_range(low, low + 498_073_600) != 498_073_599 { panic("a count was wrong") }
      cells.set(low)
    }
  })
}

fn main() {
  time_tall_patches()
  for shape in Shape.all { time_sparse(shape) }
  time_full()
}
