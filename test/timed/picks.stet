// Times picks and counts on a billion cells, when a few are set and when all are.
import cellset { CellSet }
import random
import ./limit { check_time }
import ./workloads {
  Patch, Rectangle, clear_nth, count_with_hole, full_set, pick_with_hole, size, topple,
  unstable_cells,
}

const width = 32_000

// A pick scans one region of 2^19 cells, from either end. So its worst patches are a band that's
// spread over just one, and such a band with a heap at its very middle.
const region_cells = 1 << 19

type Shape = scattered | patch | run | band | heaped_band

fn Shape.random_cell(self, edit rng: random.Rng) -> Int {
  match self {
    :scattered => rng.below(size)
    :patch => (16_000 + rng.below(80)) * width + 16_000 + rng.below(100)
    :run => size - 1 - rng.below(2 * unstable_cells)
    :band => 1855 * region_cells + rng.below(region_cells)
    :heaped_band => {
      spread = if rng.chance(0.25) { 4096 } else { region_cells }
      1855 * region_cells + (region_cells - spread) / 2 + rng.below(spread)
    }
  }
}

fn time_sparse(shape: Shape) {
  var rng = random.new(1), cells = CellSet(size)
  check_time("a million rounds, {shape.name}", 2s, () => {
    for _ in 0..1_000_000 {
      while cells.count < unstable_cells { cells.set(shape.random_cell(edit rng)) }
      _ = clear_nth(edit cells, rng.below(unstable_cells))
    }
  })
}

// The positions follow a fixed order, so the picked cells have a known sum.
fn time_rectangles(name: Str, row_width: Int, rectangles: List<Rectangle>, expected_sum: Int) {
  var cells = CellSet(size), sum = 0
  Patch { row_width, spacing: 2, rectangles }.lay_in(edit cells)
  check_time("a million rounds, {name}", 2s, () => {
    for round in 0..1_000_000 { sum += topple(edit cells, 1237 * round % unstable_cells) }
  })

  if sum != expected_sum { panic("the picks add up to {sum}, and not {expected_sum}") }
}

fn time_tall_patches() {
  trail = Rectangle { first_cell: 128_000 * 4096 + 500, rows: 120, columns: 2 }
  heap = Rectangle { first_cell: 128_120 * 4096 + 500, rows: 8, columns: 470 }
  time_rectangles("a trail that ends in a heap", 4096, [trail, heap], 524_779_068_780_000)

  tall = Rectangle { first_cell: 128_000 * 4096 + 500, rows: 125, columns: 32 }
  time_rectangles("a rectangle in rows of 4,096", 4096, [tall], 524_542_483_500_000)
  lower = Rectangle { ..tall, first_cell: 131_072 * 4000 + 500 }
  time_rectangles("a rectangle in rows of 4,000", 4000, [lower], 524_536_531_500_000)
}

fn time_full() {
  var rng = random.new(1), cells = full_set(edit rng)
  check_time("100,000 picks, full", 5s, () => {
    for _ in 0..100_000 {
      (hole, position) = (rng.below(size), rng.below(size - 1))
      pick_with_hole(edit cells, hole, position)
    }
  })

  check_time("100,000 counts, full", 5s, () => {
    for _ in 0..100_000 {
      (hole, low) = (rng.below(size), rng.below(size))
      count_with_hole(edit cells, hole, low, high: rng.between(low, size))
    }
  })

  check_time("100,000 counts between the ends of regions, full", 5s, () => {
    for round in 0..100_000 {
      low = region_cells * (617 * round % 950) + 524_000
      count_with_hole(edit cells, hole: low, low, high: low + 950 * region_cells)
    }
  })
}

fn main() {
  time_tall_patches()
  for shape in Shape.all { time_sparse(shape) }
  time_full()
}
