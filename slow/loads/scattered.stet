// Sets, picks, counts and clears 4,000 cells that are spread over a packed set, and over a flat
// one.
import cellset { CellSet }
import ./report { report }

// Gives another cell for each index below 4,000, in no order.
fn cell_at(index: Int, size: Size) -> Int { 1237 * index % 4000 * (size / 4000) }

inline fn time_scattered(layout: Str, size: Size) {
  var cells = CellSet(size), right = 0, setting = 0s, clearing = 0s
  for index in 0..4000 { cells.set(cell_at(index, size)) }

  var start = Clock.monotonic()
  for index in 0..4000 {
    right += Int(cells.nth(1237 * index % 4000) == cell_at(index, size))
  }

  report("{layout}_nth", Clock.monotonic() - start, right, 4000)

  (start, right) = (Clock.monotonic(), 0)
  for index in 0..4000 {
    right += Int(cells.count_range(0, cell_at(index, size)) == 1237 * index % 4000)
  }

  report("{layout}_count", Clock.monotonic() - start, right, 4000)

  var cleared = 0
  for _ in 0..50 {
    start = Clock.monotonic()
    for index in 0..4000 { cells.clear(cell_at(index, size)) }
    middle = Clock.monotonic()
    cleared += 4000 - cells.count
    for index in 0..4000 { cells.set(cell_at(index, size)) }
    setting += Clock.monotonic() - middle
    clearing += middle - start
  }

  report("{layout}_set", setting, cells.count, 4000)
  report("{layout}_clear", clearing, cleared, 50 * 4000)
}

fn main() {
  time_scattered("packed", 1_000_000_000)
  time_scattered("flat", 4_000_000)
}
