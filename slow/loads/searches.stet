// Tests cells and searches from them, in order, in a packed set and in a flat one.
import cellset { CellSet }
import ./report { report }

// Every third cell below 1,500,000 is set.
inline fn time_searches(layout: Str, size: Size) {
  var cells = CellSet(size), found = 0
  for index in 0..500_000 { cells.set(3 * index) }

  var start = Clock.monotonic()
  for cell in 0..1_500_000 { found += Int(cells.has(cell)) }
  report("{layout}_has", Clock.monotonic() - start, found, 500_000)

  (start, found) = (Clock.monotonic(), 0)
  for cell in 0..1_500_000 { found += Int(cells.next_after(cell) == cell + 1) }
  report("{layout}_next", Clock.monotonic() - start, found, 499_999)

  (start, found) = (Clock.monotonic(), 0)
  for cell in 0..1_500_000 { found += Int(cells.previous_before(cell) == cell - 1) }
  report("{layout}_previous", Clock.monotonic() - start, found, 500_000)

  (start, found) = (Clock.monotonic(), 0)
  while cells.first() is some(low) and cells.last() is some(high) {
    cells.clear(low)
    cells.clear(high)
    found += 2
  }

  report("{layout}_ends", Clock.monotonic() - start, found, 500_000)
}

fn main() {
  time_searches("packed", 1_000_000_000)
  time_searches("flat", 4_000_000)
}
