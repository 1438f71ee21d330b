// Sets neighboring cells one by one, and then clears each that a walk meets.
import cellset { CellSet }
import ./report { report }

fn main() {
  var cells = CellSet(1_000_000_000)
  start = Clock.monotonic()
  for cell in 0..2_000_000 { cells.set(cell) }
  report("set", Clock.monotonic() - start, cells.count, 2_000_000)

  middle = Clock.monotonic()
  var at = cells.first()
  while at is some(cell) {
    cells.clear(cell)
    at = cells.next_after(cell)
  }

  report("walk", Clock.monotonic() - middle, cells.count, 0)
}
