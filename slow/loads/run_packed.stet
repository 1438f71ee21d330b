// Sets neighboring cells of a packed set one by one, and then clears them.
import cellset { CellSet }
import ./report { report }

fn main() {
  var cells = CellSet(1_000_000_000)
  start = Clock.monotonic()
  for cell in 0..2_000_000 { cells.set(cell) }
  report("set", Clock.monotonic() - start, cells.count, 2_000_000)

  middle = Clock.monotonic()
  for cell in 0..2_000_000 { cells.clear(cell) }
  report("clear", Clock.monotonic() - middle, cells.count, 0)
}
