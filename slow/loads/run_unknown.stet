// Sets and clears neighboring cells, with a size and bounds that are only known at run time.
import cellset { CellSet }
import ./report { report }

fn main() {
  // There are no arguments, but the compiler can't know that.
  zero = Env.args().size
  (size, low, high) = (1_000_000_000 + zero, 12_345 + zero, 2_012_345 + zero)
  var cells = CellSet(size)
  start = Clock.monotonic()
  for cell in low..high { cells.set(cell) }
  report("set", Clock.monotonic() - start, cells.count, 2_000_000)

  middle = Clock.monotonic()
  for cell in low..high { cells.clear(cell) }
  report("clear", Clock.monotonic() - middle, cells.count, 0)
}
