// Sets a rectangle's cells one by one, in rows of 32,000, and then clears them.
import cellset { CellSet }
import ./report { report }

fn main() {
  var cells = CellSet(1_000_000_000)
  start = Clock.monotonic()
  for row in 1000..3000 {
    for column in 500..1500 { cells.set(row * 32_000 + column) }
  }

  report("set", Clock.monotonic() - start, cells.count, 2_000_000)

  middle = Clock.monotonic()
  for row in 1000..3000 {
    for column in 500..1500 { cells.clear(row * 32_000 + column) }
  }

  report("clear", Clock.monotonic() - middle, cells.count, 0)
}
