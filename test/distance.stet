// Checks that a search across a long empty stretch takes little longer than one across a short gap,
// in both directions and both layouts. It compares the two, so the machine's speed doesn't matter.
import cellset { CellSet }
import random

// The largest set that isn't packed, and a packed one.
const sizes = [1 << 25, 1_000_000_000]

// A search starts at any of this many cells, so that it can't be worked out just once.
const spread = 1024
const short_gap = 8192

// A round is short enough to escape the machine's other work, and only the fastest one counts.
const searches = 1000
const rounds = 50

// The longer climb takes up to twice as long, and a scan of the bitmap hundreds of times or more.
const max_slowdown = 8

// Times searches from one end of a set to its only cell, which is `gap` cells in from that end.
fn time_searches(edit cells: CellSet, is_upward: Bool, gap: Int, starts: [Int]) -> Duration {
  end = cells.size - 1
  target = if is_upward { gap } else { end - gap }
  cells.set(target)
  began = Clock.monotonic()
  for start in starts {
    found = if is_upward { cells.next_after(start) } else { cells.previous_before(end - start) }
    if found != target { panic("a search missed the only cell") }
  }

  took = Clock.monotonic() - began
  cells.clear(target)
  took
}

fn main() -> u8 {
  var rng = random.new(1)
  starts = List.filled_by(searches, _ => rng.below(spread))
  for size in sizes {
    var cells = CellSet(size)
    for is_upward in [true, false] {
      var near = 1h, far = 1h
      for _ in 0..rounds {
        near = min(near, time_searches(edit cells, is_upward, short_gap, starts))
        far = min(far, time_searches(edit cells, is_upward, size - 1, starts))
      }

      way = if is_upward { "up" } else { "down" }
      Console.print("{searches} searches {way} {size.with_commas()} cells: {near} near, {far} far")
      if far > near * max_slowdown {
        Log.line("a far search took more than {max_slowdown} times as long as a near one")
        return 1
      }
    }
  }

  0
}
