// Checks that a search across a long empty stretch takes little longer than one across a short gap,
// for each search and both layouts. It compares the two, so the machine's speed doesn't matter.
import cellset { CellSet }
import random

// The largest set that isn't packed, and a packed one.
const sizes = [1 << 25, 1_000_000_000]

// A search starts at any of this many cells, so that it can't be worked out just once.
const spread = 1024
const short_gap = 8192

// A round is short enough to escape the machine's other work, and only the fastest one counts.
const searches = 1000
const rounds = 50

// The longer climb takes up to twice as long, and a scan of the bitmap hundreds of times or more.
const max_slowdown = 8

table Search      | is_upward: Bool {
  next_after      | true
  previous_before | false
  first           | true
  last            | false
}

// Times searches from one end of a set to its only cell, which is `gap` cells in from that end.
fn time_searches(edit cells: CellSet, search: Search, gap: Int, starts: [Int]) -> Duration {
  end = cells.size - 1
  target = if search.is_upward { gap } else { end - gap }
  cells.set(target)
  began = Clock.monotonic()
  for start in starts {
    // first and last have no start, so a write that changes nothing makes them search again.
    if search is :first | :last { cells.clear(spread + start) }
    found = match search {
      :next_after => cells.next_after(start)
      :previous_before => cells.previous_before(end - start)
      :first => cells.first()
      :last => cells.last()
    }

    if found != target { panic("a search missed the only cell") }
  }

  took = Clock.monotonic() - began
  cells.clear(target)
  took
}

fn main() -> u8 {
  var rng = random.new(1)
  starts = List.filled_by(searches, _ => rng.below(spread))
  for size in sizes {
    var cells = CellSet(size)
    for search in Search.all {
      var near = 1h, far = 1h
      for _ in 0..rounds {
        near = min(near, time_searches(edit cells, search, short_gap, starts))
        far = min(far, time_searches(edit cells, search, size - 1, starts))
      }

      Console.print("{search.name} on {size.with_commas()} cells: {near} near, {far} far")
      if far > near * max_slowdown {
        Log.line("a far search took more than {max_slowdown} times as long as a near one")
        return 1
      }
    }
  }

  0
}
