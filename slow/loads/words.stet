// Changes short ranges, long ranges and patterns, in a packed set and in a flat one.
import cellset { CellSet }
import ./report { report }

inline fn time_ranges(name: Str, size: Size, ranges: Int, length: Int) {
  var cells = CellSet(size), changed = 0
  var start = Clock.monotonic()
  for index in 0..ranges {
    changed += cells.set_range(index * length, (index + 1) * length)
  }

  report("{name}_set", Clock.monotonic() - start, changed, ranges * length)

  (start, changed) = (Clock.monotonic(), 0)
  for index in 0..ranges {
    changed += cells.clear_range(index * length, (index + 1) * length)
  }

  report("{name}_clear", Clock.monotonic() - start, changed, ranges * length)
}

// Each pattern lies across two words, and the second round flips every cell of the first.
inline fn time_patterns(layout: Str, size: Size) {
  var cells = CellSet(size), changed = 0, right = 0
  pattern: u64 = 0x5555_5555_5555_5555
  var start = Clock.monotonic()
  for index in 0..200_000 { changed += cells.write_pattern(37 + 64 * index, pattern) }
  for index in 0..200_000 { changed += cells.write_pattern(37 + 64 * index, ~pattern) }
  report("{layout}_write", Clock.monotonic() - start, changed, (32 + 64) * 200_000)

  start = Clock.monotonic()
  for index in 0..200_000 {
    right += Int(cells.read_pattern(37 + 64 * index) == ~pattern)
  }

  report("{layout}_read", Clock.monotonic() - start, right, 200_000)
}

fn main() {
  time_ranges("packed_short", 1_000_000_000, ranges: 300_000, length: 10)
  time_ranges("flat_short", 30_000_000, ranges: 300_000, length: 10)
  time_ranges("packed_long", 1_000_000_000, ranges: 2, length: 10_000_000)
  time_ranges("flat_long", 30_000_000, ranges: 2, length: 10_000_000)
  time_patterns("packed", 1_000_000_000)
  time_patterns("flat", 30_000_000)
}
