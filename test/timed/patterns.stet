// Times writing ten million patterns end to end on a billion cells, and reading them back.
import cellset { CellSet }
import ./limit { check_time }
import ./workloads { size }

const patterns = 10_000_000

// About half of the bits are 1s, and each seed gives other patterns.
fn pattern_at(index: Int, seed: u64) -> u64 {
  mixed = (u64(index) +% seed) *% 0x9e37_79b9_7f4a_7c15
  mixed ^ (mixed >> 32)
}

fn time_round(edit cells: CellSet, name: Str, first: Int, seed: u64) {
  check_time("writing ten million patterns from {first}, {name}", 2s, () => {
    for index in 0..patterns {
      _ = cells.write_pattern(first + 64 * index, pattern_at(index, seed))
    }
  })

  check_time("reading them back", 500ms, () => {
    for index in 0..patterns {
      if cells.read_pattern(first + 64 * index) != pattern_at(index, seed) {
        panic("a read was wrong")
      }
    }
  })
}

fn main() {
  // From 0 each pattern is one word, and from 37 it lies across two.
  for first in [0, 37] {
    var cells = CellSet(size)
    time_round(edit cells, "in a new set", first, 1)
    time_round(edit cells, "over others", first, 1 << 40)
  }
}
