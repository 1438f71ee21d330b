// Times setting and clearing the whole range of a billion cells, and checks the answers between.
import cellset { CellSet }
import random
import ./limit { check_time }
import ./workloads { size, unstable_cells }

fn check(answer: Int?, expected: Int) {
  if answer != expected { panic("an answer should have been {expected}") }
}

fn time_full() {
  var cells = CellSet(size)
  check_time("setting every cell", 1s, () => check(cells.set_range(0, size), size))
  cells.clear(500_000_000)
  check(cells.nth(500_000_000), 500_000_001)
  check(cells.count_range(499_999_990, 500_000_010), 19)
  check_time("clearing them all", 1s, () => check(cells.clear_range(0, size), size - 1))
  if not cells.is_empty() { panic("the set should be empty") }
  cells.set(42)
  for answer in [cells.first(), cells.last(), cells.nth(0)] { check(answer, 42) }
}

// One clearing is so short that any other work on the machine could spoil it. So this allows five
// milliseconds for each of many, and that includes setting the cells.
fn time_sparse() {
  var rng = random.new(1), cells = CellSet(size)
  check_time("setting and clearing 4,000 scattered cells, 100 times", 5ms * 100, () => {
    for _ in 0..100 {
      while cells.count < unstable_cells { cells.set(rng.below(size)) }
      check(cells.clear_range(0, size), unstable_cells)
    }
  })
}

fn main() {
  time_full()
  time_sparse()
}
