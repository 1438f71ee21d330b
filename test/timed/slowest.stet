// The limits on picks and counts hold for a patch of any shape in any place, and wherever a pick
// or a range's ends fall. An average would hide the worst of those. So this draws many loads, tries
// each briefly, and holds the slowest to its limit.
import cellset { CellSet }
import random
import ./limit { check_time, time_of }
import ./workloads {
  Patch, Rectangle, count_with_hole, full_set, pick_with_hole, size, topple, unstable_cells,
}

const draws = 600

// Only the fastest of a load's tries counts, so that the machine's other work doesn't choose.
fn slowest<Load: Owned + Copy>(loads: [Load], try_briefly: fn(Load) -> Duration) -> Load {
  var times = List.filled(loads.size, 1h)
  for _ in 0..3 {
    for at, load in loads { times[at] = min(times[at], try_briefly(load)) }
  }

  loads[times.find_max_by(time => time) else panic("no load was drawn")]
}

// A number from 1 to 2^bits, which is as likely to be short as long.
fn any_scale(edit rng: random.Rng, bits: Int) -> Int { rng.between(1, 1 << rng.between(0, bits)) }

// A cell that's just before a multiple of some power of two, or just before the set's end.
fn any_edge(edit rng: random.Rng) -> Int {
  step = 1 << rng.between(12, 26)
  cell = if rng.chance(0.2) { size - any_scale(edit rng, 26) } else { rng.between(1, size) }
  min(cell.round_up(step), size) - any_scale(edit rng, 12)
}

// A stack of rectangles that line up on the right, and that ends at an edge.
fn any_patch(edit rng: random.Rng) -> Patch {
  row_width = if rng.chance(0.5) { 1 << rng.between(10, 14) } else { rng.between(1000, 16_000) }
  spacing = 1 << rng.between(1, 7)
  var shapes = List<(Int, Int)>(), left = unstable_cells, height = 0
  while left > 0 {
    columns = min(any_scale(edit rng, 11), min(left, row_width / spacing))
    rows = min(rng.between(1, 130), left / columns)
    shapes.push((rows, columns))
    left -= rows * columns
    height += rows
  }

  rng.shuffle(edit shapes)
  var rectangles = List<Rectangle>(), last_cell = max(any_edge(edit rng), row_width * height)
  for (rows, columns) in shapes {
    first_cell = last_cell - (rows - 1) * row_width - (columns - 1) * spacing
    rectangles.push(Rectangle { first_cell, rows, columns })
    last_cell -= rows * row_width
  }

  Patch { row_width, spacing, rectangles: rectangles.reversed() }
}

fn topple_at_random(edit cells: CellSet, edit rng: random.Rng, rounds: Int) {
  for _ in 0..rounds { _ = topple(edit cells, rng.below(unstable_cells)) }
  if cells.count != unstable_cells { panic("a cell was lost") }
}

fn time_patches() {
  var rng = random.new(1), cells = CellSet(size)
  patches = List.filled_by(draws, _ => any_patch(edit rng))
  worst = slowest(patches, patch => {
    patch.lay_in(edit cells)
    time_of(() => topple_at_random(edit cells, edit rng, 1000))
  })

  worst.lay_in(edit cells)
  shape = worst.rectangles.map(area => "{area.rows} by {area.columns}").join(", ")
  Console.print("rows of {worst.row_width}, cells {worst.spacing} apart: {shape}")
  check_time("a million rounds, in that patch from {worst.rectangles[0].first_cell}", 2s, () => {
    topple_at_random(edit cells, edit rng, 1_000_000)
  })
}

// Moves a cell by a different number of strides in each round, so that the cache is of no help.
fn moved(cell: Int, round: Int) -> Int {
  stride = 1 << 20
  (cell + 617 * round * stride) % (size - size % stride)
}

fn pick_near(edit cells: CellSet, cell: Int, rounds: Int) {
  for round in 0..rounds {
    hole = moved(cell, round)
    pick_with_hole(edit cells, hole, position: hole)
  }
}

fn count_between(edit cells: CellSet, ends: (Int, Int), rounds: Int) {
  for round in 0..rounds {
    (one, other) = (moved(ends.0, round), moved(ends.1, round))
    (low, high) = (min(one, other), max(one, other) + 1)
    count_with_hole(edit cells, hole: low, low, high)
  }
}

fn time_full() {
  var rng = random.new(1), cells = full_set(edit rng)
  places = List.filled_by(draws, _ => any_edge(edit rng))
  place = slowest(places, cell => time_of(() => pick_near(edit cells, cell, 20)))
  check_time("100,000 picks, full, from {place}", 5s, () => pick_near(edit cells, place, 100_000))

  ranges = List.filled_by(draws, _ => (any_edge(edit rng), any_edge(edit rng)))
  range = slowest(ranges, ends => time_of(() => count_between(edit cells, ends, 20)))
  check_time("100,000 counts, full, from {range}", 5s, () => {
    count_between(edit cells, range, 100_000)
  })
}

fn main() {
  time_patches()
  time_full()
}
