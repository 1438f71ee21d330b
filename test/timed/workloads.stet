// The sets that the timed programs work on, and the rounds of work that they time.
import cellset { CellSet }
import random

pub const size = 1_000_000_000
pub const unstable_cells = 4000

// A patch is made of rectangles, so it can be a band, or have trails, heaps and necks. In each row,
// the set cells are `spacing` apart.
pub data Patch { row_width: Int, spacing: Int, rectangles: List<Rectangle> }

// `columns` counts just the set cells in a row.
pub data Rectangle { first_cell: Int, rows: Int, columns: Int }

// Leaves just this patch set. It only takes even cells, so that each has room to topple.
pub fn Patch.lay_in(self, edit cells: CellSet) {
  _ = cells.clear_range(0, size)
  for area in @rectangles {
    for row in 0..area.rows {
      row_start = area.first_cell + row * @row_width
      for column in 0..area.columns { cells.set((row_start + column * @spacing) & ~1) }
    }
  }

  if cells.count != unstable_cells { panic("a patch has {cells.count} cells") }
}

// Clears the cell at this position among the unstable cells, and returns it.
pub inline fn clear_nth(edit cells: CellSet, position: Int) -> Int {
  cell = cells.nth(position) else panic("a pick found nothing")
  cells.clear(cell)
  if cells.count != unstable_cells - 1 { panic("a pick wasn't set") }
  cell
}

// Moves the patch's cell at this position between its column and the next, and returns where it
// was.
pub inline fn topple(edit cells: CellSet, position: Int) -> Int {
  cell = clear_nth(edit cells, position)
  cells.set(cell ^ 1)
  cell
}

// Blocks that come into use out of order lie out of order, which makes them slowest to scan.
pub fn full_set(edit rng: random.Rng) -> CellSet {
  var cells = CellSet(size)
  for _ in 0..1_000_000 { cells.set(rng.below(size)) }
  _ = cells.set_range(0, size)
  cells
}

// These two are for a full set. Only the hole is clear while they ask, so the answer is known.
pub fn pick_with_hole(edit cells: CellSet, hole: Int, position: Int) {
  cells.clear(hole)
  if cells.nth(position) != position + Int(position >= hole) { panic("a pick was wrong") }
  cells.set(hole)
}

pub fn count_with_hole(edit cells: CellSet, hole: Int, low: Int, high: Int) {
  cells.clear(hole)
  expected = high - low - Int(low <= hole < high)
  if cells.count_range(low, high) != expected { panic("a count was wrong") }
  cells.set(hole)
}
