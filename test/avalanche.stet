// Times a long avalanche on a table of a billion cells, which is the load that the package is tuned
// for. Walks over the set cells take turns with an even mix of all five calls.
import cellset { CellSet }
import random
import ./answers { hash_with }

const width = 32_000
const size = 1_000_000_000
const operations = 200_000_000

// These keep about 4,000 cells set, half of them in patches. Most new cells go to a patch,
// since many of those land on one that's set already.
const tracked_cells = 6400
const patch_percent = 68
const patches = 48
const patch_columns = 16
const patch_rows = 8

// The hash of every answer, as the first version of the package gave them.
const expected_hash: u64 = 0xca3aa97ccf49b6f6

pub type Avalanche {
  cells: CellSet,
  rng: random.Rng,
  // The top left cell of each patch.
  corners: List<Int>,
  // Every set cell is here, along with some that have been cleared since.
  tracked: List<Int>,
  pub readonly hash: u64 = 0,
}

pub fn Avalanche.new() -> Avalanche {
  var rng = random.new(1)
  corners = List.filled_by(patches, _ => rng.below(size - patch_rows * width))
  var avalanche = Avalanche { cells: CellSet(size), rng, corners, tracked: [] }
  for _ in 0..tracked_cells {
    cell = avalanche.new_cell()
    avalanche.cells.set(cell)
    avalanche.tracked.push(cell)
  }

  avalanche
}

// Picks a cell in a patch, or one anywhere.
fn Avalanche.new_cell(edit self) -> Int {
  if @rng.below(100) >= patch_percent { return @rng.below(size) }
  @corners[@rng.below(patches)] + @rng.below(patch_rows) * width + @rng.below(patch_columns)
}

// Picks a cell near a set one, or one anywhere.
fn Avalanche.probe_cell(edit self) -> Int {
  if @rng.below(2) == 0 { return @rng.below(size) }
  @tracked[@rng.below(tracked_cells)] + (@rng.below(3) - 1) * width + @rng.below(9) - 4
}

fn Avalanche.note(edit self, answer: Int) { @hash = hash_with(@hash, answer) }

// Clears each cell that it meets, tests its four neighbors, and sets one of them. Returns the
// number of operations.
fn Avalanche.walk(edit self, is_upward: Bool) -> Int {
  var done = 1, kept = 0
  var at = if is_upward { @cells.first() } else { @cells.last() }
  while at is some(cell) {
    @cells.clear(cell)
    neighbors = [cell - width, cell - 1, cell + 1, cell + width]
    var crowd = 0
    for side, neighbor in neighbors { crowd |= Int(@cells.has(neighbor)) << side }
    @note(16 * cell + crowd)

    // The grain stays where it was if its way is blocked.
    side = @rng.below(4)
    is_blocked = (crowd >> side) & 1 == 1 or not 0 <= neighbors[side] < size
    moved = if is_blocked { cell } else { neighbors[side] }
    @cells.set(moved)

    // One that moved ahead will be met again, and is tracked then.
    @tracked[kept] = moved
    is_ahead = if is_upward { moved > cell } else { moved < cell }
    kept += Int(not is_ahead)
    at = if is_upward { @cells.next_after(cell) } else { @cells.previous_before(cell) }
    done += 7
  }

  done
}

// Does each of the five calls this many times. A cell that's set replaces the one that's cleared.
fn Avalanche.mix(edit self, times: Int) {
  for _ in 0..times {
    cell = @new_cell()
    replaced = replace(edit @tracked[@rng.below(tracked_cells)], cell)
    @cells.clear(replaced)
    tested = @probe_cell()
    @note(Int(@cells.has(tested)))
    below = @probe_cell()
    @note(@cells.next_after(below) else -1)
    @cells.set(cell)
    above = @probe_cell()
    @note(@cells.previous_before(above) else -1)
  }

  @note(@cells.count)
}

fn Avalanche.count_in_patches(self) -> Int {
  var count = 0
  for corner in @corners {
    for row in -2..patch_rows + 2 {
      for column in -2..patch_columns + 2 {
        count += Int(@cells.has(corner + row * width + column))
      }
    }
  }

  count
}

// Does at least this many operations. Returns how many, and how long the walks took.
pub fn Avalanche.run(edit self, wanted: Int) -> (Int, Duration) {
  var done = 0, is_upward = true, walking = 0s
  while done < wanted {
    walk_start = Clock.monotonic()
    walked = @walk(is_upward)
    walking += Clock.monotonic() - walk_start
    @mix(walked / 5)
    done += walked + walked / 5 * 5
    is_upward = not is_upward
  }

  (done, walking)
}

fn main() -> u8 {
  start = Clock.monotonic()
  var avalanche = Avalanche()
  (done, walking) = avalanche.run(operations)
  took = Clock.monotonic() - start
  Log.line("{took.ms()} ms, of which walks took {walking.ms()} ms")
  Console.print("{done.with_commas()} operations, with the hash {avalanche.hash.hex(16)}")
  Console.print("{avalanche.cells.count} cells are set, {avalanche.count_in_patches()} in patches")
  if avalanche.hash != expected_hash {
    Log.line("the answers have changed")
    return 1
  }

  0
}
