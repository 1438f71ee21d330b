// Times ten million mixed operations on a billion cells, and checks their answers against a sorted
// list. It's also the package's benchmark.
import cellset { CellSet }
import random
import ./answers { hash_with }

const size = 1_000_000_000
const operations = 10_000_000
const unstable_cells = 4000
const time_limit = 10s

pub type Operation = set | clear | has | next | previous

pub fn apply(edit cells: CellSet, operation: Operation, cell: Int) -> Int? {
  match operation {
    :set => cells.set(cell)
    :clear => cells.clear(cell)
    :has => return Int(cells.has(cell))
    :next => return cells.next_after(cell)
    :previous => return cells.previous_before(cell)
  }

  cells.count
}

// The plain version, on a sorted list.
fn apply_plainly(edit members: List<Int>, operation: Operation, cell: Int) -> Int? {
  at = members.partition_point(other => other < cell)
  is_set = members.get(at) == cell
  match operation {
    :set => if not is_set { members.insert(at, cell) }
    :clear => if is_set { _ = members.remove(at) }
    :has => return Int(is_set)
    :next => return members.get(at + Int(is_set))
    :previous => return members.get(at - 1)
  }

  members.size
}

// Does each kind of operation about equally often, and returns a hash of all the answers. Each cell
// that's set replaces an earlier one, so a few thousand are set throughout.
pub fn exercise(wanted: Int, perform: fn(Operation, Int) -> Int?) -> u64 {
  var rng = random.new(1), hash = u64(0), done = 0
  var recent = List.filled_by(unstable_cells, _ => rng.below(size))
  for cell in recent { hash = hash_with(hash, perform(:set, cell) else -1) }
  while done < wanted {
    // Half of the cells are anywhere, and half are near a set one, as an avalanche's would be.
    near = recent[rng.below(unstable_cells)] + rng.between(-8, 8)
    cell = if rng.below(2) == 0 and 0 <= near < size { near } else { rng.below(size) }
    operation = [Operation.set, :has, :next, :previous][rng.below(4)]
    if operation is :set {
      replaced = replace(edit recent[rng.below(unstable_cells)], cell)
      hash = hash_with(hash, perform(:clear, replaced) else -1)
      done += 1
    }

    hash = hash_with(hash, perform(operation, cell) else -1)
    done += 1
  }

  hash
}

fn main() -> u8 {
  start = Clock.monotonic()
  var cells = CellSet(size)
  answers = exercise(operations, (operation, cell) => apply(edit cells, operation, cell))
  took = Clock.monotonic() - start
  Console.print("{operations.with_commas()} operations: {took.ms()} ms")

  (bitmap, summaries) = (cells.bitmap_bytes(), cells.summary_bytes())
  percent = 100.0 * F64(summaries) / F64(bitmap)
  Console.print("bitmap: {bitmap.with_commas()} bytes")
  Console.print("summaries: {summaries.with_commas()} bytes ({percent.to_fixed(2)}%)")

  var members = List<Int>()
  expected = exercise(operations, (operation, cell) => apply_plainly(edit members, operation, cell))
  if answers != expected { return failure("the answers differ from a sorted list's") }
  if took > time_limit { return failure("the operations took more than {time_limit}") }
  if bitmap != size / 8 or percent >= 2.0 { return failure("the set takes too much memory") }
  0
}

fn failure(why: Str) -> u8 {
  Log.line("{why}")
  1
}
