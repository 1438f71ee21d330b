// Checks that a sparse set of a billion cells uses little of the 127 MB that it reserves, even
// after its cells have been all over the table.
import cellset { CellSet }
import io
import random

const size = 1_000_000_000
const unstable_cells = 4000

// That's enough to visit nearly every one of the 244,141 blocks.
const moves = 2_000_000

const block_cells = 4096
const sections = 4

// The system supplies whole pages. The set writes to six stretches: its directory, its summaries
// and the start of each of four sections. Each is under 2 MB, but may lie across two huge pages.
const small_page_rounding = 1 << 20
const huge_page_rounding = 6 * 2 * (2 << 20)

// Reads one of Linux's figures for this process. Process.resource_usage won't do, since its peak
// starts at the parent's, which can hide all of ours.
fn bytes_of(name: Str, file: Path) -> Int {
  for line in io.read_text(file).lines() {
    if line.words().list() is [label, number, "kB"] and label == "{name}:" {
      return 1024 * (number.to_int() else panic("{name} isn't a number"))
    }
  }

  panic("the system doesn't report {name}")
}

fn peak_bytes() -> Int { bytes_of("VmHWM", "/proc/self/status") }

fn main() -> u8 {
  at_start = peak_bytes() catch io.Error { reason: :missing, .. } {
    skip_file = Env.get("SKIP_FILE") else panic("this needs Linux")
    io.save("{skip_file}", "it reads the peak memory from Linux's /proc")
    return 0
  }

  var rng = random.new(1), cells = CellSet(size), recent = List.filled(unstable_cells, 0)
  for move in 0..moves {
    cell = rng.below(size)
    cells.clear(replace(edit recent[move % unstable_cells], cell))
    cells.set(cell)
  }

  // Scattered cells are shared out among the sections.
  if not is_as_promised(cells, peak_bytes() - at_start, unstable_cells) { return 1 }

  // Picking, counting and clearing the whole range touch no block that's out of use.
  for position in 0..cells.count {
    cell = cells.nth(position) else panic("a pick found nothing")
    if cells.count_range(0, cell) != position { panic("a count and a pick disagree") }
  }

  _ = cells.clear_range(0, size)
  if not is_as_promised(cells, peak_bytes() - at_start, unstable_cells) { return 1 }

  // A front that slides down the table is wholly in each section in turn.
  for block in 0..size / block_cells {
    cell = block * block_cells
    cells.clear(replace(edit recent[block % unstable_cells], cell))
    cells.set(cell)
  }

  if not is_as_promised(cells, peak_bytes() - at_start, sections * unstable_cells) { return 1 }
  0
}

// README.md promises the directory, and about half a kilobyte for each block that a section has
// needed at one time. `blocks` is the total of those.
fn is_as_promised(cells: CellSet, used: Int, blocks: Int) -> Bool {
  huge = bytes_of("AnonHugePages", "/proc/self/smaps_rollup")

  // This use of the set keeps it from being freed before it's measured.
  Console.print("{cells.count} cells took {used} bytes, with {huge} in huge pages")
  promised = 2 * size / block_cells + 520 * blocks
  limit = promised + if huge > 0 { huge_page_rounding } else { small_page_rounding }
  if used > limit { Log.line("the limit is {limit} bytes") }
  used <= limit
}
