# cellset
A set of integers that finds the next or previous member among a billion positions in a few word scans. It suits a simulation in which nearly every cell is at rest, and that needs to go straight to the few that aren't.

It keeps one bit for each cell, a summary bit above each 64-bit word that says whether anything in it is set, and further summaries up to a single word. A search climbs until a summary shows something on its side, and then descends to it.

A set of more than 2^25 cells also packs its bitmap. It reserves room for every cell when it's made, but only a block of 4,096 cells that has one set takes a place there, and those blocks lie side by side. So a sparse set fits in the cache, and the system never has to supply most of its memory.

## Using it
Add this folder to your project with `stet add PATH/TO/cellset local/cellset`.

```stet
import local/cellset { CellSet }

fn main() {
  var unstable = CellSet(1_000_000_000)
  unstable.set(7)
  unstable.set(999_999_999)

  // This prints 7, 500000000 and 999999999.
  var at = unstable.first()
  while at is some(cell) {
    Console.print("{cell}")
    unstable.clear(cell)
    if cell == 7 { unstable.set(500_000_000) }
    at = unstable.next_after(cell)
  }
}
```

A walk is just a series of searches, so you can change any cell along the way. It meets the cells that are set ahead of it, and leaves those behind it for the next walk.

| Call | What it does |
|-|-|
| `CellSet(size)` | Makes a set of the cells 0 to `size - 1`, all clear. |
| `set(cell)`, `clear(cell)` | Changes a cell, unless it's that way already. Panics if the cell is out of range. |
| `has(cell)` | Says whether a cell is set. A number that's out of range isn't. |
| `next_after(cell)`, `previous_before(cell)` | Returns the nearest set cell strictly above or below any Int, or none. To include `cell` itself, ask for `next_after(cell - 1)`. |
| `first()`, `last()` | Returns the lowest or highest set cell, or none. |
| `size`, `count`, `is_empty()` | How many cells there are, how many are set, and whether none is. |
| `bitmap_bytes()`, `summary_bytes()` | The memory of the plain bitmap, and what the summaries add. |
| `reserved_bytes()` | All the memory that the set reserves, including a packed set's directory of blocks. |

## The demo
demo/main.stet drops a thousand grains of sand on a table of a billion cells, topples the unstable cells as it walks them, and draws the pile.

    stet build demo/main.stet -o tmp/demo && tmp/demo

## Speed and memory
    stet build test/avalanche.stet -o tmp/avalanche && tmp/avalanche
    stet build test/billion.stet -o tmp/billion && tmp/billion

Both use a billion cells, about 4,000 of which are set at a time. The times are from one core of a shared Intel Xeon, and vary with its load.

| Program | Time | Peak memory |
|-|-|-|
| avalanche: 200 million operations, half in walks and half mixed | 2.7 to 4.7 s, about a third of it spent choosing cells | 2 MB |
| billion: ten million mixed operations | About 0.4 s | |

The bitmap of a billion cells reserves 125 MB. The summaries add 1.59%, and the directory 0.39%. Together they add under two percent to any set of more than 28,800 cells, and at most 72 bytes to a smaller one.

On a system that supplies pages as they're written, as Linux does, a packed set uses its directory and about half a kilobyte for each block that it has needed at one time. It doesn't give that back when cells are cleared, and a copy of a set takes the full amount.

Packing suits sparse sets. With millions of cells set, a call typically takes about 1.5 times as long as it would on a plain layered bitmap.

## What's proved and what's tested
**Proved:**
- A new set has the size that was asked for, and a count of zero.
- `has`, `set`, `clear`, `next_after` and `previous_before` never allocate, and never loop forever.

**Only tested:**
- A summary bit is set exactly when the word beneath it is nonzero, and `count` is the number of set cells.
- Setting or clearing a cell changes that cell and no other.
- In a packed set, no two blocks share a place, and a place that's freed is empty and is used again.
- Searches agree with a plain scan, including at both ends, on an empty set, at sizes that aren't multiples of 64, and while cells change during a walk.
- The time and memory above.

The tests compare the set with plain versions, packed and not, on generated steps and at the sizes where another level is needed. test/billion.stet checks its answers against a sorted list, and test/avalanche.stet against a hash of those that the package gave before it was tuned. The `tested claim`s in cellset.stet, layers.stet and blocks.stet state these rules, apart from the reuse of places, the time and the peak memory. The peak was measured by hand.

**Checked at run time:** that a cell to set or clear is in range, and the package's own indexes and sums.
