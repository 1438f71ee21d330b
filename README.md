# cellset
A set of integers that finds the next or previous member among a billion positions in a few word scans. It suits a simulation in which nearly every cell is at rest, and that needs to go straight to the few that aren't.

It keeps one bit for each cell, a summary bit above each 64-bit word that says whether anything in it is set, and further summaries up to a single word. A search climbs until a summary shows something on its side, and then descends to it.

It can also pick a set cell by its position, and count the set cells in a range. For those it keeps a count for each region of 2^19 cells, and for each 64 regions. So a pick scans the blocks of just one region, and a count those of two. A scan starts from the nearer end of a whole region, and in a packed set it skips the empty words of a sparse block.

A set of more than 2^25 cells also packs its bitmap. It reserves room for every cell when it's made, but only a block of 4,096 cells that has one set takes a place there, and those blocks lie side by side. So a sparse set fits in the cache, and the system never has to supply most of its memory.

## Using it
Add this folder to your project with `stet add PATH/TO/cellset local/cellset`.

```stet
import local/cellset { CellSet }

fn main() {
  var unstable = CellSet(1_000_000_000)
  unstable.set(7)
  unstable.set(999_999_999)

  // This prints 7, 500000000 and 999999999.
  var at = unstable.first()
  while at is some(cell) {
    Console.print("{cell}")
    unstable.clear(cell)
    if cell == 7 { unstable.set(500_000_000) }
    at = unstable.next_after(cell)
  }
}
```

A walk is just a series of searches, so you can change any cell along the way. It meets the cells that are set ahead of it, and leaves those behind it for the next walk.

To choose fairly among the set cells, ask for the one at a random position. A strip's cells have the positions that come after those of the cells below it.

```stet
import local/cellset { CellSet }
import random

fn main() {
  var rng = random.new(1), unstable = CellSet(1_000_000_000)
  for row in 16_000..16_050 { _ = unstable.set_range(row * 32_000, row * 32_000 + 80) }

  // A fair pick from the whole set.
  if unstable.count > 0 and unstable.nth(rng.below(unstable.count)) is some(cell) {
    Console.print("{cell}")
  }

  // A fair pick from one strip, which is rows 16,010 to 16,019.
  (low, high) = (16_010 * 32_000, 16_020 * 32_000)
  below = unstable.count_range(0, low)
  inside = unstable.count_range(low, high)
  if inside > 0 and unstable.nth(below + rng.below(inside)) is some(cell) {
    Console.print("{cell}")
  }
}
```

A range runs from `low` up to, but not including, `high`.

A pattern is a `u64` that stands for 64 neighboring cells. Its bit i, counting from 0 at the lowest, is cell `start + i`, and `start` needn't be a multiple of 64. So writing `0b101` at 62 sets cells 62 and 64, and clears 63 and 65 to 125. A pattern may overhang the set's end, but one that you write must have 0s there, since a 1 couldn't be read back. If your last pattern may have stray 1s, keep just its lowest `size - start` bits.

| Call | What it does |
|-|-|
| `CellSet(size)` | Makes a set of the cells 0 to `size - 1`, all clear. The size is fixed, and may be 0. Panics if `size` is negative or above 2^56. |
| `set(cell)`, `clear(cell)` | Changes a cell, unless it's that way already. Panics if the cell is out of range. |
| `has(cell)` | Says whether a cell is set. A number that's out of range isn't. |
| `next_after(cell)`, `previous_before(cell)` | Returns the nearest set cell strictly above or below any Int, or none. To include `cell` itself, ask for `next_after(cell - 1)`. |
| `first()`, `last()` | Returns the lowest or highest set cell, or none. |
| `nth(position)` | Returns the set cell that has exactly `position` set cells below it, or none. It takes any Int. |
| `count_range(low, high)` | Says how many cells in a range are set. It takes any Ints, and returns 0 unless `low` is below `high`. |
| `set_range(low, high)`, `clear_range(low, high)` | Sets or clears a range, and returns how many cells it changed. Unless 0 ≤ `low` ≤ `high` ≤ `size`, it panics before changing anything. |
| `read_pattern(start)` | Returns the pattern that has a 1 for each set cell among the 64 from `start`. It takes any Int, and a number that's out of range gives a 0. |
| `write_pattern(start, pattern)` | Sets each cell whose bit is 1, clears each whose bit is 0, and returns how many it changed. Unless `start` and each cell whose bit is 1 are in range, it panics before changing anything. |
| `size`, `count`, `is_empty()` | How many cells there are, how many are set, and whether none is. |
| `bitmap_bytes()`, `summary_bytes()` | The memory of the plain bitmap, and what the summaries add. |
| `reserved_bytes()` | All that the set reserves on the heap, including its counts and a packed set's directory of blocks. The CellSet value itself takes about 310 bytes more. |

## The demo
demo/main.stet drops a thousand grains of sand on a table of a billion cells, topples the unstable cells as it walks them, and draws the pile.

    stet build demo/main.stet -o tmp/demo && tmp/demo

## Speed and memory
    stet build test/avalanche.stet -o tmp/avalanche && tmp/avalanche
    stet build test/billion.stet -o tmp/billion && tmp/billion

Both use a billion cells, about 4,000 of which are set at a time. Every time limit holds in an optimized build, both with and without AVX-512. A default build uses it where the processor has it, and `stet build --no-avx512` leaves it out. The times are from those two builds on one core of a shared Intel Xeon, and can be over half as long again when it's busy.

| Program | With AVX-512 | Without | Peak memory |
|-|-|-|-|
| avalanche: 200 million operations, half in walks and half mixed. About a third of the time is spent choosing cells | 3.8 s | 3.7 s | 2 MB |
| billion: ten million mixed operations | 0.46 s | 0.45 s | |

Those times are up to 10% longer than they'd be without the counts, and the limit is 25% (`sh test/upkeep.sh`). `sh test/optimized.sh` times the calls on positions, ranges and patterns in both builds, also on a billion cells:

| Load | With AVX-512 | Without | Limit |
|-|-|-|-|
| A million rounds of picking at random, clearing and setting, with about 4,000 set, scattered or in one patch of any shape and in any place | 0.25 to 0.4 s | 0.25 to 0.4 s | 2 s |
| The same in the slowest patch that's been found, a speckled band with a heap in its middle | 0.5 s | 1.1 s | 2 s |
| 100,000 picks at random, with every cell set and a change before each | 0.5 s | 1.1 s | 5 s |
| The same at the slowest places | 0.9 s | 2.0 s | 5 s |
| 100,000 counts of random ranges, with every cell set and a change before each | 0.8 s | 1.5 s | 5 s |
| The same between the slowest places | 1.6 s | 2.7 s | 5 s |
| Setting every cell, or clearing them all | 0.2 to 0.3 s | 0.2 to 0.3 s | 1 s |
| Clearing the whole range, with 4,000 scattered cells set | Under 0.4 ms | Under 0.4 ms | 5 ms |
| Writing ten million patterns end to end | 0.2 to 0.3 s | 0.2 to 0.3 s | 2 s |
| Reading them back | 0.08 s | 0.08 s | 0.5 s |

The limits on 100,000 picks or counts hold however many cells are set, and wherever the ranges begin and end. Clearing the whole range leaves a sparse set's memory as it was. The limit on a million rounds is for picks that are spread over the positions. Picking one position every time can take longer. Without AVX-512, position 1,999 takes about 3.2 s when there are 25 lone cells in each of 127 rows and a heap in the next. In a program that imports the package, sparse patches only get the full gain from AVX-512 in a release, and a plain build's times are nearer to those without.

A pick or a count also adds up one number for each 2^25 cells below its place, so it takes longer in a far larger set. `set_range` visits each word of its range, and `clear_range` only those that have a cell set.

The bitmap of a billion cells reserves 125 MB. The summaries add 1.59%, the directory 0.39%, and the counts 0.006%. Together they add under two percent to any set of more than 28,800 cells, and at most 72 bytes to a smaller one.

A packed set is divided into sections of 2^28 cells, so a billion cells make four. On a system that supplies pages as they're written, as Linux does, it uses its directory, and about half a kilobyte for each block that a section has needed at one time. It doesn't give that back when cells are cleared, or lend it to another section. So 4,000 cells among a billion take about 3 MB if they stay scattered, and up to 9 MB if they slide down the table together.

It can take more than that:
- A copy of a set takes all that the set reserves. So may a new set that's given memory which the program has freed, as happens when sets of up to about 2^28 cells are made and dropped in turn.
- A program that uses tasks, or a development build, may get pages of 2 MB, and then each section in use takes at least one. Those 4,000 scattered cells take about 14 MB.

Packing suits sparse sets. With millions of cells set, a call typically takes about 1.5 times as long as it would on a plain layered bitmap.

## What's proved and what's tested
**Checked at run time:** a size, a cell, a range or a pattern that the table of calls rules out causes a panic, before anything changes. That includes a pattern with a 1 past the set's end. The proofs cover the calls that pass these checks. It's only tested that they refuse just the cells, ranges and patterns that the table rules out.

**Proved,** for every size, packed or not, and after any series of calls:
- Making a set succeeds, unless memory runs out. It has the size that was asked for, and no cell set.
- A summary bit is set exactly when the word beneath it is nonzero, at every level.
- Setting or clearing a cell leaves it that way, and changes no other. `has` says whether a cell is set, `count` how many are, and `is_empty` whether none is.
- `next_after`, `previous_before`, `first` and `last` give what a plain scan of the set would at that moment, and never a cell outside it. That includes both ends, an empty set, sizes that aren't multiples of 64, and a walk that changes cells.
- `nth` and `count_range` give what a plain scan of the set would at that moment, for any integers. Positions 0 to `count - 1` give every set cell exactly once, in order, and any other position gives none.
- `set_range` and `clear_range` leave every cell of the range that way, change no other, and return how many they changed. Searches, picks and counts then answer as if those cells had been changed one at a time.
- `read_pattern` agrees with `has` on each of its 64 cells, for any integer.
- `write_pattern` leaves each of its cells as its bit says, changes no other, and returns how many it changed. Reading from the same `start` then gives that pattern back.
- A packed set never runs out of places for its blocks. No two blocks share one, and a place is empty when a block takes it.
- `has`, `set`, `clear`, the four searches, `nth`, and the calls on ranges and patterns never allocate or loop forever, and panic only at the checks above.
- As `summary_bytes()` and `reserved_bytes()` report it, a set of more than 28,800 cells adds under two percent to the plain bitmap, and a smaller one at most 72 bytes. Those figures never change. They count the heap, and not the CellSet value itself.

**Partly proved:** that a search is a short climb and descent. It's proved to use the helper that reads a summary word, `Layers.word`, at most 18 times. That doesn't rule out a scan that reads words without the helper. So test/distance.stet checks that each of the four searches, from end to end, takes at most eight times as long as a short one, on the largest set that isn't packed and on a billion cells.

**Only tested:**
- The time limits, each with and without AVX-512. On a processor that lacks it, the checks only time the code without. The times and the peak in the tables were measured by hand.
  - Ten million mixed operations take under ten seconds (test/billion.stet).
  - Picks, counts, ranges and patterns keep to the limits in the second table (test/timed/, which test/optimized.sh runs). Besides fixed loads, it times the slowest of 600 drawn patches, places to pick and ranges. The five milliseconds are checked as an average of 100 runs.
  - The counts add at most a quarter to the first table's times (test/upkeep.sh). That's checked on the first million operations of each program, as the median of 41 runs.
- `reserved_bytes()` is just what making the set takes from the heap.
- On a billion cells, a sparse set's peak memory stays small while its cells move all over the table, scattered or together, and when they're picked, counted or all cleared (test/memory.stet, on Linux). test/optimized.sh runs that and test/distance.stet on an optimized build too.
- A block takes the place that was freed last in its section, and a fresh one only if there's none.
- The demo settles as a scan of every cell would, and into the same pile if its cells are picked at random.

The claims are in cellset.stet and the modules beside it, and most of their lemmas are in proofs/. As a check on the claims, the tests compare the set with plain versions, packed and not, on generated steps and at the sizes where another level is needed. test/billion.stet checks its answers against a sorted list, and test/avalanche.stet against a hash of those that the package gave before it was tuned.
