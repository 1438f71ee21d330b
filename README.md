# cellset
This package is a set of integers that finds the next or previous member among a billion in a few word scans. It suits a simulation, such as an avalanche, in which nearly every cell is at rest. You number the cells from 0, and set those that are unstable. The simulation can then go straight to them.

## Using it
These commands make a program and add the package to it. Put any of the examples below in its src/main.stet, and run it with `stet run`. For full speed, use `stet build`, and run tmp/main.

    stet new pile tool empty
    cd pile
    stet add PATH/TO/cellset local/cellset

### Walk the set cells
The package's main job is to visit the set cells in order, while you change them.

```stet
import local/cellset { CellSet }

fn main() {
  var unstable = CellSet(1_000_000_000)
  unstable.set(7)
  unstable.set(999_999_999)

  var at = unstable.first()
  while at is some(cell) {
    Console.print("{cell}")
    unstable.clear(cell)
    if cell == 7 { unstable.set(500_000_000) }
    at = unstable.next_after(cell)
  }
}
```

It prints:

```text
7
500000000
999999999
```

A walk is just a series of searches, so you can change any cell along the way. It meets the cells that are set ahead of it, and leaves those behind it for the next walk. To walk downward, use `last` and `previous_before`.

The demo is a larger example. It drops a thousand grains of sand on a table of a billion cells, topples the unstable cells as it walks them, and draws the pile. Run it from this package's folder:

    stet build demo/main.stet -o tmp/demo && tmp/demo

### Pick a cell at random
The set cells have positions, from 0 for the lowest. To choose fairly among them, ask for the one at a random position. A strip's cells have the positions that come after those of the cells below it. A range runs from `low` up to, but not including, `high`.

```stet
import local/cellset { CellSet }
import random

fn main() {
  var rng = random.new(1), unstable = CellSet(1_000_000_000)
  for row in 16_000..16_050 { _ = unstable.set_range(row * 32_000, row * 32_000 + 80) }

  // A fair pick from the whole set.
  if unstable.count > 0 and unstable.nth(rng.below(unstable.count)) is some(cell) {
    Console.print("{cell}")
  }

  // A fair pick from one strip, which is rows 16,010 to 16,019.
  (low, high) = (16_010 * 32_000, 16_020 * 32_000)
  below = unstable.count_range(0, low)
  inside = unstable.count_range(low, high)
  if inside > 0 and unstable.nth(below + rng.below(inside)) is some(cell) {
    Console.print("{cell}")
  }
}
```

It prints:

```text
513120011
512480016
```

### Read and write 64 cells at once
A pattern is a `u64` that stands for the 64 cells from any `start`. Its bit i, counting from 0 at the lowest, is cell `start + i`.

```stet
import local/cellset { CellSet }

fn main() {
  var unstable = CellSet(200)
  unstable.set(63)

  // This sets cells 62 and 64, and clears 63 and 65 to 125.
  changed = unstable.write_pattern(62, 0b101)
  Console.print("{changed} cells changed")

  // Counting from 60, those two cells are bits 2 and 4.
  Console.print(unstable.read_pattern(60).to_radix(2, 8))
}
```

It prints:

```text
3 cells changed
00010100
```

A pattern may overhang the set's end, but one that you write must have 0s there, since a 1 couldn't be read back. If your last pattern may have stray 1s, keep just its lowest `size - start` bits.

## The calls
| Call | What it does |
|-|-|
| `CellSet(size)` | Makes a set of the cells 0 to `size - 1`, all clear. The size is fixed, and may be 0. Panics if `size` is negative or above 2^56. |
| `set(cell)`, `clear(cell)` | Changes a cell, unless it's that way already. Panics if the cell is out of range. |
| `has(cell)` | Says whether a cell is set. A number that's out of range isn't. |
| `next_after(cell)`, `previous_before(cell)` | Returns the nearest set cell strictly above or below any Int, or none. To include `cell` itself, ask for `next_after(cell - 1)`. |
| `first()`, `last()` | Returns the lowest or highest set cell, or none. |
| `nth(position)` | Returns the set cell that has exactly `position` set cells below it, or none. It takes any Int. |
| `count_range(low, high)` | Says how many cells in a range are set. It takes any Ints, and returns 0 unless `low` is below `high`. |
| `set_range(low, high)`, `clear_range(low, high)` | Sets or clears a range, and returns how many cells it changed. Unless 0 ≤ `low` ≤ `high` ≤ `size`, it panics before changing anything. |
| `read_pattern(start)` | Returns the pattern that has a 1 for each set cell among the 64 from `start`. It takes any Int, and a number that's out of range gives a 0. |
| `write_pattern(start, pattern)` | Sets each cell whose bit is 1, clears each whose bit is 0, and returns how many it changed. Unless `start` and each cell whose bit is 1 are in range, it panics before changing anything. |
| `size`, `count`, `is_empty()` | Say how many cells there are, how many are set, and whether none is. |
| `bitmap_bytes()`, `summary_bytes()` | Return the memory of the plain bitmap, and what the summaries add. |
| `reserved_bytes()` | Returns all that the set reserves on the heap, including its counts and a packed set's directory of blocks. The CellSet value itself takes about 310 bytes more. |

## What's proved and what's tested
`stet prove` checks the proofs, and `stet test --scripts` runs all the tests.

**Checked at run time.** A size, a cell, a range or a pattern that the table of calls rules out causes a panic, before anything changes. That includes a pattern with a 1 past the set's end. The proofs cover the calls that pass these checks. It's only tested that they refuse just the sizes, cells, ranges and patterns that the table rules out.

**Proved.** These hold for a set of any size, after any series of calls. [How it works](#how-it-works) explains summaries, blocks and packing.
- Making a set succeeds, unless memory runs out. It has the size that was asked for, and no cell set.
- A summary bit is set exactly when the word beneath it is nonzero, at every level.
- Setting or clearing a cell leaves it that way, and changes no other. `has` says whether a cell is set, `count` how many are, and `is_empty` whether none is.
- `next_after`, `previous_before`, `first` and `last` give what a plain scan of the set would at that moment, and never a cell outside it. That includes both ends, an empty set, sizes that aren't multiples of 64, and a walk that changes cells.
- `nth` and `count_range` give what a plain scan of the set would at that moment, for any integers. Positions 0 to `count - 1` give every set cell exactly once, in order, and any other position gives none.
- `set_range` and `clear_range` leave every cell of the range that way, change no other, and return how many they changed. Searches, picks and counts then answer as if those cells had been changed one at a time.
- `read_pattern` agrees with `has` on each of its 64 cells, for any integer.
- `write_pattern` leaves each of its cells as its bit says, changes no other, and returns how many it changed. Reading from the same `start` then gives that pattern back.
- A packed set never runs out of slots for its blocks. No two blocks share one, and a slot is empty when a block takes it.
- `has`, `set`, `clear`, the four searches, `nth`, and the calls on ranges and patterns never allocate or loop forever, and panic only at the checks above.
- What a set adds to the plain bitmap keeps to the limit under [Memory](#memory), as `summary_bytes()` and `reserved_bytes()` report it. Those figures never change.

**Partly proved.** A search is a short climb and descent. It's proved to use the helper that reads a summary word, `Layers.word`, at most 18 times. That doesn't rule out a scan that reads words without the helper. So test/distance.stet checks that each of the four searches, from end to end, takes at most eight times as long as a short one, on the largest set that isn't packed and on a billion cells.

**Only tested.**
- The calls keep to the limits under [Speed](#speed), with and without AVX-512. On a processor that lacks it, the checks only time the code without.
  - test/optimized.sh checks the limits on time. Besides fixed loads, it times the slowest of 600 drawn patches, places to pick and ranges. It times the clearing of scattered cells as an average of 100 runs.
  - test/upkeep.sh checks what the counts add. It takes the median of 41 runs of each benchmark's first million operations.
- `reserved_bytes()` is just what making the set takes from the heap.
- On a billion cells, a sparse set's peak memory stays small while its cells move all over the table, scattered or together, and when they're picked, counted or all cleared. test/memory.stet checks that on Linux. test/optimized.sh runs it and test/distance.stet on an optimized build too.
- A block takes the slot that was freed last in its section, and a fresh one only if there's none.
- The demo settles as a scan of every cell would, and into the same pile if its cells are picked at random.
- The examples above print what's shown.

As a check on the proofs' claims, the tests compare the set with plain versions, packed and not, on generated steps and at the sizes where another level is needed. test/billion.stet checks its answers against a sorted list, and test/avalanche.stet against a hash of those that the package gave before it was tuned.

## Speed
These limits are for a billion cells in an optimized build, and they hold both with and without AVX-512. A default build uses it where the processor has it, and `stet build --no-avx512` leaves it out. The times were measured by hand on one core of a shared Intel Xeon, and can be over half as long again when it's busy.

| Load | With AVX-512 | Without | Limit |
|-|-|-|-|
| Ten million mixed operations | 0.46 s | 0.45 s | 10 s |
| A million rounds of picking at random, clearing and setting, with about 4,000 set, scattered or in one patch of any shape and in any place | 0.25 to 0.5 s | 0.25 to 1.1 s | 2 s |
| 100,000 picks, with a change before each, however many cells are set | 0.5 to 0.9 s | 1.1 to 2.0 s | 5 s |
| 100,000 counts, with a change before each, however many cells are set and wherever the ranges begin and end | 0.8 to 1.6 s | 1.5 to 2.7 s | 5 s |
| Setting every cell, or clearing them all | 0.2 to 0.3 s | 0.2 to 0.3 s | 1 s |
| Clearing the whole range, with 4,000 scattered cells set | Under 0.4 ms | Under 0.4 ms | 5 ms |
| Writing ten million patterns end to end | 0.2 to 0.3 s | 0.2 to 0.3 s | 2 s |
| Reading them back | 0.08 s | 0.08 s | 0.5 s |

The slowest patch that's been found is a speckled band with a heap in its middle. The 100,000 picks and counts were timed with every cell set. Their shorter times are for random places, and the longer ones for the slowest places.

The limit on a million rounds is for picks that are spread over the positions. Picking one position every time can take longer. Without AVX-512, position 1,999 takes about 3.2 s when there are 25 lone cells in each of 127 rows and a heap in the next.

In a program that imports the package, sparse patches only get the full gain from AVX-512 in a release, and a plain build's times are nearer to those without.

A pick or a count adds up one number for each 2^25 cells below its place, so it takes longer in a far larger set. `set_range` visits each word of its range, and `clear_range` only those that have a cell set.

There are two benchmarks, which each keep about 4,000 cells set:

    stet build test/billion.stet -o tmp/billion && tmp/billion
    stet build test/avalanche.stet -o tmp/avalanche && tmp/avalanche

The first is the table's ten million mixed operations. The second does 200 million operations, half in walks and half mixed. It takes about 3.8 s in either build, a third of which is spent choosing cells, and its memory peaks at 2 MB. Keeping the counts that `nth` and `count_range` need adds up to 10% to each benchmark's time, and the limit is 25%.

The limits are too loose to show a small loss. To check that a change has cost no speed, run `slow/compare.sh COMMIT` on a quiet machine. It times the calls against that commit, in both builds, and fails if a loop takes over 5% longer. It takes about five minutes, so `stet test --scripts` doesn't run it.

## Memory
All that a set of more than 28,800 cells reserves beyond the plain bitmap adds under two percent to it. A smaller set adds at most 72 bytes. That counts the heap, and not the CellSet value itself. The bitmap of a billion cells reserves 125 MB. The summaries add 1.59%, the directory 0.39%, and the counts 0.006%.

A large, sparse set uses far less than it reserves, since it's packed. On a system that supplies pages as they're written, as Linux does, it uses its directory, and about half a kilobyte for each block that a section has needed at one time. It doesn't give that back when cells are cleared, or lend it to another section. So 4,000 cells among a billion take about 3 MB if they stay scattered, and up to 9 MB if they slide down the table together. Clearing the whole range takes no more memory.

It can take more than that:
- A copy of a set takes all that the set reserves. So may a new set that's given memory which the program has freed, as happens when sets of up to about 2^28 cells are made and dropped in turn.
- A program that uses tasks, or a development build, may get pages of 2 MB, and then each section in use takes at least one. Those 4,000 scattered cells take about 14 MB.

## How it works
**Summaries.** The set keeps one bit for each cell, a summary bit above each 64-bit word that says whether anything in it is set, and further summaries up to a single word. A search climbs until a summary shows something on its side, and then descends to it. The 4,096 cells beneath one summary word are a block.

**Packing.** A set of up to 2^25 cells is flat, which means that its words lie in order. A larger one is packed. It reserves a slot for every block when it's made, but only a block that has a cell set takes one, and a directory says which. The slots in use lie side by side, so a sparse set fits in the cache. Blocks and slots are divided into sections of 2^28 cells, and a block's slot is in its own section. Packing suits sparse sets. With millions of cells set, a call typically takes about 1.5 times as long as it would on a plain layered bitmap.

**Counts.** The set keeps a count of the set cells in each region of 2^19 cells, and in each district of 64 regions. So a pick scans the blocks of just one region, and a count those of two. A scan starts from the nearer end of a whole region, and in a packed set it skips the empty words of a sparse block.

## The source
| File | What it has |
|-|-|
| cellset.stet | The public calls, and the claims that callers rely on |
| bitmap.stet | A set's bitmap in either layout, and the scans of its blocks |
| layers.stet | The flat layout, which a packed set also uses to find its blocks |
| blocks.stet | The packed layout |
| counts.stet | The counts of regions and districts |
| bits.stet | Arithmetic on words |
| cellset.tests, blocks.tests | The tests |
| model.tests | The plain version of a set that the tests compare it with |
| test/ | The benchmarks, and the checks of time, memory and the examples above |
| slow/ | The comparison of speed with an earlier commit, and the programs that it times |

Each module has its code and claims first, and at its foot the definitions that its claims and `require` lines are written in. Its lemmas are in the file of the same name in proofs/, along with any definition that only a proof uses. NOTES.md lists the rules that must always hold.
