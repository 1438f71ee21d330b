# Reviews

## 2027-01-06, after patterns were added
**No bug found.**

Tried from a separate project that imports the package, in an optimized build:
- 300,000 random steps at each of 31 sizes from 0 to 2^36 + 1, and 10,000 in a development build. They mixed cells, ranges and patterns at the edges of words, blocks, regions and sections. After each, every search, pick, count and read was compared with a list of intervals, sometimes at the lowest or highest integers.
- Sizes, cells, ranges and starts that are out of range. Each was refused, as README.md says.
- Using every block and then freeing them all, three times over, and changing a set and its copy separately.
- The ticket's six cases, README.md's two examples, the demo and the timed programs.
- Harder loads than the timed programs have, on a billion cells whose blocks lay out of order. All kept to their limits. The slowest of each kind:
  - 100,000 counts between the ends of regions took 2.5 s (limit 5 s), and as many picks 1.3 s.
  - A million rounds of picking from a narrow patch took 1.2 s (2 s).
  - Clearing a full set took 0.5 s (1 s).
  - Writing ten million dense, sparse or empty patterns took up to 0.7 s (2 s), and reading them 0.17 s (0.5 s).

### For the owner to decide
README.md or NOTES.md names each of these, so none is counted as a bug. The first is the likeliest to hurt. (The owner has since settled all four, and kept the program as it is.)

1. **Should a 1 past the set's end stop the program?** On 200 cells, `write_pattern(192, 0xFFFFFFFFFFFFFFFF)` panics, and so does `write_pattern(199, 2)`. The ticket says that `start` may be any cell, and names only a bad `start` as a panic. But it also says that a write reads back, and such a 1 couldn't. Toppling code that doesn't mask its last pattern will run until a stray 1 first appears there, and then stop. The panic says only that a `require` wasn't met, just as for a bad `start`. This is NOTES.md's open question.
2. **Should a very large set reuse memory as its cells move?** 32,000 cells that slid down a set of 2^36, one to a block, took 4.2 GB, though no more than 17 MB of blocks were in use at once. On a billion cells, 4,000 took 9 MB.
3. **Should a sparse set be cheap to copy?** With 4,000 set among a billion, `before = cells` and then a write took about 28 ms each time, and raised the peak from 3 MB to 129 MB. Similarly, when sets of 260 million cells were made and dropped in turn, the third took 33 MB for 400 cells, and the first under 1 MB.
4. **Does "under two percent" include the CellSet value itself?** The limit counts only the heap. A set of 28,801 cells adds 72 bytes there to a bitmap of 3,608. With the 310 bytes or so that README.md gives for the value, that's over 10%. It matters only to a program that keeps many small sets.

## 2027-01-06, a second look
**One bug, in speed. No wrong answer was found.**

### Bug: without AVX-512, picking from one patch misses its time limit
**Input.** The project's own timed program, built with the flag that `stet help build all` gives for timing "what most of your users' machines will run":

    stet build test/timed/picks.stet --no-avx512 -o tmp/picks && tmp/picks

A plain rectangle shows it too. On a billion cells in rows of 4,096, keep 4,000 set at random in columns 500..564 of rows 128,000..128,128. Do a million rounds of `nth` at a random position, clearing that cell and setting another.

**Right answer.** Under two seconds. NOTES.md promises that for about 4,000 cells "scattered or in one patch" in an optimized build, and README.md lists the limit. Neither says that it needs AVX-512.

**What it did.** The timed program panicked at its "band" load in all eight runs. So test/optimized.sh, and with it the gate, would probably fail on a similar machine that lacks AVX-512. These are from one Xeon, with the two builds run in turn:

| Load | Default build | `--no-avx512` | Limit |
|-|-|-|-|
| test/timed/picks.stet's band | 0.9 to 1.1 s | 3.1 to 3.4 s (2.3 s at best, in another run) | 2 s |
| The rectangle above | 1.0 to 1.2 s | 2.6 to 3.3 s, and about the same as a release | 2 s |
| A rectangle of 130 rows by 62 columns, in rows of 4,000 | 0.8 to 1.2 s | 2.4 to 3.4 s | 2 s |
| 100,000 counts on a full set, from test/timed/picks.stet | 1.9 to 2.7 s | 4.9 to 6.2 s | 5 s |

The last row is less sure, since the default build was then taking about twice README.md's time too. The slowest shape was a trail 4 cells wide and 120 rows long that ends in a heap of 8 rows by 900, in rows of 4,096. It took 4.2 to 5.0 s, against 1.1 s by default.

Scattered cells, patches in rows of 32,000, picks on a full set, ranges and patterns all kept to their limits without AVX-512. I had no processor that really lacks it.

### Also tried, with nothing found
- Every search, pick, count and change against a sorted list, for 50,000 steps at each of 8 sizes from 1 to 2^32 + 77. The answers were right in a plain build, a release, `--no-avx512`, `--min`, JavaScript and Wasm.
- Releasing the package, and a program that adds it. Both passed. A caller can't write `size` or `count`.
- The ticket's "the other calls keep their speed", against builds of the commits before patterns and before counts. The differences were within the machine's noise.
- Fans, trails and narrow rectangles at five row widths. In the default build, the slowest million rounds took 1.3 s.
- A hundred tasks counting one set, and eight writing patterns to a shared one, across the edge of a section.
- Swapping two sets of a billion cells 1,000 times, and making a new one 1,000 times. The peak was 32 MB, in a program with tasks. Writing a pattern of 0s over a whole empty set took about 1 MB.
- Sizes of 2^40 and 2^56, which stop as out of memory, as NOTES.md says.

### For the owner to decide
Nothing new. The first review's question 1, on a 1 past the set's end, is still open. The ticket on picks and ranges (commit 1cb4011) already answers its questions 2 and 3: sections needn't share memory, and the cost of a copy is acceptable.
