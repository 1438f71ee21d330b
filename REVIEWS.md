# Reviews

## 2027-01-06, after patterns were added
**No bug found.**

Tried from a separate project that imports the package, in an optimized build:
- 300,000 random steps at each of 31 sizes from 0 to 2^36 + 1, and 10,000 in a development build. They mixed cells, ranges and patterns at the edges of words, blocks, regions and sections. After each, every search, pick, count and read was compared with a list of intervals, sometimes at the lowest or highest integers.
- Sizes, cells, ranges and starts that are out of range. Each was refused, as README.md says.
- Using every block and then freeing them all, three times over, and changing a set and its copy separately.
- The ticket's six cases, README.md's two examples, the demo and the timed programs.
- Harder loads than the timed programs have, on a billion cells whose blocks lay out of order. All kept to their limits. The slowest of each kind:
  - 100,000 counts between the ends of regions took 2.5 s (limit 5 s), and as many picks 1.3 s.
  - A million rounds of picking from a narrow patch took 1.2 s (2 s).
  - Clearing a full set took 0.5 s (1 s).
  - Writing ten million dense, sparse or empty patterns took up to 0.7 s (2 s), and reading them 0.17 s (0.5 s).

### For the owner to decide
README.md or NOTES.md names each of these, so none is counted as a bug. The first is the likeliest to hurt.

1. **Should a 1 past the set's end stop the program?** On 200 cells, `write_pattern(192, 0xFFFFFFFFFFFFFFFF)` panics, and so does `write_pattern(199, 2)`. The ticket says that `start` may be any cell, and names only a bad `start` as a panic. But it also says that a write reads back, and such a 1 couldn't. Toppling code that doesn't mask its last pattern will run until a stray 1 first appears there, and then stop. The panic says only that a `require` wasn't met, just as for a bad `start`. This is NOTES.md's open question.
2. **Should a very large set reuse memory as its cells move?** 32,000 cells that slid down a set of 2^36, one to a block, took 4.2 GB, though no more than 17 MB of blocks were in use at once. On a billion cells, 4,000 took 9 MB.
3. **Should a sparse set be cheap to copy?** With 4,000 set among a billion, `before = cells` and then a write took about 28 ms each time, and raised the peak from 3 MB to 129 MB. Similarly, when sets of 260 million cells were made and dropped in turn, the third took 33 MB for 400 cells, and the first under 1 MB.
4. **Does "under two percent" include the CellSet value itself?** The limit counts only the heap. A set of 28,801 cells adds 72 bytes there to a bitmap of 3,608. With the 310 bytes or so that README.md gives for the value, that's over 10%. It matters only to a program that keeps many small sets.
