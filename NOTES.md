# Notes

## Open questions
1. Is the two-second limit on a million rounds meant for picks that are spread over the positions? I've taken it so, as in an avalanche that topples at random. Without AVX-512, picking the middle position every time can take 2.2 to 2.6 s. That needs a patch such as 127 rows of 4,096 with 15 lone cells in each, and a heap in the last. Finer counts would cure it, but they'd change what `reserved_bytes()` answers, and the smallest packed set has no room for them under rule 6.

## Rules that must always hold
1. No unstable cell is overlooked: a summary bit is set exactly when the word beneath it is nonzero.
2. A cell stays as I last left it. Setting or clearing a cell or a range, or writing a pattern, never changes another cell.
3. A search gives what a plain scan would, including at both ends, on an empty set, and when the size isn't a multiple of 64. It never gives a cell outside the set.
4. I can set, clear, pick and count cells, and read and write patterns, while I walk them, and each step sees the set as it is then.
5. A search is a short climb and descent, however far away its answer is. Ten million mixed operations over a billion cells take seconds at most.
6. Everything that a set of more than 28,800 cells reserves on the heap beyond the plain bitmap adds under two percent to it. A smaller set adds at most 72 bytes. The fixed size of the value itself doesn't count.
7. Picks and counts agree with a plain scan of the set as it is at that moment, after any series of changes. So positions 0 to count − 1 give every set cell exactly once, in order.
8. Setting or clearing a range leaves a set that answers every call as if I had changed those cells one at a time. Unless 0 ≤ low ≤ high ≤ size, it panics before changing anything.
9. Picking, counting and changing a range never allocate. Picking and counting take any integers, and never panic.
10. Reading a pattern agrees with testing each of its 64 cells at that moment. Bit i, from 0 at the lowest, stands for cell `start` + i. It takes any integer, and never panics.
11. Reading from where I've just written gives back the pattern that I wrote.
12. Writing a pattern sets each cell whose bit is 1, clears each whose bit is 0, and returns how many it changed. Unless `start` and each cell whose bit is 1 are in the set, it panics before changing anything. A 1 past the end is never dropped, since that would be an overlooked cell.
13. Reading and writing a pattern never allocate.

## Other rules
- A set's size is fixed when it's made, and may be 0. If the machine can't reserve its memory, the program stops as out of memory.
- A set of up to 64 cells still has a summary word.
- "One bit per cell" leaves open where the bits lie, so a large set may pack them. Its sections needn't share memory.
- On a billion cells, in an optimized build, with or without AVX-512, rule 5's limit holds, and so do these:
  - With about 4,000 set, scattered or in one patch of any shape and in any place, a million rounds of picking a cell at random, clearing it and setting another take under two seconds.
  - However many are set, 100,000 picks or counts, with a cell changed before each, take under five seconds, wherever the ranges begin and end.
  - Setting every cell takes under a second, and so does clearing them all.
  - Clearing the whole range when 4,000 scattered cells are set takes under five milliseconds, and the set's memory stays that of a sparse set.
  - Writing ten million patterns end to end takes under two seconds, and reading them back takes under half a second.
  - Keeping what picks and counts need adds at most a quarter to the times of test/avalanche.stet and test/billion.stet.
