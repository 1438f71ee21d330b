# Notes

## Rules that must always hold
1. No unstable cell is overlooked: a summary bit is set exactly when the word beneath it is nonzero.
2. A cell stays as I last left it. Setting or clearing a cell or a range, or writing a pattern, changes no other cell, and leaves a set that answers every call as if I had changed its cells one at a time. So a pattern that I've just written reads back the same.
3. Every search, pick, count and read agrees with a plain scan of the set as it is at that moment, even during a walk that changes cells. That includes both ends, an empty set, and a size that isn't a multiple of 64. These calls take any integers, never panic, and never give a cell outside the set.
4. A change is made in full, or else it panics before changing anything. It panics only for a cell, a range or a pattern's start that's outside the set, a backward range, or a pattern with a 1 past the end. Dropping that 1 would overlook a cell.
5. A search is a short climb and descent, however far away its answer is.
6. Every time limit in README.md holds in an optimized build, both with and without AVX-512.
7. Everything that a set of more than 28,800 cells reserves on the heap beyond the plain bitmap adds under two percent to it. A smaller set adds at most 72 bytes. The fixed size of the value itself doesn't count.
8. Once a set is made, none of its calls allocates.

## Other rules
- If the machine can't reserve a new set's memory, the program stops as out of memory.
- A set of 1 to 64 cells still has a summary word.
