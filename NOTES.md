# Notes

## Open questions
- SPEC.md says that the set keeps one bit per cell. We read that as leaving open where the bits lie. A set of more than 2^25 cells still reserves a bit for every cell, and has the same summaries, but it finds each block of 64 words through a directory, and an empty block has no fixed place.
- SPEC.md asks that the summaries add under two percent. A small set can't meet that: 65 cells need two words and one summary word, which is 50%. We read it as a rule for large sets (it holds for any of more than 28,800 cells), and keep the summaries that SPEC.md describes at every size.
- Should a packed set reuse memory across its sections? Today each section of 2^28 cells keeps what it needed at its own peak, so an avalanche that crosses a billion cells takes up to four times what it needs at any moment (66 MB for 32,000 blocks, in place of 17 MB). One pool for all would need 18 bits for each block of the directory, which brings the summaries and the directory to 2.03% and breaks rule 6. We kept rule 6.

## Rules that must always hold
1. No unstable cell is overlooked: a summary bit is set exactly when the word beneath it is nonzero.
2. A cell stays as I last left it. Setting or clearing one never changes another.
3. A search gives what a plain scan would, including at both ends, on an empty set, and when the size isn't a multiple of 64. It never gives a cell outside the set.
4. I can set and clear cells while I walk them, and each step sees the set as it is then.
5. A search is a short climb and descent, however far away its answer is. Ten million mixed operations over a billion cells take seconds at most.
6. The summaries of a large set, together with its directory, add under two percent to the plain bitmap's memory.

## Other rules
- A set's size is fixed when it's made, and may be 0. If the machine can't reserve its memory, the program stops as out of memory.
- A set of up to 64 cells still has a summary word.
