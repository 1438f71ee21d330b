# cellset
A set of cell numbers, kept as a bitmap with layers of summary bits above it.
