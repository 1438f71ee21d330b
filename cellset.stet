// A set of cell numbers that finds the next or previous member in a few word scans, however far
// away it is.
//
// Level 0 is a plain bitmap, with one bit for each cell. Each level above it is a summary, with one
// bit for each word of the level below, which is set exactly when that word is nonzero. The top
// level is a single word. A billion cells take five levels:
//
//   level    4    3      2        1           0
//   words    1   60  3,815  244,141  15,625,000

pub module

// A position splits into the index of its word, which is also its position in the level above, and
// its place in that word.
const word_shift = 6
const place_mask = 63

// Each level uses up six bits of a cell's number, and a Size has 56.
const max_levels = 10

type Levels = Int where 2 <= it <= max_levels

// The cells are numbered from 0 to size - 1, and `count` of them are set.
pub type CellSet {
  pub readonly size: Size,
  pub readonly count: Size,
  // All the levels, end to end, from the bitmap up. Bits past the end of a level are always zero.
  words: List<u64>,
  // Level n is words[starts[n]..starts[n + 1]].
  starts: [Size; max_levels + 1],
  levels: Levels,
}
  tested claim @is_laid_out()
  tested claim @summaries_are_exact()
  tested claim @count == @words[..@starts[1]].sum(word => word.count_ones())

// Makes a set of `size` cells, all clear. This is the only call that allocates.
pub fn CellSet.new(size: Size) -> CellSet {
  claim result.size == size and result.is_empty()

  // Even a bitmap of one word gets a summary, so that other code can count on having one.
  var starts: [Size; max_levels + 1] = [0; max_levels + 1]
  var levels = 0, bits = size
  while levels < 2 or bits > 1 {
    words = bits.ceil_div(64)
    starts[levels + 1] = starts[levels] + words
    levels += 1
    bits = words
  }

  CellSet { size, count: 0, words: List.filled(starts[levels], u64(0)), starts, levels }
}

// Whether a cell is set. A number outside the set's range isn't.
pub fn CellSet.has(self, cell: Int) -> Bool {
  tested claim result == @is_in_bitmap(cell)

  0 <= cell < @size and @is_word_in_use(cell) and @word(0, cell) & bit(cell) != 0
}

// Sets a cell, if it isn't set already. It panics if the cell is outside the set's range.
pub fn CellSet.set(edit self, cell: Int) {
  require 0 <= cell < @size
  tested claim @is_in_bitmap(cell) and agree_elsewhere(old self, self, cell)

  if @word(0, cell) & bit(cell) != 0 { return }
  @count += 1
  var position = cell
  for level in 0..@levels {
    edit word = @words[@starts[level] + (position >> word_shift)]
    was_in_use = word != 0
    word |= bit(position)
    if was_in_use { break }
    position >>= word_shift
  }
}

// Clears a cell, if it isn't clear already. It panics if the cell is outside the set's range.
pub fn CellSet.clear(edit self, cell: Int) {
  require 0 <= cell < @size
  tested claim not @is_in_bitmap(cell) and agree_elsewhere(old self, self, cell)

  if not @has(cell) { return }
  @count -= 1
  var position = cell
  for level in 0..@levels {
    edit word = @words[@starts[level] + (position >> word_shift)]
    word &= ~bit(position)
    if word != 0 { break }
    position >>= word_shift
  }
}

pub fn CellSet.is_empty(self) -> Bool { @count == 0 }

// Whether anything is set in the bitmap's word for this cell. Asking this first makes a large,
// sparse set several times faster to read, since the summary fits in the cache and the bitmap
// doesn't.
fn CellSet.is_word_in_use(self, cell: Size) -> Bool {
  position = cell >> word_shift
  @word(1, position) & bit(position) != 0
}

// Returns the word of a level that holds the bit at this position.
fn CellSet.word(self, level: Size, position: Size) -> u64 {
  @words[@starts[level] + (position >> word_shift)]
}

fn bit(position: Size) -> u64 { u64(1) << (position & place_mask) }

// The claims above are written in terms of these definitions, which share no code with the set.

spec fn CellSet.is_in_bitmap(self, cell: Int) -> Bool { 0 <= cell < @size and @is_bit_set(0, cell) }

spec fn agree_elsewhere(a: CellSet, b: CellSet, cell: Int) -> Bool {
  a.size == b.size and every other in 0..a.size {
    other == cell or a.is_in_bitmap(other) == b.is_in_bitmap(other)
  }
}

spec fn CellSet.is_bit_set(self, level: Int, position: Int) -> Bool {
  (@words[@starts[level] + position / 64] >> (position % 64)) & 1 == 1
}

spec fn CellSet.word_count(self, level: Int) -> Int { @starts[level + 1] - @starts[level] }

spec fn CellSet.bit_count(self, level: Int) -> Int {
  if level == 0 { @size } else { @word_count(level - 1) }
}

// Each level has just enough words for its bits, and its spare bits are zero.
spec fn CellSet.is_laid_out(self) -> Bool {
  @starts[0] == 0
    and @starts[@levels] == @words.size
    and @word_count(@levels - 1) <= 1
    and (every level in 0..@levels { @word_count(level) == (@bit_count(level) + 63) / 64 })
    and every level in 0..@levels {
      every spare in @bit_count(level)..64 * @word_count(level) { not @is_bit_set(level, spare) }
    }
}

spec fn CellSet.summaries_are_exact(self) -> Bool {
  every level in 1..@levels {
    every index in 0..@word_count(level - 1) {
      @is_bit_set(level, index) == (@words[@starts[level - 1] + index] != 0)
    }
  }
}
