// A set of cell numbers that finds the next or previous member in a few word scans, however far
// away it is.
//
// Level 0 is a plain bitmap, with one bit for each cell. Each level above it is a summary, with one
// bit for each word of the level below, which is set exactly when that word is nonzero. The top
// level is a single word. A billion cells take five levels:
//
//   level    4    3      2        1           0
//   words    1   60  3,815  244,141  15,625,000

pub module

// A position splits into the index of its word, which is also its position in the level above, and
// its place in that word.
const word_shift = 6
const place_mask = 63

// Each level uses up six bits of a cell's number, and a Size has 56.
const max_levels = 10

type Levels = Int where 2 <= it <= max_levels

// The cells are numbered from 0 to size - 1, and `count` of them are set.
pub type CellSet {
  pub readonly size: Size,
  pub readonly count: Size,
  // All the levels, end to end, from the bitmap up. Bits past the end of a level are always zero.
  words: List<u64>,
  // Level n is words[starts[n]..starts[n + 1]].
  starts: [Size; max_levels + 1],
  levels: Levels,
}
  tested claim @is_laid_out()
  tested claim @summaries_are_exact()
  tested claim @count == @words[..@starts[1]].sum(word => word.count_ones())

// Makes a set of `size` cells, all clear. This is the only call that allocates.
pub fn CellSet.new(size: Size) -> CellSet {
  claim result.size == size and result.count == 0 and result.is_empty()

  // Even a bitmap of one word gets a summary, so that other code can count on having one.
  var starts: [Size; max_levels + 1] = [0; max_levels + 1]
  var levels = 0, bits = size
  while levels < 2 or bits > 1 {
    words = bits.ceil_div(64)
    starts[levels + 1] = starts[levels] + words
    levels += 1
    bits = words
  }

  CellSet { size, count: 0, words: List.filled(starts[levels], u64(0)), starts, levels }
}

// Whether a cell is set. A number outside the set's range isn't.
pub fn CellSet.has(self, cell: Int) -> Bool {
  tested claim result == @is_in_bitmap(cell)
  claim terminates
  claim never allocates

  0 <= cell < @size and @is_word_in_use(cell) and @word(0, cell) & bit(cell) != 0
}

// Sets a cell, if it isn't set already. It panics if the cell is outside the set's range.
pub fn CellSet.set(edit self, cell: Int) {
  require 0 <= cell < @size
  tested claim @is_in_bitmap(cell) and agree_elsewhere(old self, self, cell)
  claim terminates
  claim never allocates

  if @word(0, cell) & bit(cell) != 0 { return }
  @count += 1
  var position = cell
  for level in 0..@levels {
    edit word = @words[@starts[level] + (position >> word_shift)]
    was_in_use = word != 0
    word |= bit(position)
    if was_in_use { break }
    position >>= word_shift
  }
}

// Clears a cell, if it isn't clear already. It panics if the cell is outside the set's range.
pub fn CellSet.clear(edit self, cell: Int) {
  require 0 <= cell < @size
  tested claim not @is_in_bitmap(cell) and agree_elsewhere(old self, self, cell)
  claim terminates
  claim never allocates

  if not @has(cell) { return }
  @count -= 1
  var position = cell
  for level in 0..@levels {
    edit word = @words[@starts[level] + (position >> word_shift)]
    word &= ~bit(position)
    if word != 0 { break }
    position >>= word_shift
  }
}

pub fn CellSet.is_empty(self) -> Bool { @count == 0 }

// Returns the lowest set cell above `cell`, which needn't be set itself, or even in range. So a
// walk can go on from a cell that it has just cleared.
pub fn CellSet.next_after(self, cell: Int) -> Int? {
  tested claim if result is some(found) { found > cell and @is_in_bitmap(found) }
  tested claim @is_clear_between(cell, result else @size)
  claim terminates
  claim never allocates

  if @is_empty() or cell >= @size - 1 { return none }
  start = max(cell + 1, 0)
  if @is_word_in_use(start) {
    rest = @word(0, start) >> (start & place_mask)
    if rest != 0 { return start + rest.trailing_zeros() }
  }

  // Climb until a summary shows a later word in use, and then descend by the lowest bits.
  var position = start >> word_shift
  for level in 1..@levels {
    later = @word(level, position) & bits_above(position)
    if later != 0 {
      position = (position & ~place_mask) + lowest_place(later)
      for below in reverse 0..level {
        position = (position << word_shift) + lowest_place(@words[@starts[below] + position])
      }

      return position
    }

    position >>= word_shift
  }

  none
}

// Returns the highest set cell below `cell`, which needn't be set itself, or even in range.
pub fn CellSet.previous_before(self, cell: Int) -> Int? {
  tested claim if result is some(found) { found < cell and @is_in_bitmap(found) }
  tested claim @is_clear_between(result else -1, cell)
  claim terminates
  claim never allocates

  if @is_empty() or cell <= 0 { return none }
  start = min(cell, @size) - 1
  if @is_word_in_use(start) {
    rest = @word(0, start) <<% (place_mask - (start & place_mask))
    if rest != 0 { return start - rest.leading_zeros() }
  }

  // Climb until a summary shows an earlier word in use, and then descend by the highest bits.
  var position = start >> word_shift
  for level in 1..@levels {
    earlier = @word(level, position) & bits_below(position)
    if earlier != 0 {
      position = (position & ~place_mask) + highest_place(earlier)
      for below in reverse 0..level {
        position = (position << word_shift) + highest_place(@words[@starts[below] + position])
      }

      return position
    }

    position >>= word_shift
  }

  none
}

// Returns the lowest set cell.
pub fn CellSet.first(self) -> Int? { @next_after(-1) }

// Returns the highest set cell.
pub fn CellSet.last(self) -> Int? { @previous_before(@size) }

// The memory that a plain bitmap of these cells would take.
pub fn CellSet.bitmap_bytes(self) -> Int { 8 * @starts[1] }

// The memory that the summaries add, which tends to 1/63 of the bitmap's. Rounding each level up to
// a whole word makes it a larger share of a small set.
pub fn CellSet.summary_bytes(self) -> Int {
  tested claim if @size > 28_800 { 100 * result < 2 * @bitmap_bytes() }

  8 * (@words.size - @starts[1])
}

// Whether anything is set in the bitmap's word for this cell. Asking this first makes a large,
// sparse set several times faster to read, since the summary fits in the cache and the bitmap
// doesn't.
fn CellSet.is_word_in_use(self, cell: Size) -> Bool {
  position = cell >> word_shift
  @word(1, position) & bit(position) != 0
}

// Returns the word of a level that holds the bit at this position.
fn CellSet.word(self, level: Size, position: Size) -> u64 {
  @words[@starts[level] + (position >> word_shift)]
}

fn bit(position: Size) -> u64 { u64(1) << (position & place_mask) }

fn bits_above(position: Size) -> u64 { ~u64(1) <<% (position & place_mask) }
fn bits_below(position: Size) -> u64 { bit(position) - 1 }

// An empty word here would mean that a summary was wrong.
fn lowest_place(word: u64) -> Int {
  require word != 0

  word.trailing_zeros()
}

fn highest_place(word: u64) -> Int {
  require word != 0

  place_mask - word.leading_zeros()
}

// The claims above are written in terms of these definitions, which share no code with the set.

spec fn CellSet.is_in_bitmap(self, cell: Int) -> Bool { 0 <= cell < @size and @is_bit_set(0, cell) }

spec fn CellSet.is_clear_between(self, low: Int, high: Int) -> Bool {
  every cell in max(low + 1, 0)..min(high, @size) { not @is_in_bitmap(cell) }
}

spec fn agree_elsewhere(a: CellSet, b: CellSet, cell: Int) -> Bool {
  a.size == b.size and every other in 0..a.size {
    other == cell or a.is_in_bitmap(other) == b.is_in_bitmap(other)
  }
}

spec fn CellSet.is_bit_set(self, level: Int, position: Int) -> Bool {
  (@words[@starts[level] + position / 64] >> (position % 64)) & 1 == 1
}

spec fn CellSet.word_count(self, level: Int) -> Int { @starts[level + 1] - @starts[level] }

spec fn CellSet.bit_count(self, level: Int) -> Int {
  if level == 0 { @size } else { @word_count(level - 1) }
}

// Each level has just enough words for its bits, and its spare bits are zero.
spec fn CellSet.is_laid_out(self) -> Bool {
  @starts[0] == 0
    and @starts[@levels] == @words.size
    and @word_count(@levels - 1) <= 1
    and (every level in 0..@levels { @word_count(level) == (@bit_count(level) + 63) / 64 })
    and every level in 0..@levels {
      every spare in @bit_count(level)..64 * @word_count(level) { not @is_bit_set(level, spare) }
    }
}

spec fn CellSet.summaries_are_exact(self) -> Bool {
  every level in 1..@levels {
    every index in 0..@word_count(level - 1) {
      @is_bit_set(level, index) == (@words[@starts[level - 1] + index] != 0)
    }
  }
}
