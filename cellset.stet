// A set of cell numbers that finds the next or previous member in a few word scans, however far
// away it is.
//
// Level 0 is a plain bitmap, with one bit for each cell. Each level above it is a summary, with one
// bit for each word of the level below, which is set exactly when that word is nonzero. The top
// level is a single word. A billion cells take five levels:
//
//   level    4    3      2        1           0
//   words    1   60  3,815  244,141  15,625,000
//
// A small set keeps its levels end to end (layers.stet). A large one has the same levels, but packs
// the parts of the lowest two that are in use (blocks.stet). Beside the levels, a set keeps count
// of the set cells in each large stretch of the bitmap (counts.stet).

pub module

part proofs/cellset

import ./bitmap { Bitmap, counting_a_change }
import ./bits { bit, bits_between, pattern_from, split_pattern, word_end, word_shift }
import ./blocks { Blocks }
import ./counts { Counts }
import ./layers { Layers }

// A bitmap of up to 4 MB gains little by packing, and its directory could take what's added to it
// past two percent.
const max_flat_size = 1 << 25

// A search reads each summary level at most twice, and no set has more than nine.
const max_summary_reads = 18

// The cells are numbered from 0 to size - 1, and `count` of them are set.
pub type CellSet {
  pub readonly size: Size,
  pub readonly count: Size,
  bitmap: Bitmap,
  counts: Counts,
} where size <= bitmap.capacity()
  claim @bitmap.has_room_for(@size)
  claim every spare in @size..@bitmap.capacity() { not @bitmap.is_set(spare) }
  claim @count == @bitmap.scan_count(@size)
  claim @counts.size == @size and @counts.agree_with(@bitmap)
  // So the limits on a new set's memory hold for as long as it lasts.
  claim every method {
    @size == old @size
      and @summary_bytes() == (old self).summary_bytes()
      and @reserved_bytes() == (old self).reserved_bytes()
  }

// Makes a set of `size` cells, all clear. This is the only call that allocates.
pub inline fn CellSet.new(size: Size) -> CellSet {
  claim result.size == size and result.count == 0 and result.is_empty()
  claim result.is_clear_between(-1, size)
  claim result.bitmap_bytes() == 8 * ((size + 63) / 64)
  claim if size > 28_800 { 100 * result.summary_bytes() < 2 * result.bitmap_bytes() }
  claim if size > 28_800 { 100 * result.reserved_bytes() < 102 * result.bitmap_bytes() }
  claim if size <= 28_800 { result.reserved_bytes() <= result.bitmap_bytes() + 72 }
  claim terminates
  claim never panics

  bitmap: Bitmap = if size <= max_flat_size { :flat(Layers(size)) } else { :packed(Blocks(size)) }
  CellSet { size, count: 0, bitmap, counts: Counts(size) }
}

// Whether a cell is set. A number outside the set's range isn't.
pub inline fn CellSet.has(self, cell: Int) -> Bool {
  claim result == @is_in_bitmap(cell)
  claim terminates
  claim never panics
  claim never allocates

  if not 0 <= cell < @size { return false }
  match @bitmap {
    :flat(layers) => layers.has(cell)
    :packed(blocks) => blocks.has(cell)
  }
}

// Sets a cell, if it isn't set already. It panics if the cell is outside the set's range.
pub inline fn CellSet.set(edit self, cell: Int) {
  require 0 <= cell < @size
  claim @is_in_bitmap(cell) and agree_elsewhere(old self, self, cell)
  claim terminates
  claim never panics
  claim never allocates

  // This repeats change_word for speed. It tests whether its bit changed, where change_word counts
  // the bits, which makes a caller's loop over neighboring cells up to a quarter slower. Sharing a
  // signed `gain` with `clear` costs a few percent too. slow/compare.sh times such loops.
  added = @bitmap.set_bits(cell >> word_shift, bit(cell))
  proof {
    bits.counting_one_bit(added, cell)
    counting_a_change(old @bitmap, @bitmap, cell / 64, added, @size)
  }

  @count += Int(added != 0)
  @counts.add(cell, Int(added != 0), proof_only(old @bitmap), proof_only(@bitmap))
}

// Clears a cell, if it isn't clear already. It panics if the cell is outside the set's range.
pub inline fn CellSet.clear(edit self, cell: Int) {
  require 0 <= cell < @size
  claim not @is_in_bitmap(cell) and agree_elsewhere(old self, self, cell)
  claim terminates
  claim never panics
  claim never allocates

  // This repeats change_word for speed, as `set` does.
  removed = @bitmap.clear_bits(cell >> word_shift, bit(cell))
  proof {
    bits.counting_one_bit(removed, cell)
    counting_a_change(@bitmap, old @bitmap, cell / 64, removed, @size)
  }

  @count -= Int(removed != 0)
  @counts.add(cell, -Int(removed != 0), proof_only(old @bitmap), proof_only(@bitmap))
}

// Sets or clears these bits of one word, and brings `count` and the counts up to date. Ranges and
// patterns go through here, but `set` and `clear` have their own copies, so keep the three in step.
// It's inline, so that `is_setting` costs nothing at run time.
inline fn CellSet.change_word(edit self, index: Size, mask: u64, is_setting: Bool) {
  proved require mask != 0 and bits.are_below(index, mask, @size)
  claim is_with_ones(old self, self, 64 * index, mask, is_setting)
  claim never panics

  changed = if is_setting { @bitmap.set_bits(index, mask) } else { @bitmap.clear_bits(index, mask) }
  proof if is_setting {
    counting_a_change(old @bitmap, @bitmap, index, changed, @size)
  } else {
    counting_a_change(@bitmap, old @bitmap, index, changed, @size)
  }

  gain = if is_setting { changed.count_ones() } else { -changed.count_ones() }
  @count += gain
  @counts.add(index << word_shift, gain, proof_only(old @bitmap), proof_only(@bitmap))
}

// Sets the cells from `low` up to, but not including, `high`, and returns how many were clear.
pub fn CellSet.set_range(edit self, low: Int, high: Int) -> Int {
  require 0 <= low <= high <= @size
  claim is_with_range(old self, self, low, high, true)
  claim result == high - low - (old self).scan_count(low, high)
  claim terminates
  claim never panics
  claim never allocates

  count_before = @count
  var done = low
  while done < high {
    invariant low <= done <= high and is_with_range(old self, self, low, done, true)
    decreases high - done

    end = min(word_end(done), high)
    proof bits.masking_between(done, end - 1)
    @change_word(done >> word_shift, bits_between(done, end - 1), is_setting: true)
    done = end
  }

  proof counting_a_range(old self, self, low, high, true)
  @count - count_before
}

// Clears the cells from `low` up to, but not including, `high`, and returns how many were set. It
// only visits the words that have a cell set.
pub fn CellSet.clear_range(edit self, low: Int, high: Int) -> Int {
  require 0 <= low <= high <= @size
  claim is_with_range(old self, self, low, high, false)
  claim result == (old self).scan_count(low, high)
  claim terminates
  claim never panics
  claim never allocates

  count_before = @count
  var done = low
  while @next_after(done - 1) is some(cell) and cell < high {
    invariant low <= done <= high and is_with_range(old self, self, low, done, false)
    decreases high - done

    done = min(word_end(cell), high)
    proof bits.masking_between(cell, done - 1)
    @change_word(cell >> word_shift, bits_between(cell, done - 1), is_setting: false)
  }

  proof counting_a_range(old self, self, low, high, false)
  count_before - @count
}

// Returns 64 cells at once. Bit i, from 0 at the lowest, says whether cell `start` + i is set.
// `start` can be any number.
pub inline fn CellSet.read_pattern(self, start: Int) -> u64 {
  claim every place in 0..64 { has_bit(result, place) == @is_in_bitmap(start + place) }
  claim terminates
  claim never panics
  claim never allocates

  index = start >> word_shift
  pattern_from(start, @read_word(index), @read_word(index + 1))
}

// A word outside the bitmap has no cell set.
inline fn CellSet.read_word(self, index: Int) -> u64 {
  claim every place in 0..64 { has_bit(result, place) == @is_in_bitmap(64 * index + place) }

  if 0 <= index < @size.ceil_div(64) { @bitmap.read_word(index) } else { 0 }
}

// Sets each of the 64 cells from `start` whose bit is 1, clears the others, and returns how many it
// changed. The pattern may overhang the set's end, but only with 0s, since a 1 there would be lost.
pub fn CellSet.write_pattern(edit self, start: Int, pattern: u64) -> Int {
  require 0 <= start < @size
  require @size - start >= 64 or pattern >> (@size - start) == 0
  claim is_with_pattern(old self, self, start, pattern)
  claim @read_pattern(start) == pattern
  claim result == scan_count_changes(old self, self, start, 64)
  claim terminates
  claim never panics
  claim never allocates

  before = @read_pattern(start)

  // Clearing comes first, so that a block that empties can give its slot to the next.
  @change_ones(start, before & ~pattern, is_setting: false)
  @change_ones(start, pattern & ~before, is_setting: true)
  proof {
    bits.counting_a_word(before ^ pattern)
    counting_changes(old self, self, start, before ^ pattern, 64)
  }

  (before ^ pattern).count_ones()
}

// Sets or clears the cells whose bits are 1 in a pattern.
inline fn CellSet.change_ones(edit self, start: Size, ones: u64, is_setting: Bool) {
  proved require @has_cells_for(start, ones)
  claim is_with_ones(old self, self, start, ones, is_setting)
  claim never panics

  index = start >> word_shift
  (first, second) = split_pattern(start, ones)
  if first != 0 { @change_word(index, first, is_setting) }
  if second != 0 { @change_word(index + 1, second, is_setting) }
}

pub fn CellSet.is_empty(self) -> Bool {
  claim result == @is_clear_between(-1, @size)

  @count == 0
}

// Returns the lowest set cell above `cell`, which needn't be set itself, or even in range. So a
// walk can go on from a cell that it has just cleared.
pub inline fn CellSet.next_after(self, cell: Int) -> Int? {
  claim if result is some(found) { found > cell and @is_in_bitmap(found) }
  claim @is_clear_between(cell, result else @size)
  claim Layers.word.calls.size <= max_summary_reads
  claim terminates
  claim never panics
  claim never allocates

  if @is_empty() or cell >= @size - 1 { return none }
  start = max(cell + 1, 0)
  match @bitmap {
    :flat(layers) => layers.first_from(start)
    :packed(blocks) => blocks.first_from(start)
  }
}

// Returns the highest set cell below `cell`, which needn't be set itself, or even in range.
pub inline fn CellSet.previous_before(self, cell: Int) -> Int? {
  claim if result is some(found) { found < cell and @is_in_bitmap(found) }
  claim @is_clear_between(result else -1, cell)
  claim Layers.word.calls.size <= max_summary_reads
  claim terminates
  claim never panics
  claim never allocates

  if @is_empty() or cell <= 0 { return none }
  start = min(cell, @size) - 1
  match @bitmap {
    :flat(layers) => layers.last_up_to(start)
    :packed(blocks) => blocks.last_up_to(start)
  }
}

// Returns the lowest set cell.
pub fn CellSet.first(self) -> Int? {
  claim if result is some(found) { @is_in_bitmap(found) }
  claim @is_clear_between(-1, result else @size)
  claim Layers.word.calls.size <= max_summary_reads
  claim terminates
  claim never panics
  claim never allocates

  @next_after(-1)
}

// Returns the highest set cell.
pub fn CellSet.last(self) -> Int? {
  claim if result is some(found) { @is_in_bitmap(found) }
  claim @is_clear_between(result else -1, @size)
  claim Layers.word.calls.size <= max_summary_reads
  claim terminates
  claim never panics
  claim never allocates

  @previous_before(@size)
}

// Returns the set cell that has exactly `position` set cells below it. So a random position below
// `count` picks each set cell equally often.
pub fn CellSet.nth(self, position: Int) -> Int? {
  claim (result is not none) == (0 <= position < @count)
  claim if result is some(found) { @is_in_bitmap(found) and @scan_count(0, found) == position }
  claim terminates
  claim never panics
  claim never allocates

  if not 0 <= position < @count { return none }
  cell = @counts.nth(@bitmap, position)
  proof scanning_a_range(self, 0, cell)
  cell
}

// A pick is fair: each set cell has a position, no other gives it, and they come in order. This
// is a promise to callers and not a lemma, so it's here with the claims.
pub proof fn positions_give_each_cell_once(cells: CellSet, cell: Int, position: Int) {
  spec own = cells.scan_count(0, cell)

  require cells.is_in_bitmap(cell)

  claim 0 <= own < cells.count
  claim if position == own { cells.nth(position) == cell }
  claim if cells.nth(position) is some(found) {
    (found < cell) == (position < own) and (found > cell) == (position > own)
  }

  scanning_a_range(cells, 0, cells.size)
  passing_a_cell(cells, cell, cells.size)
}

// Returns how many cells are set from `low` up to, but not including, `high`. Those can be any
// numbers, in either order.
pub fn CellSet.count_range(self, low: Int, high: Int) -> Int {
  claim result == @scan_count(low, high)
  claim terminates
  claim never panics
  claim never allocates

  proof if low < high { scanning_a_range(self, low, high) }
  if low < high { @count_below(high) - @count_below(low) } else { 0 }
}

fn CellSet.count_below(self, cell: Int) -> Int {
  claim result == @bitmap.scan_count(max(0, min(cell, @size)))

  if cell <= 0 { 0 } else if cell >= @size { @count } else { @counts.below(@bitmap, cell) }
}

// The memory that a plain bitmap of these cells would take.
pub fn CellSet.bitmap_bytes(self) -> Int { 8 * @size.ceil_div(64) }

// The memory that the summaries add, which tends to 1/63 of the bitmap's. Rounding each level up to
// a whole word makes it a larger share of a small set.
pub fn CellSet.summary_bytes(self) -> Int {
  match @bitmap {
    :flat(layers) => layers.summary_bytes()
    :packed(blocks) => blocks.summary_bytes()
  }
}

// All that the set reserves on the heap: the bitmap, the summaries, and a large set's directory and
// counts. A large set only writes to as much of it as each of its sections has needed at one time.
pub fn CellSet.reserved_bytes(self) -> Int {
  claim result >= @bitmap_bytes() + @summary_bytes()

  @counts.reserved_bytes() + match @bitmap {
    :flat(layers) => 8 * layers.words.size
    :packed(blocks) => blocks.reserved_bytes()
  }
}

// The claims above are written in terms of these definitions, which share no code with the set.

spec fn CellSet.is_in_bitmap(self, cell: Int) -> Bool { 0 <= cell < @size and @bitmap.is_set(cell) }

spec fn CellSet.is_clear_between(self, low: Int, high: Int) -> Bool {
  every cell in max(low + 1, 0)..min(high, @size) { not @is_in_bitmap(cell) }
}

spec fn agree_elsewhere(a: CellSet, b: CellSet, cell: Int) -> Bool {
  a.size == b.size and every other in 0..a.size {
    other == cell or a.is_in_bitmap(other) == b.is_in_bitmap(other)
  }
}

// How many set cells a plain scan finds from `low` up to `high`.
spec fn CellSet.scan_count(self, low: Int, high: Int) -> Int {
  range_list(low, high).count(cell => @is_in_bitmap(cell))
}

// `after` is `before` with this range set or cleared.
spec fn is_with_range(before: CellSet, after: CellSet, low: Int, high: Int, is_set: Bool) -> Bool {
  after.size == before.size and every cell in 0..before.size {
    after.is_in_bitmap(cell) == if low <= cell < high { is_set } else { before.is_in_bitmap(cell) }
  }
}

// `after` is `before` with the 64 cells from `start` as the pattern has them.
spec fn is_with_pattern(before: CellSet, after: CellSet, start: Int, pattern: u64) -> Bool {
  after.size == before.size and every cell in 0..before.size {
    after.is_in_bitmap(cell)
      == if start <= cell < start + 64 {
        has_bit(pattern, cell - start)
      } else {
        before.is_in_bitmap(cell)
      }
  }
}

// `after` is `before` with the cells whose bits are 1 in this pattern set or cleared.
spec fn is_with_ones(before: CellSet, after: CellSet, start: Int, ones: u64, is_set: Bool) -> Bool {
  after.size == before.size and every cell in 0..before.size {
    after.is_in_bitmap(cell)
      == if has_bit(ones, cell - start) { is_set } else { before.is_in_bitmap(cell) }
  }
}

// How many of the `length` cells from `start` a plain scan finds changed.
spec fn scan_count_changes(before: CellSet, after: CellSet, start: Int, length: Int) -> Int {
  range_list(0, length)
    .count(at => before.is_in_bitmap(start + at) != after.is_in_bitmap(start + at))
}

// Each 1 in this pattern stands for a cell of the set.
spec fn CellSet.has_cells_for(self, start: Int, ones: u64) -> Bool {
  every place in 0..64 {
    if has_bit(ones, place) { start + place < @size }
  }
}
