// A set's bitmap and summaries, in either layout.

part proofs/bitmap

import ./bits { block_cells, block_shift, count_bits, count_bits_below, nth_bit }
import ./blocks { Blocks }
import ./layers { Layers }

// A count asks for its words this many blocks before it needs them.
const prefetch_distance = 4
const cache_line_words = 8

pub type Bitmap = flat(Layers) | packed(Blocks)

pub fn Bitmap.capacity(self) -> Int {
  match self {
    :flat(layers) => layers.size
    :packed(blocks) => blocks.capacity()
  }
}

pub inline fn Bitmap.read_word(self, index: Size) -> u64 {
  proved require 64 * index < @capacity()
  claim every place in 0..64 { has_bit(result, place) == @is_set(64 * index + place) }

  match self {
    :flat(layers) => layers.read_word(index)
    :packed(blocks) => blocks.read_word(index)
  }
}

// Sets these bits of one word, and returns those that were clear.
pub inline fn Bitmap.set_bits(edit self, index: Size, mask: u64) -> u64 {
  proved require 64 * index < @capacity() and mask != 0 and bits.are_below(index, mask, @capacity())
  claim every cell in 0..@capacity() {
    @is_set(cell) == ((old self).is_set(cell) or bits.is_among(cell, index, mask))
  }

  claim differ_by(old self, self, index, result) and result & ~mask == 0

  added = match edit self {
    :flat(layers) => layers.set_bits(index, mask)
    :packed(blocks) => blocks.set_bits(index, mask)
  }

  proof setting_bits(old self, self, index, mask)
  added
}

// Clears these bits of one word, and returns those that were set.
pub inline fn Bitmap.clear_bits(edit self, index: Size, mask: u64) -> u64 {
  proved require 64 * index < @capacity()
  claim every cell in 0..@capacity() {
    @is_set(cell) == ((old self).is_set(cell) and not bits.is_among(cell, index, mask))
  }

  claim differ_by(self, old self, index, result) and result & ~mask == 0

  removed = match edit self {
    :flat(layers) => layers.clear_bits(index, mask)
    :packed(blocks) => blocks.clear_bits(index, mask)
  }

  proof clearing_bits(old self, self, index, mask)
  removed
}

// Counts the set cells in the blocks from `first` up to, but not including, `end`.
pub simd fn Bitmap.count_blocks(self, first: Size, end: Size) -> Int {
  proved require first <= end and 4096 * end <= @capacity()
  claim result == @scan_count(4096 * end) - @scan_count(4096 * first)

  var count = 0
  for block in first..end {
    invariant count == @scan_count(4096 * block) - @scan_count(4096 * first)

    if block + prefetch_distance < end { @prefetch(block + prefetch_distance) }
    count += @count_in(block)
  }

  count
}

// A packed set's blocks may lie in any order, so the processor can't guess which comes next.
inline fn Bitmap.prefetch(self, block: Size) {
  proved require 4096 * block < @capacity()

  :packed(blocks) = self else return
  words = blocks.words_of(block)
  for index in 0..words.size by cache_line_words { words.prefetch(index) }
}

// Counts the set cells that are below this cell, and in its block.
pub fn Bitmap.count_in_block_below(self, cell: Size) -> Int {
  proved require cell < @capacity()
  claim result == @scan_count(cell) - @scan_count(4096 * (cell / 4096))

  block = cell >> block_shift
  count_bits_below(@words_of(block), cell % block_cells)
}

// Passes over `n` set cells from the start of a block, and returns the next. There must be one.
pub simd fn Bitmap.nth_from(self, first_block: Size, n: Size) -> Int {
  spec position = @scan_count(4096 * first_block) + n

  proved require 4096 * first_block < @capacity() and position < @scan_count(@capacity())
  claim result >= 0 and @is_set(result) and @scan_count(result) == position

  var block = first_block, rest = n
  loop {
    invariant 4096 * block < @capacity()
      and rest == position - @scan_count(4096 * block)
      and rest >= 0
    decreases @capacity() - block

    count = @count_in(block)
    if rest < count { return @nth_in(block, rest) }
    proof if 4096 * (block + 1) >= @capacity() {
      counts_rise(self, @capacity(), 4096 * (block + 1))
    }

    rest -= count
    block += 1
  }
}

// Goes back from the start of a block, passes over `n` set cells, and returns the one before them.
// There must be one.
pub simd fn Bitmap.nth_back_from(self, end_block: Size, n: Size) -> Int {
  spec position = @scan_count(4096 * end_block) - 1 - n

  proved require 4096 * end_block <= @capacity() and position >= 0
  claim result >= 0 and @is_set(result) and @scan_count(result) == position

  var block = end_block, rest = n
  loop {
    invariant 0 < block <= end_block
      and rest == @scan_count(4096 * block) - 1 - position
      and rest >= 0
    decreases block

    block -= 1
    count = @count_in(block)
    if rest < count { return @nth_in(block, count - 1 - rest) }
    rest -= count
  }
}

// Returns the block's set cell that has `n` of the block's set cells below it.
inline fn Bitmap.nth_in(self, block: Size, n: Size) -> Int {
  spec position = @scan_count(4096 * block) + n

  proved require 4096 * block < @capacity() and position < @scan_count(4096 * (block + 1))
  claim result >= 0 and @is_set(result) and @scan_count(result) == position

  words = @words_of(block)
  proof {
    counting_in_a_block(self, block, words, 4096)
    bits.counting_past_the_end(words, 4096)
  }

  offset = nth_bit(words, n)
  proof counting_in_a_block(self, block, words, offset)
  (block << block_shift) + offset
}

// Its callers have to be `simd`, or this won't use the processor's own way of counting bits.
inline fn Bitmap.count_in(self, block: Size) -> Int {
  proved require 4096 * block < @capacity()
  claim result == @scan_count(4096 * (block + 1)) - @scan_count(4096 * block)

  proof {
    counting_in_a_block(self, block, @words_of(block), 4096)
    bits.counting_past_the_end(@words_of(block), 4096)
  }

  match self {
    :flat(layers) => count_bits(layers.words_of(block))
    :packed(blocks) => blocks.count_in(block)
  }
}

// Returns a block's words. Any that are missing from the end have no cell set.
inline fn Bitmap.words_of(self, block: Size) -> [u64] {
  proved require 4096 * block < @capacity()
  claim @has_words(block, result)

  match self {
    :flat(layers) => layers.words_of(block)
    :packed(blocks) => blocks.words_of(block)
  }
}

// The claims are written in terms of these definitions, which share no code with the bitmap.

pub spec fn Bitmap.is_set(self, cell: Int) -> Bool {
  match self {
    :flat(layers) => layers.is_set(cell)
    :packed(blocks) => blocks.is_set(cell)
  }
}

pub spec fn Bitmap.has_room_for(self, size: Int) -> Bool {
  match self {
    :flat(layers) => layers.size == size
    :packed(blocks) => blocks.in_use.size == (size + 4095) / 4096
  }
}

// How many set cells a plain scan finds below `end`.
pub spec fn Bitmap.scan_count(self, end: Int) -> Int {
  range_list(0, end).count(cell => @is_set(cell))
}

spec fn Bitmap.has_words(self, block: Int, words: [u64]) -> Bool {
  words.size <= 64
    and every at in 0..4096 { bits.has_position(words, at) == @is_set(4096 * block + at) }
}

// `more` has the cells of `fewer`, and also those that `extra` has in the word at `index`.
pub spec fn differ_by(fewer: Bitmap, more: Bitmap, index: Int, extra: u64) -> Bool {
  more.capacity() == fewer.capacity() and every cell in 0..fewer.capacity() {
    Int(more.is_set(cell)) == Int(fewer.is_set(cell)) + Int(bits.is_among(cell, index, extra))
  }
}

// The word at `index` has `change` more cells set than in `before`, and each other word has as
// many.
pub spec fn Bitmap.has_gained(self, before: Bitmap, index: Int, change: Int) -> Bool {
  @capacity() == before.capacity() and every end in 0..@capacity() + 1 {
    if end % 64 == 0 {
      @scan_count(end) == before.scan_count(end) + if end > 64 * index { change } else { 0 }
    }
  }
}
