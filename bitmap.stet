// A set's bitmap and summaries, in either layout.

import ./bits { count_bits, count_bits_below, nth_bit }
import ./blocks { Blocks, block_cells, block_shift }
import ./layers { Layers }

pub type Bitmap = flat(Layers) | packed(Blocks)

pub fn Bitmap.capacity(self) -> Int {
  match self {
    :flat(layers) => layers.size
    :packed(blocks) => blocks.capacity()
  }
}

// Sets these bits of one word, and returns those that were clear.
pub inline fn Bitmap.set_bits(edit self, index: Size, mask: u64) -> u64 {
  match edit self {
    :flat(layers) => layers.set_bits(index, mask)
    :packed(blocks) => blocks.set_bits(index, mask)
  }
}

// Clears these bits of one word, and returns those that were set.
pub inline fn Bitmap.clear_bits(edit self, index: Size, mask: u64) -> u64 {
  match edit self {
    :flat(layers) => layers.clear_bits(index, mask)
    :packed(blocks) => blocks.clear_bits(index, mask)
  }
}

// Counts the set cells from the start of a block up to, but not including, the cell `end`.
pub fn Bitmap.count_from(self, first_block: Size, end: Size) -> Int {
  last_block = end >> block_shift
  var count = 0
  for block in first_block..last_block { count += @count_in(block) }
  count + count_bits_below(@words_of(last_block), end % block_cells)
}

// Passes over `n` set cells from the start of a block, and returns the next. There must be one.
pub fn Bitmap.nth_from(self, first_block: Size, n: Size) -> Int {
  var block = first_block, rest = n
  loop {
    count = @count_in(block)
    if rest < count {
      return (block << block_shift) + nth_bit(@words_of(block), rest)
    }

    rest -= count
    block += 1
  }
}

// Most of a sparse set's blocks have no words, and aren't worth a call.
inline fn Bitmap.count_in(self, block: Size) -> Int {
  words = @words_of(block)
  if words.is_empty() { 0 } else { count_bits(words) }
}

// Returns a block's words. Any that are missing from the end have no cell set.
inline fn Bitmap.words_of(self, block: Size) -> [u64] {
  match self {
    :flat(layers) => layers.words_of(block)
    :packed(blocks) => blocks.words_of(block)
  }
}

// The claims are written in terms of these definitions, which share no code with the bitmap.

pub spec fn Bitmap.is_set(self, cell: Int) -> Bool {
  match self {
    :flat(layers) => layers.is_set(cell)
    :packed(blocks) => blocks.is_set(cell)
  }
}

pub spec fn Bitmap.has_room_for(self, size: Int) -> Bool {
  match self {
    :flat(layers) => layers.size == size
    :packed(blocks) => blocks.in_use.size == (size + 4095) / 4096
  }
}

// How many set cells a plain scan finds below `end`.
pub spec fn Bitmap.count(self, end: Int) -> Int { range_list(0, end).count(cell => @is_set(cell)) }
