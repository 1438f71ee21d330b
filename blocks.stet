// A large bitmap whose nonzero parts are packed together in memory, so that a sparse one fits in
// the cache, and the system never has to supply the rest of its pages.
//
// A slot stores a block's 64 words, and the summary word above them. There's a slot for every
// block, but a block only holds one while any of its cells is set. It takes the slot that was freed
// last, which is probably still in the cache, and only takes a fresh one if none was freed.
//
// Blocks and slots are divided into sections of 65,536, and a block's slot is in its own section.
// That lets 16 bits name a slot, which keeps the directory and the summaries under two percent of
// the bitmap. The price is that a slot freed in one section is of no use to another.

part proofs/blocks

import ./bits {
  all_bits_if, bit, bit_if, bits_above, bits_below, block_cells, block_shift, count_bits_beneath,
  highest_position, lowest_position, place_mask, word_shift,
}
import ./layers { Layers }

const section_shift = 16
const section_mask = (1 << section_shift) - 1

pub type Blocks {
  // The levels above the blocks' summaries. Its bitmap says which blocks have a cell set.
  pub readonly in_use: Layers,
  // For each block, its slot's offset in the section. It means nothing unless the block is in use.
  pub readonly directory: List<u16>,
  // For each slot, 64 words of the bitmap. They're all zero in a free slot.
  pub readonly words: List<u64>,
  // For each slot, the summary of its words, or if it's free, a link to the next free slot.
  pub readonly summaries: List<u64>,
  // For each section, the offset of the first free slot.
  first_free: List<u64>,
  // For each section, the offsets of its free slots, in the order that they're linked.
  free_lists: ProofOnly<List<List<u16>>>,
}
  where directory.size == in_use.size
    and summaries.size == in_use.size
    and words.size == 64 * in_use.size
    and first_free.size == (in_use.size + section_mask) >> section_shift
  // A block that's in use has a cell set, and its summary says just which of its words are nonzero.
  claim @slots().summaries_are_exact()
  // No two blocks hold the same slot.
  claim @slots().are_distinct()
  // A slot on a free list is empty, is held by no block, and is only there once.
  claim @slots().free_ones_are_unused()
  // The stored links follow those lists.
  claim @slots().free_ones_are_linked()
  // No slot is lost: a section has a free one for each of its blocks that isn't in use.
  claim @slots().none_are_lost()

pub fn Blocks.new(size: Size) -> Blocks {
  claim result.in_use.size == (size + 4095) / 4096
  claim every cell in 0..result.capacity() { not result.is_set(cell) }

  blocks = size.ceil_div(block_cells)
  Blocks {
    in_use: Layers(blocks),
    directory: List.filled(blocks, u16(0)),
    words: List.filled(blocks << word_shift, u64(0)),
    summaries: List.filled(blocks, u64(0)),
    first_free: List.filled(blocks.ceil_div(1 << section_shift), u64(0)),
    free_lists: proof_only(all_free(blocks)),
  }
}

pub inline fn Blocks.has(self, cell: Size) -> Bool {
  require cell < @capacity()
  claim result == @is_set(cell)

  block = cell >> block_shift
  @in_use.has(block) and @words[word_in(@slot_of(block), cell >> word_shift)] & bit(cell) != 0
}

pub inline fn Blocks.read_word(self, index: Size) -> u64 {
  require index < @words.size
  claim result == @bitmap_word(index)

  block = index >> word_shift
  if @in_use.has(block) { @words[word_in(@slot_of(block), index)] } else { 0 }
}

// Sets these bits of one word of the bitmap, and returns those that were clear.
pub inline fn Blocks.set_bits(edit self, index: Size, mask: u64) -> u64 {
  require index < @words.size
  proved require mask != 0
  claim result == mask & ~(old self).bitmap_word(index)
  claim is_with_word((old self).slots(), @slots(), index, (old self).bitmap_word(index) | mask)

  block = index >> word_shift
  if @in_use.has(block) {
    slot = @slot_of(block)
    @summaries[slot] |= bit(index)
    word = @words[word_in(slot, index)]
    @words[word_in(slot, index)] = word | mask
    proof keeping_a_slot((old self).slots(), @slots(), index, word | mask)
    return mask & ~word
  }

  proof a_slot_is_free(@slots(), block)
  edit first_free = @first_free[block >> section_shift]
  offset = u16(first_free)
  fresh = slot_at(block, offset)
  first_free = toggle_link(offset, @summaries[fresh])
  @directory[block] = offset
  @summaries[fresh] = bit(index)
  @words[word_in(fresh, index)] = mask
  @in_use.set(block)
  spec section = block / 65_536
  @free_lists = proof_only(@free_lists.with_item_at(section, @free_lists[section][1..]))
  proof taking_a_slot((old self).slots(), @slots(), index, mask)
  mask
}

// Clears these bits of one word of the bitmap, and returns those that were set.
pub inline fn Blocks.clear_bits(edit self, index: Size, mask: u64) -> u64 {
  require index < @words.size
  claim result == mask & (old self).bitmap_word(index)
  claim is_with_word((old self).slots(), @slots(), index, (old self).bitmap_word(index) & ~mask)

  block = index >> word_shift
  if not @in_use.has(block) { return 0 }
  offset = @directory[block]
  slot = slot_at(block, offset)
  word = @words[word_in(slot, index)]
  rest = word & ~mask
  @words[word_in(slot, index)] = rest
  proof if rest != 0 { keeping_a_slot((old self).slots(), @slots(), index, rest) }
  if rest != 0 { return mask & word }
  summary = @summaries[slot] & ~bit(index)

  // If that emptied the block, its slot goes to the front of the free list. A branch on that would
  // be guessed wrong too often.
  emptied = all_bits_if(summary == 0)
  edit first_free = @first_free[block >> section_shift]
  @summaries[slot] = summary | (toggle_link(offset, first_free) & emptied)
  first_free ^= (first_free ^ u64(offset)) & emptied
  @in_use.clear_if(summary == 0, block)
  spec section = block / 65_536
  @free_lists = proof_only(
    if summary == 0 {
      @free_lists.with_item_at(section, [offset] + @free_lists[section])
    } else {
      @free_lists
    }
  )
  proof {
    linking_without_a_branch(summary, offset, (old @first_free)[section])
    if summary == 0 {
      freeing_a_slot((old self).slots(), @slots(), index)
    } else {
      keeping_a_slot((old self).slots(), @slots(), index, 0)
    }
  }

  mask & word
}

// Returns the lowest set cell that's at least `start`.
pub inline fn Blocks.first_from(self, start: Size) -> Int? {
  require start < @capacity()
  claim if result is some(answer) { @is_set(answer) and start <= answer < @capacity() }
  claim every other in start..@capacity() {
    if @is_set(other) { result is some(answer) and answer <= other }
  } by {
    set_cell_is_summarized(self, other)
  }

  block = start >> block_shift
  if @in_use.has(block) {
    slot = @slot_of(block)
    index = start >> word_shift
    proof {
      bits.masking_upward(@slots().word(slot, index % 64), start)
      bits.masking_upward(@summaries[slot], index)
    }

    rest = @words[word_in(slot, index)] & ~bits_below(start)
    if rest != 0 { return lowest_position(index, rest) }
    others = @summaries[slot] & bits_above(index)
    if others != 0 { return @lowest_beneath(block, slot, others) }
  }

  found = try @in_use.first_above(block)
  found_slot = @slot_of(found)
  @lowest_beneath(found, found_slot, @summaries[found_slot])
}

fn Blocks.lowest_beneath(self, block: Size, slot: Size, summary: u64) -> Int {
  proved require @are_in_use(block, slot, summary)
  claim @is_set(result) and bits.is_among(result / 64, block, summary)
  claim every other in 0..@capacity() {
    if @is_set(other) and bits.is_among(other / 64, block, summary) { result <= other }
  }

  index = lowest_position(block, summary)
  lowest_position(index, @words[word_in(slot, index)])
}

// Returns the highest set cell that's at most `start`.
pub inline fn Blocks.last_up_to(self, start: Size) -> Int? {
  require start < @capacity()
  claim if result is some(answer) { @is_set(answer) and 0 <= answer <= start }
  claim every other in 0..start + 1 {
    if @is_set(other) { result is some(answer) and answer >= other }
  } by {
    set_cell_is_summarized(self, other)
  }

  block = start >> block_shift
  if @in_use.has(block) {
    slot = @slot_of(block)
    index = start >> word_shift
    proof {
      bits.masking_downward(@slots().word(slot, index % 64), start)
      bits.masking_downward(@summaries[slot], index)
    }

    rest = @words[word_in(slot, index)] & ~bits_above(start)
    if rest != 0 { return highest_position(index, rest) }
    others = @summaries[slot] & bits_below(index)
    if others != 0 { return @highest_beneath(block, slot, others) }
  }

  found = try @in_use.last_below(block)
  found_slot = @slot_of(found)
  @highest_beneath(found, found_slot, @summaries[found_slot])
}

fn Blocks.highest_beneath(self, block: Size, slot: Size, summary: u64) -> Int {
  proved require @are_in_use(block, slot, summary)
  claim @is_set(result) and bits.is_among(result / 64, block, summary)
  claim every other in 0..@capacity() {
    if @is_set(other) and bits.is_among(other / 64, block, summary) { result >= other }
  }

  index = highest_position(block, summary)
  highest_position(index, @words[word_in(slot, index)])
}

// Returns a block's 64 words, or no words if it has no cell set.
pub inline fn Blocks.words_of(self, block: Size) -> [u64] {
  require block < @in_use.size
  claim result.size <= 64
  claim every place in 0..64 {
    (result.get(place) else 0) == @bitmap_word(64 * block + place)
  }

  if not @in_use.has(block) { return [] }
  start = word_in(@slot_of(block), 0)
  @words[start..start + 64]
}

pub inline fn Blocks.count_in(self, block: Size) -> Int {
  require block < @in_use.size
  claim result == bits.scan_count(@words_of(block), 4096)

  if not @in_use.has(block) { return 0 }
  slot = @slot_of(block)
  start = word_in(slot, 0)
  count_bits_beneath(@summaries[slot], @words[start..start + 64])
}

// The number of cells, rounded up to whole blocks.
pub fn Blocks.capacity(self) -> Int { @in_use.size * block_cells }

pub fn Blocks.summary_bytes(self) -> Int { 8 * (@summaries.size + @in_use.words.size) }

pub fn Blocks.reserved_bytes(self) -> Int {
  @summary_bytes() + 8 * (@words.size + @first_free.size) + 2 * @directory.size
}

fn Blocks.slot_of(self, block: Size) -> Size {
  claim result == @slots().held_by(block)

  slot_at(block, @directory[block])
}

fn slot_at(block: Size, offset: u16) -> Size { (block & ~section_mask) + Int(offset) }

// Where the bitmap's word at `index` is kept, given its block's slot.
fn word_in(slot: Size, index: Size) -> Int { (slot << word_shift) + (index & place_mask) }

// Turns the next free offset into the link that a free slot stores, or a link back into the offset.
// Zero links a slot to the one after it, so a new set's free lists don't need to be written.
fn toggle_link(offset: u16, value: u64) -> u64 { value ^ (u64(offset) + 1) }

// The claims are written in terms of these definitions, which share no code with the blocks.

pub spec fn Blocks.is_set(self, cell: Int) -> Bool { @slots().is_set(cell) }

pub spec fn Blocks.bitmap_word(self, index: Int) -> u64 { @slots().bitmap_word(index) }

// The block holds this slot, and `summary` is part of the slot's summary.
spec fn Blocks.are_in_use(self, block: Int, slot: Int, summary: u64) -> Bool {
  block < @in_use.size
    and @in_use.is_set(block)
    and slot == @slots().held_by(block)
    and every place in 0..64 {
      if has_bit(summary, place) { has_bit(@slots().summary(slot), place) }
    }
}

// The fields of a Blocks without its claims, so that a lemma can show that a change keeps them.
spec data Slots {
  in_use: Layers,
  directory: List<u16>,
  words: List<u64>,
  summaries: List<u64>,
  first_free: List<u64>,
  free_lists: List<List<u16>>,
}

spec fn Blocks.slots(self) -> Slots {
  Slots {
    in_use: @in_use,
    directory: @directory,
    words: @words,
    summaries: @summaries,
    first_free: @first_free,
    free_lists: @free_lists,
  }
}

spec fn Slots.held_by(self, block: Int) -> Int {
  block / 65_536 * 65_536 + Int(@directory.get(block) else 0)
}

spec fn Slots.word(self, slot: Int, place: Int) -> u64 { @words.get(64 * slot + place) else 0 }

spec fn Slots.summary(self, slot: Int) -> u64 { @summaries.get(slot) else 0 }

spec fn Slots.is_set(self, cell: Int) -> Bool {
  cell >= 0
    and @in_use.is_set(cell / 4096)
    and has_bit(@word(@held_by(cell / 4096), cell / 64 % 64), cell % 64)
}

spec fn Slots.bitmap_word(self, index: Int) -> u64 {
  if index >= 0 and @in_use.is_set(index / 64) {
    @word(@held_by(index / 64), index % 64)
  } else {
    0
  }
}

// `after` is `before` with this word of the bitmap written.
spec fn is_with_word(before: Slots, after: Slots, index: Int, word: u64) -> Bool {
  every other in 0..64 * before.in_use.size {
    after.bitmap_word(other) == if other == index { word } else { before.bitmap_word(other) }
  }
}

spec fn Slots.summaries_are_exact(self) -> Bool {
  every block in 0..@in_use.size {
    if @in_use.is_set(block) { @is_summary_exact(@held_by(block)) }
  }
}

spec fn Slots.is_summary_exact(self, slot: Int) -> Bool {
  slot < @in_use.size
    and @summary(slot) != 0
    and every place in 0..64 { has_bit(@summary(slot), place) == (@word(slot, place) != 0) }
}

spec fn Slots.are_distinct(self) -> Bool {
  every block in 0..@in_use.size {
    every other in 0..@in_use.size {
      if other != block and @in_use.is_set(block) and @in_use.is_set(other) {
        @held_by(other) != @held_by(block)
      }
    }
  }
}

spec fn Slots.free_ones_are_unused(self) -> Bool {
  every section, offsets in @free_lists {
    every at in 0..offsets.size {
      @is_unused(65_536 * section + Int(offsets[at]))
        and every earlier in 0..at { offsets[earlier] != offsets[at] }
    }
  }
}

spec fn Slots.is_unused(self, slot: Int) -> Bool {
  slot < @in_use.size
    and (every place in 0..64 { @word(slot, place) == 0 })
    and every block in 0..@in_use.size {
      if @in_use.is_set(block) { @held_by(block) != slot }
    }
}

spec fn Slots.free_ones_are_linked(self) -> Bool {
  every section, offsets in @free_lists {
    (offsets.is_empty() or @first_free.get(section) == u64(offsets[0]))
      and every at in 1..offsets.size { @next_free(section, offsets[at - 1]) == u64(offsets[at]) }
  }
}

spec fn Slots.next_free(self, section: Int, offset: u16) -> u64 {
  @summary(65_536 * section + Int(offset)) ^ (u64(offset) + 1)
}

spec fn Slots.none_are_lost(self) -> Bool {
  @free_lists.size == @first_free.size and every section, offsets in @free_lists {
    offsets.size == blocks_in(section, @in_use.size).count(block => not @in_use.is_set(block))
  }
}

spec fn blocks_in(section: Int, blocks: Int) -> [Int] {
  range_list(65_536 * section, min(65_536 * section + 65_536, blocks))
}
