// The lemmas behind the claims in blocks.stet.
//
// A change writes to one slot. Its block keeps that slot, takes it from a free list or gives it
// back, and each of those has a lemma.

part of blocks

spec fn all_free(blocks: Size) -> List<List<u16>> {
  claim result.size == (blocks + 65_535) / 65_536
  claim every section, offsets in result {
    offsets.size == min(65_536, blocks - 65_536 * section)
      and every at in 0..offsets.size { offsets[at] == at }
  }

  range_list(0, (blocks + 65_535) / 65_536)
    .map(section => first_offsets(min(65_536, blocks - 65_536 * section)))
}

spec fn first_offsets(count: Int) -> List<u16> {
  require 0 <= count <= 65_536
  claim result.size == count and every at in 0..count { result[at] == at }

  range_list(0, count).map(offset => u16(offset))
}

spec fn Slots.has_sizes(self, blocks: Int) -> Bool {
  @in_use.size == blocks
    and @directory.size == blocks
    and @summaries.size == blocks
    and @words.size == 64 * blocks
    and @first_free.size == (blocks + 65_535) / 65_536
}

spec fn Slots.is_valid(self) -> Bool {
  @has_sizes(@in_use.size)
    and @summaries_are_exact()
    and @are_distinct()
    and @free_ones_are_unused()
    and @free_ones_are_linked()
    and @none_are_lost()
}

// A word of the bitmap has been written in this slot, and no other slot has changed.
spec fn is_written(before: Slots, after: Slots, slot: Int, index: Int, word: u64) -> Bool {
  place = index % 64
  0 <= index < 64 * before.in_use.size
    and 0 <= slot < before.in_use.size
    and before.has_sizes(before.in_use.size)
    and after.has_sizes(before.in_use.size)
    and after.words == before.words.with_item_at(64 * slot + place, word)
    and after.summaries == before.summaries.with_item_at(slot, after.summary(slot))
}

spec fn is_with_block(before: Layers, after: Layers, block: Int, is_in_use: Bool) -> Bool {
  after.size == before.size and every other in 0..before.size {
    after.is_set(other) == if other == block { is_in_use } else { before.is_set(other) }
  }
}

proof fn other_slots_stay(before: Slots, after: Slots, slot: Int, index: Int, word: u64) {
  require is_written(before, after, slot, index, word)
  claim every other in 0..before.in_use.size {
    every place in 0..64 {
      (other == slot and place == index % 64)
        or after.word(other, place) == before.word(other, place)
    }
  }

  claim every other in 0..before.in_use.size {
    other == slot or after.summary(other) == before.summary(other)
  }

  claim every other in 0..before.in_use.size {
    if other != slot and before.is_summary_exact(other) { after.is_summary_exact(other) }
  }
}

proof fn counting_unused_blocks(
  before: Layers,
  after: Layers,
  block: Int,
  is_in_use: Bool,
  section: Int,
) {
  spec blocks = blocks_in(section, before.size)

  require 0 <= block < before.size, 0 <= 65_536 * section < before.size
  require is_with_block(before, after, block, is_in_use)

  claim blocks.count(other => not after.is_set(other))
    == blocks.count(other => not before.is_set(other))
      + if section == block / 65_536 { Int(before.is_set(block)) - Int(is_in_use) } else { 0 }

  if section == block / 65_536 {
    count_differs_at(
      blocks,
      block % 65_536,
      other => not after.is_set(other),
      other => not before.is_set(other),
    )
  }
}

proof fn a_slot_is_free(slots: Slots, block: Int) {
  spec section = block / 65_536

  require slots.is_valid(), 0 <= block < slots.in_use.size, not slots.in_use.is_set(block)

  claim slots.free_lists[section].size > 0
  claim slots.first_free[section] == u64(slots.free_lists[section][0])
  claim slots.is_unused(65_536 * section + Int(slots.free_lists[section][0]))

  prove blocks_in(section, slots.in_use.size)[block % 65_536] == block
}

proof fn keeping_a_slot(before: Slots, after: Slots, index: Int, word: u64) {
  spec slot = before.held_by(index / 64)
  spec place = index % 64

  require before.is_valid(), before.in_use.is_set(index / 64)
  require is_written(before, after, slot, index, word), after.summary(slot) != 0
  require bits.is_with_bit(before.summary(slot), after.summary(slot), place, word != 0)
  require is_with_block(before.in_use, after.in_use, index / 64, true)
  require after.directory == before.directory
  require after.first_free == before.first_free, after.free_lists == before.free_lists

  claim after.is_valid() and is_with_word(before, after, index, word)

  other_slots_stay(before, after, slot, index, word)
  prove every block in 0..before.in_use.size { after.held_by(block) == before.held_by(block) }
  prove before.is_summary_exact(slot)

  prove after.summaries_are_exact()
  prove after.free_ones_are_unused()
  prove after.free_ones_are_linked()
}

proof fn taking_a_slot(before: Slots, after: Slots, index: Int, word: u64) {
  spec block = index / 64
  spec section = block / 65_536
  spec offset = before.free_lists[section][0]
  spec slot = 65_536 * section + Int(offset)

  require before.is_valid(), 0 <= index < 64 * before.in_use.size, not before.in_use.is_set(block)
  require before.free_lists[section].size > 0
  require is_written(before, after, slot, index, word), word != 0
  require bits.is_with_bit(0, after.summary(slot), index % 64, true)
  require is_with_block(before.in_use, after.in_use, block, true)
  require after.directory == before.directory.with_item_at(block, offset)
  require after.first_free
    == before.first_free.with_item_at(section, before.next_free(section, offset))
  require after.free_lists
    == before.free_lists.with_item_at(section, before.free_lists[section][1..])

  claim after.is_valid() and is_with_word(before, after, index, word)

  other_slots_stay(before, after, slot, index, word)
  prove every other in 0..before.in_use.size {
    after.held_by(other) == if other == block { slot } else { before.held_by(other) }
  }

  prove before.is_unused(slot)
  prove has_bit(after.summary(slot), index % 64)
  prove after.is_summary_exact(slot)
  prove every other in 0..before.in_use.size {
    if other != slot and before.is_unused(other) { after.is_unused(other) }
  }

  prove after.summaries_are_exact()
  prove after.are_distinct()
  prove after.free_ones_are_unused()
  prove after.free_ones_are_linked()
  prove every n, offsets in after.free_lists {
    offsets.size == blocks_in(n, after.in_use.size).count(other => not after.in_use.is_set(other))
  } by {
    counting_unused_blocks(before.in_use, after.in_use, block, true, n)
  }
}

proof fn freeing_a_slot(before: Slots, after: Slots, index: Int) {
  spec block = index / 64
  spec section = block / 65_536
  spec offset = before.directory[block]
  spec slot = before.held_by(block)

  require before.is_valid(), before.in_use.is_set(block)
  require is_written(before, after, slot, index, 0)
  require bits.is_with_bit(before.summary(slot), 0, index % 64, false)
  require is_with_block(before.in_use, after.in_use, block, false)
  require after.directory == before.directory
  require after.next_free(section, offset) == before.first_free[section]
  require after.first_free == before.first_free.with_item_at(section, u64(offset))
  require after.free_lists
    == before.free_lists.with_item_at(section, [offset] + before.free_lists[section])

  claim after.is_valid() and is_with_word(before, after, index, 0)

  other_slots_stay(before, after, slot, index, 0)
  prove every other in 0..before.in_use.size { after.held_by(other) == before.held_by(other) }
  prove before.is_summary_exact(slot)
  prove after.is_unused(slot)
  prove every other in 0..before.in_use.size {
    if before.is_unused(other) { other != slot and after.is_unused(other) }
  }

  prove after.summaries_are_exact()
  prove after.free_ones_are_unused()
  prove after.free_ones_are_linked()
  prove every n, offsets in after.free_lists {
    offsets.size == blocks_in(n, after.in_use.size).count(other => not after.in_use.is_set(other))
  } by {
    counting_unused_blocks(before.in_use, after.in_use, block, false, n)
  }
}

proof fn linking_without_a_branch(summary: u64, offset: u16, first: u64) {
  spec emptied = all_bits_if(summary == 0)
  spec stored = summary | (toggle_link(offset, first) & emptied)

  claim if summary == 0 { stored ^ (u64(offset) + 1) == first } else { stored == summary }
  claim first ^ ((first ^ u64(offset)) & emptied) == if summary == 0 { u64(offset) } else { first }
}

proof fn set_cell_is_summarized(blocks: Blocks, cell: Int) {
  spec slots = blocks.slots()

  require 0 <= cell < blocks.capacity()

  claim if blocks.is_set(cell) {
    has_bit(slots.summary(slots.held_by(cell / 4096)), cell / 64 % 64)
  }
}
