import random

const section_cells = 65_536 * block_cells

// These two return whether the cell changed.
fn Blocks.set(edit self, cell: Size) -> Bool { @set_bits(cell / 64, bit(cell)) != 0 }
fn Blocks.clear(edit self, cell: Size) -> Bool { @clear_bits(cell / 64, bit(cell)) != 0 }

test "several bits of a word change at once, and the last to go free the slot" {
  var blocks = Blocks(2 * block_cells)
  expect blocks.set_bits(65, 0b0110) == 0b0110 and blocks.set_bits(65, 0b1100) == 0b1000
  expect blocks.clear_bits(65, 0b0011) == 0b0010 and blocks.clear_bits(1, 0b1111) == 0
  expect blocks.first_from(0) == 65 * 64 + 2
  expect blocks.clear_bits(65, 0b1111) == 0b1100
  expect not blocks.in_use.has(1) and blocks.slots_are_accounted_for()
}

test "a block's count is right however many of its words are in use" {
  var rng = random.new(each(1, 2, 3)), blocks = Blocks(2 * block_cells), count = 0
  var indexes = List.filled_by(64, place => 64 + place)
  rng.shuffle(edit indexes)
  for index in indexes {
    for _ in 0..=rng.below(100) { count += Int(blocks.set(64 * index + rng.below(64))) }

    // Block 0 isn't in use, though the directory gives it the same slot.
    expect blocks.count_in(1) == count and blocks.count_in(0) == 0
  }

  rng.shuffle(edit indexes)
  for index in indexes {
    for place in 0..64 { count -= Int(blocks.clear(64 * index + place)) }
    expect blocks.count_in(1) == count
  }
}

test "blocks that are far apart are kept side by side" {
  var blocks = Blocks(10 * block_cells)
  expect blocks.set(9 * block_cells + 65) and blocks.set(3) and not blocks.set(3)
  expect blocks.summaries[..3] == [0b10, 0b1, 0]
  expect blocks.words[1] == 0b10 and blocks.words[64] == 0b1000
}

test "a block takes the slot that was freed last, and nothing of its old owner's" {
  var blocks = Blocks(10 * block_cells)
  for block in 0..3 { _ = blocks.set(block * block_cells + 7) }
  expect blocks.clear(7) and blocks.clear(block_cells + 7)
  for block in 5..8 { _ = blocks.set(block * block_cells + 8) }
  expect blocks.directory[5..8] == [1, 0, 3]
  expect not blocks.has(5 * block_cells + 7)

  // Block 1 still names slot 1 in the directory, but that's block 5's now.
  expect not blocks.has(block_cells + 8) and not blocks.clear(block_cells + 8)
  expect blocks.first_from(block_cells) == 2 * block_cells + 7
  expect blocks.last_up_to(2 * block_cells - 1) is none
  expect blocks.has(5 * block_cells + 8)
}

test "cells that keep moving use no more slots than they need at one time" {
  var rng = random.new(1), blocks = Blocks(200 * block_cells), cells = [0; 5]
  for step in 0..500 {
    _ = blocks.clear(cells[step % 5])
    cells[step % 5] = rng.below(200 * block_cells)
    _ = blocks.set(cells[step % 5])
  }

  expect blocks.directory.all(offset => offset < 5)
}

// The cells crowd into each section in turn, so the sections' peaks come at different times.
test "each section uses just as many slots as it has needed at one time" {
  sections = 3
  var rng = random.new(each(1, 2, 3)), blocks = Blocks(sections * section_cells)
  var cells = List<Int>(), needed = List.filled(sections, 0), used = List.filled(sections, 0)
  for step in 0..3000 {
    if rng.below(60) < cells.size {
      _ = blocks.clear(cells.swap_remove(rng.below(cells.size)))
      continue
    }

    section = if rng.chance(0.8) { step / 500 % sections } else { rng.below(sections) }
    cell = section * section_cells + rng.below(100) * block_cells + rng.below(block_cells)
    if blocks.set(cell) { cells.push(cell) }

    held = Set.of(cells.filter(other => other / section_cells == section).map(c => c / block_cells))
    needed[section] = max(needed[section], held.size)
    used[section] = max(used[section], Int(blocks.directory[cell / block_cells]) + 1)
    expect used == needed
  }
}

// The second section has just three slots, and the first uses every offset that 16 bits can hold.
test "every block can be in use at once, and again after they've all been freed" {
  set_time_limit(120s)
  count = 65_536 + 3
  var rng = random.new(1), blocks = Blocks(section_cells + 2 * block_cells + 1)
  var cells =
    List.filled_by(count, block => block * block_cells + (count - 1 - block) % block_cells)
  for _ in 0..2 {
    rng.shuffle(edit cells)
    for cell in cells { expect blocks.set(cell) }

    // A slot that's freed in a full section is the only one that it has to give.
    for cell in [cells[0], section_cells + 2] { expect blocks.clear(cell) and blocks.set(cell) }

    expect blocks.slots_are_accounted_for()
    var from = 0
    for cell in cells.sorted() {
      expect blocks.first_from(from) == cell
      from = cell + 1
    }

    rng.shuffle(edit cells)
    for cell in cells { expect blocks.clear(cell) }
    expect blocks.first_from(0) is none and blocks.slots_are_accounted_for()
  }
}

// With so few places, cells often share a word or a block, and often lie at the edge of one.
type Place = Int where 0 <= it < 4
type Step { is_setting: Bool, block: Place, word: Place, bit: Place }
type Steps = List<Step> where it.size <= 40

test "blocks agree with a plain set" (steps: Steps) {
  edges = [0, 1, 62, 63]
  var blocks = Blocks(4 * block_cells), members = Set<Int>()
  for step in steps {
    cell = step.block * block_cells + edges[step.word] * 64 + edges[step.bit]
    if step.is_setting {
      expect blocks.set(cell) == not members.has(cell)
      members.add(cell)
    } else {
      // Clearing a member whenever there's one in the block keeps slots changing hands.
      cleared = members.keys().first_where(other => other / block_cells == step.block) else cell
      expect blocks.clear(cleared) == members.has(cleared)
      _ = members.swap_remove(cleared)
    }

    expect blocks.slots_are_accounted_for()
    for near in max(cell - 1, 0)..min(cell + 2, 4 * block_cells) {
      expect blocks.has(near) == members.has(near)
      expect blocks.first_from(near) == members.keys().filter(other => other >= near).min()
      expect blocks.last_up_to(near) == members.keys().filter(other => other <= near).max()
    }
  }
}

// Each slot is either held by just one block, or is empty and on its section's free list once.
fn Blocks.slots_are_accounted_for(self) -> Bool {
  var uses = List.filled(@summaries.size, 0)
  for block in 0..@in_use.size {
    if @in_use.has(block) { uses[block / 65_536 * 65_536 + Int(@directory[block])] += 1 }
  }

  for section, first in @first_free {
    start = 65_536 * section
    slots = min(@summaries.size - start, 65_536)
    var offset = first
    for _ in 0..slots {
      if offset >= u64(slots) { break }
      slot = start + Int(offset)
      if @words[64 * slot..64 * slot + 64].any(word => word != 0) { return false }
      uses[slot] += 1
      offset = @summaries[slot] ^ (offset + 1)
    }
  }

  uses.all(times => times == 1)
}
