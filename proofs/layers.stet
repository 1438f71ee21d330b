// The lemmas behind the claims in layers.stet.
//
// A change works upward. At each level just one summary bit may be wrong, and writing that bit
// leaves only the one above it in doubt.

part of layers

// The levels don't overlap, so a write changes one word of one level.
proof fn writing_a_word(
  before: [u64],
  after: [u64],
  starts: Starts,
  levels: Levels,
  level: Int,
  index: Int,
  word: u64,
) {
  require is_laid_out(starts, levels, before.size),
    0 <= level < levels,
    0 <= index < word_count(starts, level)
  require after == before.with_item_at(starts[level] + index, word)
  claim every n in 0..levels {
    every i in 0..1 << 62 {
      word_at(after, starts, n, i)
        == if n == level and i == index { word } else { word_at(before, starts, n, i) }
    }
  }
}

proof fn writing_the_bitmap(
  before: [u64],
  after: [u64],
  starts: Starts,
  levels: Levels,
  index: Int,
) {
  require is_laid_out(starts, levels, before.size), 0 <= index < starts[1]
  require after.size == before.size, after == before.with_item_at(index, after[index])
  require is_exact(before, starts, levels)

  claim is_exact_except(after, starts, levels, 1, index)
  claim every other in 0..starts[1] {
    word_at(after, starts, 0, other)
      == if other == index { after[index] } else { word_at(before, starts, 0, other) }
  }

  writing_a_word(before, after, starts, levels, 0, index, after[index])
}

proof fn writing_a_bit(
  before: [u64],
  after: [u64],
  starts: Starts,
  levels: Levels,
  level: Int,
  position: Int,
  is_set: Bool,
) {
  spec index = position / 64
  spec at = starts[level] + index

  require is_laid_out(starts, levels, before.size),
    1 <= level < levels,
    0 <= position < 64 * word_count(starts, level)
  require after.size == before.size, after == before.with_item_at(at, after[at])
  require bits.is_with_bit(before[at], after[at], position % 64, is_set)
  require is_set == (word_at(before, starts, level - 1, position) != 0)
  require is_exact_except(before, starts, levels, level, position)

  claim word_at(after, starts, level, index) == after[at]
  claim is_exact_except(after, starts, levels, level + 1, index)
  claim if (before[at] != 0) == (after[at] != 0) { is_exact(after, starts, levels) }
  claim has_same_bitmap(before, after, starts)

  writing_a_word(before, after, starts, levels, level, index, after[at])
  prove word_at(before, starts, level, index) == before[at]

  prove every n in 1..levels {
    every i in 0..64 * word_count(starts, n) {
      (n == level + 1 and i == index and (before[at] != 0) != (after[at] != 0))
        or is_summarized(after, starts, n, i)
    }
  }
}

proof fn summary_bit_is_exact(layers: Layers, level: Int, index: Int) {
  require 1 <= level < layers.levels, index >= 0
  claim bit_at(layers.words, layers.starts, level, index) == layers.is_in_use(level - 1, index)
  claim if layers.is_in_use(level - 1, index) { layers.is_in_use(level, index / 64) }
}

proof fn set_position_is_summarized(layers: Layers, position: Int) {
  claim if layers.is_set(position) {
    layers.is_in_use(0, position / 64) and bit_at(layers.words, layers.starts, 1, position / 64)
  }
}

// The position of the bit that stands for a block, in level 2 or one above it.
spec fn ancestor(block: Int, level: Int) -> Int {
  claim if block >= 0 { result >= 0 }

  if level <= 2 { block } else { ancestor(block, level - 1) / 64 }
}

// A block that's in use shows in every summary, up to the single word at the top.
proof fn ancestors_are_set(layers: Layers) {
  claim every block in 0..word_count(layers.starts, 1) {
    every level in 2..layers.levels {
      if layers.is_in_use(1, block) {
        bit_at(layers.words, layers.starts, level, ancestor(block, level))
      }
    }
  }

  claim every block in 0..word_count(layers.starts, 1) {
    if layers.is_in_use(1, block) { ancestor(block, layers.levels) == 0 }
  }
}
