// A bitmap with summaries above it, up to a single word.
//
// Level 0 is the bitmap. Each level above it has one bit for each word of the level below, which is
// set exactly when that word is nonzero. The 64 words beneath one word of level 1 are a block.
//
// The lowest two levels are written out. The loops over the rest only run when a whole block is
// empty, so they have functions of their own.

part proofs/layers

import ./bits {
  all_bits_if, bit, bit_if, bits_above, bits_below, highest_position, lowest_position, word_shift,
}

// Each level uses up six bits of a position, and a Size has 56.
const max_levels = 10

type Levels = Int where 2 <= it <= max_levels
type Starts = [Size; max_levels + 1]

pub type Layers {
  pub readonly size: Size,
  // All the levels, end to end, from the bitmap up. Bits past the end of a level are always zero.
  pub readonly words: List<u64>,
  // Level n is words[starts[n]..starts[n + 1]].
  starts: Starts,
  levels: Levels,
}
  where size <= 64 * starts[1]
    and starts[1] <= words.size
    and size <= 4096 * (words.size - starts[1])
  claim is_laid_out(@starts, @levels, @words.size) and @starts[1] == (@size + 63) / 64
  // A summary bit is set exactly when the word beneath it is nonzero.
  claim is_exact(@words, @starts, @levels)
  claim every spare in @size..64 * @starts[1] { not @is_set(spare) }

pub inline fn Layers.new(size: Size) -> Layers {
  claim result.size == size
  claim every position in 0..size { not result.is_set(position) }

  // Even a bitmap of one word gets a summary, so that other code can count on having one.
  var starts: Starts = [0; max_levels + 1]
  var levels = 0, positions = size
  while levels < 2 or positions > 1 {
    invariant 0 <= levels <= max_levels and starts[0] == 0
    invariant positions == if levels == 0 { size } else { word_count(starts, levels - 1) }
    invariant if levels > 0 { starts[1] == (size + 63) / 64 }
    invariant every level in 0..levels { starts[level] <= starts[level + 1] <= starts[levels] }
    invariant every level in 1..levels {
      word_count(starts, level) == (word_count(starts, level - 1) + 63) / 64
    }

    invariant every level in 1..levels - 1 { word_count(starts, level) > 1 }

    words = positions.ceil_div(64)
    starts[levels + 1] = starts[levels] + words
    levels += 1
    positions = words
  }

  Layers { size, words: List.filled(starts[levels], u64(0)), starts, levels }
}

pub inline fn Layers.has(self, position: Size) -> Bool {
  require position < @size
  claim result == @is_set(position)

  @words[position >> word_shift] & bit(position) != 0
}

pub inline fn Layers.read_word(self, index: Size) -> u64 {
  require index < @size.ceil_div(64)
  claim result == @bitmap_word(index)

  @words[index]
}

pub inline fn Layers.set(edit self, position: Size) {
  require position < @size
  claim every other in 0..@size {
    @is_set(other) == (other == position or (old self).is_set(other))
  }

  _ = @set_bits(position >> word_shift, bit(position))
}

// Sets these bits of one word of the bitmap, and returns those that were clear.
pub inline fn Layers.set_bits(edit self, index: Size, mask: u64) -> u64 {
  require index < @size.ceil_div(64)
  proved require mask != 0 and bits.are_below(index, mask, @size)
  claim result == mask & ~(old self).bitmap_word(index)
  claim @is_with_word(old self, index, (old self).bitmap_word(index) | mask)

  word = @words[index]
  @words[index] = word | mask
  proof writing_the_bitmap(old @words, @words, @starts, @levels, index)
  spec before = @words
  block = index >> word_shift
  edit summary = @words[@starts[1] + block]
  was_block_in_use = summary != 0
  summary |= bit(index)
  proof writing_a_bit(before, @words, @starts, @levels, 1, index, true)
  if not was_block_in_use { mark_in_use(edit @words, @starts, @levels, block) }
  mask & ~word
}

// This and mark_empty aren't methods, since the summaries aren't exact until they return.
fn mark_in_use(edit words: [u64], starts: Starts, levels: Levels, block: Size) {
  proved require is_laid_out(starts, levels, words.size) and block < word_count(starts, 1)
  proved require is_exact_except(words, starts, levels, 2, block)
  proved require word_at(words, starts, 1, block) != 0
  claim is_exact(words, starts, levels) and has_same_bitmap(old words, words, starts)

  var position = block
  for level in 2..levels {
    invariant position < word_count(starts, level - 1)

    // The word beneath is in use, and its bit in this level is the only one that may be wrong.
    invariant word_at(words, starts, level - 1, position) != 0
      and is_exact_except(words, starts, levels, level, position)

    spec before = words
    edit word = words[starts[level] + (position >> word_shift)]
    was_in_use = word != 0
    word |= bit(position)
    proof writing_a_bit(before, words, starts, levels, level, position, true)
    if was_in_use { break }
    position >>= word_shift
  }
}

pub inline fn Layers.clear_if(edit self, is_wanted: Bool, position: Size) {
  require position < @size
  claim every other in 0..@size {
    @is_set(other) == ((old self).is_set(other) and not (is_wanted and other == position))
  }

  proof bits.setting_a_bit(0, position)
  _ = @clear_bits(position >> word_shift, bit_if(is_wanted, position))
}

// Clears these bits of one word of the bitmap, and returns those that were set.
pub inline fn Layers.clear_bits(edit self, index: Size, mask: u64) -> u64 {
  require index < @size.ceil_div(64)
  claim result == mask & (old self).bitmap_word(index)
  claim @is_with_word(old self, index, (old self).bitmap_word(index) & ~mask)

  prove is_summarized(@words, @starts, 1, index)
  word = @words[index]
  rest = word & ~mask
  prove if rest != 0 { has_bit(@words[@starts[1] + index / 64], index % 64) }
  @words[index] = rest
  proof writing_the_bitmap(old @words, @words, @starts, @levels, index)
  spec before = @words
  block = index >> word_shift
  edit summary = @words[@starts[1] + block]
  summary &= ~bit_if(rest == 0, index)
  is_block_empty = summary == 0
  proof writing_a_bit(before, @words, @starts, @levels, 1, index, rest != 0)
  if is_block_empty { mark_empty(edit @words, @starts, @levels, block) }
  mask & word
}

fn mark_empty(edit words: [u64], starts: Starts, levels: Levels, block: Size) {
  proved require is_laid_out(starts, levels, words.size) and block < word_count(starts, 1)
  proved require is_exact_except(words, starts, levels, 2, block)
  proved require word_at(words, starts, 1, block) == 0
  claim is_exact(words, starts, levels) and has_same_bitmap(old words, words, starts)

  var position = block
  for level in 2..levels {
    invariant position < word_count(starts, level - 1)

    // The word beneath is empty, and its bit in this level is the only one that may be wrong.
    invariant word_at(words, starts, level - 1, position) == 0
      and is_exact_except(words, starts, levels, level, position)

    spec before = words
    edit word = words[starts[level] + (position >> word_shift)]
    proof bits.clearing_a_bit(word, position)
    word &= ~bit(position)
    is_in_use = word != 0
    proof writing_a_bit(before, words, starts, levels, level, position, false)
    if is_in_use { break }
    position >>= word_shift
  }
}

// Returns the lowest set position that's at least `start`. This is a flat set's upward search. It
// asks the summary before the bitmap, which may be too large for the cache.
pub fn Layers.first_from(self, start: Size) -> Int? {
  require start < @size
  claim if result is some(answer) { @is_set(answer) and start <= answer < @size }
  claim every other in start..@size {
    if @is_set(other) { result is some(answer) and answer <= other }
  } by {
    set_position_is_summarized(self, other)
  }

  index = start >> word_shift
  block = index >> word_shift
  summary = @word(1, block)
  proof {
    bits.reading_a_bit(summary, index)
    bits.masking_upward(summary, index)
    bits.masking_upward(@words[index], start)
  }

  if summary & bit(index) != 0 {
    rest = @words[index] & ~bits_below(start)
    if rest != 0 { return lowest_position(index, rest) }
  }

  found = try @lowest_word(block, summary & bits_above(index))
  lowest_position(found, @words[found])
}

// Returns the lowest set position above this one. A packed set uses this to find its next block in
// use. That bitmap fits in the cache, so this reads it first, and has fewer branches than
// first_from. If the position's own word has an answer, the summary leads back to that word, and
// otherwise onward.
pub inline fn Layers.first_above(self, position: Size) -> Int? {
  require position < @size
  claim if result is some(answer) { @is_set(answer) and position < answer < @size }
  claim every other in position + 1..@size {
    if @is_set(other) { result is some(answer) and answer <= other }
  } by {
    set_position_is_summarized(self, other)
  }

  index = position >> word_shift
  block = index >> word_shift
  rest = @words[index] & bits_above(position)
  candidates = @word(1, block) & (bits_above(index) | bit_if(rest != 0, index))
  proof {
    bits.masking_upward(@words[index], position)
    bits.masking_either_way(@word(1, block), index, rest != 0)
  }

  prove (rest != 0) == bits.is_among(index, block, candidates) by {
    summary_bit_is_exact(self, 1, index)
  }

  found = try @lowest_word(block, candidates)
  prove (found == index) == (rest != 0)
  proof bits.choosing_a_word(@words[index], bits_above(position), @words[found])
  lowest_position(found, @words[found] & (rest | all_bits_if(rest == 0)))
}

// Returns the lowest of these words of a block, or else the nearest word in use above the block.
fn Layers.lowest_word(self, block: Size, candidates: u64) -> Int? {
  proved require @are_in_use(block, candidates)
  claim if result is some(answer) {
    @is_in_use(0, answer) and (answer / 64 > block or bits.is_among(answer, block, candidates))
  }

  claim every other in 0..word_count(@starts, 0) {
    if @is_in_use(0, other) and (other / 64 > block or bits.is_among(other, block, candidates)) {
      result is some(answer) and answer <= other
    }
  } by {
    summary_bit_is_exact(self, 1, other)
  }

  if candidates != 0 { return lowest_position(block, candidates) }
  found = try @next_block(block)
  proof summary_bit_is_exact(self, 1, lowest_position(found, @word(1, found)))
  lowest_position(found, @word(1, found))
}

// Climbs until a summary shows a later block in use, and then descends to it.
fn Layers.next_block(self, block: Size) -> Int? {
  proved require block < word_count(@starts, 1)
  claim if result is some(answer) { answer > block and @is_in_use(1, answer) }
  claim every other in block + 1..word_count(@starts, 1) {
    if @is_in_use(1, other) { result is some(answer) and answer <= other }
  }

  // It reads at most one word of each level on the way up, and one on the way down.
  claim Layers.word.calls.size <= 2 * (@levels - 2)

  proof ancestors_are_set(self)
  var position = block
  for level in 2..@levels {
    // No later block beneath this position is in use.
    invariant position == ancestor(block, level) and position < word_count(@starts, level - 1)
    invariant every other in block + 1..word_count(@starts, 1) {
      if @is_in_use(1, other) { ancestor(other, level) > position }
    }

    index = position >> word_shift
    rest = @word(level, index) & bits_above(position)
    proof bits.masking_upward(@word(level, index), position)
    if rest != 0 {
      position = lowest_position(index, rest)
      for below in reverse 2..level {
        invariant position > ancestor(block, below) and bit_at(@words, @starts, below, position)
        invariant every other in block + 1..word_count(@starts, 1) {
          if @is_in_use(1, other) { position <= ancestor(other, below) }
        }

        proof summary_bit_is_exact(self, below + 1, position)
        position = lowest_position(position, @word(below, position))
      }

      proof summary_bit_is_exact(self, 2, position)
      return position
    }

    position = index
  }

  none
}

// Returns the highest set position that's at most `start`. It's first_from, going downward.
pub fn Layers.last_up_to(self, start: Size) -> Int? {
  require start < @size
  claim if result is some(answer) { @is_set(answer) and 0 <= answer <= start }
  claim every other in 0..start + 1 {
    if @is_set(other) { result is some(answer) and answer >= other }
  } by {
    set_position_is_summarized(self, other)
  }

  index = start >> word_shift
  block = index >> word_shift
  summary = @word(1, block)
  proof {
    bits.reading_a_bit(summary, index)
    bits.masking_downward(summary, index)
    bits.masking_downward(@words[index], start)
  }

  if summary & bit(index) != 0 {
    rest = @words[index] & ~bits_above(start)
    if rest != 0 { return highest_position(index, rest) }
  }

  found = try @highest_word(block, summary & bits_below(index))
  highest_position(found, @words[found])
}

// Returns the highest set position below this one. It's first_above, going downward.
pub inline fn Layers.last_below(self, position: Size) -> Int? {
  require position < @size
  claim if result is some(answer) { @is_set(answer) and 0 <= answer < position }
  claim every other in 0..position {
    if @is_set(other) { result is some(answer) and answer >= other }
  } by {
    set_position_is_summarized(self, other)
  }

  index = position >> word_shift
  block = index >> word_shift
  rest = @words[index] & bits_below(position)
  candidates = @word(1, block) & (bits_below(index) | bit_if(rest != 0, index))
  proof {
    bits.masking_downward(@words[index], position)
    bits.masking_either_way(@word(1, block), index, rest != 0)
  }

  prove (rest != 0) == bits.is_among(index, block, candidates) by {
    summary_bit_is_exact(self, 1, index)
  }

  found = try @highest_word(block, candidates)
  prove (found == index) == (rest != 0)
  proof bits.choosing_a_word(@words[index], bits_below(position), @words[found])
  highest_position(found, @words[found] & (rest | all_bits_if(rest == 0)))
}

// Returns the highest of these words of a block, or else the nearest word in use below the block.
fn Layers.highest_word(self, block: Size, candidates: u64) -> Int? {
  proved require @are_in_use(block, candidates)
  claim if result is some(answer) {
    @is_in_use(0, answer) and (answer / 64 < block or bits.is_among(answer, block, candidates))
  }

  claim every other in 0..word_count(@starts, 0) {
    if @is_in_use(0, other) and (other / 64 < block or bits.is_among(other, block, candidates)) {
      result is some(answer) and answer >= other
    }
  } by {
    summary_bit_is_exact(self, 1, other)
  }

  if candidates != 0 { return highest_position(block, candidates) }
  found = try @previous_block(block)
  proof summary_bit_is_exact(self, 1, highest_position(found, @word(1, found)))
  highest_position(found, @word(1, found))
}

// Climbs until a summary shows an earlier block in use, and then descends to it.
fn Layers.previous_block(self, block: Size) -> Int? {
  proved require block < word_count(@starts, 1)
  claim if result is some(answer) { answer < block and @is_in_use(1, answer) }
  claim every other in 0..block {
    if @is_in_use(1, other) { result is some(answer) and answer >= other }
  }

  // It reads at most one word of each level on the way up, and one on the way down.
  claim Layers.word.calls.size <= 2 * (@levels - 2)

  proof ancestors_are_set(self)
  var position = block
  for level in 2..@levels {
    // No earlier block beneath this position is in use.
    invariant position == ancestor(block, level) and position < word_count(@starts, level - 1)
    invariant every other in 0..block {
      if @is_in_use(1, other) { ancestor(other, level) < position }
    }

    index = position >> word_shift
    rest = @word(level, index) & bits_below(position)
    proof bits.masking_downward(@word(level, index), position)
    if rest != 0 {
      position = highest_position(index, rest)
      for below in reverse 2..level {
        invariant position < ancestor(block, below) and bit_at(@words, @starts, below, position)
        invariant every other in 0..block {
          if @is_in_use(1, other) { position >= ancestor(other, below) }
        }

        proof summary_bit_is_exact(self, below + 1, position)
        position = highest_position(position, @word(below, position))
      }

      proof summary_bit_is_exact(self, 2, position)
      return position
    }

    position = index
  }

  none
}

// Returns a block's words. The last block may have fewer than 64.
pub inline fn Layers.words_of(self, block: Size) -> [u64] {
  require block < @size.ceil_div(4096)
  claim result.size <= 64
  claim every place in 0..64 {
    (result.get(place) else 0) == @bitmap_word(64 * block + place)
  }

  start = block << word_shift
  @words[start..min(start + 64, @starts[1])]
}

pub fn Layers.summary_bytes(self) -> Int {
  spec bitmap_words = (@size + 63) / 64

  claim result == 8 * (@words.size - bitmap_words)
  claim if bitmap_words <= 4096 { result <= 8 * ((bitmap_words + 63) / 64 + 1) }
  claim 63 * result <= 8 * (bitmap_words + 63 * 9)

  8 * (@words.size - @starts[1])
}

// Searches read every summary word through this, since their claims count its calls.
fn Layers.word(self, level: Size, index: Size) -> u64 {
  proved require level < @levels and index < word_count(@starts, level)
  claim result == word_at(@words, @starts, level, index)

  @words[@starts[level] + index]
}

// The claims are written in terms of these definitions, which share no code with the layers.

pub spec fn Layers.is_set(self, position: Int) -> Bool { bit_at(@words, @starts, 0, position) }

pub spec fn Layers.bitmap_word(self, index: Int) -> u64 { word_at(@words, @starts, 0, index) }

// The bitmap is `before`'s with this word written.
pub spec fn Layers.is_with_word(self, before: Layers, index: Int, word: u64) -> Bool {
  every other in 0..(before.size + 63) / 64 {
    @bitmap_word(other) == if other == index { word } else { before.bitmap_word(other) }
  }
}

spec fn bit_at(words: [u64], starts: Starts, level: Int, position: Int) -> Bool {
  position >= 0 and has_bit(word_at(words, starts, level, position / 64), position % 64)
}

// A level counts as empty beyond its ends.
spec fn word_at(words: [u64], starts: Starts, level: Int, index: Int) -> u64 {
  if 0 <= index < word_count(starts, level) { words.get(starts[level] + index) else 0 } else { 0 }
}

spec fn word_count(starts: Starts, level: Int) -> Int {
  if 0 <= level < max_levels { starts[level + 1] - starts[level] } else { 0 }
}

// The levels lie end to end. Each summary has just enough words for the level below it, and the
// last is the first that fits in one word.
spec fn is_laid_out(starts: Starts, levels: Levels, total: Int) -> Bool {
  starts[0] == 0
    and starts[levels] == total
    and (every level in 0..levels { starts[level] <= starts[level + 1] <= total })
    and (every level in 1..levels {
      word_count(starts, level) == (word_count(starts, level - 1) + 63) / 64
    })
    and (every level in 1..levels - 1 { word_count(starts, level) > 1 })
    and word_count(starts, levels - 1) <= 1
}

spec fn is_exact(words: [u64], starts: Starts, levels: Levels) -> Bool {
  every level in 1..levels {
    every index in 0..64 * word_count(starts, level) { is_summarized(words, starts, level, index) }
  }
}

spec fn is_summarized(words: [u64], starts: Starts, level: Int, index: Int) -> Bool {
  bit_at(words, starts, level, index) == (word_at(words, starts, level - 1, index) != 0)
}

// Every summary bit is right, except perhaps bit `stale` of `stale_level`.
spec fn is_exact_except(
  words: [u64],
  starts: Starts,
  levels: Levels,
  stale_level: Int,
  stale: Int,
) -> Bool {
  every level in 1..levels {
    every index in 0..64 * word_count(starts, level) {
      (level == stale_level and index == stale) or is_summarized(words, starts, level, index)
    }
  }
}

spec fn has_same_bitmap(before: [u64], after: [u64], starts: Starts) -> Bool {
  every index in 0..starts[1] {
    word_at(after, starts, 0, index) == word_at(before, starts, 0, index)
  }
}

spec fn Layers.is_in_use(self, level: Int, index: Int) -> Bool {
  word_at(@words, @starts, level, index) != 0
}

// `candidates` is part of this block's summary.
spec fn Layers.are_in_use(self, block: Int, candidates: u64) -> Bool {
  block < word_count(@starts, 1) and every place in 0..64 {
    if has_bit(candidates, place) { has_bit(word_at(@words, @starts, 1, block), place) }
  }
}
