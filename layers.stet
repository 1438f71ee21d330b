// A bitmap with summaries above it, up to a single word.
//
// Level 0 is the bitmap. Each level above it has one bit for each word of the level below, which is
// set exactly when that word is nonzero. The 64 words beneath one word of level 1 are a group.
//
// Each call does the lowest two levels without branching on what they hold, and only loops over the
// rest when a whole group is empty. Every position that's passed in has to be below `size`.

import ./bits {
  all_bits_if, bit, bit_if, bits_above, bits_below, highest_position, lowest_position, word_shift,
}

// Each level uses up six bits of a position, and a Size has 56.
const max_levels = 10

type Levels = Int where 2 <= it <= max_levels

pub type Layers {
  pub readonly size: Size,
  // All the levels, end to end, from the bitmap up. Bits past the end of a level are always zero.
  pub readonly words: List<u64>,
  // Level n is words[starts[n]..starts[n + 1]].
  starts: [Size; max_levels + 1],
  levels: Levels,
}
  tested claim @is_laid_out()
  tested claim @summaries_are_exact()

pub fn Layers.new(size: Size) -> Layers {
  // Even a bitmap of one word gets a summary, so that other code can count on having one.
  var starts: [Size; max_levels + 1] = [0; max_levels + 1]
  var levels = 0, bits = size
  while levels < 2 or bits > 1 {
    words = bits.ceil_div(64)
    starts[levels + 1] = starts[levels] + words
    levels += 1
    bits = words
  }

  Layers { size, words: List.filled(starts[levels], u64(0)), starts, levels }
}

pub inline fn Layers.has(self, position: Size) -> Bool {
  @words[position >> word_shift] & bit(position) != 0
}

pub inline fn Layers.set(edit self, position: Size) {
  index = position >> word_shift
  @words[index] |= bit(position)
  var group = index >> word_shift
  edit summary = @words[@starts[1] + group]
  was_group_in_use = summary != 0
  summary |= bit(index)
  if was_group_in_use { return }

  for level in 2..@levels {
    edit word = @words[@starts[level] + (group >> word_shift)]
    was_in_use = word != 0
    word |= bit(group)
    if was_in_use { break }
    group >>= word_shift
  }
}

pub inline fn Layers.clear_if(edit self, is_wanted: Bool, position: Size) {
  index = position >> word_shift
  rest = @words[index] & ~bit_if(is_wanted, position)
  @words[index] = rest
  var group = index >> word_shift
  edit summary = @words[@starts[1] + group]
  summary &= ~bit_if(rest == 0, index)
  if summary != 0 { return }

  for level in 2..@levels {
    edit word = @words[@starts[level] + (group >> word_shift)]
    word &= ~bit(group)
    if word != 0 { break }
    group >>= word_shift
  }
}

// Returns the lowest set position that's at least `start`.
pub inline fn Layers.first_from(self, start: Size) -> Int? {
  index = start >> word_shift
  rest = @words[index] & ~bits_below(start)
  if rest != 0 { lowest_position(index, rest) } else { @next_after(start) }
}

// Returns the lowest set position above this one. If its own word has one, the summary leads back
// to that word, and otherwise on to another.
pub inline fn Layers.next_after(self, position: Size) -> Int? {
  index = position >> word_shift
  rest = @words[index] & bits_above(position)
  var group = index >> word_shift
  var summary = @word(1, group) & (bits_above(index) | bit_if(rest != 0, index))
  if summary == 0 {
    group = try @next_group(group)
    summary = @word(1, group)
  }

  found = lowest_position(group, summary)
  lowest_position(found, @words[found] & (rest | all_bits_if(rest == 0)))
}

// Climbs until a summary shows a later group in use, and then descends to it.
fn Layers.next_group(self, group: Size) -> Int? {
  var position = group
  for level in 2..@levels {
    index = position >> word_shift
    rest = @word(level, index) & bits_above(position)
    if rest != 0 {
      position = lowest_position(index, rest)
      for below in reverse 2..level { position = lowest_position(position, @word(below, position)) }
      return position
    }

    position = index
  }

  none
}

// Returns the highest set position that's at most `start`.
pub inline fn Layers.last_up_to(self, start: Size) -> Int? {
  index = start >> word_shift
  rest = @words[index] & ~bits_above(start)
  if rest != 0 { highest_position(index, rest) } else { @previous_before(start) }
}

// Returns the highest set position below this one.
pub inline fn Layers.previous_before(self, position: Size) -> Int? {
  index = position >> word_shift
  rest = @words[index] & bits_below(position)
  var group = index >> word_shift
  var summary = @word(1, group) & (bits_below(index) | bit_if(rest != 0, index))
  if summary == 0 {
    group = try @previous_group(group)
    summary = @word(1, group)
  }

  found = highest_position(group, summary)
  highest_position(found, @words[found] & (rest | all_bits_if(rest == 0)))
}

// Climbs until a summary shows an earlier group in use, and then descends to it.
fn Layers.previous_group(self, group: Size) -> Int? {
  var position = group
  for level in 2..@levels {
    index = position >> word_shift
    rest = @word(level, index) & bits_below(position)
    if rest != 0 {
      position = highest_position(index, rest)
      for below in reverse 2..level {
        position = highest_position(position, @word(below, position))
      }

      return position
    }

    position = index
  }

  none
}

pub fn Layers.summary_bytes(self) -> Int { 8 * (@words.size - @starts[1]) }

fn Layers.word(self, level: Size, index: Size) -> u64 { @words[@starts[level] + index] }

// The claims are written in terms of these definitions, which share no code with the layers.

pub spec fn Layers.count(self) -> Int { @words[..@starts[1]].sum(word => word.count_ones()) }

pub spec fn Layers.is_bit_set(self, level: Int, position: Int) -> Bool {
  (@words[@starts[level] + position / 64] >> (position % 64)) & 1 == 1
}

spec fn Layers.word_count(self, level: Int) -> Int { @starts[level + 1] - @starts[level] }

spec fn Layers.bit_count(self, level: Int) -> Int {
  if level == 0 { @size } else { @word_count(level - 1) }
}

// Each level has just enough words for its bits, and its spare bits are zero.
spec fn Layers.is_laid_out(self) -> Bool {
  @starts[0] == 0
    and @starts[@levels] == @words.size
    and @word_count(@levels - 1) <= 1
    and (every level in 0..@levels { @word_count(level) == (@bit_count(level) + 63) / 64 })
    and every level in 0..@levels {
      every spare in @bit_count(level)..64 * @word_count(level) { not @is_bit_set(level, spare) }
    }
}

spec fn Layers.summaries_are_exact(self) -> Bool {
  every level in 1..@levels {
    every index in 0..@word_count(level - 1) {
      @is_bit_set(level, index) == (@words[@starts[level - 1] + index] != 0)
    }
  }
}
