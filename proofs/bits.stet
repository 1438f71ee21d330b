// The lemmas about a word's bits, which the other modules use too.

part of bits

// These let a proof talk about single bits in place of masks.

// `after` is `before` with the bit at this place set or cleared.
pub spec fn is_with_bit(before: u64, after: u64, place: Int, is_set: Bool) -> Bool {
  every other in 0..64 {
    has_bit(after, other) == if other == place { is_set } else { has_bit(before, other) }
  }
}

pub proof fn reading_a_bit(word: u64, position: Size) {
  claim (word & bit(position) != 0) == has_bit(word, position % 64)
}

pub proof fn setting_a_bit(word: u64, position: Size) {
  claim is_with_bit(word, word | bit(position), position % 64, true)
  claim word | bit(position) != 0
}

pub proof fn clearing_a_bit(word: u64, position: Size) {
  claim is_with_bit(word, word & ~bit(position), position % 64, false)
  claim (word & ~bit(position) != word) == has_bit(word, position % 64)
}

// `part` has the bits of `word` at the places from..to, and no others.
pub spec fn is_part(word: u64, part: u64, from: Int, to: Int) -> Bool {
  every place in 0..64 {
    has_bit(part, place) == (has_bit(word, place) and from <= place < to)
  }
}

pub proof fn masking_upward(word: u64, position: Size) {
  claim is_part(word, word & ~bits_below(position), position % 64, 64)
  claim is_part(word, word & bits_above(position), position % 64 + 1, 64)
}

pub proof fn masking_downward(word: u64, position: Size) {
  claim is_part(word, word & ~bits_above(position), 0, position % 64 + 1)
  claim is_part(word, word & bits_below(position), 0, position % 64)
}

pub proof fn masking_either_way(word: u64, position: Size, is_included: Bool) {
  spec own = bit_if(is_included, position)

  claim is_part(word, word & (bits_above(position) | own), position % 64 + Int(not is_included), 64)
  claim is_part(word, word & (bits_below(position) | own), 0, position % 64 + Int(is_included))
}

// Chooses what's left of a word, or another word if nothing is.
pub proof fn choosing_a_word(word: u64, mask: u64, other: u64) {
  spec rest = word & mask
  spec chooser = rest | all_bits_if(rest == 0)

  claim if rest != 0 { word & chooser == rest } else { other & chooser == other }
}

pub proof fn masking_between(first: Size, last: Size) {
  require first <= last and first / 64 == last / 64
  claim bits_between(first, last) != 0
  claim every place in 0..64 {
    has_bit(bits_between(first, last), place) == (first % 64 <= place <= last % 64)
  }
}

// The rest tie the processor's count of a word's bits to a plain scan.

// `part` gives the answers that `whole` does from `start` on.
pub proof fn counting_onward(
  whole: fn(Int) -> Bool,
  part: fn(Int) -> Bool,
  start: Int,
  length: Int,
) {
  require start >= 0, length >= 0, every at in 0..length { whole(start + at) == part(at) }
  claim range_list(0, start + length).count(whole)
    == range_list(0, start).count(whole) + range_list(0, length).count(part)

  if length > 0 { counting_onward(whole, part, start, length - 1) }
}

pub proof fn counting_a_word(word: u64) { claim word.count_ones() == scan_count_in_word(word, 64) }

pub proof fn counting_one_bit(word: u64, position: Size) {
  require word & ~bit(position) == 0
  claim word.count_ones() == Int(word != 0)
}

proof fn counting_below(word: u64, position: Size) {
  claim (word & bits_below(position)).count_ones() == scan_count_in_word(word, position % 64)

  masking_downward(word, position)
  counting_a_word(word & bits_below(position))
  counting_a_part(word, word & bits_below(position), position % 64, 64)
}

pub proof fn counting_a_part(word: u64, part: u64, limit: Int, end: Int) {
  require is_part(word, part, 0, limit), limit >= 0, 0 <= end <= 64
  claim scan_count_in_word(part, end) == scan_count_in_word(word, min(end, limit))

  if end > 0 { counting_a_part(word, part, limit, end - 1) }
}

proof fn counting_in_a_word(words: [u64], index: Int, end: Int) {
  require 0 <= index < words.size, 0 <= end <= 64
  claim scan_count(words, 64 * index + end)
    == scan_count(words, 64 * index) + scan_count_in_word(words[index], end)

  word = words[index]
  counting_onward(
    position => has_position(words, position),
    place => has_bit(word, place),
    64 * index,
    end,
  )
}

proof fn passing_a_word(words: [u64], index: Int) {
  require 0 <= index < words.size
  claim scan_count(words, 64 * (index + 1))
    == scan_count(words, 64 * index) + words[index].count_ones()

  counting_in_a_word(words, index, 64)
  counting_a_word(words[index])
}

proof fn passing_empty_words(words: [u64], from: Int, to: Int) {
  require 0 <= from <= to <= words.size, every index in from..to { words[index] == 0 }
  claim scan_count(words, 64 * to) == scan_count(words, 64 * from)

  if from < to {
    passing_empty_words(words, from, to - 1)
    passing_a_word(words, to - 1)
  }
}

proof fn taking_the_lowest_bit(word: u64, rest: u64, from: Int) {
  spec lowest = rest.trailing_zeros()

  require rest != 0, from >= 0, is_part(word, rest, from, 64)

  claim from <= lowest < 64 and every place in from..lowest { not has_bit(word, place) }
  claim is_part(word, rest & (rest - 1), lowest + 1, 64)
}

pub proof fn counting_past_the_end(words: [u64], end: Int) {
  require end >= 64 * words.size
  claim scan_count(words, end) == scan_count(words, 64 * words.size)
}

// `rest` is `word` without some of its lowest bits, and isn't empty.
spec fn is_top_of(word: u64, rest: u64) -> Bool {
  rest != 0 and rest == word & (rest | ~(rest -% 1))
}

proof fn dropping_a_bit(word: u64, rest: u64) {
  require is_top_of(word, rest), rest.count_ones() > 1
  claim (rest & (rest - 1)).count_ones() == rest.count_ones() - 1
  claim is_top_of(word, rest & (rest - 1)) by bits
}

proof fn counting_dropped_bits(word: u64, rest: u64) {
  require is_top_of(word, rest)
  claim has_bit(word, rest.trailing_zeros())
  claim (word & bits_below(rest.trailing_zeros())).count_ones()
    == word.count_ones() - rest.count_ones()

  place = rest.trailing_zeros()
  prove rest == word & ~bits_below(place) by bits
}
