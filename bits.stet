// Arithmetic on the 64-bit words of a bitmap.
//
// A position splits into the index of its word, which is also its position in the summary above,
// and its place in that word.

part proofs/bits

pub const word_shift = 6
pub const place_mask = 63

// A block is the 64 words beneath one summary word. It means the same in both layouts.
pub const block_shift = 2 * word_shift
pub const block_cells = 1 << block_shift

pub fn bit(position: Size) -> u64 { u64(1) << (position & place_mask) }

// In a sparse set it's hard to predict whether a word is empty. These two let the answer choose
// bits, which costs much less than a branch that's often guessed wrong.
pub fn bit_if(is_wanted: Bool, position: Size) -> u64 {
  u64(Int(is_wanted)) << (position & place_mask)
}

pub fn all_bits_if(is_wanted: Bool) -> u64 { u64.wrap(-Int(is_wanted)) }

pub fn bits_above(position: Size) -> u64 { ~u64(1) <<% (position & place_mask) }
pub fn bits_below(position: Size) -> u64 { bit(position) - 1 }

// The bits from `first` to `last`, including both. They must be in the same word.
pub fn bits_between(first: Size, last: Size) -> u64 { ~(bits_below(first) | bits_above(last)) }

// The first position of the next word.
pub fn word_end(position: Size) -> Int { (position | place_mask) + 1 }

// A pattern is the 64 bits from any position on. This takes one from the word that has `start` and
// the word after it. It shifts twice, since one shift can't be by 64.
pub fn pattern_from(start: Int, first: u64, second: u64) -> u64 {
  place = start & place_mask
  (first >> place) | ((second <<% 1) <<% (place_mask - place))
}

// Returns a pattern's bits at their places in those two words.
pub fn split_pattern(start: Size, pattern: u64) -> (u64, u64) {
  place = start & place_mask
  (pattern <<% place, (pattern >> 1) >> (place_mask - place))
}

// Returns the position of the lowest bit of `word`, which is at `index` in its level. An empty word
// here would mean that a summary was wrong.
pub fn lowest_position(index: Size, word: u64) -> Int {
  require word != 0
  claim 64 * index <= result < 64 * index + 64 and has_bit(word, result % 64)
  claim every place in 0..result % 64 { not has_bit(word, place) }

  (index << word_shift) + word.trailing_zeros()
}

pub fn highest_position(index: Size, word: u64) -> Int {
  require word != 0
  claim 64 * index <= result < 64 * index + 64 and has_bit(word, result % 64)
  claim every place in result % 64 + 1..64 { not has_bit(word, place) }

  (index << word_shift) + (place_mask - word.leading_zeros())
}

// `simd` lets this use the processor's own way of counting bits, which is six times as fast.
pub simd fn count_bits(words: [u64]) -> Int {
  claim result == scan_count(words, 64 * words.size)

  var count = 0
  for index, word in words {
    // The words so far have been counted as a scan would count them.
    invariant count == scan_count(words, 64 * index) and count <= 64 * index

    proof passing_a_word(words, index)
    count += word.count_ones()
  }

  count
}

// With more words in use than this, it's quicker to count all 64 than to find each by its summary.
// AVX-512 counts eight at a time.
const max_sparse_words = 24
const max_sparse_words_avx512 = 6

// Counts the bits of the 64 words beneath a summary.
pub inline fn count_bits_beneath(summary: u64, words: [u64]) -> Int {
  require words.size == 64
  proved require every place in 0..64 { has_bit(summary, place) == (words[place] != 0) }
  claim result == scan_count(words, 4096)
  claim terminates
  claim never panics

  limit = if has_avx512() { max_sparse_words_avx512 } else { max_sparse_words }
  if summary.count_ones() > limit { return count_bits(words) }
  var count = 0, rest = summary
  spec var done = 0
  while rest != 0 {
    // The first `done` words have been counted, and `rest` is the summary of the others.
    invariant 0 <= done <= 64 and is_part(summary, rest, done, 64)
    invariant count == scan_count(words, 64 * done) and count <= 64 * done
    decreases 64 - done

    index = rest.trailing_zeros()
    proof {
      taking_the_lowest_bit(summary, rest, done)
      passing_empty_words(words, done, index)
      passing_a_word(words, index)
    }

    count += words[index].count_ones()
    rest &= rest - 1
    spec done = index + 1
  }

  proof passing_empty_words(words, done, 64)
  count
}

// Counts the bits below a position, which may be past the last word.
pub fn count_bits_below(words: [u64], position: Size) -> Int {
  claim result == scan_count(words, position)

  index = position >> word_shift
  if index >= words.size { return count_bits(words) }
  proof {
    counting_in_a_word(words, index, position % 64)
    counting_below(words[index], position)
  }

  prove scan_count(words[..index], 64 * index) == scan_count(words, 64 * index)
  count_bits(words[..index]) + (words[index] & bits_below(position)).count_ones()
}

// Returns the position of the bit that has `n` bits below it. The words must have one.
pub simd fn nth_bit(words: [u64], n: Size) -> Int {
  proved require n < scan_count(words, 64 * words.size)
  claim 0 <= result < 64 * words.size
  claim has_position(words, result) and scan_count(words, result) == n

  var index: Size = 0, rest = n
  loop {
    invariant index < words.size and rest == n - scan_count(words, 64 * index) and rest >= 0
    decreases words.size - index

    proof passing_a_word(words, index)
    count = words[index].count_ones()
    if rest < count {
      place = nth_place(words[index], rest)
      proof counting_in_a_word(words, index, place)
      return (index << word_shift) + place
    }

    rest -= count
    index += 1
  }
}

fn nth_place(word: u64, n: Size) -> Int {
  proved require n < word.count_ones()
  claim has_bit(word, result) and scan_count_in_word(word, result) == n

  var rest = word
  for dropped in 0..n {
    invariant is_top_of(word, rest) and rest.count_ones() == word.count_ones() - dropped

    proof dropping_a_bit(word, rest)
    rest &= rest - 1
  }

  proof {
    counting_dropped_bits(word, rest)
    counting_below(word, rest.trailing_zeros())
  }

  rest.trailing_zeros()
}

// The claims are written in terms of these definitions, which share no code with the arithmetic.

// Whether `word`, which is at `index` in its level, has the bit for this position.
pub spec fn is_among(position: Int, index: Int, word: u64) -> Bool {
  position / 64 == index and has_bit(word, position % 64)
}

// Whether all the bits of `word`, which is at `index` in its level, are for positions below `end`.
pub spec fn are_below(index: Int, word: u64, end: Int) -> Bool {
  every place in 0..64 {
    if has_bit(word, place) { 64 * index + place < end }
  }
}

// Whether a row of words has the bit at this position. It counts as empty beyond its end.
pub spec fn has_position(words: [u64], position: Int) -> Bool {
  has_bit(words.get(position / 64) else 0, position % 64)
}

// How many bits a plain scan finds below `end`.
pub spec fn scan_count(words: [u64], end: Int) -> Int {
  range_list(0, end).count(position => has_position(words, position))
}

// How many bits a plain scan of one word finds below `end`.
pub spec fn scan_count_in_word(word: u64, end: Int) -> Int {
  range_list(0, end).count(place => has_bit(word, place))
}
