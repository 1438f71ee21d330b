// The lemmas behind the claims in bitmap.stet. Most say how a plain scan's count moves.

part of bitmap

pub proof fn reading_a_word(bitmap: Bitmap, cell: Int) {
  require cell >= 0
  claim bitmap.is_set(cell) == has_bit(bitmap.word(cell / 64), cell % 64)
}

pub proof fn counts_rise(bitmap: Bitmap, low: Int, high: Int) {
  require 0 <= low <= high
  claim 0
    <= bitmap.scan_count(low)
    <= bitmap.scan_count(high)
    <= bitmap.scan_count(low) + high - low
}

proof fn counting_in_a_block(bitmap: Bitmap, block: Int, words: [u64], end: Int) {
  require block >= 0, 0 <= end <= 4096, bitmap.has_words(block, words)
  claim bitmap.scan_count(4096 * block + end)
    == bitmap.scan_count(4096 * block) + bits.scan_count(words, end)

  bits.counting_onward(
    cell => bitmap.is_set(cell),
    at => bits.has_position(words, at),
    4096 * block,
    end,
  )
}

proof fn setting_bits(before: Bitmap, after: Bitmap, index: Int, mask: u64) {
  require after.is_with_word(before, index, before.word(index) | mask)
  claim every cell in 0..before.capacity() {
    after.is_set(cell) == (before.is_set(cell) or bits.is_among(cell, index, mask))
      and bits.is_among(cell, index, mask & ~before.word(index))
        == (after.is_set(cell) != before.is_set(cell))
  } by {
    reading_a_word(before, cell)
    reading_a_word(after, cell)
  }
}

proof fn clearing_bits(before: Bitmap, after: Bitmap, index: Int, mask: u64) {
  require after.is_with_word(before, index, before.word(index) & ~mask)
  claim every cell in 0..before.capacity() {
    after.is_set(cell) == (before.is_set(cell) and not bits.is_among(cell, index, mask))
      and bits.is_among(cell, index, mask & before.word(index))
        == (after.is_set(cell) != before.is_set(cell))
  } by {
    reading_a_word(before, cell)
    reading_a_word(after, cell)
  }
}

spec fn Bitmap.word(self, index: Int) -> u64 {
  match self {
    :flat(layers) => layers.bitmap_word(index)
    :packed(blocks) => blocks.bitmap_word(index)
  }
}

spec fn Bitmap.is_with_word(self, before: Bitmap, index: Int, word: u64) -> Bool {
  @capacity() == before.capacity() and every other in 0..(before.capacity() + 63) / 64 {
    @word(other) == if other == index { word } else { before.word(other) }
  }
}

pub proof fn counting_a_change(fewer: Bitmap, more: Bitmap, index: Int, extra: u64, size: Int) {
  require differ_by(fewer, more, index, extra), bits.are_below(index, extra, size)
  require 0 <= 64 * index < size <= fewer.capacity()

  claim more.scan_count(size) == fewer.scan_count(size) + extra.count_ones()
  claim more.has_gained(fewer, index, extra.count_ones())
    and fewer.has_gained(more, index, -extra.count_ones())

  bits.counting_a_word(extra)
  bits.counting_a_part(extra, extra, min(size - 64 * index, 64), 64)
  prove every end in 0..fewer.capacity() + 1 {
    if end % 64 == 0 {
      more.scan_count(end)
        == fewer.scan_count(end) + if end > 64 * index { extra.count_ones() } else { 0 }
    }
  } by {
    counting_a_change_below(fewer, more, index, extra, end)
  }
}

proof fn counting_a_change_below(fewer: Bitmap, more: Bitmap, index: Int, extra: u64, end: Int) {
  require differ_by(fewer, more, index, extra), index >= 0, 0 <= end <= fewer.capacity()
  claim more.scan_count(end)
    == fewer.scan_count(end) + bits.scan_count_in_word(extra, max(0, min(end - 64 * index, 64)))

  if end > 0 {
    counting_a_change_below(fewer, more, index, extra, end - 1)
    prove more.scan_count(end) == more.scan_count(end - 1) + Int(more.is_set(end - 1))
  }
}
