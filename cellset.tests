// The helpers that several sections use come first, and any other is beside its tests. The sections
// are on single cells, searches, picks and counts, ranges, patterns, walks and memory. The last
// compares the set with the plain version in model.tests.

import random
import sim
import tasks
import ./blocks { Blocks }
import ./model { Model, pattern_of }

// ---- Helpers that several sections use ----

// The test runs once with the layout that callers get, and once packed.
fn any_empty_set(size: Size) -> CellSet {
  if each(false, true) { packed_set(size) } else { CellSet(size) }
}

fn set_of(size: Size, members: [Int]) -> CellSet {
  var cells = any_empty_set(size)
  for cell in members { cells.set(cell) }
  cells
}

// Only large sets are packed, but a small one is much quicker to check in full.
fn packed_set(size: Size) -> CellSet {
  CellSet { size, count: 0, bitmap: :packed(Blocks(size)), counts: Counts(size) }
}

// An empty set of this size has to refuse the call, in either layout.
fn expect_refusal(size: Size, call: concurrent fn(edit CellSet)) {
  empty = any_empty_set(size)
  expect_panic(() => {
    var cells = copy empty
    call(edit cells)
  })
}

fn expect_panic(call: concurrent fn()) {
  sim.allow_panics(1)
  expect tasks.isolated(call) fails tasks.StopReport { .. }
}

// Every level, end to end, with a packed set's blocks put back in order.
fn CellSet.words(self) -> List<u64> {
  match @bitmap {
    :flat(layers) => layers.words
    :packed(blocks) => {
      var bitmap = List.filled(blocks.words.size, u64(0))
      var summaries = List.filled(blocks.summaries.size, u64(0))
      for block, offset in blocks.directory {
        if not blocks.in_use.has(block) { continue }
        slot = block / 65_536 * 65_536 + Int(offset)
        summaries[block] = blocks.summaries[slot]
        bitmap[64 * block..64 * block + 64].copy_from(blocks.words[64 * slot..64 * slot + 64])
      }

      expect bitmap[(@size + 63) / 64..].all(word => word == 0)
      bitmap.truncate((@size + 63) / 64)
      bitmap + summaries + blocks.in_use.words
    }
  }
}

const region_cells = 1 << 19
const district_cells = 1 << 25

// The cells on each side of every region's start, and the set's last cell, in order.
fn region_edges(size: Size) -> List<Int> {
  var edges: List<Int> = [size - 1]
  for start in 0..=size by region_cells { edges.extend([start - 1, start, start + 1]) }
  Set.of(edges.filter(cell => 0 <= cell < size)).keys().sorted()
}

// ---- Making a set, and single cells ----

test "a size that's negative or above 2^56 is refused" {
  size: Int = each(-1, (1 << 56) + 1)
  expect_panic(() => { _ = CellSet(size) })
}

test "a cell stays as it was last left" {
  var cells = any_empty_set(100)
  expect cells.is_empty() and not cells.has(70)
  cells.set(70)
  cells.set(70)
  expect cells.has(70) and not cells.has(6) and cells.count == 1 and not cells.is_empty()
  cells.clear(70)
  cells.clear(70)
  expect cells.is_empty() and not cells.has(70)
}

// slow/compare.sh times these loops.
test "two million neighboring cells can be set one by one, and then cleared" {
  (size, low) = each((1_000_000_000, 0), (4_000_000, 0), (1_000_000_000, 12_345))
  var cells = CellSet(size)
  for cell in low..low + 2_000_000 { cells.set(cell) }
  expect cells.count == 2_000_000 and cells.count_range(low, low + 2_000_000) == 2_000_000
  for cell in low..low + 2_000_000 { cells.clear(cell) }
  expect cells.count == 0 and cells.count_range(0, size - 1) == 0
}

test "no number outside the range is set" {
  size = each(0, 1, 63, 64, 65)
  cells = set_of(size, List.filled_by(size, cell => cell))
  expect cells.count == size
  for cell in [Int.min_value(), -64, -1, size, size + 64, Int.max_value()] {
    expect not cells.has(cell)
  }
}

// Cells 100 to 127 have bits in the bitmap's last word, and 128 would land in the summary.
test "a cell outside the range can't be set or cleared" {
  cell = each(-1, 100, 127, 128)
  is_setting = each(true, false)
  expect_refusal(100, cells => if is_setting { cells.set(cell) } else { cells.clear(cell) })
}

test "a copy stays as it was when the original changes" {
  var cells = CellSet(1_000_000_000)
  for cell in [7, 600_000_000] { cells.set(cell) }
  kept = copy cells
  cells.clear(7)
  expect cells.set_range(4096, 4100) == 4
  expect cells.count == 5 and cells.first() == 4096 and cells.nth(4) == 600_000_000
  expect kept.count == 2 and kept.first() == 7 and kept.nth(1) == 600_000_000
  expect not kept.has(4096)
}

test "cell numbers can pass 2^32" {
  var cells = CellSet(4_294_967_396)
  cells.set(5)
  expect cells.write_pattern(4_294_967_294, 0xb) == 3
  expect cells.nth(3) == 4_294_967_297 and cells.count_range(0, 4_294_967_296) == 3
  expect cells.next_after(5) == 4_294_967_294
  expect cells.previous_before(4_294_967_297) == 4_294_967_295
  expect cells.clear_range(6, 4_294_967_396) == 3 and cells.last() == 5
}

test "a summary bit stays set until the last cell beneath it is cleared" {
  // These 130 cells take three words, and the fourth word is their summary.
  var cells = CellSet(130)
  for cell in [64, 65, 129] { cells.set(cell) }
  expect cells.words() == [0, 0b11, 0b10, 0b110]
  cells.clear(64)
  expect cells.words() == [0, 0b10, 0b10, 0b110]
  cells.clear(65)
  expect cells.words() == [0, 0, 0b10, 0b100]
}

// ---- Searches ----

test "a search passes over the cell that it starts from" {
  cells = set_of(1000, [3, 64, 999])
  expect cells.first() == 3 and cells.last() == 999
  expect cells.next_after(2) == 3 and cells.next_after(3) == 64 and cells.next_after(64) == 999
  expect cells.previous_before(65) == 64 and cells.previous_before(64) == 3
  expect cells.next_after(999) is none and cells.previous_before(3) is none
}

test "a search of an empty set finds nothing" {
  size = each(0, 1, 64, 65, 4097)
  cells = any_empty_set(size)
  expect cells.first() is none and cells.last() is none
  for from in [Int.min_value(), -2, -1, 0, 1, size - 1, size, Int.max_value()] {
    expect cells.next_after(from) is none and cells.previous_before(from) is none
  }
}

test "a search can start outside the range" {
  size = each(1, 63, 64, 65, 4096, 4097)
  cells = set_of(size, [0, size - 1])
  for below in [Int.min_value(), -2, -1] {
    expect cells.next_after(below) == 0 and cells.previous_before(below) is none
  }

  for above in [size, size + 1, Int.max_value()] {
    expect cells.previous_before(above) == size - 1 and cells.next_after(above) is none
  }
}

// From two levels to six.
const depth_sizes = [2, 64, 65, 4096, 4097, 262_144, 262_145, 1 << 24, (1 << 24) + 1, (1 << 30) + 1]

test "a lone cell is found from the far end, at every depth" {
  size = each(depth_sizes)
  expect set_of(size, [size - 1]).next_after(0) == size - 1
  expect set_of(size, [0]).previous_before(size - 1) == 0
}

test "a cleared cell leaves no trace for a search to follow, at every depth" {
  size = each(depth_sizes)
  var cells = set_of(size, [0, size - 1])
  cells.clear(size - 1)
  expect cells.next_after(0) is none and cells.last() == 0
  cells.set(size - 1)
  cells.clear(0)
  expect cells.previous_before(size - 1) is none and cells.first() == size - 1
}

// Each gap gives another density, from every cell down to one cell in several summary words.
test "a search, a count and a pick at every cell agree with a plain scan" {
  size = each(1, 63, 64, 65, 128, 191, 4095, 4096, 4097, 20_001)
  gap = each(1, 2, 50, 700, 9000)
  var rng = random.new(u64(size * gap))
  is_set = List.filled_by(size, _ => rng.below(gap) == 0)
  var cells = any_empty_set(size)
  for cell in 0..size {
    if is_set[cell] { cells.set(cell) }
  }

  var seen: Int? = none, below = 0
  for cell in 0..size {
    expect cells.has(cell) == is_set[cell] and cells.previous_before(cell) == seen
    expect cells.count_range(0, cell) == below
    if is_set[cell] {
      expect cells.nth(below) == cell
      seen = cell
      below += 1
    }
  }

  expect cells.last() == seen
  seen = none
  for cell in reverse 0..size {
    expect cells.next_after(cell) == seen
    if is_set[cell] { seen = cell }
  }

  expect cells.first() == seen
}

// ---- Picks and counts ----

test "a count includes the low end of its range and not the high one, and takes any numbers" {
  cells = set_of(130, [0, 63, 64, 129])
  expect cells.count_range(0, 64) == 2 and cells.count_range(63, 65) == 2
  expect cells.count_range(64, 129) == 1
  expect cells.count_range(64, 64) == 0 and cells.count_range(100, 10) == 0
  expect cells.count_range(Int.min_value(), Int.max_value()) == 4
  expect cells.count_range(Int.max_value(), Int.min_value()) == 0
  expect cells.count_range(-5, 0) == 0 and cells.count_range(130, 200) == 0
  expect any_empty_set(0).count_range(0, 0) == 0
}

test "positions give the set cells in order, and other numbers give none" {
  cells = set_of(130, [0, 63, 64, 129])
  for position, cell in [0, 63, 64, 129] { expect cells.nth(position) == cell }
  for position in [Int.min_value(), -1, 4, Int.max_value()] { expect cells.nth(position) is none }
  expect any_empty_set(each(0, 130)).nth(0) is none
}

test "counts give the positions of a strip's cells" {
  var cells = CellSet(1_000_000_000)
  for row in 16_000..16_050 {
    for column in 16_000..16_080 { cells.set(row * 32_000 + column) }
  }

  expect cells.nth(85) == 512_048_005
  expect cells.count_range(512_320_000, 512_640_000) == 800
  expect cells.count_range(0, 512_320_000) == 800 and cells.nth(800) == 512_336_000
}

// Each rectangle is a number of rows and the column that it ends at. It has the even ones from 500.
// test/timed/picks.stet goes on to pick a million times from each of these patches.
test "a pick finds its cell in a tall patch" {
  (width, top, rectangles, picked) = each(
    (4096, 128_000, [(120, 504), (8, 1440)].list(), 524_788_326),
    (4096, 128_000, [(125, 564)].list(), 524_444_190),
    (4000, 131_072, [(125, 564)].list(), 524_440_542),
  )
  var cells = CellSet(1_000_000_000), row = top
  for (rows, end) in rectangles {
    for _ in 0..rows {
      for column in 500..end by 2 { cells.set(row * width + column) }
      row += 1
    }
  }

  expect cells.count == 4000 and cells.nth(0) == 524_288_500
  cells.clear(524_288_500)
  cells.set(524_288_501)
  expect cells.nth(1237) == picked
}

// These are on each side of the sizes at which another region or district gets a count.
fn any_counted_size() -> Size {
  each(region_cells, 3 * region_cells, district_cells, 2 * district_cells) + each(-1, 0, 1)
}

test "cells at the edges of regions are picked and counted on the right side" {
  size = any_counted_size()
  members = region_edges(size)
  var cells = set_of(size, members)
  for position, cell in members {
    expect cells.nth(position) == cell and cells.count_range(0, cell) == position
    expect cells.count_range(cell, size) == members.size - position
  }

  for position, cell in members {
    expect cells.nth(0) == cell and cells.count_range(0, size - 1) == members.size - 1 - position
    cells.clear(cell)
  }
}

// A heap moves the position at which picks start to come from the region's far end. The second
// region is the last whole one, and may have a part of another after it.
test "picks and counts are right all through a region, wherever most of its cells are" {
  size = 2 * region_cells + each(0, 100 * 4096 + 70)
  heap = region_cells + each(0, 63, 64, 127) * 4096
  var rng = random.new(u64(heap))
  trail = List.filled_by(300, _ => rng.between(region_cells - 4096, size - 1))
  members = Set.of(trail + List.filled_by(400, n => heap + 7 * n)).keys().sorted()
  cells = set_of(size, members)
  for position, cell in members {
    expect cells.nth(position) == cell and cells.count_range(0, cell) == position
    expect cells.count_range(cell + 1, size) == members.size - 1 - position
  }
}

// ---- Ranges ----

test "setting or clearing a range returns how many cells it changed" {
  var cells = set_of(130, [0, 63, 64, 129])
  expect cells.set_range(60, 130) == 67
  expect cells.set_range(60, 130) == 0
  expect cells.count == 71 and cells.nth(1) == 60 and cells.nth(70) == 129
  expect cells.next_after(129) is none
  expect cells.clear_range(1, 129) == 69
  expect cells.count == 2 and cells.next_after(0) == 129
}

test "an empty range changes nothing" {
  var cells = set_of(130, [0, 64]), nothing = any_empty_set(0)
  for at in [0, 1, 64, 65, 130] {
    expect cells.set_range(at, at) == 0 and cells.clear_range(at, at) == 0
  }

  expect cells.count == 2 and cells.has(0) and cells.has(64)
  expect nothing.set_range(0, 0) == 0 and nothing.clear_range(0, 0) == 0
}

test "a range that's backward or reaches outside the set can't be set or cleared" {
  (low, high) = each((-1, 5), (0, 131), (9, 8), (131, 131))
  is_setting = each(true, false)
  expect_refusal(130, cells => {
    _ = if is_setting { cells.set_range(low, high) } else { cells.clear_range(low, high) }
  })
}

test "a range can cross from one section to the next" {
  var cells = CellSet(1_000_000_000)
  for cell in [7, 999_999_999] { cells.set(cell) }
  expect cells.set_range(268_431_000, 268_440_000) == 9000
  expect cells.count_range(0, 268_435_456) == 4457
  expect cells.nth(4457) == 268_435_456 and cells.nth(9001) == 999_999_999
  expect cells.clear_range(268_431_001, 268_439_999) == 8998
  expect cells.count == 4 and cells.next_after(268_431_000) == 268_439_999
}

test "in a full set, each cell's position is its number" {
  size = each(region_cells, district_cells) + each(-1, 0, 1)
  var cells = CellSet(size)
  expect cells.set_range(0, size) == size
  for cell in region_edges(size) {
    expect cells.nth(cell) == cell and cells.count_range(0, cell) == cell
  }

  expect cells.nth(size) is none and cells.clear_range(1, size - 1) == size - 2
  expect cells.nth(1) == size - 1 and cells.count_range(0, size - 1) == 1
}

// Ranges of every length overlap and split each other, and a third of their ends are at a word's
// edge.
test "changing a range leaves a set as changing its cells one at a time does" {
  set_time_limit(120s)
  size = each(1, 64, 130, 4097, 20_001, 2 * region_cells + 70)
  var rng = random.new(u64(size)), ranged = any_empty_set(size)
  var single = copy ranged
  for _ in 0..150 {
    low = rough_edge(edit rng, rng.below(size + 1))
    high = rough_edge(edit rng, low + rng.below(1 << rng.below(18))).clamp(low, size)
    is_setting = rng.chance(0.5)
    var changed = 0
    for cell in low..high {
      changed += Int(single.has(cell) != is_setting)
      if is_setting { single.set(cell) } else { single.clear(cell) }
    }

    expect ranged.count_range(low, high) == if is_setting { high - low - changed } else { changed }
    reported = if is_setting { ranged.set_range(low, high) } else { ranged.clear_range(low, high) }
    expect reported == changed and ranged.count == single.count
    expect ranged.words() == single.words()
    expect ranged.counts.regions == single.counts.regions
    expect ranged.counts.districts == single.counts.districts
  }
}

fn rough_edge(edit rng: random.Rng, cell: Int) -> Int {
  cell - cell % [1, 1, 1, 1, 64, 4096][rng.below(6)]
}

// ---- Patterns ----

test "a pattern's lowest bit is the cell that it starts from, which can be any number" {
  cells = set_of(200, [0, 63, 64, 129])
  expect cells.read_pattern(0) == 0x8000_0000_0000_0001
  expect cells.read_pattern(1) == 0xc000_0000_0000_0000
  expect cells.read_pattern(63) == 3 and cells.read_pattern(65) == 0
  expect cells.read_pattern(66) == 0x8000_0000_0000_0000 and cells.read_pattern(-1) == 2
  for start in [-64, Int.min_value(), Int.max_value()] { expect cells.read_pattern(start) == 0 }
  for start in [-1, 0] { expect any_empty_set(0).read_pattern(start) == 0 }
}

// In a flat set, the word after the bitmap's last is a summary, which a read mustn't take for
// cells.
test "a read from every start agrees with testing its cells" {
  size = each(1, 63, 64, 65, 128, 200, 4096, 4097)
  gap = each(1, 3)
  var rng = random.new(u64(size)), cells = any_empty_set(size)
  for cell in 0..size {
    if rng.below(gap) == 0 { cells.set(cell) }
  }

  for start in -130..size + 130 {
    expect cells.read_pattern(start) == pattern_of(start, cell => cells.has(cell))
  }
}

test "a read sees nothing of the block that took over a slot" {
  var cells = packed_set(3 * 4096)
  cells.set(4096)
  cells.clear(4096)
  cells.set(8192)
  expect cells.read_pattern(4096) == 0 and cells.read_pattern(4090) == 0
  expect cells.read_pattern(8190) == 4
}

const all_ones: u64 = 0xffff_ffff_ffff_ffff

test "writing a pattern sets and clears its cells, and returns how many it changed" {
  var cells = set_of(200, [0, 63, 64, 129])
  expect cells.write_pattern(62, 5) == 2
  expect cells.write_pattern(62, 5) == 0
  expect List.filled_by(200, cell => cell).filter(cell => cells.has(cell)) == [0, 62, 64, 129]
  expect cells.count == 4 and cells.nth(1) == 62 and cells.read_pattern(62) == 5
}

test "a pattern's 0s clear cells of a full set" {
  var cells = any_empty_set(1000)
  _ = cells.set_range(0, 1000)
  expect cells.write_pattern(100, 0xaaaa_aaaa_aaaa_aaaa) == 32
  expect cells.count == 968 and cells.next_after(99) == 101
  expect cells.read_pattern(101) == 0xd555_5555_5555_5555
}

test "a pattern can't be written from outside the set" {
  (size, start) =
    each((200, -1), (200, 200), (0, 0), (200, Int.min_value()), (200, Int.max_value()))
  expect_refusal(size, cells => { _ = cells.write_pattern(start, 0) })
}

test "a pattern can overhang the set's end with 0s" {
  size = each(1, 63, 64, 65, 200, 4096, 4097)
  var cells = any_empty_set(size)
  for inside in 1..=min(size, 64) {
    (start, ones) = (size - inside, all_ones >> (64 - inside))
    expect cells.write_pattern(start, ones) == inside and cells.read_pattern(start) == ones
    expect cells.count == inside and cells.last() == size - 1
    expect cells.write_pattern(start, 0) == inside and cells.words().all(word => word == 0)
  }
}

// It couldn't be read back. Cells 200 to 255 have bits in the bitmap's last word, and 256 hasn't.
test "a pattern with a 1 past the set's end can't be written" {
  (start, place) = each((137, 63), (192, 8), (199, 1), (199, 57), (199, 63))
  pattern = bit(place) | each(u64(0), u64(1))  // The start's own cell may be set or not.
  expect_refusal(200, cells => { _ = cells.write_pattern(start, pattern) })
}

test "the last eight cells take a pattern of eight bits, and the last cell a pattern of one" {
  var cells = any_empty_set(200)
  expect cells.write_pattern(192, 0xff) == 8 and cells.read_pattern(192) == 0xff
  expect cells.write_pattern(199, 0) == 1 and cells.last() == 198
}

test "a pattern can cross from one section to the next" {
  var cells = CellSet(1_000_000_000)
  for cell in [7, 999_999_999] { cells.set(cell) }
  expect cells.write_pattern(268_435_424, all_ones) == 64
  expect cells.count_range(0, 268_435_456) == 33 and cells.nth(33) == 268_435_456
  expect cells.read_pattern(268_435_456) == 0xffff_ffff
  expect cells.write_pattern(268_435_424, 0) == 64
  expect cells.count == 2 and cells.next_after(7) == 999_999_999
}

test "a range and a pattern can meet at a large set's end" {
  var cells = CellSet(1_000_000_000)
  expect cells.set_range(999_999_990, 1_000_000_000) == 10
  expect cells.read_pattern(999_999_988) == 0xffc
  expect cells.write_pattern(999_999_988, 0x555) == 6
  expect cells.count == 6 and cells.nth(0) == 999_999_988 and cells.last() == 999_999_998
  expect cells.read_pattern(999_999_998) == 1
}

test "a pattern that moves a block's only cell to its neighbor takes no second slot" {
  (from, to) = each((0, 1), (1, 0))
  var cells = packed_set(2 * 4096)
  cells.set(4095 + from)
  expect cells.write_pattern(4095, bit(to)) == 2
  expect cells.bitmap is :packed(blocks) and blocks.directory == [0, 0]
}

// The patterns overlap each other around the edge of a word, a block, a region or a district. Many
// are sparse or empty, so the words on each side keep filling and emptying.
test "writing a pattern leaves a set as changing its cells one at a time does" {
  edge = each(128, 4096, region_cells, district_cells)
  size = edge + 100
  var rng = random.new(u64(edge)), whole = any_empty_set(size)
  var single = copy whole
  for _ in 0..500 {
    start = rng.between(edge - 128, size - 1)
    chance = [0.0, 0.0, 0.02, 0.5, 1.0][rng.below(5)]
    pattern = pattern_of(start, cell => cell < size and rng.chance(chance))
    var changed = 0
    for cell in start..min(start + 64, size) {
      is_setting = pattern & bit(cell - start) != 0
      changed += Int(single.has(cell) != is_setting)
      if is_setting { single.set(cell) } else { single.clear(cell) }
    }

    expect whole.write_pattern(start, pattern) == changed and whole.read_pattern(start) == pattern
    expect whole.count == single.count
    expect whole.first() == single.first() and whole.last() == single.last()
    expect whole.counts.regions == single.counts.regions
    expect whole.counts.districts == single.counts.districts
  }

  expect whole.words() == single.words()
}

// ---- Walks that change cells ----

test "a walk meets cells that are set ahead of it, and not those that are cleared" {
  var cells = set_of(10_000, [10, 11, 5000]), met = List<Int>(), at = cells.first()
  while at is some(cell) {
    met.push(cell)
    cells.clear(cell)
    if cell == 10 {
      for added in [9, 12, 9999] { cells.set(added) }
      for removed in [11, 5000] { cells.clear(removed) }
    }

    at = cells.next_after(cell)
  }

  expect met == [10, 12, 9999] and cells.first() == 9 and cells.count == 1
}

test "a downward walk meets cells that are set below it, and not those that are cleared" {
  var cells = set_of(10_000, [10, 5000, 9000]), met = List<Int>(), at = cells.last()
  while at is some(cell) {
    met.push(cell)
    cells.clear(cell)
    if cell == 9000 {
      for added in [9999, 4096] { cells.set(added) }
      cells.clear(5000)
    }

    at = cells.previous_before(cell)
  }

  expect met == [9000, 4096, 10] and cells.count == 1 and cells.has(9999)
}

test "a walk meets ranges that are set ahead of it, and not those that are cleared" {
  var cells = set_of(10_000, [10, 5000, 9000]), met = List<Int>(), at = cells.first()
  while at is some(cell) {
    met.push(cell)
    if cell == 10 {
      expect cells.clear_range(4096, 8192) == 1
      expect cells.set_range(0, 3) == 3 and cells.set_range(9998, 10_000) == 2
    }

    at = cells.next_after(cell)
  }

  expect met == [10, 9000, 9998, 9999] and cells.nth(3) == 10
}

test "a walk meets a pattern's cells that are set ahead of it, and not those that are cleared" {
  var cells = set_of(10_000, [10, 20, 9000]), met = List<Int>(), at = cells.first()
  while at is some(cell) {
    met.push(cell)
    if cell == 10 { expect cells.write_pattern(5, 0x8000_0000_0000_0001) == 4 }
    at = cells.next_after(cell)
  }

  expect met == [10, 68, 9000] and cells.first() == 5
}

// ---- Memory ----

test "the bitmap and its summaries are whole words" {
  (size, bytes) = each((0, (0, 0)), (1, (8, 8)), (65, (16, 8)), (4096, (512, 8)), (4097, (520, 24)))
  cells = CellSet(size)
  expect (cells.bitmap_bytes(), cells.summary_bytes()) == bytes
}

test "the figures for memory are exact" {
  (size, bytes) = each(
    (28_800, (3600, 72, 3672)),
    (28_801, (3608, 72, 3680)),
    (33_554_432, (4_194_304, 66_584, 4_261_148)),
    (1_000_000_000, (125_000_000, 1_984_136, 127_480_386)),
  )
  cells = CellSet(size)
  expect (cells.bitmap_bytes(), cells.summary_bytes(), cells.reserved_bytes()) == bytes
}

// Rounding adds less than a word to each of at most nine summaries, which can't reach two percent
// past 2,200 words. So this tries every size of bitmap that could, and some that add a level.
test "the summaries add under two percent to a set of more than 28,800 cells" {
  for words in List.filled_by(2000, n => 451 + n) + [4097, 262_145] {
    cells = CellSet(64 * words - 63)
    expect cells.bitmap_bytes() == 8 * words
    expect 50 * cells.summary_bytes() < 8 * words
  }
}

// A packed set rounds its bitmap up to whole blocks, which costs most just past a block's end.
test "all that a large set adds to the plain bitmap is under two percent" {
  size = each(max_flat_size, max_flat_size + 1, max_flat_size + 4097, (1 << 28) + 1, 1_000_000_000)
  cells = CellSet(size)
  expect cells.reserved_bytes() >= cells.bitmap_bytes() + cells.summary_bytes()
  expect 100 * cells.reserved_bytes() < 102 * (size / 8)
}

// The limits on memory are proved of the reported figure, so this holds that to the real one.
test "a set reports all that it takes from the heap" {
  size = each(0, 1, 65, 28_800, 28_801, max_flat_size, max_flat_size + 1, 1_000_000_000)
  var reported = 0
  allocated = sim.bytes_allocated(() => { reported = CellSet(size).reserved_bytes() })
  expect allocated == reported
}

test "packing doesn't change the size of the summaries" {
  cells = CellSet(1_000_000_000)
  expect cells.bitmap is :packed(_)
  expect cells.bitmap_bytes() == 8 * 15_625_000
  expect cells.summary_bytes() == 8 * (244_141 + 3815 + 60 + 1)
}

// ---- Generated steps, compared with the model ----

// A cell is drawn by its place in a word of each level. With so few places, cells often share a
// word at some level, and often lie at a word's edge.
table Place | offset: Int {
  lowest    | 0
  second    | 1
  middle    | 32
  highest   | 63
}

type DrawnCell { places: [Place; 5], is_from_end: Bool }

fn DrawnCell.cell(self, size: Size) -> Int {
  var number = 0
  for place in @places { number = number * 64 + place.offset }
  if @is_from_end { size - 1 - number % size } else { number % size }
}

type Step =
  | set(DrawnCell)
  | clear(DrawnCell)
  | clear_member(u8)
  | set_run(DrawnCell, u8)
  | clear_range(DrawnCell, DrawnCell)
  | write_pattern(DrawnCell, u64)

// Takes the steps in a set and in the model, and compares the two after each.
fn follow(take empty: CellSet, steps: [Step]) {
  size = empty.size
  var cells = empty, model = Model { size }
  for step in steps {
    cell = match step {
      :set(drawn) | :clear(drawn) | :set_run(drawn, _) => drawn.cell(size)
      :clear_range(drawn, _) | :write_pattern(drawn, _) => drawn.cell(size)
      :clear_member(n) => {
        if model.members.is_empty() { continue }
        model.members.keys()[Int(n) % model.members.size]
      }
    }

    match step {
      :set(_) => {
        cells.set(cell)
        model.members.add(cell)
      }
      :clear(_) | :clear_member(_) => {
        cells.clear(cell)
        _ = model.members.swap_remove(cell)
      }
      :set_run(_, length) => {
        high = min(cell + length, size)
        expect cells.set_range(cell, high) == model.set_range(cell, high)
      }
      :clear_range(_, other) => {
        (low, high) = (min(cell, other.cell(size)), max(cell, other.cell(size)) + 1)
        expect cells.clear_range(low, high) == model.clear_range(low, high)
      }
      :write_pattern(_, unmasked) => {
        // A 1 past the end is refused, which has a test of its own.
        pattern = unmasked & pattern_of(cell, other => other < size)
        expect cells.write_pattern(cell, pattern) == model.write_pattern(cell, pattern)
      }
    }

    expect cells.count == model.members.size
    expect cells.first() == model.members.keys().min()
    expect cells.last() == model.members.keys().max()
    for near in cell - 1..=cell + 1 {
      expect cells.has(near) == model.members.has(near)
      expect cells.read_pattern(near - 32) == model.read_pattern(near - 32)
      expect cells.next_after(near) == model.next_after(near)
      expect cells.previous_before(near) == model.previous_before(near)
      expect cells.count_range(size / 3, near) == model.count_range(size / 3, near)
      expect cells.count_range(near, size - 1) == model.count_range(near, size - 1)
      position = model.count_range(0, near)
      expect cells.nth(position) == model.nth(position)
    }
  }

  expect model.members.all(cell => cells.has(cell))
  expect cells.words() == model.words(if cells.bitmap is :packed(_) { 4 } else { 2 })

  for cell in model.members { cells.clear(cell) }
  expect cells.is_empty() and cells.words().all(word => word == 0)
}

type SmallSize = Int where 1 <= it <= 300
type Steps = List<Step> where it.size <= 32

test "a small set agrees with the model" (size: SmallSize, steps: Steps) {
  follow(CellSet(size), steps)
  follow(packed_set(size), steps)
}

// The sizes are on each side of those that need another level. A large set is slow to compare, so
// each gets one long run and not many short ones.
test "a deep set agrees with the model" {
  set_time_limit(120s)
  size = each(4095, 4096, 4097, 262_143, 262_144, 262_145, 16_777_215, 16_777_216, 16_777_217)
  follow_at_random(CellSet(size))
}

test "a packed set agrees with the model" {
  set_time_limit(120s)
  follow_at_random(packed_set(each(4097, 262_145, max_flat_size + 1)))
}

// A run or a pattern sets so many cells that single steps would rarely empty a word after it. So
// the set first gets single steps while it's sparse, and then steps of every kind.
fn follow_at_random(take empty: CellSet) {
  var rng = random.new(u64(empty.size))
  sparse = List.filled_by(600, _ => random_single_step(edit rng))
  follow(empty, sparse + List.filled_by(250, _ => random_step(edit rng)))
}

fn random_step(edit rng: random.Rng) -> Step {
  match rng.below(5) {
    0 => :set_run(random_cell(edit rng), u8(rng.below(256)))
    1 => :clear_range(random_cell(edit rng), random_cell(edit rng))
    2 => :write_pattern(random_cell(edit rng), random_pattern(edit rng))
    else => random_single_step(edit rng)
  }
}

// Clearing is as likely as setting, so words at every level keep filling and emptying.
fn random_single_step(edit rng: random.Rng) -> Step {
  drawn = random_cell(edit rng)
  match rng.below(5) {
    0 | 1 => :set(drawn)
    2 => :clear(drawn)
    else => :clear_member(u8(rng.below(256)))
  }
}

fn random_pattern(edit rng: random.Rng) -> u64 {
  chance = [0.0, 0.05, 0.5][rng.below(3)]
  pattern_of(0, _ => rng.chance(chance))
}

fn random_cell(edit rng: random.Rng) -> DrawnCell {
  var drawn = DrawnCell { places: [:lowest; 5], is_from_end: rng.chance(0.5) }
  for edit place in drawn.places { place = Place.all[rng.below(Place.all.size)] }
  drawn
}
