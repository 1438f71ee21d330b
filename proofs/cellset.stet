// The lemmas behind the claims in cellset.stet.

part of cellset

proof fn scanning_a_range(cells: CellSet, low: Int, high: Int) {
  require low <= high
  claim cells.scan_count(low, high)
    == cells.bitmap.scan_count(max(0, min(high, cells.size)))
      - cells.bitmap.scan_count(max(0, min(low, cells.size)))
  decreases high - low

  if low < high {
    scanning_a_range(cells, low, high - 1)
    prove cells.scan_count(low, high)
      == cells.scan_count(low, high - 1) + Int(cells.is_in_bitmap(high - 1))
  }
}

proof fn counting_a_range(before: CellSet, after: CellSet, low: Int, high: Int, is_set: Bool) {
  require 0 <= low <= high <= before.size, is_with_range(before, after, low, high, is_set)
  claim after.count
    == before.count - before.scan_count(low, high) + if is_set { high - low } else { 0 }

  splitting_the_count(before, low, high)
  splitting_the_count(after, low, high)
}

proof fn splitting_the_count(cells: CellSet, low: Int, high: Int) {
  require 0 <= low <= high <= cells.size
  claim cells.count
    == cells.scan_count(0, low) + cells.scan_count(low, high) + cells.scan_count(high, cells.size)

  scanning_a_range(cells, 0, low)
}

proof fn passing_a_cell(cells: CellSet, cell: Int, end: Int) {
  require cells.is_in_bitmap(cell), cell < end
  claim cells.scan_count(0, cell) < cells.scan_count(0, end)

  if end > cell + 1 { passing_a_cell(cells, cell, end - 1) }
}

proof fn counting_changes(before: CellSet, after: CellSet, start: Int, changes: u64, length: Int) {
  require 0 <= length <= 64
  require every place in 0..64 {
    has_bit(changes, place)
      == (before.is_in_bitmap(start + place) != after.is_in_bitmap(start + place))
  }

  claim scan_count_changes(before, after, start, length) == bits.scan_count_in_word(changes, length)

  if length > 0 { counting_changes(before, after, start, changes, length - 1) }
}
