// The plain version of a set, which is written from the requirements. It imports nothing of the
// package's, and has to stay apart from it, or one slip could change both.

pub data Model { size: Size, members: Set<Int> = Set() }

pub fn Model.next_after(self, cell: Int) -> Int? {
  @members.keys().filter(other => other > cell).min()
}

pub fn Model.previous_before(self, cell: Int) -> Int? {
  @members.keys().filter(other => other < cell).max()
}

pub fn Model.nth(self, position: Int) -> Int? { @members.keys().sorted().get(position) }

pub fn Model.count_range(self, low: Int, high: Int) -> Int {
  @members.count(cell => low <= cell < high)
}

pub fn Model.set_range(edit self, low: Int, high: Int) -> Int {
  changed = high - low - @count_range(low, high)
  for cell in low..high { @members.add(cell) }
  changed
}

pub fn Model.clear_range(edit self, low: Int, high: Int) -> Int {
  changed = @count_range(low, high)
  @members.retain(cell => not low <= cell < high)
  changed
}

pub fn Model.read_pattern(self, start: Int) -> u64 { pattern_of(start, cell => @members.has(cell)) }

pub fn Model.write_pattern(edit self, start: Int, pattern: u64) -> Int {
  var changed = 0
  for cell in start..start + 64 {
    is_setting = pattern / u64(2).pow(cell - start) % 2 == 1
    changed += Int(@members.has(cell) != is_setting)
    if is_setting { @members.add(cell) } else { _ = @members.swap_remove(cell) }
  }

  changed
}

// Builds every level from scratch.
pub fn Model.words(self, min_levels: Int) -> List<u64> {
  var level = List.filled((@size + 63) / 64, u64(0))
  for cell in @members { level[cell / 64] += u64(2).pow(cell % 64) }
  var all = copy level, levels = 1
  loop {
    var summary = List.filled((level.size + 63) / 64, u64(0))
    for index, word in level {
      if word != 0 { summary[index / 64] += u64(2).pow(index % 64) }
    }

    all.extend(summary)
    levels += 1
    if summary.size <= 1 and levels >= min_levels { return all }
    level = summary
  }
}

pub fn pattern_of(start: Int, is_set: fn(Int) -> Bool) -> u64 {
  var pattern = u64(0)
  for place in 0..64 {
    if is_set(start + place) { pattern += u64(2).pow(place) }
  }

  pattern
}
