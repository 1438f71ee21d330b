// Running counts of the set cells, so that only a small part of the bitmap ever has to be counted.
//
// A region is 128 blocks of 4,096 cells, and a district is 64 regions. Only whole ones have a
// count, since a count is only used to pass over its cells. So a small set has none.

import ./bitmap { Bitmap }
import ./blocks { block_shift }

// With smaller regions, the smallest packed set would add more than two percent to its bitmap.
const region_shift = 19
const district_shift = 25

pub type Counts { regions: List<u32>, districts: List<u32> }

pub fn Counts.new(size: Size) -> Counts {
  Counts {
    regions: List.filled(size >> region_shift, u32(0)),
    districts: List.filled(size >> district_shift, u32(0)),
  }
}

// Records that the word that has this cell gained `change` set cells, or lost some if it's
// negative.
pub inline fn Counts.add(edit self, cell: Size, change: Int) {
  if edit @regions.get(cell >> region_shift) is some(count) { count = u32(Int(count) + change) }
  if edit @districts.get(cell >> district_shift) is some(count) { count = u32(Int(count) + change) }
}

// Returns how many of the bitmap's set cells are below this cell.
pub fn Counts.below(self, bitmap: Bitmap, cell: Size) -> Int {
  district = cell >> district_shift
  region = cell >> region_shift
  total(@districts[..district])
    + total(@regions[first_region(district)..region])
    + bitmap.count_from(first_block(region), cell)
}

// Returns the bitmap's set cell that has `n` set cells below it. There must be one.
pub fn Counts.nth(self, bitmap: Bitmap, n: Size) -> Int {
  (district, in_district) = pass_over(@districts, 0, n)
  (region, in_region) = pass_over(@regions, first_region(district), in_district)
  bitmap.nth_from(first_block(region), in_region)
}

pub fn Counts.reserved_bytes(self) -> Int { 4 * (@regions.size + @districts.size) }

fn first_region(district: Size) -> Int { district << (district_shift - region_shift) }
fn first_block(region: Size) -> Int { region << (region_shift - block_shift) }

fn total(counts: [u32]) -> Int { counts.sum(count => Int(count)) }

// Takes whole counts from `n` while it can. Returns the index where it stopped, and what's left.
fn pass_over(counts: [u32], start: Size, n: Size) -> (Size, Size) {
  var index = start, rest = n
  while index < counts.size and counts[index] <= rest {
    rest -= counts[index]
    index += 1
  }

  (index, rest)
}
