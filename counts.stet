// Running counts of the set cells, so that only a small part of the bitmap ever has to be counted.
//
// A region is 128 blocks of 4,096 cells, and a district is 64 regions. Only whole ones have a
// count, since a count is only used to pass over its cells. So a small set has none.
//
// A region that has a count can be scanned from either end. A count starts from the end with fewer
// blocks in between. A pick doesn't know its block, so it starts from the end with fewer set cells
// in between. Whatever a patch's shape, at most half of the picks then pass over any one block.

part proofs/counts

import ./bitmap { Bitmap, counts_rise }
import ./bits { block_shift }

// With smaller regions, the smallest packed set would add more than two percent to its bitmap.
const region_shift = 19
const district_shift = 25

pub type Counts {
  pub readonly regions: List<u32>,
  pub readonly districts: List<u32>,
  // The set's size.
  pub readonly size: ProofOnly<Size>,
}

pub fn Counts.new(size: Size) -> Counts {
  claim every bitmap: Bitmap {
    if every cell in 0..size { not bitmap.is_set(cell) } { result.agree_with(bitmap) }
  }

  claim result.size == size
  claim result.reserved_bytes() == 4 * (size / cells_per_region() + size / cells_per_district())

  Counts {
    regions: List.filled(size >> region_shift, u32(0)),
    districts: List.filled(size >> district_shift, u32(0)),
    size: proof_only(size),
  }
}

// Records that the word that has this cell gained `change` set cells, or lost some if it's
// negative.
pub inline fn Counts.add(
  edit self,
  cell: Size,
  change: Int,
  before: ProofOnly<Bitmap>,
  after: ProofOnly<Bitmap>,
) {
  proved require @agree_with(before) and @size <= before.capacity()
  proved require after.has_gained(before, cell / 64, change) and -64 <= change <= 64
  claim @agree_with(after) and @size == old @size
  claim never panics

  spec (region, district) = (cell / cells_per_region(), cell / cells_per_district())
  proof {
    counts_rise(after, Stretch.region.start(region), Stretch.region.start(region + 1))
    counts_rise(after, Stretch.district.start(district), Stretch.district.start(district + 1))
  }

  // test/upkeep.sh finds these two lines by their text, to time a copy without them. If you change
  // them or add a third, change that script too.
  if edit @regions.get(cell >> region_shift) is some(count) { count = u32(Int(count) + change) }
  if edit @districts.get(cell >> district_shift) is some(count) { count = u32(Int(count) + change) }
}

// Returns how many of the bitmap's set cells are below this cell.
pub fn Counts.below(self, bitmap: Bitmap, cell: Size) -> Int {
  proved require @agree_with(bitmap) and cell < @size <= bitmap.capacity()
  claim result == bitmap.scan_count(cell)

  district = cell >> district_shift
  region = cell >> region_shift
  proof {
    adding_counts(@districts, bitmap, :district, 0, district)
    adding_counts(@regions, bitmap, :region, regions_per_district() * district, region)
  }

  total(@districts[..district])
    + total(@regions[first_region(district)..region])
    + @in_region_below(bitmap, region, cell >> block_shift)
    + bitmap.count_in_block_below(cell)
}

// Returns how many of a region's set cells are below one of its blocks.
fn Counts.in_region_below(self, bitmap: Bitmap, region: Size, block: Size) -> Int {
  proved require @agree_with(bitmap) and cells_per_block() * block < @size <= bitmap.capacity()
  proved require region == block / blocks_per_region()
  claim result
    == bitmap.scan_count(cells_per_block() * block) - bitmap.scan_count(cells_per_region() * region)

  (first, end) = (first_block(region), first_block(region + 1))
  if @regions.get(region) is some(count) and end - block < block - first {
    return Int(count) - bitmap.count_blocks(block, end)
  }

  bitmap.count_blocks(first, block)
}

// Returns the bitmap's set cell that has `n` set cells below it. There must be one.
pub fn Counts.nth(self, bitmap: Bitmap, n: Size) -> Int {
  proved require @agree_with(bitmap) and @size <= bitmap.capacity() and n < bitmap.scan_count(@size)
  claim 0 <= result < @size and bitmap.is_set(result) and bitmap.scan_count(result) == n

  (district, in_district) = pass_over(@districts, 0, n)
  proof adding_counts(@districts, bitmap, :district, 0, district)
  (region, in_region) = pass_over(@regions, first_region(district), in_district)
  proof adding_counts(@regions, bitmap, :region, regions_per_district() * district, region)
  if @regions.get(region) is some(count) and 2 * in_region >= count {
    return bitmap.nth_back_from(first_block(region + 1), Int(count) - 1 - in_region)
  }

  bitmap.nth_from(first_block(region), in_region)
}

pub fn Counts.reserved_bytes(self) -> Int { 4 * (@regions.size + @districts.size) }

fn first_region(district: Size) -> Int { district << (district_shift - region_shift) }
fn first_block(region: Size) -> Int { region << (region_shift - block_shift) }

fn total(counts: [u32]) -> Int { counts.sum(count => Int(count)) }

// Takes whole counts from `n` while it can. Returns the index where it stopped, and what's left.
fn pass_over(counts: [u32], start: Size, n: Size) -> (Size, Size) {
  proved require start <= counts.size
  claim start <= result.0 <= counts.size and result.1 == n - counts[start..result.0].sum()
  claim result.0 == counts.size or result.1 < counts[result.0]

  var index = start, rest = n
  while index < counts.size and counts[index] <= rest {
    rest -= counts[index]
    index += 1
  }

  (index, rest)
}

// The claims are written in terms of these definitions, which share no code with the counts.

// These repeat what the shifts say, so that a wrong shift can't change the claims too.
spec fn cells_per_block() -> Int { 1 << 12 }     // block_shift
spec fn cells_per_region() -> Int { 1 << 19 }    // region_shift
spec fn cells_per_district() -> Int { 1 << 25 }  // district_shift
spec fn blocks_per_region() -> Int { cells_per_region() / cells_per_block() }
spec fn regions_per_district() -> Int { cells_per_district() / cells_per_region() }

// Each whole region and district has a count, which is what a plain scan of it would give.
pub spec fn Counts.agree_with(self, bitmap: Bitmap) -> Bool {
  @regions.size == @size / cells_per_region()
    and @districts.size == @size / cells_per_district()
    and are_exact(@regions, bitmap, :region)
    and are_exact(@districts, bitmap, :district)
}

spec type Stretch = region | district

spec fn Stretch.start(self, index: Int) -> Int {
  if self is :region { cells_per_region() * index } else { cells_per_district() * index }
}

spec fn are_exact(counts: [u32], bitmap: Bitmap, stretch: Stretch) -> Bool {
  every index, count in counts {
    count == bitmap.scan_count(stretch.start(index + 1)) - bitmap.scan_count(stretch.start(index))
  }
}
