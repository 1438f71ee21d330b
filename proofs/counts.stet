// The lemma behind the claims in counts.stet.

part of counts

proof fn adding_counts(counts: [u32], bitmap: Bitmap, stretch: Stretch, from: Int, to: Int) {
  require are_exact(counts, bitmap, stretch), 0 <= from <= to <= counts.size
  claim counts[from..to].sum()
    == bitmap.scan_count(stretch.start(to)) - bitmap.scan_count(stretch.start(from))

  if from < to { adding_counts(counts, bitmap, stretch, from, to - 1) }
}
