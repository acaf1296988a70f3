// Why a block's first column can be searched by its buckets and then by its low bits.

part of block

// First values compare as their buckets do, and within a bucket as their low bits do.
proof fn parts_keep_order(block: Block, value: Int) {
  require block.buckets.lowest <= value <= block.highest
  claim 0 <= high_part(block.buckets, value) < block.buckets.count
  claim every row in 0..block.size { is_split_alike(block.buckets, block.rows.at(row, 0), value) }
  claim every later in 0..block.size {
    every row in 0..later {
      block.bucket_at(row) <= block.bucket_at(later)
        and (block.bucket_at(row) < block.bucket_at(later)
          or block.columns[0].at(row) <= block.columns[0].at(later))
    }
  }

  column_rises(block.rows, block.key_count, 0)
}

spec fn is_split_alike(buckets: Buckets, a: Int, b: Int) -> Bool {
  (high_a, high_b) = (high_part(buckets, a), high_part(buckets, b))
  (low_a, low_b) = (low_part(buckets, a), low_part(buckets, b))
  (a < b) == (high_a < high_b or (high_a == high_b and low_a < low_b))
    and (a == b) == (high_a == high_b and low_a == low_b)
}

proof fn next_column_rises(block: Block, rows: Span, place: Int) {
  spec agree = 0 <= rows.start and rows.end <= block.size and every row in rows.start..rows.end {
    every done in 0..place { block.rows.at(row, done) == block.rows.at(rows.start, done) }
  }

  claim if 0 < place < min(block.key_count, block.columns.size) and agree {
    is_rising_in(block.columns[place], rows)
  }

  if 0 < place < min(block.key_count, block.columns.size) and agree {
    column_rises(block.rows, block.key_count, place)
  }
}
