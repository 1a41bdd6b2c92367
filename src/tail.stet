// The ranks after the first, as the likelihood's sums see them.

// Each term of those sums stands for some number of ranks, its *width*, and for their count. The
// sums are much faster over three lists than over one list of records.
pub data Tail { ranks: List<F64>, log_widths: List<F64>, log_counts: List<F64> }

// Has a term for each rank after the first.
pub fn Tail.new(log_counts: [F64]) -> Tail {
  size = max(log_counts.size - 1, 0)
  Tail {
    ranks: List.filled_by(size, at => F64(at + 2)),
    log_widths: List.filled(size, 0.0),
    log_counts: copy log_counts.last_items(size),
  }
}
