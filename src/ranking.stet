// Ranked counts, as the arithmetic sees them. Each is held as its logarithm, so it can be any size.
import ./logs
import ./tail { Tail }

// The counts of consecutive ranks, from the most common word to the least.
pub type Ranking {
  pub readonly first_rank: Int,
  pub readonly log_counts: List<F64>,
  pub readonly log_total: F64,
  pub readonly tail: Tail,
}

pub fn Ranking.new(take log_counts: List<F64>) -> Ranking {
  claim result.first_rank == 1 and is_permutation(result.log_counts, old log_counts)
  claim if every log_count in old log_counts { not log_count.is_nan() } {
    every at in 1..result.log_counts.size { result.log_counts[at - 1] >= result.log_counts[at] }
  }

  log_counts.sort_with((a, b) => a > b)
  starting_at(1, log_counts)
}

fn starting_at(first_rank: Int, take log_counts: List<F64>) -> Ranking {
  log_total = logs.sum(log_counts.size, at => log_counts[at])
  Ranking { first_rank, tail: Tail(log_counts), log_counts, log_total }
}

pub fn Ranking.rank_count(self) -> Size { @log_counts.size }

pub fn Ranking.last_rank(self) -> Int { @first_rank + @rank_count() - 1 }

pub fn Ranking.skipped_ranks(self) -> F64 { F64(@first_rank - 1) }

// Keeps only the ranks from `first` to `last`, both included. They keep their numbers.
pub fn Ranking.between(self, first: Int, last: Int) -> Ranking {
  require @first_rank <= first <= last <= @last_rank()

  claim result.first_rank == first and result.last_rank() == last
  claim identical(result.log_counts, @log_counts[first - @first_rank..last - @first_rank + 1])

  starting_at(first, copy @log_counts[first - @first_rank..last - @first_rank + 1])
}

// Words outside the chosen ranks leave no trace in the ranking that's fitted.
pub proof fn other_ranks_are_ignored(a: Ranking, b: Ranking, first: Int, last: Int) {
  require a.first_rank == 1 and b.first_rank == 1
  require 1 <= first <= last <= min(a.rank_count(), b.rank_count())
  require identical(a.log_counts[first - 1..last], b.log_counts[first - 1..last])

  claim identical(a.between(first, last), b.between(first, last))
}

// Returns a ranking that has the same likelihoods, apart from rounding, and is far quicker to fit.
pub fn Ranking.condensed(self) -> Ranking {
  Ranking {
    first_rank: @first_rank,
    log_counts: @log_counts,
    log_total: @log_total,
    tail: Tail.condensed(@log_counts),
  }
}
