// The counts that a pair leads one to expect.
import ./logs
import ./ranking { Ranking }
import ./search { Fit }

// Shares the total count out among the ranks, and returns the logarithm of each share. As in the
// likelihood, each weight is divided by the first rank's.
pub fn log_expected_counts(fit: Fit, ranking: Ranking) -> List<F64> {
  claim result.size == ranking.rank_count()

  base = F64(ranking.first_rank) + fit.offset
  log_weights = List.filled_by(ranking.rank_count(), at => -fit.exponent * (F64(at) / base).log1p())
  log_total_weight = logs.sum(log_weights.size, at => log_weights[at])
  log_weights.map(log_weight => ranking.log_total + (log_weight - log_total_weight))
}
