// The counts that a pair leads one to expect.
import ./counts { Ranking }
import ./logs
import ./search { Fit }

// The pair is private, so that a report with no estimate can use its curve, but can't show it.
pub type Curve { exponent: F64, offset: F64, pub readonly cost: F64 }

pub fn Curve.new(fit: Fit) -> Curve {
  Curve { exponent: fit.exponent, offset: fit.offset, cost: fit.cost }
}

// Shares the total count out among the ranks, and returns the logarithm of each share. As in the
// likelihood, each weight is divided by the first rank's.
pub fn Curve.log_expected_counts(self, ranking: Ranking) -> List<F64> {
  claim result.size == ranking.word_count()

  base = F64(ranking.first_rank) + @offset
  log_weights = List.filled_by(ranking.word_count(), at => -@exponent * (F64(at) / base).log1p())
  log_total_weight = logs.sum(log_weights.size, at => log_weights[at])
  log_weights.map(log_weight => ranking.log_total + (log_weight - log_total_weight))
}
