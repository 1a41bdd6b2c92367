import ./likelihood { Family }
import ./ranking { Ranking }
import ./samples { Runs, counts_in_runs, curve_counts, ranked }

// A cost adds up logarithms as large as these, and so can't be more exact than their last digits.
fn rounding(ranking: Ranking, offset: F64, cost: F64) -> F64 {
  F64.epsilon() * (8.0 * (1.0 + max(ranking.log_total, cost.abs())) + 2.0 * offset.log1p().abs())
}

fn expect_same_likelihoods(ranking: Ranking) {
  condensed = ranking.condensed()
  for offset in [-0.999, 0.0, 2.7, 150.0, 1e4, 1e9, 1e300] {
    full = Family(ranking, offset)
    short = Family(condensed, offset)
    for steepness in [0.0, 0.01, 1.0, 8.0, 30.0, 120.0, 1e4] {
      exponent = steepness * full.gentle_exponent()
      cost = full.cost(exponent)
      expect short.cost(exponent) == cost
        or short.cost(exponent).is_near(cost, rounding(ranking, offset, cost))
      for (quick, slow) in [
        (short.exponent_slope(exponent), full.exponent_slope(exponent)),
        (short.offset_slope(exponent), full.offset_slope(exponent)),
      ] {
        expect quick == slow or quick.is_near(slow, 1e-12 * (1.0 + slow.abs()))
      }
    }
  }
}

test "condensing keeps the likelihoods of counts that follow a curve" {
  (exponent, offset) = each((0.0, 0.0), (1.1, 2.7), (40.0, 0.0), (1e6, 1e8))
  expect_same_likelihoods(ranked(curve_counts(3000, exponent, offset, top: each(1e5, 1e300))))
}

test "condensing keeps the likelihoods of later ranks" {
  ranking = ranked(curve_counts(3000, 1.1, 2.7, top: 1e5))
  expect_same_likelihoods(ranking.between(each(2, 100, 2000), 2900))
}

test "condensing keeps the likelihoods of counts with ties, cliffs and zeros" (runs: Runs) {
  expect_same_likelihoods(ranked(counts_in_runs(runs)))
}

test "condensing keeps the likelihoods of counts that span thousands of digits" {
  expect_same_likelihoods(Ranking(List.filled_by(1000, at => 9000.0 - 9.0 * F64(at))))
}

test "condensing keeps the likelihoods when one word has all the counts" {
  expect_same_likelihoods(ranked([1.0] + List.filled(342, 0.0)))
}

test "a long tail condenses to a few hundred terms" {
  text_like = curve_counts(50_000, 1.1, 2.7, top: each(1e3, 1e5, 1e18)).map(count => count.round())
  expect ranked(text_like).condensed().tail.ranks.size < 600
}

test "a short tail stays as it is" {
  ranking = ranked(curve_counts(each(1, 2, 60), 1.1, 2.7, top: 1e3))
  expect ranking.condensed().tail == ranking.tail
}
