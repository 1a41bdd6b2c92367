import ./counts
import ./flatness
import ./intervals
import ./logs
import ./ranking { Ranking }
import ./samples { Extremes, bounded }

const range = Range { low: -0.12345678, high: 2.0 }

expect parameter(1.23456789, range) == "1.234568"
expect parameter(-1e-13, range) == "0"
expect parameter(2.0, range) == "2 (on its upper bound)"
expect parameter(1.5, Range { low: 1.5, high: 1.5 }) == "1.5 (fixed by its bounds)"

test "rounding never shows a value outside its bounds, or on one that it isn't on" {
  expect parameter(-0.12345678, range) == "-0.12345678 (on its lower bound)"
  expect parameter(-0.1234567, range) == "-0.1234567"
  expect parameter(1.9999999, range) == "1.9999999"
}

test "rounding keeps six digits of 1 + the offset, however small that is" (digits: u16) {
  offset = F64(Int(digits) + 7).sqrt() * 0.1.powi(each(0..=16)) - 1.0
  shown = rounded(offset, Range { low: (-1.0).nextafter(0.0), high: 1000.0 })
  expect ((1.0 + shown) / (1.0 + offset)).is_near(1.0, 6e-6)
}

expect log_likelihood(1234.5.ln()) == "-1234.5000"
expect log_likelihood(logs.of_zero) == "0.0000"
expect log_likelihood(9.99e8.ln()) == "-999000000.0000"
expect log_likelihood(1.001e9.ln()) == "-1.001000000e9"
expect log_likelihood(2.5e12.ln()) == "-2.500000000e12"
expect log_likelihood(9.99999999999e12.ln()) == "-1.000000000e13"
expect log_likelihood(2.5.ln() + 4000.0 * 10.0.ln()) == "-2.500000000e4000"

// Intervals are tried whatever the verdict, since few extreme inputs get an estimate.
fn expect_finite_reports(ranking: Ranking, bounds: Bounds) {
  judged: Finding = match flatness.judge(ranking, bounds) {
    :separated(fit) => :estimate(fit, :clear_of_bounds)
    :inseparable(best_cost, reason) => :no_estimate(best_cost, reason)
  }

  best = search.walk_ridge(ranking, bounds).best
  with_intervals = Finding.estimate(best, :intervals(intervals.find(ranking, bounds, best)))
  chosen_ranks = (ranking.first_rank, ranking.last_rank())
  for finding in [judged, with_intervals] {
    output = Report { listed_words: ranking.last_rank(), chosen_ranks, bounds, finding }.text()
    expect not output.contains("NaN") and not output.contains("Infinity")
  }
}

test "extreme counts and bounds give a report of finite numbers, from any first rank" {
  huge = "1{"0".repeat(400)}"
  input = each("9\n5\n1", "7\n0\n0", "{huge}\n1\n1", "{huge}\n{huge}\n0")
  exponents = each((0.0, F64.max_value()), (1e300, F64.max_value()), (0.0, 1e-300))
  offsets = each(((-1.0).nextafter(0.0), 1.0), (1e306, F64.max_value()))
  skipped = each(0, 2)
  listed = counts.parse("{huge}\n".repeat(skipped) + input, :word_first)
  expect_finite_reports(listed.between(skipped + 1, skipped + 3), bounded(exponents, offsets))
}

test "counts and bounds of any size give a report of finite numbers" (extremes: Extremes) {
  expect_finite_reports(extremes.ranking(), extremes.bounds())
}
