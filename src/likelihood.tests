import ./model { plain_log_likelihood }
import ./samples { SmallCounts, floats, ranked, ranked_from }

test "the cost matches the plain formula" (counts: SmallCounts, steepness: u8, shift: u8) {
  exponent = F64(steepness) / 20.0
  offset = F64(shift) / 4.0 - 0.75
  ranking = ranked(floats(counts))
  expected = plain_log_likelihood(floats(counts), exponent, offset)
  expect (-Family(ranking, offset).cost(exponent).exp()).is_near(expected, 1e-7)
}

test "later ranks keep their numbers" (counts: SmallCounts, skipped: u8, steepness: u8, shift: u8) {
  exponent = F64(steepness) / 20.0
  offset = F64(shift) / 4.0 - 0.75
  first = Int(skipped) + 1
  ranking = ranked_from(first, floats(counts))
  expected = plain_log_likelihood(floats(counts), exponent, offset, first)
  expect (-Family(ranking, offset).cost(exponent).exp()).is_near(expected, 1e-7)
}

test "each slope points uphill" (counts: SmallCounts, steepness: u8, shift: u8) {
  exponent = F64(steepness) / 50.0 + 0.01
  offset = F64(shift) / 4.0 - 0.75
  values = floats(counts)
  ranking = ranked(values)
  family = Family(ranking, offset)

  exponent_gain = plain_log_likelihood(values, exponent + 1e-6, offset)
    - plain_log_likelihood(values, exponent - 1e-6, offset)
  if exponent_gain.abs() > 1e-9 {
    expect family.exponent_slope(exponent).sign() == exponent_gain.sign()
  }

  offset_gain = plain_log_likelihood(values, exponent, offset + 1e-6)
    - plain_log_likelihood(values, exponent, offset - 1e-6)
  if offset_gain.abs() > 1e-9 {
    expect family.offset_slope(exponent).sign() == offset_gain.sign()
  }
}

test "a steep exponent doesn't overflow or underflow" {
  // The first rank takes nearly all the weight, so each second-ranked word costs exponent * ln 2.
  exponent = each(2000.0, 1e100, F64.max_value())
  ranking = ranked([9.0, 5.0])
  expect Family(ranking, 0.0).cost(exponent).is_near(exponent.ln() + (5.0 * 2.0.ln()).ln(), 1e-12)
}

test "a probability far below the smallest float still counts" {
  // Each of 2^3000 words has the probability 1 / (1 + 2^-3000), so the log-likelihood is -1.
  ranking = Ranking([3000.0 * 2.0.ln(), logs.of_zero])
  expect Family(ranking, 0.0).cost(3000.0).is_near(0.0, 1e-11)
}

test "scaling up the counts only scales the log-likelihood" {
  small = ranked([9.0, 5.0, 2.0])
  huge = Ranking(small.log_counts.map(log_count => log_count + 5000.0))
  expect Family(huge, 2.0).cost(1.5).is_near(Family(small, 2.0).cost(1.5) + 5000.0, 1e-11)
}

test "a lone word is certain" {
  ranking = ranked([7.0])
  expect Family(ranking, 2.0).cost(1.5) == logs.of_zero
}

test "the lowest possible cost is that of the words' own shares" {
  expected = -3.0 * 0.75.ln() - 0.25.ln()
  expect lowest_possible_cost(ranked([3.0, 1.0, 0.0])).exp().is_near(expected, 1e-12)
}

test "the exponent's slope keeps its sign up to the largest float" (
  counts: SmallCounts,
  shift: u8,
) {
  ranking = ranked(floats(counts) + [0.0])
  family = Family(ranking, 2.0.pow(F64(shift) / 4.0 - 50.0) - 1.0)
  slope = family.exponent_slope(each(1e10, 1e300, 1e307, F64.max_value()))

  // These curves are too steep for any counts, unless one word has them all.
  if counts.count(count => count > 0) == 1 { expect slope > 0.0 } else { expect slope < 0.0 }
}
