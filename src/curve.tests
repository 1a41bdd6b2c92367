import math
import ./samples { SmallCounts, floats, ranked_from }

fn pair(exponent: F64, offset: F64) -> Fit { Fit { exponent, offset, cost: 0.0 } }

test "expected counts match the plain formula, and add up to the observed ones" (
  counts: SmallCounts,
  skipped: u8,
  steepness: u8,
  shift: u8,
) {
  (exponent, offset, first) = (F64(steepness) / 20.0, F64(shift) / 4.0 - 0.75, Int(skipped) + 1)
  weights = List.filled_by(counts.size, at => 1.0 / (F64(first + at) + offset).pow(exponent))
  total = math.sum(floats(counts))

  expected = log_expected_counts(pair(exponent, offset), ranked_from(first, floats(counts)))
    .map(log_count => log_count.exp())
  expect expected.size == counts.size and math.sum(expected).is_near(total, 1e-9)
  for at, count in expected {
    expect count.is_near(total * weights[at] / math.sum(weights), 1e-9)
  }
}

test "expected counts add up with counts and parameters of any size" {
  exponent = each(0.0, 1e-300, 1.0, 2000.0, 1e300, F64.max_value())
  offset = each((-1.0).nextafter(0.0), 0.0, 1e300, F64.max_value())
  log_top = each(0.0, 700.0, 12_000.0)
  ranking = Ranking([log_top, log_top, 0.0, logs.of_zero]).between(each(1, 2), each(2, 4))
  log_counts = log_expected_counts(pair(exponent, offset), ranking)
  expect log_counts.all(log_count => log_count <= ranking.log_total)
  expect logs.sum(log_counts.size, at => log_counts[at]).is_near(ranking.log_total, 1e-11)
}

test "a probability far below the smallest float still gets its share of a huge total" {
  ranking = Ranking([3000.0 * 2.0.ln(), logs.of_zero])
  expect log_expected_counts(pair(2997.0, 0.0), ranking)[1].exp().is_near(8.0, 1e-10)
}
