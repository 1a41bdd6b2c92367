import random
import ./model {
  height_at_offset, last_passing, offsets_across, pairs_within, plain_best_exponent,
  plain_log_likelihood,
}
import ./samples {
  Extremes, SmallBounds, SmallCounts, bounded, curve_counts, floats, ranked, ranked_from,
  sample_counts, stepped,
}

fn best_fit(counts: [F64], bounds: Bounds) -> Fit { walk_ridge(ranked(counts), bounds).best }

test "counts that follow a curve give back its parameters" {
  exponent = each(0.3, 1.1, 6.0)
  offset = each(-0.7, 2.7, 150.0)
  best = best_fit(curve_counts(200, exponent, offset, top: 1e6), bounded(offsets: (-0.9, 1000.0)))
  expect best.exponent.is_near(exponent, 1e-7)
  expect best.offset.is_near(offset, 1e-6)
}

test "no pair on a grid beats the best fit" (counts: SmallCounts, small: SmallBounds) {
  values = floats(counts)
  bounds = small.bounds()
  best = best_fit(values, bounds)
  expect bounds.exponent.has(best.exponent) and bounds.offset.has(best.offset)

  log_likelihood = plain_log_likelihood(values, best.exponent, best.offset)
  expect (-best.cost.exp()).is_near(log_likelihood, 1e-6)
  for (exponent, offset) in pairs_within(bounds) {
    expect plain_log_likelihood(values, exponent, offset) <= log_likelihood + 1e-6
  }
}

test "a best fit that's outside the bounds lands on them" {
  counts = curve_counts(50, 1.2, 3.0, top: 1e6)
  expect best_fit(counts, bounded(exponents: (0.0, 1.0))).exponent == 1.0
  expect best_fit(counts, bounded(exponents: (2.0, 5.0))).exponent == 2.0
  expect best_fit(counts, bounded(offsets: (0.0, 1.0))).offset == 1.0
  expect best_fit(counts, bounded(offsets: (7.0, 9.0))).offset == 7.0
}

test "a best fit that's exactly on a bound lands on it" {
  counts = curve_counts(each(5, 50, 300), 1.0, 0.0, top: 1e6)
  expect best_fit(counts, bounded()).offset == 0.0
  expect best_fit(counts, bounded(offsets: (-0.5, 0.0))).offset == 0.0
  expect best_fit(counts, bounded((1.0, 2.0), (-0.5, 5.0))).exponent == 1.0
  expect best_fit(counts, bounded((0.0, 1.0), (-0.5, 5.0))).exponent == 1.0
}

test "an offset that's a hair inside a bound lands on it" {
  counts = curve_counts(each(5, 20, 50, 300), 1.0, 2.0, top: 1e6)
  expect best_fit(counts, bounded(offsets: (0.0, 2.0 + 2e-9))).offset == 2.0 + 2e-9
  expect best_fit(counts, bounded(offsets: (2.0 - 2e-9, 9.0))).offset == 2.0 - 2e-9
}

test "the widest bounds give the same answer" {
  widest = bounded((0.0, F64.max_value()), ((-1.0).nextafter(0.0), F64.max_value()))
  best = best_fit(curve_counts(10, 1.1, 2.7, top: 1e6), widest)
  expect best.exponent.is_near(1.1, 1e-8) and best.offset.is_near(2.7, 1e-8)
}

test "a steep curve is recovered from counts that span thousands of digits" {
  ranking = Ranking(List.filled_by(6, at => 9000.0 - 4000.0 * (F64(at + 3) / 3.0).ln()))
  best = walk_ridge(ranking, bounded((0.0, 1e6), (2.0, 2.0))).best
  expect best.exponent.is_near(4000.0, 1e-7)
}

test "the higher of two peaks wins, whichever comes first" {
  bounds = bounded(offsets: (-0.9, 1000.0))
  expect best_fit(stepped(826.0, 95.0), bounds).offset.is_near(-0.418122, 1e-6)
  expect best_fit(stepped(826.0, 30.0), bounds).exponent == 10.0
}

fn expect_best_on_ridge(counts: [F64], bounds: Bounds) {
  best = best_fit(counts, bounds)
  log_likelihood = plain_log_likelihood(counts, best.exponent, best.offset)
  for offset in offsets_across(bounds.offset, 100) {
    expect height_at_offset(counts, bounds.exponent, offset) <= log_likelihood + 1e-6
  }
}

test "no point on a ridge with two peaks beats the best fit" (middle: u8, last: u8) {
  counts = stepped(700.0 + 2.0 * F64(middle), 2.0 * F64(last))
  expect_best_on_ridge(counts, bounded(offsets: (-0.9, 1000.0)))
}

test "a peak is found though the ridge dips right beside it" {
  counts = stepped(920.0, 140.0)
  best = best_fit(counts, bounded(exponents: (0.0, 1.4)))
  expect best.exponent == 1.4 and best.offset.is_near(2.06, 0.02)
}

test "a peak is found though the ridge rises again to the offset's bound" {
  counts = [2000.0] + List.filled(8, 800.0) + [50.0, 50.0]
  best = best_fit(counts, bounded((1.0, 10.0), (0.0, 3.0)))
  expect best.exponent == 1.0 and best.offset.is_near(1.99, 0.01)
}

// Counts like `stepped`'s, whose last is chosen to make the ridge level at an offset, if any can.
// That's often the bottom of a dip, and otherwise a peak that has a dip near it.
fn level_at(offset: F64, middle: F64, run: Size) -> List<F64> {
  front = [2000.0] + List.filled(run, middle)
  exponents = bounded().exponent
  last = last_passing(0.0, middle, count => {
    height_at_offset(front + [count], exponents, offset + 1e-3)
      > height_at_offset(front + [count], exponents, offset - 1e-3)
  })

  front + [last]
}

test "no point beats the best fit, however near a dip the bounds are" (seed: u32) {
  var rng = random.new(seed)
  offset = 20.0.pow(rng.float()) / 2.0 - 1.0
  counts = level_at(offset, 700.0 + 700.0 * rng.float(), 3 + rng.below(8))
  exponent = plain_best_exponent(counts, bounded().exponent, offset)

  // Each bound is from 1% to a factor of 11 away.
  for _ in 0..4 {
    room = List.filled_by(4, _ => 1.0 + 1000.0.pow(rng.float()) / 100.0)
    exponents = (exponent / room[0], exponent * room[1])
    offsets = ((1.0 + offset) / room[2] - 1.0, (1.0 + offset) * room[3] - 1.0)
    expect_best_on_ridge(counts, bounded(exponents, offsets))
  }
}

test "a bound that's near the peak doesn't take its place" {
  expect best_fit(sample_counts, bounded(offsets: (1.999999, 1000.0))).offset.is_near(2.0, 1e-9)
}

test "a step of the walk that's near the peak doesn't take its place" {
  counts = curve_counts(4, 0.0053, 31.5, top: 1e18)
  expect best_fit(counts, bounded()).offset.is_near(31.5, 1e-6)
}

test "a curve's parameters come back to six places, however near the bounds are" (seed: u32) {
  var rng = random.new(seed)
  exponent = 1000.0.pow(rng.float()) / 100.0
  offset = 40.0.pow(rng.float()) / 2.0 - 1.0
  counts = curve_counts(4 + rng.below(30), exponent, offset, top: 10.0.pow(300.0 * rng.float()))
  for gap in [1e-6, 1e-5, 1e-3, 0.1] {
    best = best_fit(counts, bounded(offsets: (offset - gap, offset + gap)))
    expect best.exponent.is_near(exponent, 5e-7) and best.offset.is_near(offset, 5e-7)
  }
}

test "with every count on one word, the steepest exponent wins, even near the largest float" {
  expect best_fit([7.0, 0.0], bounded((1e308, 1.7e308), (-0.9, -0.9))).exponent == 1.7e308
}

test "no point is a NaN or beats the best fit, with counts and bounds of any size" (
  extremes: Extremes,
) {
  // The proofs about the best pair leave out a NaN, which could hide among the pairs that lost.
  ranking = extremes.ranking()
  ridge = walk_ridge(ranking, extremes.bounds())
  expect ridge.points.all(point => not point.cost.is_nan())

  // They also leave out the points that aren't summits, which may only win by rounding. The 1000
  // allows for the logarithms of the parameters.
  rounding = 1e-14 * (1000.0 + max(ranking.log_total, ridge.best.cost.abs()))
  expect ridge.points.all(point => point.cost >= ridge.best.cost - rounding)
}

test "later ranks of a curve give back its parameters" {
  (first, last) = each((2, 5), (11, 30), (1000, 3000))
  offset = each(-0.7, 2.7, 150.0)
  ranking = ranked(curve_counts(3000, 1.1, offset, top: 1e6)).between(first, last)
  best = walk_ridge(ranking, bounded(offsets: (-0.9, 1000.0))).best
  expect best.exponent.is_near(1.1, 1e-7) and best.offset.is_near(offset, 1e-6)
}

test "a peak beside a dip is found when the first rank isn't 1" {
  // Rank 3 with the offset q has the weight that rank 1 has with q + 2.
  ranking = ranked_from(3, stepped(920.0, 140.0))
  best = walk_ridge(ranking, bounded((0.0, 1.4), (each(-0.99, -0.7, -0.5), 1000.0))).best
  expect best.exponent == 1.4 and best.offset.is_near(0.06, 0.02)
}
