import random
import ./flatness
import ./model {
  allowed_drop, height_at_exponent, height_at_offset, last_passing, offsets_across, pairs_within,
  plain_best_exponent, scaled_log_likelihood,
}
import ./samples {
  Extremes, SmallBounds, SmallCounts, bounded, curve_counts, floats, ranked, ranked_from,
  sample_counts, stepped, text_like_counts, times,
}

fn intervals_of(ranking: Ranking, bounds: Bounds = bounded()) -> Intervals {
  :separated(best) = flatness.judge(ranking, bounds) else panic("there should be an estimate")
  find(ranking, bounds, best)
}

fn is_about(range: Range, low: F64, high: F64) -> Bool {
  range.low.is_near(low, 5e-7) and range.high.is_near(high, 5e-7)
}

test "each interval lets the other parameter vary" {
  found = intervals_of(ranked(sample_counts))
  expect is_about(found.exponent, 0.93174, 1.078231) and is_about(found.offset, 1.693471, 2.355873)
}

test "a bound on one parameter narrows the other's interval too" {
  found = intervals_of(ranked(sample_counts), bounded(offsets: (0.0, 2.1)))
  expect is_about(found.exponent, 0.93174, 1.031519) and found.offset.high == 2.1
}

test "later ranks have the intervals that the first would, with the offset lowered to match" {
  found = intervals_of(ranked_from(3, sample_counts), bounded(offsets: (-0.9, 1000.0)))
  expect is_about(found.exponent, 0.93174, 1.078231) and is_about(found.offset, -0.306529, 0.355873)
}

test "with the exponent fixed, the offset's interval is narrower" {
  bounds = bounded(exponents: (1.0, 1.0))
  found = intervals_of(ranked(sample_counts), bounds)
  expect 1.9 < found.offset.low and found.offset.high < 2.1
  expect_plain_intervals(sample_counts, bounds)
}

test "an end that's a hair inside a bound lands on it" {
  high = intervals_of(ranked(sample_counts), bounded(offsets: (2.0, 2.0))).exponent.high + 1e-9
  expect intervals_of(ranked(sample_counts), bounded((0.0, high), (2.0, 2.0))).exponent.high == high
}

// A little inside each end, some pair passes the test. A little outside, none does.
fn expect_ends_at(floor: F64, found: Range, allowed: Range, height: fn(F64) -> F64) {
  step = 1e-7 * (1.0 + found.high)
  slack = 1e-12 * floor.abs()
  expect height(min(found.low + step, found.high)) >= floor - slack
  expect height(max(found.high - step, found.low)) >= floor - slack
  for outside in [found.low - step, found.high + step] {
    if allowed.has(outside) { expect height(outside) <= floor + slack }
  }
}

fn expect_plain_intervals(counts: [F64], bounds: Bounds) {
  if flatness.judge(ranked(counts), bounds) is :separated(best) {
    expect_plain_intervals_around(best, counts, bounds)
  }
}

fn expect_plain_intervals_around(best: Fit, counts: [F64], bounds: Bounds) {
  found = find(ranked(counts), bounds, best)
  floor = scaled_log_likelihood(counts, best.exponent, best.offset) - allowed_drop
  expect_ends_at(floor, found.offset, bounds.offset, at => {
    height_at_offset(counts, bounds.exponent, at)
  })

  expect_ends_at(floor, found.exponent, bounds.exponent, at => {
    height_at_exponent(counts, found.offset, at)
  })

  // No pair that passes is left out, whether it's far away or around another peak.
  near = Range { low: (1.0 + best.offset) / 4.0 - 1.0, high: (1.0 + best.offset) * 4.0 - 1.0 }
  ridge = offsets_across(near, 200)
    .filter(offset => bounds.offset.has(offset))
    .map(offset => (plain_best_exponent(counts, bounds.exponent, offset), offset))
  for (exponent, offset) in ridge + pairs_within(bounds) {
    if scaled_log_likelihood(counts, exponent, offset) > floor + 1e-4 {
      expect found.exponent.low - 1e-7 <= exponent <= found.exponent.high + 1e-7
      expect found.offset.low - 1e-7 <= offset <= found.offset.high + 1e-7
    }
  }
}

test "the intervals agree with the plain formula" (counts: SmallCounts, small: SmallBounds) {
  scale = each(1.0, 300.0)
  expect_plain_intervals(times(floats(counts), scale), small.bounds())
}

test "the intervals of a text agree with the plain formula, where bounds cut them" (seed: u32) {
  var rng = random.new(seed)
  counts = text_like_counts(edit rng)
  wide = intervals_of(ranked(counts))
  cuts = [wide.exponent, wide.offset].map(range => {
    width = range.high - range.low
    low = max(0.0, range.low + width * (1.5 * rng.float() - 0.75))
    (low, low + 2.0 * width * rng.float())
  })

  expect_plain_intervals(counts, bounded(cuts[0], cuts[1]))
}

fn expect_reach_is_foreseen(ranking: Ranking, bounds: Bounds) {
  if flatness.judge(ranking, bounds) is :separated(best) {
    expect would_reach_bound(ranking, bounds, best)
      == find(ranking, bounds, best).reach_bound(bounds)
  }
}

test "searching along the bounds agrees with the intervals, even at their very ends" (seed: u32) {
  var rng = random.new(seed)
  top = 10.0.pow(5.0 + 15.0 * rng.float())
  counts = curve_counts(8 + rng.below(100), 0.7 + rng.float(), 1.0 + 4.0 * rng.float(), top)
  ranking = ranked_from(1 + rng.below(2), counts.map(count => count.round()))
  wide = intervals_of(ranking)

  // An end snaps onto a bound that's this far away, or less.
  hair = 1e-9 * each(0.0, 0.9, 1.0, 1.1)
  (exponent, offset) = (wide.exponent, wide.offset)
  expect_reach_is_foreseen(ranking, match rng.below(4) {
    0 => bounded(exponents: ((exponent.low - hair) / (1.0 + hair), 10.0))
    1 => bounded(exponents: (0.0, (exponent.high + hair) / (1.0 - hair)))
    2 => bounded(offsets: ((offset.low - hair) / (1.0 + hair), 1000.0))
    else => bounded(offsets: (0.0, (offset.high + hair) / (1.0 - hair)))
  })
}

test "searching along the bounds agrees with the intervals, at any size" (extremes: Extremes) {
  // This skips the verdict, since few of these get an estimate.
  ranking = extremes.ranking()
  bounds = extremes.bounds()
  best = search.walk_ridge(ranking, bounds).best
  expect would_reach_bound(ranking, bounds, best) == find(ranking, bounds, best).reach_bound(bounds)
}

// With the exponent at most 1.4, these give the ridge two peaks, near the offsets 0.6 and 2.
fn two_peaked(last: F64, scale: F64) -> List<F64> { times(stepped(920.0, last), scale) }

test "the intervals span two peaks, however deep the dip between them is" (last: u8) {
  // This skips the verdict, which takes far larger counts than the plain formula can follow.
  counts = two_peaked(139.0 + F64(last) / 64.0, each(25.0, 50.0, 200.0))
  bounds = bounded((0.0, 1.4))
  expect_plain_intervals_around(search.walk_ridge(ranked(counts), bounds).best, counts, bounds)
}

test "an estimate's intervals span two narrow peaks of the same height" {
  bounds = bounded((0.0, 1.4))
  last = last_passing(140.0, 141.0, count => {
    search.walk_ridge(ranked(two_peaked(count, 1.0)), bounds).best.exponent == 1.4
  })

  found = intervals_of(ranked(two_peaked(last, 1e9)), bounds)
  expect found.offset.low.is_near(0.5828, 1e-3) and found.offset.high.is_near(2.0536, 1e-3)
  expect found.exponent.low.is_near(0.9331, 1e-3) and found.exponent.high == 1.4
}

test "a bound is seen to be reached by a second peak, beyond a dip" (last: u8) {
  ranking = ranked(two_peaked(139.0 + F64(last) / 64.0, each(25.0, 50.0, 200.0)))
  bounds = bounded((0.0, 1.4))
  best = search.walk_ridge(ranking, bounds).best
  expect would_reach_bound(ranking, bounds, best) == find(ranking, bounds, best).reach_bound(bounds)
}
