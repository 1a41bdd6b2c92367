// A plain model of the spec, for tests to compare the program with. It shares none of the program's
// arithmetic, so that one slip can't change both.
import math { pi }
import ./bounds { Bounds, Range }

// The spec's formula, word for word. It overflows unless the numbers are modest.
pub fn plain_log_likelihood(counts: [F64], exponent: F64, offset: F64, first_rank: Int = 1) -> F64 {
  weights = List.filled_by(counts.size, at => 1.0 / (F64(first_rank + at) + offset).pow(exponent))
  var total_weight = 0.0, log_likelihood = 0.0
  for weight in weights { total_weight += weight }
  for at, count in counts.sorted_by(count => -count) {
    log_likelihood += count * (weights[at] / total_weight).ln()
  }

  log_likelihood
}

// The same with each weight divided by the first, which suits parameters of up to a billion.
pub fn scaled_log_likelihood(counts: [F64], exponent: F64, offset: F64) -> F64 {
  log_weights = List.filled_by(counts.size, at => -exponent * (F64(at) / (1.0 + offset)).log1p())
  var total_weight = 0.0, log_likelihood = 0.0
  for log_weight in log_weights { total_weight += log_weight.exp() }
  for at, count in counts.sorted_by(count => -count) {
    log_likelihood += count * (log_weights[at] - total_weight.ln())
  }

  log_likelihood
}

// The README's limit: half the 95th percentile of chi-squared with one degree of freedom.
pub const allowed_drop = 1.920729410347062

// The program only places a rival near the limit, and the two formulas round differently. So tests
// of its verdict give it the benefit of the doubt from 1.9207 to 1.9208.
pub const surely_allowed_drop = (allowed_drop * 1e4).floor() / 1e4
pub const surely_rejected_drop = (allowed_drop * 1e4).ceil() / 1e4

// The README's rule, for pairs of (exponent, offset).
pub fn are_quite_different(lower: (F64, F64), higher: (F64, F64)) -> Bool {
  (higher.0 >= 2.0 * lower.0 and higher.0 >= lower.0 + 0.25)
    or 1.0 + higher.1 >= 4.0 * (1.0 + lower.1)
}

// Keeps the lower bounds, and raises each upper bound to at least a billion.
pub fn up_to_a_billion(bounds: Bounds) -> Bounds {
  Bounds {
    exponent: Range { low: bounds.exponent.low, high: max(bounds.exponent.high, 1e9) },
    offset: Range { low: bounds.offset.low, high: max(bounds.offset.high, 1e9) },
  }
}

// Returns (exponent, offset) pairs that cover the bounds, with more of them at low values.
pub fn pairs_within(bounds: Bounds) -> List<(F64, F64)> {
  spread(bounds.exponent).flat_map(exponent => spread(bounds.offset).map(at => (exponent, at)))
}

fn spread(range: Range) -> List<F64> {
  List.filled_by(31, at => range.low + (range.high - range.low) * (F64(at) / 30.0).powi(3))
}

// Returns both ends of a range and the offsets between, each a fixed factor up in 1 + offset.
pub fn offsets_across(range: Range, steps: Size) -> List<F64> {
  growth = (1.0 + range.high) / (1.0 + range.low)
  List.filled_by(steps + 1, at => (1.0 + range.low) * growth.pow(F64(at) / F64(steps)) - 1.0)
}

// Returns the most likely exponent at one offset, by ternary search in ln(1 + exponent).
pub fn plain_best_exponent(counts: [F64], exponents: Range, offset: F64) -> F64 {
  var low = exponents.low.log1p(), high = exponents.high.log1p()
  for _ in 0..40 {
    third = (high - low) / 3.0
    gentler = scaled_log_likelihood(counts, (low + third).expm1(), offset)
    steeper = scaled_log_likelihood(counts, (high - third).expm1(), offset)
    if gentler < steeper { low += third } else { high -= third }
  }

  low.expm1()
}

// Returns the best log-likelihood at one offset. The ternary search never quite reaches a bound, so
// those are tried too.
pub fn height_at_offset(counts: [F64], exponents: Range, offset: F64) -> F64 {
  [exponents.low, plain_best_exponent(counts, exponents, offset), exponents.high]
      .map(exponent => scaled_log_likelihood(counts, exponent, offset))
      .max()
    else panic("three were tried")
}

// The same at one exponent. It tries offsets across a range, and then closer around the best.
pub fn height_at_exponent(counts: [F64], offsets: Range, exponent: F64) -> F64 {
  var range = offsets, height = -F64.infinity()
  for _ in 0..4 {
    tried = offsets_across(range, 100)
    heights = tried.map(offset => scaled_log_likelihood(counts, exponent, offset))
    at = heights.find_max_by(value => value) else panic("some were tried")
    height = max(height, heights[at])
    range = Range { low: tried[max(at - 1, 0)], high: tried[min(at + 1, 100)] }
  }

  height
}

// The same among the pairs that have a free parameter on a bound.
pub fn height_on_bounds(counts: [F64], bounds: Bounds) -> F64 {
  (exponents, offsets) = (bounds.exponent, bounds.offset)
  var height = -F64.infinity()
  if not exponents.is_fixed() {
    for at in [exponents.low, exponents.high] {
      height = max(height, height_at_exponent(counts, offsets, at))
    }
  }

  if not offsets.is_fixed() {
    for at in [offsets.low, offsets.high] {
      height = max(height, height_at_offset(counts, exponents, at))
    }
  }

  height
}

// Halves the gap between a value that passes a test and one that may not. Returns the furthest one
// that it saw pass.
pub fn last_passing(start: F64, limit: F64, passes: fn(F64) -> Bool) -> F64 {
  if passes(limit) { return limit }
  var inside = start, outside = limit
  for _ in 0..24 {
    middle = (inside + outside) / 2.0
    if passes(middle) { inside = middle } else { outside = middle }
  }

  inside
}

// Returns (exponent, offset) pairs all around the edge of the region whose log-likelihood is at
// least `limit`. It starts from an offset in that region, and looks five times as far each way.
pub fn outline(counts: [F64], bounds: Bounds, start: F64, limit: F64) -> List<(F64, F64)> {
  ends = [(1.0 + start) / 5.0 - 1.0, (1.0 + start) * 5.0 - 1.0].map(far => {
    last_passing(start, far.clamp(bounds.offset.low, bounds.offset.high), offset => {
      exponent = plain_best_exponent(counts, bounds.exponent, offset)
      scaled_log_likelihood(counts, exponent, offset) >= limit
    })
  })

  var pairs = List<(F64, F64)>()
  for step in 0..=40 {
    // These crowd toward the ends, where the edge turns fastest.
    offset = ends[0] + (ends[1] - ends[0]) * (1.0 - (pi * F64(step) / 40.0).cos()) / 2.0
    best = plain_best_exponent(counts, bounds.exponent, offset)
    for far in [bounds.exponent.low, min(bounds.exponent.high, 5.0 * best + 1.0)] {
      exponent = last_passing(best, far, at => scaled_log_likelihood(counts, at, offset) >= limit)
      if scaled_log_likelihood(counts, exponent, offset) >= limit { pairs.push((exponent, offset)) }
    }
  }

  pairs
}
