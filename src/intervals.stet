// Finds each parameter's lowest and highest value among the pairs that fit about equally well.
//
// The lowest and highest offsets are where the ridge crosses the limit of the test. At each offset
// between them, the exponents that pass run from a gentle *edge* to a steep one. The lowest and
// highest exponents are where those edges bulge furthest, which is seldom at the ridge's ends.
import ./bounds { Bounds, Range }
import ./likelihood { Family }
import ./limit { Standard }
import ./ranking { Ranking }
import ./roots { Sample }
import ./search { Fit }

pub data Intervals { exponent: Range, offset: Range }

pub spec fn Intervals.is_within(self, bounds: Bounds) -> Bool {
  bounds.exponent.low <= @exponent.low
    and @exponent.high <= bounds.exponent.high
    and bounds.offset.low <= @offset.low
    and @offset.high <= bounds.offset.high
}

pub fn Intervals.reach_bound(self, bounds: Bounds) -> Bool {
  bounds.are_touched_by(@exponent.low, @offset.low)
    or bounds.are_touched_by(@exponent.high, @offset.high)
}

// What's known of how far the pairs that fit about equally well reach from an estimate. If its
// intervals weren't asked for, that's just whether they would reach a bound.
pub type Reach = intervals(Intervals) | hemmed_in | clear_of_bounds

pub fn reach(ranking: Ranking, bounds: Bounds, estimate: Fit, wants_intervals: Bool) -> Reach {
  proved require search.is_within(estimate, bounds)

  if wants_intervals { return :intervals(find(ranking, bounds, estimate)) }
  if would_reach_bound(ranking, bounds, estimate) { :hemmed_in } else { :clear_of_bounds }
}

// True if `find` would give an end on a bound. That can nearly double the time of a short text's
// fit, so this just searches along the bounds, and only calls it to settle a close call.
pub fn would_reach_bound(ranking: Ranking, bounds: Bounds, estimate: Fit) -> Bool {
  proved require search.is_within(estimate, bounds)

  if bounds.are_touched_by(estimate.exponent, estimate.offset) { return true }

  rims = bounds.rims()
  if rims.is_empty() { return false }

  condensed = ranking.condensed()
  costs = rims.map(rim => search.walk_ridge(condensed, rim).best.cost)
  cost = costs.min() else panic("there are some rims")
  standard = Standard(condensed, Family(condensed, estimate.offset).cost(estimate.exponent))
  if standard.is_close_call(cost) { return find(ranking, bounds, estimate).reach_bound(bounds) }
  standard.margin(cost) >= 0.0
}

pub fn find(ranking: Ranking, bounds: Bounds, estimate: Fit) -> Intervals {
  proved require search.is_within(estimate, bounds)

  // An interval holds its estimate, and never goes outside the bounds.
  claim result.exponent.has(estimate.exponent) and result.offset.has(estimate.offset)
  claim result.is_within(bounds)

  // It also holds every pair that the search found to fit about equally well.
  claim every pair in outline(ranking.condensed(), bounds, estimate.offset) {
    result.exponent.has(bounds.exponent.snap(pair.exponent))
      and result.offset.has(bounds.offset.snap(pair.offset))
  }

  pairs = outline(ranking.condensed(), bounds, estimate.offset)
  Intervals {
    exponent: span(bounds.exponent, estimate.exponent, pairs.map(pair => pair.exponent)),
    offset: span(bounds.offset, estimate.offset, pairs.map(pair => pair.offset)),
  }
}

// Returns the least range that holds the estimate and the values, which snap as an estimate does.
fn span(allowed: Range, estimate: F64, values: [F64]) -> Range {
  proved require allowed.has(estimate) and every value in values { allowed.has(value) }

  claim allowed.low <= result.low <= estimate <= result.high <= allowed.high
  claim every value in values { result.has(allowed.snap(value)) }

  var low = estimate, high = estimate
  for value in values {
    snapped = allowed.snap(value)
    if snapped < low { low = snapped }
    if snapped > high { high = snapped }
  }

  Range { low, high }
}

// Returns pairs that meet the standard, among them the furthest in each of the four directions.
fn outline(ranking: Ranking, bounds: Bounds, best_offset: F64) -> List<Fit> {
  claim every pair in result { search.is_within(pair, bounds) }

  ridge = search.walk_closely(ranking, bounds, best_offset)
  standard = Standard(ranking, ridge.best.cost)
  first = limit.ridge_end(ranking, bounds, standard, ridge.points, roots.fine)
  last = limit.ridge_end(ranking, bounds, standard, ridge.points.reversed(), roots.fine)
  between = ridge.points.filter(point => first.offset < point.offset < last.offset)
  spine: List<Fit> = [first] + between + [last]

  gentle = Edge { ranking, bounds, standard, side: :gentle }
  steep = Edge { ..gentle, side: :steep }
  (gentle.follow(spine) + steep.follow(spine)).filter(pair => standard.margin(pair.cost) >= 0.0)
}

type Side = gentle | steep

// Between two peaks there may be offsets where no exponent meets the standard. An edge follows the
// ridge there, so that it has no gaps.
type Edge { ranking: read Ranking, bounds: Bounds, standard: Standard, side: Side }

// An edge is level where it bulges furthest, so that offset needn't be as exact as the exponent.
const bulge_tolerance = 1e-8

// Returns its pairs beside the ridge's points, and wherever it bulges furthest between two of them.
fn Edge.follow(self, spine: [Fit]) -> List<Fit> {
  proved require every point in spine { search.is_within(point, @bounds) }

  claim every pair in result { search.is_within(pair, @bounds) }

  var pairs = List<Fit>(), rising: Sample? = none
  for point in spine {
    invariant if rising is some(sample) { @bounds.offset.has(sample.at) }

    (pair, slope) = @at(point.offset)
    here = Sample { at: point.offset, value: slope }
    if slope < 0.0 and rising is some(before) {
      pairs.push(@at(roots.crossing(before, here, bulge_tolerance, offset => @at(offset).1)).0)
    }

    pairs.push(pair)
    rising = if slope > 0.0 { here } else { none }
  }

  pairs
}

// Returns its pair at an offset, and a number that's positive if a higher offset would suit that
// exponent better. The edge then bulges further that way, whichever side it's on.
fn Edge.at(self, offset: F64) -> (Fit, F64) {
  family = Family(@ranking, offset)
  top = search.best_in(family, @bounds.exponent)
  pair = if @standard.margin(top.cost) < 0.0 {
    top
  } else {
    match @side {
      :gentle => limit.gentlest_in(family, @bounds.exponent, @standard, top, roots.fine)
      :steep => limit.steepest_in(family, @bounds.exponent, @standard, top, roots.fine)
    }
  }

  (pair, family.offset_slope(pair.exponent))
}
