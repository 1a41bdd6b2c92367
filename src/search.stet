// Finds the most likely pair within the bounds.
//
// At each offset there's one best exponent, since the log-likelihood is concave in it. Those pairs
// form a *ridge*, which isn't known to have just one peak. So the search walks the whole ridge in
// small steps, and climbs every peak that it passes. It takes smaller steps where there's a dip
// close to a summit, since a step that crosses both a dip and a peak shows neither.
import ./bounds { Bounds, Range }
import ./likelihood { Family }
import ./ranking { Ranking }
import ./roots { Sample }

// A pair, and its cost, which is ln(-log-likelihood).
pub data Fit { exponent: F64, offset: F64, cost: F64 }

// `points` are in order of offset. They include both ends of its range, and every peak.
// `summits` are those where the ridge can rise no further: the peaks, and any end that it rises to.
pub data Ridge { points: List<Fit>, summits: List<Fit>, best: Fit }

// From one step of the walk to the next, the first rank + offset grows by at most this factor.
const offset_step = 1.5

pub spec fn is_within(fit: Fit, bounds: Bounds) -> Bool {
  bounds.exponent.low <= fit.exponent <= bounds.exponent.high
    and bounds.offset.low <= fit.offset <= bounds.offset.high
}

// True if a fit's cost is that of its own exponent and offset.
pub spec fn has_own_cost(fit: Fit, ranking: Ranking) -> Bool {
  opaque
  identical(fit.cost, Family(ranking, fit.offset).cost(fit.exponent))
}

// True if the likelihood still rises from a fit, toward offsets that the bounds allow. It's kept
// apart from the code that picks the summits.
spec fn still_rises(fit: Fit, ranking: Ranking, bounds: Bounds) -> Bool {
  (slope_at(fit, ranking) > 0.0 and fit.offset < bounds.offset.high)
    or (slope_at(fit, ranking) < 0.0 and fit.offset > bounds.offset.low)
}

spec fn slope_at(fit: Fit, ranking: Ranking) -> F64 {
  Family(ranking, fit.offset).offset_slope(fit.exponent)
}

// True if the step to `grid[at]` is no better than `best`, unless the likelihood still rises from
// it. If the ridge turned down on the way there, the peak in between is no better either. A peak is
// never excused, since rounding leaves nearly every one with some slope.
spec fn step_is_beaten(
  best_cost: F64,
  ranking: Ranking,
  bounds: Bounds,
  grid: [F64],
  at: Int,
) -> Bool {
  step = best_in(Family(ranking, grid[at]), bounds.exponent)
  if step.cost < best_cost and not still_rises(step, ranking, bounds) { return false }
  if at == 0 { return true }

  previous = best_in(Family(ranking, grid[at - 1]), bounds.exponent)
  before = Sample { at: grid[at - 1], value: slope_at(previous, ranking) }
  here = Sample { at: grid[at], value: slope_at(step, ranking) }
  not (before.value > 0.0
    and here.value < 0.0
    and peak(ranking, bounds, before, here).cost < best_cost)
}

pub fn walk_ridge(ranking: Ranking, bounds: Bounds) -> Ridge {
  claim is_within(result.best, bounds) and has_own_cost(result.best, ranking)
  claim every point in result.points { is_within(point, bounds) and has_own_cost(point, ranking) }

  // It tries both of the offset's bounds, and keeps the best summit that it finds.
  claim result.points.first() is some(point) and point.offset == bounds.offset.low
  claim result.points.last() is some(point) and point.offset == bounds.offset.high
  claim if every summit in result.summits { not summit.cost.is_nan() } {
    every summit in result.summits { result.best.cost <= summit.cost }
  }

  // That list of summits leaves none out: these two claims don't depend on it.
  claim every point in result.points {
    not (point.cost < result.best.cost) or still_rises(point, ranking, bounds)
  }

  claim every at in 0..steps_of(ranking, bounds).size {
    step_is_beaten(result.best.cost, ranking, bounds, steps_of(ranking, bounds), at)
  }

  walk(ranking, bounds, steps_of(ranking, bounds))
}

fn steps_of(ranking: Ranking, bounds: Bounds) -> List<F64> {
  offset_grid(ranking, bounds.offset, offsets_near_dips(ranking.condensed(), bounds))
}

// An estimate has no rivals, so any pair that fits about as well is within a factor of 4 of it in
// the first rank + offset. This many steps of `close_step` in position reach that far.
const close_step_count = 35
const close_step = 0.04

// Walks the same ridge with far smaller steps around an estimate, to find the lower peaks there
// too.
pub fn walk_closely(ranking: Ranking, bounds: Bounds, offset: F64) -> Ridge {
  claim every point in result.points { is_within(point, bounds) and has_own_cost(point, ranking) }

  close = List.filled_by(2 * close_step_count + 1, at => {
    offset_at(ranking, position_of(ranking, offset) + F64(at - close_step_count) * close_step)
  })

  extra = close + offsets_near_dips(ranking, bounds)
  walk(ranking, bounds, offset_grid(ranking, bounds.offset, extra))
}

fn walk(ranking: Ranking, bounds: Bounds, grid: [F64]) -> Ridge {
  proved require grid.size > 0 and every offset in grid { bounds.offset.has(offset) }

  claim is_within(result.best, bounds) and has_own_cost(result.best, ranking)
  claim every point in result.points { is_within(point, bounds) and has_own_cost(point, ranking) }
  claim result.points.first() is some(point) and point.offset == grid[0]
  claim result.points.last() is some(point) and point.offset == grid[grid.size - 1]
  claim if every summit in result.summits { not summit.cost.is_nan() } {
    every summit in result.summits { result.best.cost <= summit.cost }
  }

  claim every point in result.points {
    not (point.cost < result.best.cost) or still_rises(point, ranking, bounds)
  }

  claim every at in 0..grid.size { step_is_beaten(result.best.cost, ranking, bounds, grid, at) }

  var points = List<Fit>(), summits = List<Fit>(), rising: Sample? = none
  for at, offset in grid {
    invariant if at == 0 {
      points.is_empty() and rising is none
    } else {
      points.size > 0
        and points[0].offset == grid[0]
        and points[points.size - 1].offset == grid[at - 1]
    }

    invariant every point in points { is_within(point, bounds) and has_own_cost(point, ranking) }
    invariant every point in summits { is_within(point, bounds) and has_own_cost(point, ranking) }
    invariant if at > 0 {
      slope = slope_at(best_in(Family(ranking, grid[at - 1]), bounds.exponent), ranking)
      if slope > 0.0 {
        identical(rising, Sample { at: grid[at - 1], value: slope })
      } else {
        rising is none
      }
    }

    // Whatever beats the summits so far also beats the steps and peaks so far.
    invariant every point in points {
      still_rises(point, ranking, bounds) or any summit in summits { identical(summit, point) }
    }

    invariant every cost: F64 {
      if every summit in summits { not (summit.cost < cost) } {
        every earlier in 0..at { step_is_beaten(cost, ranking, bounds, grid, earlier) }
      }
    }

    (fit, slope) = ridge_point(ranking, bounds.exponent, offset)
    here = Sample { at: offset, value: slope }
    if slope < 0.0 and rising is some(before) {
      top = peak(ranking, bounds, before, here)
      points.push(top)
      summits.push(top)
    }

    points.push(fit)
    if not can_climb(here, bounds.offset) { summits.push(fit) }
    rising = if slope > 0.0 { here } else { none }
  }

  // Only summits compete, since rounding can give a point that's near a peak the lower cost.
  best = summits.min_by(summit => summit.cost) else panic("a ridge has to stop rising somewhere")
  Ridge { points, summits, best }
}

fn can_climb(slope: Sample, offsets: Range) -> Bool {
  (slope.value > 0.0 and slope.at < offsets.high) or (slope.value < 0.0 and slope.at > offsets.low)
}

// Rounding alone can give the ridge a slope of up to this.
const slope_error = 1e-12

// Scouts the ridge, and returns the offsets around each summit that has a dip near it.
fn offsets_near_dips(ranking: Ranking, bounds: Bounds) -> List<F64> {
  walk(ranking, bounds, offset_grid(ranking, bounds.offset, [])).summits.flat_map(summit => {
    nearby = offsets_around(ranking, summit.offset).filter(offset => bounds.offset.has(offset))
    rises_again = nearby.any(offset => {
      (_, slope) = ridge_point(ranking, bounds.exponent, offset)
      slope * (offset - summit.offset).sign() > slope_error
    })

    if rises_again { nearby } else { [] }
  })
}

// Returns offsets on both sides, at distances in position from 1 down to about a thousandth.
//
// Past a dip, the ridge needs at least about half as far again to regain a summit's height. So
// distances that differ by less than that can't step over the rise to a higher peak.
fn offsets_around(ranking: Ranking, offset: F64) -> List<F64> {
  distances = List.filled_by(21, at => 1.4.powi(-at))
  shifts = distances + distances.map(distance => -distance)
  shifts.map(shift => offset_at(ranking, position_of(ranking, offset) + shift))
}

// Steps are measured in an offset's *position*, which is ln(first rank + offset).
fn position_of(ranking: Ranking, offset: F64) -> F64 { (ranking.skipped_ranks() + offset).log1p() }

fn offset_at(ranking: Ranking, position: F64) -> F64 { position.expm1() - ranking.skipped_ranks() }

// Returns the best fit that has this family's offset.
pub fn best_in(family: Family, exponents: Range) -> Fit {
  claim exponents.has(result.exponent) and identical(result.offset, family.offset)
  claim identical(result.cost, family.cost(result.exponent))

  exponent = roots.crossing_above(
    exponents.low,
    exponents.high,
    family.gentle_exponent(),
    at => family.exponent_slope(at),
  )
  fit_in(family, exponents.snap(exponent))
}

pub fn fit_in(family: Family, exponent: F64) -> Fit {
  Fit { exponent, offset: family.offset, cost: family.cost(exponent) }
}

// Returns the ridge's point at an offset, and a number whose sign is that of its slope there.
fn ridge_point(ranking: Ranking, exponents: Range, offset: F64) -> (Fit, F64) {
  family = Family(ranking, offset)
  fit = best_in(family, exponents)
  (fit, family.offset_slope(fit.exponent))
}

fn peak(ranking: Ranking, bounds: Bounds, rising: Sample, falling: Sample) -> Fit {
  offset = roots.crossing(rising, falling, at => ridge_point(ranking, bounds.exponent, at).1)
  best_in(Family(ranking, bounds.offset.snap(offset)), bounds.exponent)
}

// Returns both bounds, and between them `extra` and offsets evenly spaced in position.
fn offset_grid(ranking: Ranking, offsets: Range, extra: [F64]) -> List<F64> {
  claim every offset in result { offsets.has(offset) }
  claim result.size > 0 and result[0] == offsets.low and result[result.size - 1] == offsets.high

  start = position_of(ranking, offsets.low)
  span = position_of(ranking, offsets.high) - start
  steps = (span / offset_step.ln()).ceil().to_int() else panic("the bounds are finite")
  var inner = copy extra
  for step in 1..steps {
    inner.push(offset_at(ranking, start + span * F64(step) / F64(steps)))
  }

  var grid: List<F64> = [offsets.low]
  for offset in inner.sorted() {
    if offsets.low < offset < offsets.high { grid.push(offset) }
  }

  if not offsets.is_fixed() { grid.push(offsets.high) }
  grid
}
