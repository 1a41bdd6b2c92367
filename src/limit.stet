// The limit of the likelihood-ratio test, and the searches that find where pairs reach it.
import ./bounds { Bounds, Range }
import ./likelihood { Family }
import ./logs
import ./ranking { Ranking }
import ./roots { Sample }
import ./search { Fit }

// Half the 95th percentile of chi-squared with one degree of freedom.
const max_log_likelihood_drop = 1.920729410347062

// How far a log-likelihood may fall below the best, and still be about as good.
pub type Standard { pub readonly best_cost: F64, log_allowed_drop: F64, relative_error: F64 }

// With huge counts, rounding alone moves a log-likelihood by more than the test allows. That would
// make equally good pairs seem to differ, so the allowance includes it.
pub fn Standard.new(ranking: Ranking, best_cost: F64) -> Standard {
  relative_error = 64.0 * F64.epsilon() * (1.0 + max(ranking.log_total, best_cost))
  log_allowed_drop = logs.add(max_log_likelihood_drop.ln(), best_cost + relative_error.ln())
  Standard { best_cost, log_allowed_drop, relative_error }
}

// Returns 1 for the best fit, 0 at the limit, and less beyond it. It goes by the square root of the
// drop, which is nearly straight on each side of a peak, so that the limit is quick to find.
pub fn Standard.margin(self, cost: F64) -> F64 {
  if cost <= @best_cost { return 1.0 }
  log_drop = cost + (-(@best_cost - cost).expm1()).ln()
  1.0 - ((log_drop - @log_allowed_drop) / 2.0).exp()
}

// True if rounding alone could put a cost on either side of the limit.
pub fn Standard.is_close_call(self, cost: F64) -> Bool {
  @margin(cost + @relative_error) < 0.0 <= @margin(cost - @relative_error)
}

pub spec fn is_good(fit: Fit, ranking: Ranking, standard: Standard) -> Bool {
  search.has_own_cost(fit, ranking)
    and not (fit.cost > standard.best_cost and standard.margin(fit.cost) < 0.0)
}

// Follows the ridge through `points`, and returns the first pair that meets the standard.
pub fn ridge_end(
  ranking: Ranking,
  bounds: Bounds,
  standard: Standard,
  points: [Fit],
  tolerance: F64,
) -> Fit {
  proved require every point in points {
    search.is_within(point, bounds) and search.has_own_cost(point, ranking)
  }

  claim search.is_within(result, bounds) and is_good(result, ranking, standard)

  found = points.find_where(point => standard.margin(point.cost) >= 0.0)
    else panic("the best point meets its own standard")
  if found == 0 { return points[0] }

  offset = roots.crossing(
    Sample { at: points[found].offset, value: standard.margin(points[found].cost) },
    Sample { at: points[found - 1].offset, value: standard.margin(points[found - 1].cost) },
    tolerance,
    at => standard.margin(search.best_in(Family(ranking, at), bounds.exponent).cost),
  )

  // If it got no further, that point is already known to meet the standard.
  if offset == points[found].offset { return points[found] }
  search.best_in(Family(ranking, offset), bounds.exponent)
}

// Returns the family's lowest exponent that meets the standard, as `start` does.
pub fn gentlest_in(
  family: Family,
  exponents: Range,
  standard: Standard,
  start: Fit,
  tolerance: F64,
) -> Fit {
  require exponents.has(start.exponent)

  claim exponents.has(result.exponent) and identical(result.offset, family.offset)
  claim identical(result.cost, family.cost(result.exponent))
  claim identical(result.exponent, start.exponent) or not (standard.margin(result.cost) < 0.0)

  lowest = search.fit_in(family, exponents.low)
  if standard.margin(lowest.cost) >= 0.0 { return lowest }

  exponent = roots.crossing(
    Sample { at: start.exponent, value: standard.margin(start.cost) },
    Sample { at: lowest.exponent, value: standard.margin(lowest.cost) },
    tolerance,
    at => standard.margin(family.cost(at)),
  )
  search.fit_in(family, exponent)
}

// Returns the family's highest exponent that meets the standard, as `start` does.
pub fn steepest_in(
  family: Family,
  exponents: Range,
  standard: Standard,
  start: Fit,
  tolerance: F64,
) -> Fit {
  require exponents.has(start.exponent)

  claim exponents.has(result.exponent) and identical(result.offset, family.offset)
  claim identical(result.cost, family.cost(result.exponent))
  claim identical(result.exponent, start.exponent) or not (standard.margin(result.cost) < 0.0)

  exponent = roots.crossing_above(
    start.exponent,
    exponents.high,
    family.gentle_exponent(),
    tolerance,
    at => standard.margin(family.cost(at)),
  )
  search.fit_in(family, exponent)
}
