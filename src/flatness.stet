// Decides whether the counts separate the exponent from the offset.
//
// It's a likelihood-ratio test: a pair fits *about as well* as the best one if the counts can't
// reject it at the 95% level. The two can't be separated if such pairs are quite different.
import ./bounds { Bounds, Range }
import ./likelihood { Family }
import ./limit { Standard, gentlest_in, is_good, ridge_end, steepest_in }
import ./ranking { Ranking }
import ./search { Fit, Ridge }

// Only `separated` holds the best pair, so a report has no way to show it otherwise. Nor can it
// show the rivals that were found with the upper bounds lifted, which may be outside the user's.
pub type Verdict = separated(Fit) | inseparable(best_cost: F64, reason: Reason)
pub type Reason = too_few_words | even_counts | rivals(Fit, Fit) | rivals_when_lifted

// A rival only has to be near the limit of the test. Finer steps would mostly chase rounding.
const tolerance = 1e-6

pub fn judge(ranking: Ranking, bounds: Bounds) -> Verdict {
  claim if result is :separated(fit) { search.is_within(fit, bounds) }
  claim if result is :inseparable(_, :rivals(a, b)) {
    search.is_within(a, bounds) and search.is_within(b, bounds)
  }

  // Rivals are quite different, and the likelihood-ratio test rejects neither of them.
  claim if result is :inseparable(best_cost, :rivals(a, b)) {
    are_far_apart(a, b, ranking.first_rank)
      and is_good(a, ranking, Standard(ranking, best_cost))
      and is_good(b, ranking, Standard(ranking, best_cost))
  }

  // An estimate is the search's best pair, and any other report has that pair's log-likelihood.
  claim match result {
    :separated(fit) => identical(fit, search.walk_ridge(ranking, bounds).best)
    :inseparable(best_cost, _) => identical(best_cost, search.walk_ridge(ranking, bounds).best.cost)
  }

  // It has no rivals within the user's own bounds, whether or not a parameter is fixed.
  claim if result is :separated(_) {
    not has_rivals_within(ranking, bounds)
      and ranking.rank_count() > free_parameters(bounds)
      and not (is_free(bounds) and is_even(ranking))
  }

  // No upper bounds get an estimate for counts that have rivals once those bounds are lifted.
  claim if result is :separated(_) and is_free(bounds) {
    if bounds.lifted() == bounds {
      not has_rivals_within(ranking, bounds)
    } else {
      not has_rivals_within(ranking.condensed(), bounds.lifted())
    }
  }

  // An estimate is only withheld for a reason that's true.
  claim if result is :inseparable(_, reason) {
    match reason {
      :too_few_words => ranking.rank_count() <= free_parameters(bounds)
      :even_counts => is_free(bounds) and is_even(ranking)
      :rivals(_, _) => has_rivals_within(ranking, bounds)
      :rivals_when_lifted =>
        is_free(bounds) and has_rivals_within(ranking.condensed(), bounds.lifted())
    }
  }

  ridge = search.walk_ridge(ranking, bounds)
  best = ridge.best

  // Narrow bounds could hide these two cases, by leaving no room for a rival.
  free = [bounds.exponent, bounds.offset].count(range => not range.is_fixed())
  if ranking.rank_count() <= free { return :inseparable(best.cost, :too_few_words) }
  if free == 2 and is_even(ranking) { return :inseparable(best.cost, :even_counts) }

  if find_rivals(ranking, bounds, ridge) is some((a, b)) {
    return :inseparable(best.cost, :rivals(a, b))
  }

  // An upper bound can also cut the rivals off, even if the best pair isn't on it. This second
  // search is much longer than the first, but none of its numbers are shown, so it's condensed.
  lifted = bounds.lifted()
  if free == 2 and lifted != bounds and has_rivals_within(ranking.condensed(), lifted) {
    return :inseparable(best.cost, :rivals_when_lifted)
  }

  :separated(best)
}

spec fn is_free(bounds: Bounds) -> Bool {
  bounds.exponent.low < bounds.exponent.high and bounds.offset.low < bounds.offset.high
}

spec fn free_parameters(bounds: Bounds) -> Int {
  if is_free(bounds) { return 2 }
  if bounds.exponent.low < bounds.exponent.high or bounds.offset.low < bounds.offset.high {
    1
  } else {
    0
  }
}

// The README's rule, which is kept apart from the code that applies it.
spec fn are_far_apart(lower: Fit, higher: Fit, first_rank: Int) -> Bool {
  (higher.exponent >= 2.0 * lower.exponent and higher.exponent >= lower.exponent + 0.25)
    or F64(first_rank) + higher.offset >= 4.0 * (F64(first_rank) + lower.offset)
}

fn has_rivals_within(ranking: Ranking, bounds: Bounds) -> Bool {
  find_rivals(ranking, bounds, search.walk_ridge(ranking, bounds)) is not none
}

// An offset is measured as the first rank + offset. It has to change more than an exponent does, as
// it only shapes the first ranks, and so is known less precisely.
fn is_quite_different(lower: Fit, higher: Fit, first_rank: Int) -> Bool {
  claim result == are_far_apart(lower, higher, first_rank)

  higher.exponent >= quite_steeper(lower.exponent)
    or F64(first_rank) + higher.offset >= 4.0 * (F64(first_rank) + lower.offset)
}

// An exponent has to double, and by enough to matter near 0.
fn quite_steeper(exponent: F64) -> F64 { max(2.0 * exponent, exponent + 0.25) }

// True if a level curve fits about as well as any probabilities at all could. It has the exponent
// 0, and any offset.
fn is_even(ranking: Ranking) -> Bool {
  level_cost = Family(ranking, 0.0).cost(0.0)
  Standard(ranking, likelihood.lowest_possible_cost(ranking)).margin(level_cost) >= 0.0
}

// Looks along the ridge first. If the offset's bounds cut that short, the exponent may still be
// loose, so it then looks across the ridge, at every offset between its ends.
fn find_rivals(ranking: Ranking, bounds: Bounds, ridge: Ridge) -> (Fit, Fit)? {
  proved require search.is_within(ridge.best, bounds)
  proved require every point in ridge.points { search.is_within(point, bounds) }
  proved require search.has_own_cost(ridge.best, ranking)
  proved require every point in ridge.points { search.has_own_cost(point, ranking) }

  claim if result is some((a, b)) { search.is_within(a, bounds) and search.is_within(b, bounds) }
  claim if result is some((a, b)) {
    standard = Standard(ranking, ridge.best.cost)
    are_far_apart(a, b, ranking.first_rank)
      and is_good(a, ranking, standard)
      and is_good(b, ranking, standard)
  }

  best = ridge.best
  standard = Standard(ranking, best.cost)
  first = ridge_end(ranking, bounds, standard, ridge.points, tolerance)
  last = ridge_end(ranking, bounds, standard, ridge.points.reversed(), tolerance)
  if is_quite_different(first, last, ranking.first_rank) { return (first, last) }

  region = Region { ranking, bounds, standard, best }
  offsets = Range { low: min(first.offset, last.offset), high: max(first.offset, last.offset) }
  (gentle, steep) = try region.distant_exponents(offsets)

  // Those two are only just different enough. The ridge's peak and ends usually have plainer ones.
  region.rivals_across([first, best, last]) else region.rivals_across([gentle, steep])
}

// The pairs within the bounds that meet the standard.
type Region { ranking: read Ranking, bounds: Bounds, standard: Standard, best: Fit }

spec fn Region.has(self, fit: Fit) -> Bool {
  search.is_within(fit, @bounds) and is_good(fit, @ranking, @standard)
}

spec fn Region.can_search(self, offsets: Range) -> Bool {
  @has(@best) and @bounds.offset.low <= offsets.low and offsets.high <= @bounds.offset.high
}

// Finds two of its pairs that have quite different exponents, given the range of its offsets.
//
// There are two if, for some *split*, one pair is no steeper than the split and another is quite
// steeper than it. If just one side has a pair, only a split that's further into that side could
// do. If neither has, none could, and for most texts the first split shows that.
fn Region.distant_exponents(self, offsets: Range) -> (Fit, Fit)? {
  proved require @can_search(offsets)

  claim if result is some((a, b)) { @has(a) and @has(b) }

  var low = @bounds.exponent.low, high = @best.exponent

  // This leaves the best pair about midway between the two sides.
  var split = max(low, min(0.7 * high, high - 0.125))
  while high - low > tolerance * (1.0 + high) {
    match @sides(split, offsets) {
      (some(gentle), some(steep)) => return (gentle, steep)
      (some(_), none) => high = split
      (none, some(_)) => low = split
      (none, none) => return none
    }

    split = low + (high - low) / 2.0
  }

  // Halving never reaches the lower bound, which is the only split for bounds such as 1 and 2.
  (gentle, steep) = @sides(low, offsets)
  (try gentle, try steep)
}

// Returns its best pair on the gentle side of a split, and its best on the steep side.
fn Region.sides(self, split: F64, offsets: Range) -> (Fit?, Fit?) {
  proved require @can_search(offsets)

  gentle = @best_between(@bounds.exponent.low, split, offsets)
  steep = @best_between(quite_steeper(split), @bounds.exponent.high, offsets)
  (gentle, steep)
}

// Returns its best pair with an exponent from `low` to `high`, if it has one.
fn Region.best_between(self, low: F64, high: F64, offsets: Range) -> Fit? {
  proved require @can_search(offsets)

  claim if result is some(fit) { @has(fit) }

  if low <= @best.exponent <= high { return @best }
  if not (@bounds.exponent.low <= low <= high <= @bounds.exponent.high) { return none }

  fit = search.walk_ridge(@ranking, Bounds { exponent: Range { low, high }, offset: offsets }).best
  if @standard.margin(fit.cost) >= 0.0 { fit } else { none }
}

// Returns its gentlest and steepest pairs at the offsets of `starts`, if they're quite different.
fn Region.rivals_across(self, starts: [Fit]) -> (Fit, Fit)? {
  proved require @has(@best) and every start in starts { @has(start) }

  claim if result is some((a, b)) {
    @has(a) and @has(b) and are_far_apart(a, b, @ranking.first_rank)
  }

  var gentlest = @best, steepest = @best
  for start in starts {
    family = Family(@ranking, start.offset)
    gentle = gentlest_in(family, @bounds.exponent, @standard, start, tolerance)
    steep = steepest_in(family, @bounds.exponent, @standard, start, tolerance)
    if gentle.exponent < gentlest.exponent { gentlest = gentle }
    if steep.exponent > steepest.exponent { steepest = steep }
  }

  if is_quite_different(gentlest, steepest, @ranking.first_rank) {
    (gentlest, steepest)
  } else {
    none
  }
}
