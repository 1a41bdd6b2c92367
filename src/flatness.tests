import math
import random
import ./model {
  are_quite_different, last_passing, offsets_across, outline, pairs_within, plain_best_exponent,
  plain_log_likelihood, scaled_log_likelihood, surely_allowed_drop, surely_rejected_drop,
  up_to_a_billion,
}
import ./samples {
  Runs, SmallBounds, SmallCounts, bounded, counts_in_runs, curve_counts, floats, ranked,
  ranked_from, stepped, times,
}

fn verdict(counts: [F64], bounds: Bounds = bounded()) -> Verdict { judge(ranked(counts), bounds) }

fn is_separated(counts: [F64], bounds: Bounds = bounded()) -> Bool {
  verdict(counts, bounds) is :separated(_)
}

fn has_rivals(counts: [F64], bounds: Bounds = bounded()) -> Bool {
  verdict(counts, bounds) is :inseparable(_, :rivals(_, _))
}

test "the same curve is separated in a long text, and not in a short one" {
  expect is_separated(curve_counts(30, 1.1, 2.7, top: each(1e3, 1e9, 1e300)))
  expect has_rivals(curve_counts(30, 1.1, 2.7, top: 20.0))
}

test "nearly flat counts aren't separated" {
  expect has_rivals(List.filled_by(20, at => 1100.0 - 10.0 * F64(at)))
}

test "a sample of equally likely words isn't separated" {
  var rng = random.new(each(1, 2, 3)), counts = List.filled(1000, 0.0)
  for _ in 0..100_000 { counts[rng.below(1000)] += 1.0 }
  expect not is_separated(counts)
}

test "equal counts are never separated, however large, and wherever the bounds lie" {
  counts = List.filled(each(3, 40), each(1.0, 1e6, 1e18, 1e300))
  bounds = each(bounded(), bounded((0.5, 3.0), (0.0, 10.0)), bounded((1.0, 1.1), (2.0, 2.1)))
  expect verdict(counts, bounds) is :inseparable(_, :even_counts)
}

test "each free parameter needs a word beyond the first" {
  fixed_offset = bounded(offsets: (0.0, 0.0))
  expect verdict([1e30, 1e29]) is :inseparable(_, :too_few_words)
  expect verdict([1e30], fixed_offset) is :inseparable(_, :too_few_words)
  expect is_separated([1e30, 1e29], fixed_offset)
  expect is_separated([5.0], bounded((1.0, 1.0), (0.0, 0.0)))
}

test "rounding doesn't pass for evidence when counts are huge" {
  // These differ in the ninth digit, and what would tell the offsets apart is lost to rounding.
  expect not is_separated(curve_counts(10, 1e-9, 3.0, top: 1e40))

  // With so small an exponent fixed, the offset only changes the last digits of a cost.
  counts = curve_counts(each(3, 10, 30), 1e-6, 3.0, top: 1e40)
  expect has_rivals(counts, bounded((1e-6, 1e-6), (0.0, 1000.0)))
}

test "narrow bounds on the offset don't hide a loose exponent" {
  expect has_rivals([6.0, 4.0, 3.0, 2.0, 1.0], bounded(offsets: each((0.0, 1.0), (0.0, 0.0))))
}

test "low upper bounds don't hide that one word has all the counts" {
  expect verdict([each(9.0, 1e6), 0.0, 0.0], bounded((0.0, 0.375), (-0.875, 0.125)))
    is :inseparable(_, :rivals_when_lifted)
}

test "with the offset fixed, many equal counts give the exponent 0" {
  counts = List.filled(20, 1e6)
  expect verdict(counts, bounded(offsets: (1.0, 1.0))) is :separated(fit) and fit.exponent == 0.0
}

test "with the exponent fixed at 0, the offset is unknown" {
  expect has_rivals(curve_counts(30, 1.1, 2.7, top: 1e9), bounded((0.0, 0.0)))
}

test "one word with all the counts has rivals, once a curve can be steep enough" {
  expect has_rivals([1e6, 0.0, 0.0], bounded((0.0, each(100.0, F64.max_value()))))
}

test "the verdict agrees with the plain formula" (counts: SmallCounts, small: SmallBounds) {
  values = floats(counts)
  bounds = small.bounds()
  match verdict(values, bounds) {
    :separated(best) => {
      limit = plain_log_likelihood(values, best.exponent, best.offset) - surely_allowed_drop
      expect_no_rivals_among(
        pairs_within(bounds).filter(((s, q)) => plain_log_likelihood(values, s, q) >= limit)
      )
    }
    :inseparable(best_cost, :rivals(a, b)) => expect_true_rivals(values, best_cost, a, b)
    :inseparable(best_cost, :rivals_when_lifted) => {
      expect not bounds.exponent.is_fixed() and not bounds.offset.is_fixed()
      best = search.walk_ridge(ranked(values), bounds).best
      expect (-best_cost.exp()).is_near(
        plain_log_likelihood(values, best.exponent, best.offset),
        1e-6,
      )

      :inseparable(wide_cost, :rivals(a, b)) =
        verdict(values, up_to_a_billion(bounds)) else panic("wide bounds should show the rivals")
      expect_true_rivals(values, wide_cost, a, b)
    }
    :inseparable(_, :too_few_words) => expect counts.size <= 2
    :inseparable(_, :even_counts) => {
      level = plain_log_likelihood(values, 0.0, 0.0)
      expect pairs_within(bounds)
        .all(((s, q)) => plain_log_likelihood(values, s, q) <= level + surely_rejected_drop)
    }
  }
}

test "no upper bounds get an estimate that wide ones wouldn't" (
  counts: SmallCounts,
  small: SmallBounds,
) {
  values = floats(counts)
  bounds = small.bounds()
  if bounds.exponent.is_fixed() or bounds.offset.is_fixed() { return }
  if is_separated(values, bounds) { expect is_separated(values, up_to_a_billion(bounds)) }
}

test "thousands of words get the verdict that wide bounds give them" (runs: Runs, shift: u8) {
  // Adding the same to each count flattens them.
  values = counts_in_runs(runs).map(count => count + F64(shift).powi(2))
  wide = verdict(values, up_to_a_billion(bounded()))
  match verdict(values, bounded(offsets: (0.0, 1.0))) {
    :separated(_) => expect wide is :separated(_)
    :inseparable(_, :rivals_when_lifted) => expect wide is :inseparable(_, :rivals(_, _))
    :inseparable(_, :rivals(_, _) | :even_counts | :too_few_words) => {}
  }
}

test "an estimate's counts have no good pairs far apart" (counts: SmallCounts, small: SmallBounds) {
  values = floats(counts)
  bounds = small.bounds()
  if bounds.exponent.is_fixed() or bounds.offset.is_fixed() { return }
  if not is_separated(values, bounds) { return }

  // This follows the ridge up to an offset of a billion, without the program's help.
  wide = up_to_a_billion(bounds)
  ridge = offsets_across(wide.offset, 80).map(offset => {
    exponent = plain_best_exponent(values, wide.exponent, offset)
    (exponent, offset, scaled_log_likelihood(values, exponent, offset))
  })

  // The limit is measured from the best pair, which is seldom one of those points.
  :separated(best) = verdict(values, wide) else panic("wide bounds should give an estimate too")
  limit = scaled_log_likelihood(values, best.exponent, best.offset) - surely_allowed_drop
  expect ridge.all(point => point.2 <= limit + surely_rejected_drop)
  expect_no_rivals_among(ridge.filter(point => point.2 >= limit).map(point => (point.0, point.1)))
}

test "rivals in the exponent are found between the ridge's peak and its ends" {
  counts: List<F64> = each(
    [131.0, 19.0, 16.0, 15.0, 1.0],
    [81.0, 42.0, 21.0, 21.0, 15.0, 14.0, 14.0, 9.0, 8.0, 7.0, 7.0, 7.0],
  )
  :inseparable(best_cost, :rivals(a, b)) = verdict(counts) else panic("there should be rivals")
  expect_true_rivals(counts, best_cost, a, b)
}

fn expect_no_rivals_among(pairs: [(F64, F64)]) {
  for lower in pairs {
    expect not pairs.any(higher => are_quite_different(lower, higher))
  }
}

fn expect_true_rivals(counts: [F64], best_cost: F64, a: Fit, b: Fit) {
  expect are_quite_different((a.exponent, a.offset), (b.exponent, b.offset))
  for rival in [a, b] {
    log_likelihood = scaled_log_likelihood(counts, rival.exponent, rival.offset)
    expect (-rival.cost.exp()).is_near(log_likelihood, 1e-6)
    expect -1e-6 <= -best_cost.exp() - log_likelihood <= surely_rejected_drop
  }
}

fn scaled(counts: [F64], log_scale: F64) -> List<F64> { times(counts, log_scale.exp()) }

// Drawn counts are seldom near the limit of the test. But multiplying them all multiplies every
// log-likelihood, so this finds where they gain an estimate, and checks the verdict on each side.
fn expect_estimate_begins_at_the_limit(counts: [F64], bounds: Bounds) {
  if not is_separated(scaled(counts, 8.0), bounds) { return }
  one_word = -math.sum(counts).ln()  // The program refuses a text that's shorter than this.
  log_scale = last_passing(8.0, one_word, at => is_separated(scaled(counts, at), bounds))

  enough = scaled(counts, log_scale)
  :separated(best) = verdict(enough, bounds) else panic("this scale passed")
  limit = scaled_log_likelihood(enough, best.exponent, best.offset) - surely_allowed_drop
  pairs = outline(enough, bounds, best.offset, limit)
  expect not pairs.is_empty()
  expect_no_rivals_among(pairs)

  too_few = scaled(counts, log_scale - 1e-5)
  if verdict(too_few, bounds) is :inseparable(best_cost, :rivals(a, b)) {
    expect_true_rivals(too_few, best_cost, a, b)
  }
}

test "an estimate begins where the rivals end" (counts: SmallCounts, small: SmallBounds) {
  expect_estimate_begins_at_the_limit(floats(counts), small.bounds())
}

test "an estimate begins where the rivals end, for counts like a text's" (counts: SmallCounts) {
  // Drawn counts that have no pattern mostly leave the offset loose long after the exponent.
  values = List.filled_by(counts.size + 2, at => {
    (1000.0 + F64(counts[at % counts.size])) / F64(at + 1).pow(1.0 + F64(counts[0] % 3) / 2.0)
  })

  expect_estimate_begins_at_the_limit(values, bounded())
}

// Every pair that the next tests allow fits these about as well, so the bounds alone decide.
const vague: List<F64> = [2.0, 1.0]

fn just_below(value: F64) -> F64 { value.nextafter(-1.0) }

test "an exponent has to double, and rise by 0.25, to be quite different" {
  (low, high) = each((1.0, 2.0), (0.3, 0.6), (0.25, 0.5), (0.125, 0.375), (0.0, 0.25))
  expect has_rivals(vague, bounded((low, high), (1.0, 1.0)))
  expect is_separated(vague, bounded((low, just_below(high)), (1.0, 1.0)))
}

test "1 + the offset has to grow fourfold to be quite different" {
  (low, high) = each((0.0, 3.0), (-0.75, 0.0), (9.0, 39.0))
  expect has_rivals(vague, bounded((0.5, 0.5), (low, high)))
  expect is_separated(vague, bounded((0.5, 0.5), (low, high - 1e-12)))
}

test "with later ranks, it's the first of them + the offset that has to grow fourfold" {
  (first, low, high) = each((2, 0.0, 6.0), (11, 0.0, 33.0), (11, -0.5, 31.0))
  ranking = ranked_from(first, vague)
  expect judge(ranking, bounded((0.5, 0.5), (low, high))) is :inseparable(_, :rivals(_, _))
  expect judge(ranking, bounded((0.5, 0.5), (low, high - 1e-12))) is :separated(_)
}

test "only the chosen ranks count toward too few words, or even counts" {
  ranking = ranked([9000.0, 101.0, 100.0, 100.0, 99.0, 1.0])
  expect judge(ranking.between(1, 2), bounded()) is :inseparable(_, :too_few_words)
  expect judge(ranking.between(2, 5), bounded()) is :inseparable(_, :even_counts)
}

test "later ranks get the verdict that the first would, with the offset raised to match" (
  counts: SmallCounts,
  small: SmallBounds,
  skipped: u8,
) {
  values = scaled(floats(counts), each(0.0, 5.0))
  bounds = small.bounds()
  shift = F64(skipped)
  raised = bounded(
    (bounds.exponent.low, bounds.exponent.high),
    (bounds.offset.low + shift, bounds.offset.high + shift),
  )

  match (judge(ranked_from(Int(skipped) + 1, values), bounds), verdict(values, raised)) {
    (:separated(later), :separated(first)) => {
      expect later.exponent.is_near(first.exponent, 1e-6)
      expect (later.offset + shift).is_near(first.offset, 1e-6)
    }
    (later, first) => {
      expect later is :inseparable(_, a) and first is :inseparable(_, b) and kind(a) == kind(b)
    }
  }
}

table kind(reason: Reason) -> Str {
  :too_few_words      => "few"
  :even_counts        => "even"
  :rivals(_, _)       => "rivals"
  :rivals_when_lifted => "lifted"
}

test "exponents on both bounds are rivals, even if they need different offsets" {
  counts = [131.0, 19.0, 16.0, 15.0, 1.0]
  expect verdict(counts, bounded((1.7625, 3.525))) is :inseparable(_, :rivals(a, b))
    and (a.exponent, b.exponent) == (1.7625, 3.525)
  expect verdict(counts, bounded((1.7625, just_below(3.525))))
    is :inseparable(_, :rivals_when_lifted)
}

test "a pair fits about as well until it's 1.920729 below the best" {
  // One word has every count, and the probability 2/3 at exponent 1 and 4/5 at exponent 2.
  bounds = bounded((1.0, 2.0), (0.0, 0.0))
  drop_per_count = (0.8 * 1.5).ln()
  expect has_rivals([1.920729 / drop_per_count, 0.0], bounds)
  expect is_separated([1.92073 / drop_per_count, 0.0], bounds)
}

test "counts are even until equal probabilities are 1.920729 below their own shares" {
  gain_per_count = 2.0 * 1.5.ln() + 2.0 * 0.75.ln()
  expect verdict(scaled([2.0, 1.0, 1.0], (1.920729 / gain_per_count).ln()))
    is :inseparable(_, :even_counts)
  expect has_rivals(scaled([2.0, 1.0, 1.0], (1.92073 / gain_per_count).ln()))
}

test "a second peak is a rival if it's high enough, though the ridge dips in between" {
  // The peaks are at offsets -0.2 and 48, and the second is 0.68 lower for these counts.
  counts = stepped(1171.0, 494.0)
  bounds = bounded(offsets: (-0.9, 1000.0))
  expect verdict(scaled(counts, 2.5.ln()), bounds) is :inseparable(_, :rivals(a, b))
    and a.offset < 0.0
    and b.offset > 40.0
  expect is_separated(scaled(counts, 1000.0.ln()), bounds)
}
