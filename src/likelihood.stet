// The likelihood of ranked counts under a Zipf-Mandelbrot curve, and its slopes.
//
// Rank r has the weight (r + offset) ^ -exponent. Dividing by the largest weight, which is the
// first rank's, leaves exp(-exponent * distance), where a rank's *distance* is
// ln((r + offset) / (first + offset)). The first rank's weight is then exactly 1, so the sums here
// are over the *tail*, which is every later rank.
//
// A log-likelihood is never positive, and may itself be too large for a float. So it's passed
// around as a *cost*, which is ln(-log-likelihood). The lower the cost, the better the fit.
import ./logs
import ./ranking { Ranking }

// The curves that share one offset. It keeps the work that doesn't depend on the exponent.
pub type Family {
  ranking: read Ranking,
  pub readonly offset: F64,
  distances: List<F64>,
  log_distances: List<F64>,
  log_observed_distance: F64,  // The mean distance of the words that were counted.
}

pub fn Family.new(ranking: Ranking, offset: F64) -> Family {
  base = F64(ranking.first_rank) + offset
  distances = ranking.tail.ranks.map(rank => ((rank - 1.0) / base).log1p())
  log_distances = distances.map(distance => distance.ln())
  log_observed_distance = log_observed_mean(ranking, log_distances)
  Family { ranking, offset, distances, log_distances, log_observed_distance }
}

// For each word in the text, -log-likelihood averages exponent * distance + ln(total weight).
pub fn Family.cost(self, exponent: F64) -> F64 {
  log_decay = exponent.ln() + @log_observed_distance
  @ranking.log_total + logs.add(log_decay, log_of_log1p(@log_tail_weight(exponent)))
}

// Returns a number that's positive if a higher exponent would fit better, and negative if a lower
// one would. It only falls as the exponent rises, since the log-likelihood is concave in it.
pub fn Family.exponent_slope(self, exponent: F64) -> F64 {
  // If one word has every count, steeper is always better, even once the tail's weight is too small
  // for its logarithm to hold.
  if @log_observed_distance == logs.of_zero { return F64.infinity() }
  logs.ratio(@log_expected_mean(exponent, @log_distances), @log_observed_distance)
}

// The same for the offset. Raising it shortens a distance in proportion to
// (r - first) / (r + offset).
pub fn Family.offset_slope(self, exponent: F64) -> F64 {
  shift = @ranking.skipped_ranks() + @offset
  log_rates = @ranking.tail.ranks.map(rank => ((rank - 1.0) / (rank + shift)).ln())
  logs.ratio(log_observed_mean(@ranking, log_rates), @log_expected_mean(exponent, log_rates))
}

// Returns an exponent that gives a gentle curve at this offset, for a search to start from.
pub fn Family.gentle_exponent(self) -> F64 {
  if @distances.last() is some(farthest) { 1.0 / farthest } else { 1.0 }
}

// Returns the cost of giving each word its own share of the total, which no curve can beat.
pub fn lowest_possible_cost(ranking: Ranking) -> F64 {
  logs.sum(ranking.rank_count(), at => {
    log_count = ranking.log_counts[at]
    if log_count == logs.of_zero {
      log_count
    } else {
      log_count + (ranking.log_total - log_count).ln()
    }
  })
}

fn Family.log_tail_weight(self, exponent: F64) -> F64 {
  logs.sum(@distances.size, at => @log_weight(exponent, at))
}

fn Family.log_weight(self, exponent: F64, at: Int) -> F64 {
  @ranking.tail.log_widths[at] - exponent * @distances[at]
}

// The mean, under the curve, of a value that's 0 at the first rank and is given for the tail.
fn Family.log_expected_mean(self, exponent: F64, log_values: [F64]) -> F64 {
  log_total_weight = logs.add(0.0, @log_tail_weight(exponent))
  logs.sum(log_values.size, at => log_values[at] + @log_weight(exponent, at)) - log_total_weight
}

// The mean of such a value over the words that were counted.
fn log_observed_mean(ranking: Ranking, log_values: [F64]) -> F64 {
  logs.sum(
    log_values.size,
    at => log_values[at] + (ranking.tail.log_counts[at] - ranking.log_total),
  )
}

// Returns ln(ln(1 + x)), given ln(x). Below e^-40, a float can't tell ln(1 + x) from x, and using
// x itself avoids an underflow.
fn log_of_log1p(log_x: F64) -> F64 {
  if log_x < -40.0 { log_x } else { logs.add(0.0, log_x).ln() }
}
