// Test data, and a plain model of the spec that shares no code with the program.
import ./counts { Ranking }

pub type SmallCount = Int where 0 <= it <= 2000
pub type SmallCounts = List<SmallCount> where 1 <= it.size <= 12 and it.any(count => count > 0)

pub fn floats(counts: [SmallCount]) -> List<F64> { counts.map(count => F64(count)) }

pub fn ranked(counts: [F64]) -> Ranking { Ranking(counts.map(count => count.ln())) }

// Counts that follow a curve exactly, starting from `top`. They aren't rounded.
pub fn curve_counts(words: Size, exponent: F64, offset: F64, top: F64) -> List<F64> {
  List.filled_by(words, at => top * ((1.0 + offset) / (F64(at + 1) + offset)).pow(exponent))
}

// The spec's formula, word for word. It overflows unless the numbers are modest.
pub fn plain_log_likelihood(counts: [F64], exponent: F64, offset: F64) -> F64 {
  weights = List.filled_by(counts.size, at => 1.0 / (F64(at + 1) + offset).pow(exponent))
  var total_weight = 0.0, log_likelihood = 0.0
  for weight in weights { total_weight += weight }
  for at, count in counts.sorted_by(count => -count) {
    log_likelihood += count * (weights[at] / total_weight).ln()
  }

  log_likelihood
}
