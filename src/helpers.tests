// Test data, and a plain model of the spec that shares no code with the program.
import ./bounds { Bounds, Range }
import ./counts { Ranking }

pub type SmallCount = Int where 0 <= it <= 2000
pub type SmallCounts = List<SmallCount> where 1 <= it.size <= 12 and it.any(count => count > 0)

pub fn floats(counts: [SmallCount]) -> List<F64> { counts.map(count => F64(count)) }

pub fn ranked(counts: [F64]) -> Ranking { Ranking(counts.map(count => count.ln())) }

pub fn bounded(exponents: (F64, F64) = (0.0, 10.0), offsets: (F64, F64) = (0.0, 1000.0)) -> Bounds {
  Bounds {
    exponent: Range { low: exponents.0, high: exponents.1 },
    offset: Range { low: offsets.0, high: offsets.1 },
  }
}

// Bounds for a test to generate, which are modest enough for the plain formula.
pub data SmallBounds { exponent: u8, exponent_width: u8, offset: u8, offset_width: u8 }

pub fn SmallBounds.bounds(self) -> Bounds {
  exponent = F64(@exponent) / 100.0
  offset = F64(@offset) / 16.0 - 0.9375
  bounded((exponent, exponent + F64(@exponent_width) / 8.0), (offset, offset + F64(@offset_width)))
}

// Returns (exponent, offset) pairs that cover the bounds, with more of them at low values.
pub fn pairs_within(bounds: Bounds) -> List<(F64, F64)> {
  spread(bounds.exponent).flat_map(exponent => spread(bounds.offset).map(at => (exponent, at)))
}

fn spread(range: Range) -> List<F64> {
  List.filled_by(31, at => range.low + (range.high - range.low) * (F64(at) / 30.0).powi(3))
}

// Counts that follow a curve exactly, starting from `top`. They aren't rounded.
pub fn curve_counts(words: Size, exponent: F64, offset: F64, top: F64) -> List<F64> {
  List.filled_by(words, at => top * ((1.0 + offset) / (F64(at + 1) + offset)).pow(exponent))
}

// The spec's formula, word for word. It overflows unless the numbers are modest.
pub fn plain_log_likelihood(counts: [F64], exponent: F64, offset: F64) -> F64 {
  weights = List.filled_by(counts.size, at => 1.0 / (F64(at + 1) + offset).pow(exponent))
  var total_weight = 0.0, log_likelihood = 0.0
  for weight in weights { total_weight += weight }
  for at, count in counts.sorted_by(count => -count) {
    log_likelihood += count * (weights[at] / total_weight).ln()
  }

  log_likelihood
}
