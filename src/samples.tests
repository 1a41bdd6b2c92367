// Counts and bounds for tests, both fixed and drawn.
import random
import ./bounds { Bounds, Range }
import ./counts
import ./ranking { Ranking }

// Exactly 277200 / (rank + 2), so the best pair is the exponent 1 and the offset 2.
pub const sample_counts: List<F64> = [92400.0, 69300.0, 55440.0, 46200.0, 39600.0, 34650.0]

pub type SmallCount = Int where 0 <= it <= 2000
pub type SmallCounts = List<SmallCount> where 1 <= it.size <= 12 and it.any(count => count > 0)

// Counts for a test to generate, in runs of equal ones, so that there can be thousands.
pub type Runs = List<(u8, SmallCount)> where it.size <= 12

pub fn counts_in_runs(runs: [(u8, SmallCount)]) -> List<F64> {
  runs.flat_map(((size, count)) => List.filled(Int(size), F64(count))) + [1.0]
}

pub fn floats(counts: [SmallCount]) -> List<F64> { counts.map(count => F64(count)) }

pub fn ranked(counts: [F64]) -> Ranking { Ranking(counts.map(count => count.ln())) }

// Gives the counts the ranks from `first` on, by putting other words before and after them.
pub fn ranked_from(first: Int, counts: [F64]) -> Ranking {
  ranked(List.filled(first - 1, F64.max_value()) + counts + [0.0])
    .between(first, first + counts.size - 1)
}

pub fn bounded(exponents: (F64, F64) = (0.0, 10.0), offsets: (F64, F64) = (0.0, 1000.0)) -> Bounds {
  Bounds {
    exponent: Range { low: exponents.0, high: exponents.1 },
    offset: Range { low: offsets.0, high: offsets.1 },
  }
}

// Bounds for a test to generate, which are modest enough for the plain formula.
pub data SmallBounds { exponent: u8, exponent_width: u8, offset: u8, offset_width: u8 }

pub fn SmallBounds.bounds(self) -> Bounds {
  exponent = F64(@exponent) / 100.0
  offset = F64(@offset) / 16.0 - 0.9375
  bounded((exponent, exponent + F64(@exponent_width) / 8.0), (offset, offset + F64(@offset_width)))
}

// Counts that follow a curve exactly, starting from `top`. They aren't rounded.
pub fn curve_counts(words: Size, exponent: F64, offset: F64, top: F64) -> List<F64> {
  List.filled_by(words, at => top * ((1.0 + offset) / (F64(at + 1) + offset)).pow(exponent))
}

// Draws counts like a text's: each is a whole number, within 1% of a usual curve.
pub fn text_like_counts(edit rng: random.Rng) -> List<F64> {
  curve_counts(5 + rng.below(100), 0.7 + rng.float(), 5.0 * rng.float(), top: 1e5)
    .map(count => (count * (0.99 + 0.02 * rng.float())).round())
}

// One common word, four equal ones and a rare one often give the ridge two peaks.
pub fn stepped(middle: F64, last: F64) -> List<F64> {
  [2000.0, middle, middle, middle, middle, last]
}

// The counts of a text that's longer by a factor.
pub fn times(counts: [F64], factor: F64) -> List<F64> { counts.map(count => count * factor) }

pub type Zeros = Int where 0 <= it <= 5000
pub type HugeCounts = List<(u8, Zeros)> where it.size <= 4
pub type Magnitude = Int where -330 <= it <= 309

// Counts of up to 5,000 digits, and bounds whose ends are any floats that the options accept.
pub data Extremes {
  others: HugeCounts,
  first: Zeros,
  exponents: (Magnitude, Magnitude),
  offsets: (Magnitude, Magnitude),
}

pub fn Extremes.ranking(self) -> Ranking {
  lines = ([(u8(1), @first)] + @others).map(((digits, zeros)) => "{digits}{"0".repeat(zeros)}")
  counts.parse(lines.join("\n"), :word_first)
}

pub fn Extremes.bounds(self) -> Bounds {
  Bounds {
    exponent: range_above(0.0, @exponents.0, @exponents.1),
    offset: range_above((-1.0).nextafter(0.0), @offsets.0, @offsets.1),
  }
}

fn range_above(floor: F64, a: Magnitude, b: Magnitude) -> Range {
  ends = [a, b].map(power => min(floor + 10.0.pow(F64(power)), F64.max_value()))
  Range { low: min(ends[0], ends[1]), high: max(ends[0], ends[1]) }
}
