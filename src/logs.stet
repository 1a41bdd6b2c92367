// Sums of numbers that are held as their natural logarithms.
import math

// The logarithm that stands for 0.
pub const of_zero = -F64.infinity()

// Returns the logarithm of a sum of `size` terms, given the logarithm of each.
//
// Each term is divided by the largest before it leaves the logarithms. The scaled sum is then from
// 1 to `size`, so it can't overflow, and a term can vanish only if it's far too small to matter.
pub fn sum(size: Size, log_term: fn(Int) -> F64) -> F64 {
  log_terms = List.filled_by(size, at => log_term(at))
  var largest = of_zero
  for term in log_terms {
    if term > largest { largest = term }
  }

  if largest == of_zero { return of_zero }
  largest + math.sum_of(log_terms, term => (term - largest).exp()).ln()
}

// Returns the logarithm of a sum of two terms. Unlike `sum`, it keeps the digits of a tiny term
// that's added to 1.
pub fn add(log_a: F64, log_b: F64) -> F64 {
  largest = max(log_a, log_b)
  if largest == of_zero { return of_zero }
  largest + (min(log_a, log_b) - largest).exp().log1p()
}

// Returns the logarithm of a ratio, whose sign says which number is larger. Two zeros are equal.
pub fn ratio(log_a: F64, log_b: F64) -> F64 {
  if log_a == log_b { 0.0 } else { log_a - log_b }
}
