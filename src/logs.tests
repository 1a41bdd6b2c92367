fn sum_of(log_terms: [F64]) -> F64 { sum(log_terms.size, at => log_terms[at]) }

test "a sum agrees with plain addition" (terms: List<u16>) {
  total = F64(terms.sum(term => Int(term)))
  expect sum_of(terms.map(term => F64(term).ln())).exp().is_near(total, total * 1e-13)
}

test "terms far outside a float's range neither overflow nor underflow" {
  scale = each(-1e6, -800.0, 800.0, 1e6)
  expect sum_of([scale, scale + 3.0.ln()]).is_near(scale + 4.0.ln(), 1e-9)
  expect add(scale, scale + 3.0.ln()).is_near(scale + 4.0.ln(), 1e-9)
}

test "the largest term may come anywhere" { expect sum_of([-5000.0, 5000.0, 0.0]) == 5000.0 }

test "zeros add nothing" {
  expect sum_of([]) == of_zero
  expect sum_of([of_zero, of_zero]) == of_zero
  expect sum_of([of_zero, 2.0]) == 2.0
  expect add(of_zero, of_zero) == of_zero
  expect add(of_zero, 2.0) == 2.0
}

test "a tiny term survives being added to 1" { expect add(0.0, 1e-30.ln()).is_near(1e-30, 1e-43) }

expect ratio(5.0, 2.0) == 3.0
expect ratio(of_zero, of_zero) == 0.0
