fn solve(inside: F64, outside: F64, f: fn(F64) -> F64) -> F64 {
  crossing(Sample { at: inside, value: f(inside) }, Sample { at: outside, value: f(outside) }, f)
}

test "finds a crossing from either side, and ends on the inside" (n: u8) {
  square = F64(n) + 0.5
  below = solve(0.0, 20.0, x => square - x * x)
  above = solve(20.0, 0.0, x => x * x - square)
  expect below.is_near(square.sqrt(), 1e-12) and below * below <= square
  expect above.is_near(square.sqrt(), 1e-12) and above * above >= square
}

test "a smooth function takes few steps" {
  var calls = 0
  _ = solve(1.0, 4.0, x => {
    calls += 1
    1.0 - x.ln()
  })

  expect calls <= 14
}

test "functions that defeat interpolation are still solved" {
  expect solve(0.0, 1.0, x => if x <= 0.3 { F64.infinity() } else { -1.0 }).is_near(0.3, 1e-13)
  expect solve(0.0, 1.0, x => if x <= 0.3 { 1e-200 } else { -1.0 }).is_near(0.3, 1e-13)
  expect solve(0.0, 1.0, x => (0.3 - x).powi(9)).is_near(0.3, 1e-13)
}

expect solve(2.0, 5.0, x => 2.0 - x) == 2.0

expect crossing_above(0.0, 1e300, 1.0, x => 5.0 - x.ln()).is_near(5.0.exp(), 1e-10)
expect crossing_above(0.0, 10.0, 1.0, x => 20.0 - x) == 10.0
expect crossing_above(3.0, 10.0, 1.0, x => 2.0 - x) == 3.0
