import ./logs

test "an expected count has two places below a billion" {
  expect expected(3136.456.ln()) == "3136.46"
  expect expected(999_999_999.99.ln()) == "999999999.99"
  expect expected(0.006.ln()) == "0.01"
  expect expected(each(0.004.ln(), -1e300, logs.of_zero)) == "0.00"
}

test "an expected count has ten significant digits from a billion up" {
  expect expected(each(999_999_999.996, 999_999_999.999_99, 1e9, 1e9 + 0.4).ln()) == "1.000000000e9"
  expect expected(1_234_567_891.6.ln()) == "1.234567892e9"
  expect expected(9.99999999999e12.ln()) == "1.000000000e13"
  expect expected(2.5.ln() + 4000.0 * 10.0.ln()) == "2.500000000e4000"
}
