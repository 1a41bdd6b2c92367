fn counts_in(text: Str, layout: Layout = :word_first) -> List<F64> {
  parse(text, layout).log_counts.map(log_count => log_count.exp().round())
}

test "counts are ranked from most to least common, with ties and zeros kept" {
  expect counts_in("of 5\nunseen 0\nthe 9\nand 5\n") == [9.0, 5.0, 5.0, 0.0]
}

test "any list of counts is ranked and totaled" (first: u16, others: List<u16>) {
  counts = [Int(first) + 1] + others.map(count => Int(count))
  text = List.filled_by(counts.size, at => "w{at} {counts[at]}").join("\n")
  expect counts_in(text) == counts.sorted().reversed().map(count => F64(count))
  expect parse(text, :word_first).log_total.exp().round() == F64(counts.sum())
}

test "each way to write a list" {
  expect counts_in("3\n007\n") == [7.0, 3.0]
  expect counts_in("\u{feff}3\r\n\r\n7\r\n") == [7.0, 3.0]
  expect counts_in("café\t3\n  1984   7  ") == [7.0, 3.0]
  expect counts_in("      3 café\n      7 1984\n", :count_first) == [7.0, 3.0]
}

test "a count may be larger than any integer or float" {
  zeros = each(17, 18, 19, 308, 5000)
  ranking = parse("25{"0".repeat(zeros)}", :word_first)
  expect ranking.log_total.is_near(25.0.ln() + F64(zeros) * 10.0.ln(), 1e-11)
}

test "a long count keeps as many digits as its logarithm can hold" {
  expect parse("1234567890123456789012", :word_first).log_total
    .is_near(1.234567890123456789012e21.ln(), 2e-14)
}

expect counts_in("The 1\nthe 2\nTHE 3") == [3.0, 2.0, 1.0]

test "a count is digits alone" {
  count = each("-1", "+1", "1.5", "1e3", "1,000", "NaN", "many")
  expect counts_in("a 1\n\nb {count}") fails :bad_line(3, :bad_count)
}

expect counts_in("the 1 000") fails :bad_line(1, :too_many_fields)
expect counts_in("a 1\n1984") fails :bad_line(2, :mixed_lines)
expect counts_in("1984\na 1") fails :bad_line(2, :mixed_lines)
expect counts_in("a 1\nb 2\na 3") fails :bad_line(3, :repeated_word)
expect counts_in("") fails :nothing_counted
expect counts_in("a 0\nb 00") fails :nothing_counted

test "a damaged list is read or refused, and never panics" (position: u8, byte: u8) {
  var input = copy "the 120\r\nof 60\n\nand 0\n".bytes
  input[Int(position) % input.size] = byte
  ranking = parse(input, :word_first) catch _ { return }
  expect ranking.log_total.is_finite()
}
