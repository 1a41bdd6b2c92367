// Words and counts as the user wrote them. The fit only needs each count's logarithm, but that
// can't give a long count back, or tell two close ones apart.

// `word` is empty for a bare count.
pub data Entry { word: [u8], digits: [u8] }

pub spec fn Entry.value(self) -> Int { value_of_digits(@digits, 10) }

// Returns the count without its leading zeros.
pub fn Entry.count(self) -> [u8] {
  claim if are_digits(@digits) { result == decimal(@value()) }

  zeros = @digits.skip(0, "0")
  proof zeros_add_nothing(@digits, zeros)
  proof one_decimal(@digits[zeros..])
  if zeros == @digits.size { "0" } else { @digits[zeros..] }
}

// Orders entries from most to least common, and those with equal counts by their words' bytes.
pub fn ranked(take entries: List<Entry>) -> List<Entry> {
  require entries.all(entry => entry.digits.all(byte => byte.is_digit()))

  claim is_permutation(result, old entries)
  claim every at in 1..result.size { not belongs_above(result[at], result[at - 1]) }

  // These two sorts are far quicker than the last, and leave it nothing to move but huge counts.
  entries.sort_by(entry => entry.word)
  entries.sort_by_int(entry => -(entry.digits.parse_digits(10) else Int.max_value()))
  entries.sort_with((a, b) => outranks(a, b))
  entries
}

spec fn belongs_above(a: Entry, b: Entry) -> Bool {
  a.value() > b.value() or (a.value() == b.value() and a.word.less(b.word))
}

fn outranks(a: Entry, b: Entry) -> Bool {
  claim if are_digits(a.digits) and are_digits(b.digits) { result == belongs_above(a, b) }

  (count, other) = (a.count(), b.count())
  proof longer_is_larger(count, other)
  proof longer_is_larger(other, count)
  proof byte_order_is_numeric(count, other)
  if count.size != other.size { return count.size > other.size }
  if count == other { a.word.less(b.word) } else { other.less(count) }
}

spec fn are_digits(bytes: [u8]) -> Bool {
  every byte in bytes { '0' <= byte <= '9' }
}

proof fn zeros_add_nothing(digits: [u8], zeros: Int) {
  require 0 <= zeros <= digits.size and every at in 0..zeros { digits[at] == '0' }

  claim value_of_digits(digits[zeros..], 10) == value_of_digits(digits, 10)

  last = digits.size - 1
  if last >= 0 { zeros_add_nothing(digits[..last], min(zeros, last)) }
}

proof fn longer_is_larger(a: [u8], b: [u8]) {
  claim if are_digits(a) and are_digits(b) and a.size > b.size and a[0] != '0' {
    value_of_digits(a, 10) > value_of_digits(b, 10)
  }

  if a.size > b.size { longer_is_larger(a[..a.size - 1], b[..max(b.size - 1, 0)]) }
}

proof fn byte_order_is_numeric(a: [u8], b: [u8]) {
  claim if are_digits(a) and are_digits(b) and a.size == b.size {
    a.less(b) == (value_of_digits(a, 10) < value_of_digits(b, 10))
      and (a == b) == (value_of_digits(a, 10) == value_of_digits(b, 10))
  }

  if a.size == b.size and a.size > 0 {
    byte_order_is_numeric(a[..a.size - 1], b[..a.size - 1])
    last_byte_breaks_tie(a, b)
  }
}

proof fn last_byte_breaks_tie(a: [u8], b: [u8]) {
  require a.size == b.size and a.size > 0

  claim a.less(b)
    == if a[..a.size - 1] == b[..a.size - 1] {
      a[a.size - 1] < b[a.size - 1]
    } else {
      a[..a.size - 1].less(b[..a.size - 1])
    }

  if a.size > 1 { last_byte_breaks_tie(a[1..], b[1..]) }
}
