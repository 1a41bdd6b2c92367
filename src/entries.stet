// Words and counts as the user wrote them. The fit only needs each count's logarithm, but that
// can't give a long count back, or tell two close ones apart.

// `word` is empty for a bare count.
pub data Entry { word: [u8], digits: [u8] }

// Returns the count without its leading zeros.
pub fn Entry.count(self) -> [u8] {
  zeros = @digits.skip(0, "0")
  if zeros == @digits.size { "0" } else { @digits[zeros..] }
}

// Orders entries from most to least common, and those with equal counts by their words' bytes.
pub fn ranked(take entries: List<Entry>) -> List<Entry> {
  // These two sorts are far quicker than the last, and leave it nothing to move but huge counts.
  entries.sort_by(entry => entry.word)
  entries.sort_by_int(entry => -(entry.digits.parse_digits(10) else Int.max_value()))
  entries.sort_with((a, b) => outranks(a, b))
  entries
}

fn outranks(a: Entry, b: Entry) -> Bool {
  (count, other) = (a.count(), b.count())
  if count.size != other.size { return count.size > other.size }
  if count == other { a.word.less(b.word) } else { other.less(count) }
}
