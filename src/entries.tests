import ./counts { Layout }

fn ranked_lines(text: Str, layout: Layout = :word_first) -> List<Text> {
  ranked(counts.entries_in(text, layout))
    .map(entry => "{entry.word.utf8_lossy()}={entry.count().utf8_lossy()}")
}

test "each way to write a list gives its words and its counts, without leading zeros" {
  expect ranked_lines("30\n000\n00100\n0") == ["=100", "=30", "=0", "=0"]
  expect ranked_lines("\u{feff}of\t3\r\n\r\n  007   7  ") == ["007=7", "of=3"]
  expect ranked_lines("      3 café\n      7 1984\n", :count_first) == ["1984=7", "café=3"]
}

test "words with equal counts are in byte order, however the counts are written" {
  expect ranked_lines("été 20\nand 020\nzoo 0020\nan 20\nThe 20")
    == ["The=20", "an=20", "and=20", "zoo=20", "été=20"]
}

test "counts that a float can't tell apart are still ranked exactly" {
  size = each(16, 17, 18, 19, 400, 6000)
  (nines, zeros) = ("9".repeat(size), "0".repeat(size))
  expect ranked_lines("a 00{nines}9\nb 1{zeros}0\nc 1{zeros}1")
    == ["c=1{zeros}1", "b=1{zeros}0", "a={nines}9"]
}

test "any list is ranked as its numbers are" (drawn: List<(u16, u8)>) {
  pairs = List.filled_by(drawn.size, at => (Int(drawn[at].0), "w{at}"))
  lines = List.filled_by(drawn.size, at => "w{at} {pairs[at].0.zero_pad(drawn[at].1 % 8)}")
  expect ranked_lines(lines.join("\n"))
    == pairs
      .sorted_by(((count, word)) => (-count, word[..]))
      .map(((count, word)) => "{word}={count}")
}
