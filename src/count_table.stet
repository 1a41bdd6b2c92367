// Lays out each word's count beside the curve's. It's bytes, since a word needn't be UTF-8.
import ./counts { Ranking }
import ./curve { Curve }
import ./entries { Entry }
import ./report

// `ranked` has every word that was listed, and `fitted` has just the ranks that get a row.
pub fn bytes(ranked: [Entry], fitted: Ranking, curve: Curve) -> List<u8> {
  var output = copy header(ranked[0]).bytes
  for at, log_expected in curve.log_expected_counts(fitted) {
    rank = fitted.first_rank + at
    output.extend(row(rank, ranked[rank - 1], log_expected))
  }

  output
}

fn header(first: Entry) -> Str {
  if first.word.is_empty() {
    "rank\tobserved\texpected\n"
  } else {
    "rank\tword\tobserved\texpected\n"
  }
}

fn row(rank: Int, entry: Entry, log_expected: F64) -> List<u8> {
  after_word = if entry.word.is_empty() { "" } else { "\t" }
  concat(["{rank}\t", entry.word, after_word, entry.count(), "\t{expected(log_expected)}\n"])
}

// A count that rounds to a billion is shown as one, since an exact billion may come back from its
// logarithm a little short.
fn expected(log_count: F64) -> Text {
  if log_count >= 999_999_999.994_99.ln() { return report.scientific(log_count) }
  log_count.exp().to_fixed(2)
}
