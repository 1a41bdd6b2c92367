// Lays out each word's count beside the curve's. It's bytes, since a word needn't be UTF-8.
import ./counts { Ranking }
import ./curve { Curve }
import ./entries { Entry }
import ./report

// `ranked` has every word that was listed, and `fitted` has just the ranks that get a row.
pub fn bytes(ranked: [Entry], fitted: Ranking, curve: Curve) -> List<u8> {
  var output = copy header(ranked[0]).bytes
  for at, log_expected in curve.log_expected_counts(fitted) {
    rank = fitted.first_rank + at
    add_row(edit output, rank, ranked[rank - 1], log_expected)
  }

  output
}

fn header(first: Entry) -> Str {
  if first.word.is_empty() {
    "rank\tobserved\texpected\n"
  } else {
    "rank\tword\tobserved\texpected\n"
  }
}

fn add_row(edit output: List<u8>, rank: Int, entry: Entry, log_expected: F64) {
  output.extend("{rank}\t")
  if not entry.word.is_empty() {
    output.extend(entry.word)
    output.push('\t')
  }

  output.extend(entry.count())
  output.extend("\t{expected(log_expected)}\n")
}

// A count that rounds to a billion is shown as one, since an exact billion may come back from its
// logarithm a little short.
fn expected(log_count: F64) -> Text {
  count = log_count.exp().round_to(2)
  if count < 1e9 { count.to_fixed(2) } else { report.scientific(log_count) }
}
