// Lays out each word's count beside the curve's. It's bytes, since a word needn't be UTF-8.
import ./counts { Ranking }
import ./curve { Curve }
import ./entries { Entry }
import ./report

// `ranked` has every word that was listed, and `fitted` has just the ranks that get a row.
pub fn bytes(ranked: [Entry], fitted: Ranking, curve: Curve) -> List<u8> {
  claim result
    == header(ranked[0]) + due_rows(ranked, fitted.first_rank, curve.log_expected_counts(fitted))

  var output = copy header(ranked[0]).bytes
  log_counts = curve.log_expected_counts(fitted)
  for at, log_expected in log_counts {
    rank = fitted.first_rank + at
    add_row(edit output, rank, ranked[rank - 1], log_expected)
  }

  output
}

// A row for each expected count, which has the entry of its own rank.
spec fn due_rows(ranked: [Entry], first_rank: Int, log_expected: [F64]) -> [u8] {
  last = log_expected.last() else return ""
  rank = first_rank + log_expected.size - 1
  entry = ranked.get(rank - 1) else return ""
  due_rows(ranked, first_rank, log_expected[..log_expected.size - 1]) + due_row(rank, entry, last)
}

spec fn due_row(rank: Int, entry: Entry, log_expected: F64) -> [u8] {
  word = if entry.word.size == 0 { "" } else { entry.word + "\t" }
  "{rank}\t" + word + entry.count() + "\t{expected(log_expected)}\n"
}

fn header(first: Entry) -> Str {
  if first.word.is_empty() {
    "rank\tobserved\texpected\n"
  } else {
    "rank\tword\tobserved\texpected\n"
  }
}

fn add_row(edit output: List<u8>, rank: Int, entry: Entry, log_expected: F64) {
  claim output == old output + due_row(rank, entry, log_expected)

  output.extend("{rank}\t")
  if not entry.word.is_empty() {
    output.extend(entry.word)
    output.push('\t')
  }

  output.extend(entry.count())
  output.extend("\t{expected(log_expected)}\n")
}

// A count that rounds to a billion is shown as one, since an exact billion may come back from its
// logarithm a little short.
fn expected(log_count: F64) -> Text {
  count = log_count.exp().round_to(2)
  if count < 1e9 { count.to_fixed(2) } else { report.scientific(log_count) }
}
