// Lays out each word's count beside the curve's. It's bytes, since a word needn't be UTF-8.
import ./curve
import ./entries { Entry }
import ./flatness { Verdict }
import ./quoting
import ./ranking { Ranking }
import ./report

// `ranked` has every word that was listed, and `fitted` has just the ranks that get a row.
pub fn bytes(ranked: [Entry], fitted: Ranking, verdict: Verdict) -> List<u8> {
  claim result == match verdict {
    :separated(fit) => due_table(ranked, fitted, curve.log_expected_counts(fit, fitted))
    :inseparable(_, _) => due_table(ranked, fitted, none)
  }

  log_expected: List<F64>? = match verdict {
    :separated(fit) => curve.log_expected_counts(fit, fitted)
    :inseparable(_, _) => none
  }

  var output = header(ranked[0], log_expected).into_bytes()
  for at in 0..fitted.rank_count() {
    invariant output
      == due_header(ranked[0], log_expected) + due_rows(ranked, fitted.first_rank, at, log_expected)

    rank = fitted.first_rank + at
    log_count = if log_expected is some(log_counts) { log_counts[at] } else { none }
    add_row(edit output, rank, ranked[rank - 1], log_count)
  }

  output
}

spec fn due_table(ranked: [Entry], fitted: Ranking, log_expected: [F64]?) -> [u8] {
  require if log_expected is some(log_counts) { log_counts.size == fitted.rank_count() }

  due_header(ranked[0], log_expected)
    + due_rows(ranked, fitted.first_rank, fitted.rank_count(), log_expected)
}

spec fn due_header(first: Entry, log_expected: [F64]?) -> [u8] {
  match (first.word, log_expected) {
    ([], none) => "rank\tobserved\n"
    ([], some(_)) => "rank\tobserved\texpected\n"
    (_, none) => "rank\tword\tobserved\n"
    (_, some(_)) => "rank\tword\tobserved\texpected\n"
  }
}

// Each row has the entry of its own rank, and its own expected count if there are any.
spec fn due_rows(ranked: [Entry], first_rank: Int, size: Int, log_expected: [F64]?) -> [u8] {
  require if log_expected is some(log_counts) { size <= log_counts.size }

  if size <= 0 { return "" }
  rank = first_rank + size - 1
  entry = ranked.get(rank - 1) else return ""
  log_count = if log_expected is some(log_counts) { log_counts[size - 1] } else { none }
  due_rows(ranked, first_rank, size - 1, log_expected) + due_row(rank, entry, log_count)
}

spec fn due_row(rank: Int, entry: Entry, log_expected: F64?) -> [u8] {
  word = if entry.word.size == 0 { "" } else { quoting.due_word(entry.word) + "\t" }
  end = if log_expected is some(log_count) { "\t{expected(log_count)}\n" } else { "\n" }
  "{rank}\t" + word + entry.count() + end
}

fn header(first: Entry, log_expected: [F64]?) -> Text {
  claim result == due_header(first, log_expected)

  word = if first.word.is_empty() { "" } else { "word\t" }
  "rank\t{word}observed{if log_expected is none { "" } else { "\texpected" }}\n"
}

fn add_row(edit output: List<u8>, rank: Int, entry: Entry, log_expected: F64?) {
  claim output == old output + due_row(rank, entry, log_expected)

  output.extend("{rank}\t")
  if not entry.word.is_empty() {
    quoting.add_word(edit output, entry.word)
    output.push('\t')
  }

  output.extend(entry.count())
  if log_expected is some(log_count) { output.extend("\t{expected(log_count)}") }
  output.push('\n')
}

// A count that rounds to a billion is shown as one, since an exact billion may come back from its
// logarithm a little short.
fn expected(log_count: F64) -> Text {
  count = log_count.exp().round_to(2)
  if count < 1e9 { count.to_fixed(2) } else { report.scientific(log_count) }
}
