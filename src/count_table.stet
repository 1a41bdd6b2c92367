// Lays out each word's count beside the curve's. It's bytes, since a word needn't be UTF-8.
import ./curve
import ./entries { Entry }
import ./flatness { Verdict }
import ./ranking { Ranking }
import ./report

// `ranked` has every word that was listed, and `fitted` has just the ranks that get a row.
pub fn bytes(ranked: [Entry], fitted: Ranking, verdict: Verdict) -> List<u8> {
  claim result
    == if verdict is :separated(fit) {
      due_header(ranked[0])
        + "\texpected\n"
        + due_rows(
          ranked,
          fitted.first_rank,
          fitted.rank_count(),
          curve.log_expected_counts(fit, fitted),
        )
    } else {
      due_header(ranked[0]) + "\n" + due_rows(ranked, fitted.first_rank, fitted.rank_count(), [])
    }

  var output = header(ranked[0], has_expected: verdict is :separated(_)).into_bytes()
  log_counts: List<F64> = if verdict is :separated(fit) {
    curve.log_expected_counts(fit, fitted)
  } else {
    []
  }

  for at in 0..fitted.rank_count() {
    rank = fitted.first_rank + at
    add_row(edit output, rank, ranked[rank - 1], log_counts.get(at))
  }

  output
}

spec fn due_header(first: Entry) -> [u8] {
  if first.word.size == 0 { "rank\tobserved" } else { "rank\tword\tobserved" }
}

// Each row has the entry of its own rank, and its own expected count if there are any.
spec fn due_rows(ranked: [Entry], first_rank: Int, size: Int, log_expected: [F64]) -> [u8] {
  if size <= 0 { return "" }
  rank = first_rank + size - 1
  entry = ranked.get(rank - 1) else return ""
  due_rows(ranked, first_rank, size - 1, log_expected)
    + due_row(rank, entry, log_expected.get(size - 1))
}

spec fn due_row(rank: Int, entry: Entry, log_expected: F64?) -> [u8] {
  word = if entry.word.size == 0 { "" } else { due_word(entry.word) + "\t" }
  end = if log_expected is some(log_count) { "\t{expected(log_count)}\n" } else { "\n" }
  "{rank}\t" + word + entry.count() + end
}

spec fn due_word(word: [u8]) -> [u8] {
  if word.has('"') { `"` + word.replace(`"`, `""`) + `"` } else { word }
}

fn header(first: Entry, has_expected: Bool) -> Text {
  word = if first.word.is_empty() { "" } else { "word\t" }
  "rank\t{word}observed{if has_expected { "\texpected" } else { "" }}\n"
}

fn add_row(edit output: List<u8>, rank: Int, entry: Entry, log_expected: F64?) {
  claim output == old output + due_row(rank, entry, log_expected)

  output.extend("{rank}\t")
  if not entry.word.is_empty() {
    add_word(edit output, entry.word)
    output.push('\t')
  }

  output.extend(entry.count())
  if log_expected is some(log_count) { output.extend("\t{expected(log_count)}") }
  output.push('\n')
}

// A reader takes a bare quote to open a field that runs on to the next one, even across rows.
fn add_word(edit output: List<u8>, word: [u8]) {
  claim output == old output + due_word(word)

  if word.has('"') {
    output.push('"')
    output.append(word.replace(`"`, `""`))
    output.push('"')
  } else {
    output.extend(word)
  }
}

// A count that rounds to a billion is shown as one, since an exact billion may come back from its
// logarithm a little short.
fn expected(log_count: F64) -> Text {
  count = log_count.exp().round_to(2)
  if count < 1e9 { count.to_fixed(2) } else { report.scientific(log_count) }
}

// A word never swallows what follows it: by the usual rules for quotes, it's read back exactly, and
// the reader stops at its tab. A word has no tab of its own, since lines are split at whitespace.
pub proof fn word_reads_back(word: [u8], rest: [u8]) {
  require not word.has('\t')

  claim read_field(due_word(word) + "\t" + rest) == (word, "\t" + rest)

  quoted_reads_back(word, "\t" + rest)
}

// Returns a row's first field, and what's left.
spec fn read_field(row: [u8]) -> ([u8], [u8]) {
  if row.size > 0 and row[0] == '"' { return read_quoted(row[1..]) }
  end = row.find('\t') else row.size
  (row[..end], row[end..])
}

// Reads up to the first quote that isn't doubled.
spec fn read_quoted(bytes: [u8]) -> ([u8], [u8]) {
  at = bytes.find('"') else return (bytes, "")
  if at + 1 == bytes.size or bytes[at + 1] != '"' { return (bytes[..at], bytes[at + 1..]) }
  (field, rest) = read_quoted(bytes[at + 2..])
  (bytes[..at + 1] + field, rest)
}

proof fn quoted_reads_back(word: [u8], rest: [u8]) {
  require rest.size > 0 and rest[0] != '"'

  claim read_quoted(word.replace(`"`, `""`) + `"` + rest) == (word, rest)

  spec written = word.replace(`"`, `""`) + `"` + rest
  if word.find_bytes(`"`) is some(at) {
    quoted_reads_back(word[at + 1..], rest)
    prove every i in 0..at { word[i..i + 1] != `"` and word[i] != '"' }
    prove word[at] == '"'
    prove written == word[..at] + `""` + (word[at + 1..].replace(`"`, `""`) + `"` + rest)
  } else {
    prove every i in 0..word.size { word[i..i + 1] != `"` and word[i] != '"' }
  }
}
