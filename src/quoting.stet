// Writes a word as a field of a tab-separated table, so that a reader gets it back exactly.

// A reader takes a bare quote to open a field that runs on to the next one, even across rows.
pub fn add_word(edit output: List<u8>, word: [u8]) {
  claim output == old output + due_word(word)

  if word.has('"') {
    output.push('"')
    output.append(word.replace(`"`, `""`))
    output.push('"')
  } else {
    output.extend(word)
  }
}

pub spec fn due_word(word: [u8]) -> [u8] {
  if word.has('"') { `"` + word.replace(`"`, `""`) + `"` } else { word }
}

// A word never swallows what follows it: by the usual rules for quotes, it's read back exactly, and
// the reader stops at its tab. A word has no tab of its own, since lines are split at whitespace.
pub proof fn word_reads_back(word: [u8], rest: [u8]) {
  require not word.has('\t')

  claim read_field(due_word(word) + "\t" + rest) == (word, "\t" + rest)

  quoted_reads_back(word, "\t" + rest)
}

// Returns a row's first field, and what's left.
spec fn read_field(row: [u8]) -> ([u8], [u8]) {
  if row.size > 0 and row[0] == '"' { return read_quoted(row[1..]) }
  end = row.find('\t') else row.size
  (row[..end], row[end..])
}

// Reads up to the first quote that isn't doubled.
spec fn read_quoted(bytes: [u8]) -> ([u8], [u8]) {
  at = bytes.find('"') else return (bytes, "")
  if at + 1 == bytes.size or bytes[at + 1] != '"' { return (bytes[..at], bytes[at + 1..]) }
  (field, rest) = read_quoted(bytes[at + 2..])
  (bytes[..at + 1] + field, rest)
}

proof fn quoted_reads_back(word: [u8], rest: [u8]) {
  require rest.size > 0 and rest[0] != '"'

  claim read_quoted(word.replace(`"`, `""`) + `"` + rest) == (word, rest)

  spec written = word.replace(`"`, `""`) + `"` + rest
  if word.find_bytes(`"`) is some(at) {
    quoted_reads_back(word[at + 1..], rest)
    prove every i in 0..at { word[i..i + 1] != `"` and word[i] != '"' }
    prove word[at] == '"'
    prove written == word[..at] + `""` + (word[at + 1..].replace(`"`, `""`) + `"` + rest)
  } else {
    prove every i in 0..word.size { word[i..i + 1] != `"` and word[i] != '"' }
  }
}
