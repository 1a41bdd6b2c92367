// Reads the lines of word counts.
import ./entries { Entry }
import ./logs
import ./ranking { Ranking }

pub table LineProblem | message: Str {
  bad_count           | "the count has to be a whole number, written with digits alone"
  too_many_fields     | "expected one word and one count"
  mixed_lines         | "either every count has a word, or none has"
  repeated_word       | "this word was listed already"
}

pub type InputError = bad_line(number: Int, problem: LineProblem) | nothing_counted

// The order of the two fields in a line.
pub type Layout = word_first | count_first

// Reads a line for each word, such as "the 120", or just "120". Blank lines are skipped.
pub fn parse(input: [u8], layout: Layout) -> Ranking {
  // Every line that isn't blank gets a rank.
  claim if succeeds { result.rank_count() == filled_lines(due_lines(input)) }

  var tally = Tally {}, number = 0
  for line in lines_of(input) {
    number += 1
    tally.add_line(line, layout) catch problem { fail InputError.bad_line(number, problem) }
  }

  if tally.log_counts.all(log_count => log_count == logs.of_zero) {
    fail InputError.nothing_counted
  }

  Ranking(take tally.log_counts)
}

// Returns what each line says, in an input that `parse` has accepted. It's a second pass, so that a
// run without a table doesn't have to keep these.
pub fn entries_in(input: [u8], layout: Layout) -> List<Entry> {
  claim result == due_lines(input).filter_map(line => due_entry(line, layout))

  lines_of(input).filter_map(line => entry_in(line, layout) catch _ { panic("parse accepted it") })
}

spec fn due_lines(input: [u8]) -> [[u8]] {
  (input.strip_prefix(byte_order_mark) else input).split('\n').remaining()
}

spec fn due_entry(line: [u8], layout: Layout) -> Entry? {
  match (line.words().remaining(), layout) {
    ([digits], _) => Entry { word: "", digits }
    ([word, digits], :word_first) | ([digits, word], :count_first) => Entry { word, digits }
    else => none
  }
}

spec fn filled_lines(lines: [[u8]]) -> Int {
  lines.count(line => line.words().remaining().size > 0)
}

const byte_order_mark: [u8] = [0xef, 0xbb, 0xbf]

fn lines_of(input: [u8]) -> ByteParts {
  body = input.strip_prefix(byte_order_mark) else input
  body.split('\n')
}

// The lines that have been read so far. `words` stays empty if they are bare counts.
type Tally { log_counts: List<F64> = [], words: Set<List<u8>> = Set() }

// Lines with and without words can't be mixed, since "1984" could be a word that lost its count.
fn Tally.add_line(edit self, line: [u8], layout: Layout) {
  // A line adds its own count, and leaves the earlier ones alone.
  claim if succeeds {
    match line.words().remaining() {
      [] => identical(@log_counts, old @log_counts)
      [digits] => identical(@log_counts, old @log_counts + [log_of_count(digits)])
      [first, second] => identical(
        @log_counts,
        old @log_counts + [log_of_count(if layout == :word_first { second } else { first })],
      )
      else => false
    }
  }

  entry = entry_in(line, layout) else return
  if entry.word.is_empty() {
    if not @words.is_empty() { fail LineProblem.mixed_lines }
    @log_counts.push(log_of_count(entry.digits))
  } else {
    if @words.size != @log_counts.size { fail LineProblem.mixed_lines }
    log_count = log_of_count(entry.digits)
    if @words.has(entry.word) { fail LineProblem.repeated_word }
    @words.add(entry.word)
    @log_counts.push(log_count)
  }
}

// Returns none for a blank line.
fn entry_in(line: [u8], layout: Layout) -> Entry? {
  claim if succeeds { result == due_entry(line, layout) }

  var fields = line.words()
  first = try fields.next()
  second = fields.next() else return Entry { word: "", digits: first }
  if fields.next() is not none { fail LineProblem.too_many_fields }
  match layout {
    :word_first => Entry { word: first, digits: second }
    :count_first => Entry { word: second, digits: first }
  }
}

// Digits after this many are too small to change a float, and only add to the count's scale.
const significant_digits = 18

fn log_of_count(digits: [u8]) -> F64 {
  if not digits.all(byte => byte.is_digit()) { fail LineProblem.bad_count }
  significant = digits[digits.skip(0, "0")..]
  if significant.is_empty() { return logs.of_zero }

  leading = significant.first_items(significant_digits)
  value = leading.to_float() else panic("a few digits always make a float")
  value.ln() + F64(significant.size - leading.size) * 10.0.ln()
}
