// Helpers that run the real main on a simulated machine. The tests that use them are in command/,
// which has a file for each subject.
import server/scenarios { CommandResult }
import ./samples { sample_counts }

// The sample's counts, each with a word, out of order.
pub const sample_words: List<(Text, F64)> = [
  ("of", sample_counts[1]),
  ("the", sample_counts[0]),
  ("and", sample_counts[2]),
  ("to", sample_counts[3]),
  ("in", sample_counts[5]),
  ("a", sample_counts[4]),
]

pub const sample_lines = sample_words.map(((word, count)) => "{word} {count}\n").join("")

pub fn bare_lines(counts: [F64]) -> Text { counts.map(count => "{count}\n").join("") }

// The machine has the sample's lines in a file named counts.
pub fn with_tool(scene: fn()) {
  scenarios.run(main, autostart: false, files: [("counts", sample_lines)], scene)
}

pub fn printed(lines: [Str]) -> CommandResult { CommandResult { stdout: lines.join("\n") + "\n" } }

pub const no_answer = "The exponent and the offset can't be separated, so no pair is the answer."

pub const too_narrow = "An interval reaches a bound, so it may be too narrow."

pub fn options_for(bounds: Bounds) -> Text {
  "--min-exponent {bounds.exponent.low} --max-exponent {bounds.exponent.high} "
    + "--min-offset {bounds.offset.low} --max-offset {bounds.offset.high}"
}

// Returns the number after a label, and the rest of its line.
pub fn field(output: Str, label: Str) -> (F64, Text)? {
  line = try output.lines().first_where(line => line.starts_with(label))
  (number, flag) = line.trim_prefix(label).cut(' ')
  (try number.to_float(), flag else "")
}
