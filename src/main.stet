// The zipf-fit command. Only this module reads or writes anything.
import cli
import io
import system
import ./bounds { Bounds, Exponent, Offset, Range }
import ./count_table
import ./counts
import ./curve
import ./entries
import ./flatness
import ./intervals
import ./ranks { Rank }
import ./report

// Fits a Zipf-Mandelbrot curve, 1 / (rank + offset) ^ exponent, to word counts.
// Each line of input is a word and its count, or just a count.
// To fix a parameter, give it equal bounds.
data Options {
  file: cli.FileOrDash?,          // the counts (standard input if left out)
  min_exponent: Exponent = 0.0,   // the lowest exponent to try
  max_exponent: Exponent = 10.0,  // the highest exponent to try
  min_offset: Offset = 0.0,       // the lowest offset to try
  max_offset: Offset = 1000.0,    // the highest offset to try
  min_rank: Rank?,                // the first rank to fit (1 if left out)
  max_rank: Rank?,                // the last rank to fit (the last word's if left out)
  intervals: Bool,                // print a 95% interval for each estimate
  table: Bool,                    // print each rank's count beside the curve's
  count_first: Bool,              // each count comes before its word, as from uniq -c
}
  where min_exponent <= max_exponent, "--min-exponent is above --max-exponent",
    min_offset <= max_offset, "--min-offset is above --max-offset",
    ranks.are_in_order(min_rank, max_rank), "--min-rank is above --max-rank"

Options is cli.Cli {
  file as "FILE", min_rank as "--min-rank N", max_rank as "--max-rank N"
}

fn Options.bounds(self) -> Bounds {
  Bounds {
    exponent: Range { low: @min_exponent, high: @max_exponent },
    offset: Range { low: @min_offset, high: @max_offset },
  }
}

fn Options.chooses_ranks(self) -> Bool { @min_rank is not none or @max_rank is not none }

fn read_input(file: cli.FileOrDash?) -> List<u8> { io.reader_or_stdin(file?.path()).read_all() }

fn complain(exit_code: u8, message: Str) -> u8 {
  io.report(exit_code, "zipf-fit: {system.unquoted_line(message)}")
}

spec fn are_chosen(bounds: Bounds, options: Options) -> Bool {
  bounds.exponent.low == options.min_exponent
    and bounds.exponent.high == options.max_exponent
    and bounds.offset.low == options.min_offset
    and bounds.offset.high == options.max_offset
}

// The counts come from the user's file, and are read in the layout that they chose.
claim before counts.parse(input, layout) {
  any cli.read<Options>(_, _, _, _, _) returned options {
    (layout == :count_first) == options.count_first
      and any read_input(file) returned bytes { file == options.file and bytes == input }
  }
}

// The ranks that the options choose are judged, within the bounds that the options give.
claim before flatness.judge(ranking, bounds) {
  any cli.read<Options>(_, _, _, _, _) returned options {
    are_chosen(bounds, options) and any counts.parse(_, _) returned listed {
      if options.min_rank is none and options.max_rank is none {
        identical(ranking, listed)
      } else {
        ranks.is_choice(ranking, listed, options.min_rank, options.max_rank)
      }
    }
  }
}

// The report is of that verdict, takes its flags from those same bounds, and names those ranks if
// the user chose them.
claim before report.text(_, verdict, bounds, shown_ranks, _, _) {
  any flatness.judge(ranking, judged_bounds) returned judged {
    identical(judged, verdict)
      and identical(judged_bounds, bounds)
      and any cli.read<Options>(_, _, _, _, _) returned options {
        if options.min_rank is none and options.max_rank is none {
          shown_ranks is none
        } else {
          shown_ranks is some((first, last))
            and first == ranking.first_rank
            and last == ranking.last_rank()
        }
      }
  }
}

// It counts all the words that were listed.
claim before report.text(word_count, _, _, _, _, _) {
  any counts.parse(_, _) returned listed { word_count == listed.word_count() }
}

// It has intervals just if the user asked for them and there's an estimate. They're that
// estimate's.
claim before report.text(_, verdict, bounds, _, shown_intervals, _) {
  any cli.read<Options>(_, _, _, _, _) returned options {
    if options.intervals and verdict is :separated(fit) {
      shown_intervals is some(shown) and any flatness.judge(ranking, _) returned _ {
        identical(shown, intervals.find(ranking, bounds, fit))
      }
    } else {
      shown_intervals is none
    }
  }
}

// An estimate without intervals is never reported without asking whether they'd reach a bound.
claim before report.text(_, verdict, bounds, _, shown_intervals, is_hemmed_in) {
  if shown_intervals is none and verdict is :separated(fit) {
    any flatness.judge(ranking, _) returned _ {
      is_hemmed_in == intervals.would_reach_bound(ranking, bounds, fit)
    }
  } else {
    not is_hemmed_in
  }
}

// The table ranks the same lines, and has the ranks that were judged and their estimate, if any.
claim before count_table.bytes(ranked, fitted, estimate) {
  any counts.parse(input, layout) returned _ {
    ranked == entries.ranked(counts.entries_in(input, layout))
  }
    and any flatness.judge(ranking, _) returned verdict {
      identical(fitted, ranking) and match verdict {
        :separated(fit) => estimate is some(shown) and identical(shown, fit)
        :inseparable(_, _) => estimate is none
      }
    }
}

// A run that gives no estimate never works out an expected count.
claim before curve.log_expected_counts(_, _) {
  any flatness.judge(_, _) returned verdict { verdict is :separated(_) }
}

fn main() -> u8 {
  // A run that ends well has printed the report, then the table if that was asked for, and nothing
  // else.
  claim if result == 0 {
    any report.text(_, _, _, _, _, _) returned text {
      any cli.read<Options>(_, _, _, _, _) returned options {
        if options.table {
          any count_table.bytes(_, _, _) returned rows { io.printed() == text.bytes + "\n" + rows }
        } else {
          io.printed() == text.bytes
        }
      }
    }
  }

  // Any other run was refused its options, its file, its counts or its ranks, or couldn't write.
  claim if result != 0 {
    cli.read failed
      or read_input failed
      or counts.parse failed
      or ranks.choose failed
      or io.with_stdout failed
  }

  options = cli.read<Options>("zipf-fit") catch e { return cli.report(e) }
  input = read_input(options.file) catch e { return complain(2, "{e}") }
  layout: counts.Layout = if options.count_first { :count_first } else { :word_first }
  listed = counts.parse(input, layout) catch e {
    return match e {
      :bad_line(number, problem) => complain(1, "line {number}: {problem.message}")
      :nothing_counted => complain(1, "there is no count above 0 to fit")
    }
  }

  word_count = listed.word_count()
  ranking = if options.chooses_ranks() {
    ranks.choose(listed, options.min_rank, options.max_rank) catch e {
      return match e {
        :past_last_word => complain(1, "a chosen rank is past the last word (words: {word_count})")
        :nothing_counted => complain(1, "the chosen ranks have no count above 0 to fit")
      }
    }
  } else {
    listed
  }

  bounds = options.bounds()
  shown_ranks = if options.chooses_ranks() {
    (ranking.first_rank, ranking.last_rank())
  } else {
    none
  }

  verdict = flatness.judge(ranking, bounds)
  shown_intervals = if options.intervals and verdict is :separated(fit) {
    intervals.find(ranking, bounds, fit)
  } else {
    none
  }

  is_hemmed_in = not options.intervals
    and verdict is :separated(fit)
    and intervals.would_reach_bound(ranking, bounds, fit)

  var output = report.text(word_count, verdict, bounds, shown_ranks, shown_intervals, is_hemmed_in)
    .into_bytes()
  if options.table {
    ranked = entries.ranked(counts.entries_in(input, layout))
    output.push('\n')
    output.append(count_table.bytes(ranked, ranking, verdict.estimate()))
  }

  io.with_stdout(print => print(output)) catch e {
    return complain(3, "the output is incomplete: {e}")
  }

  0
}
