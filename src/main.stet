// The zipf-fit command. Only this module reads or writes anything.
import cli
import io
import system
import ./bounds { Bounds, Exponent, Offset, Range }
import ./count_table
import ./counts
import ./curve
import ./entries
import ./flatness { Verdict }
import ./intervals
import ./ranks { Rank }
import ./report { Finding, Report }

// Fits a Zipf-Mandelbrot curve, 1 / (rank + offset) ^ exponent, to word counts.
// Each line of input is a word and its count, or just a count.
// To fix a parameter, give it equal bounds.
data Options {
  file: cli.FileOrDash?,          // the counts (standard input if left out)
  min_exponent: Exponent = 0.0,   // the lowest exponent to try
  max_exponent: Exponent = 10.0,  // the highest exponent to try
  min_offset: Offset = 0.0,       // the lowest offset to try
  max_offset: Offset = 1000.0,    // the highest offset to try
  min_rank: Rank?,                // the first rank to fit (1 if left out)
  max_rank: Rank?,                // the last rank to fit (the last word's if left out)
  intervals: Bool,                // print a 95% interval for each estimate
  table: Bool,                    // print each rank's count beside the curve's
  count_first: Bool,              // each count comes before its word, as from uniq -c
}
  where min_exponent <= max_exponent, "--min-exponent is above --max-exponent",
    min_offset <= max_offset, "--min-offset is above --max-offset",
    ranks.are_in_order(min_rank, max_rank), "--min-rank is above --max-rank"

Options is cli.Cli {
  file as "FILE", min_rank as "--min-rank N", max_rank as "--max-rank N"
}

fn Options.bounds(self) -> Bounds {
  Bounds {
    exponent: Range { low: @min_exponent, high: @max_exponent },
    offset: Range { low: @min_offset, high: @max_offset },
  }
}

fn Options.chooses_ranks(self) -> Bool { @min_rank is not none or @max_rank is not none }

fn read_input(file: cli.FileOrDash?) -> List<u8> { io.reader_or_stdin(file?.path()).read_all() }

fn complain(exit_code: u8, message: Str) -> u8 {
  io.report(exit_code, "zipf-fit: {system.unquoted_line(message)}")
}

spec fn are_chosen(bounds: Bounds, options: Options) -> Bool {
  bounds.exponent.low == options.min_exponent
    and bounds.exponent.high == options.max_exponent
    and bounds.offset.low == options.min_offset
    and bounds.offset.high == options.max_offset
}

// The counts come from the user's file, and are read in the layout that they chose.
claim before counts.parse(input, layout) {
  any cli.read<Options>(_, _, _, _, _) returned options {
    (layout == :count_first) == options.count_first
      and any read_input(file) returned bytes { file == options.file and bytes == input }
  }
}

// The ranks that the options choose are judged, within the bounds that the options give.
claim before flatness.judge(ranking, bounds) {
  any cli.read<Options>(_, _, _, _, _) returned options {
    are_chosen(bounds, options) and any counts.parse(_, _) returned listed {
      if options.min_rank is none and options.max_rank is none {
        identical(ranking, listed)
      } else {
        ranks.is_choice(ranking, listed, options.min_rank, options.max_rank)
      }
    }
  }
}

spec fn says_the_same(finding: Finding, verdict: Verdict) -> Bool {
  match finding {
    :estimate(fit, _) => identical(verdict, Verdict.separated(fit))
    :no_estimate(best_cost, reason) => identical(verdict, Verdict.inseparable(best_cost, reason))
  }
}

// The report is of that verdict, takes its flags from those same bounds, and names those ranks if
// the user chose them.
claim before Report.text(shown) {
  any flatness.judge(ranking, bounds) returned verdict {
    says_the_same(shown.finding, verdict)
      and identical(shown.bounds, bounds)
      and any cli.read<Options>(_, _, _, _, _) returned options {
        if options.min_rank is none and options.max_rank is none {
          shown.chosen_ranks is none
        } else {
          shown.chosen_ranks is some((first, last))
            and first == ranking.first_rank
            and last == ranking.last_rank()
        }
      }
  }
}

// It counts all the words that were listed.
claim before Report.text(shown) {
  any counts.parse(_, _) returned listed { shown.listed_words == listed.rank_count() }
}

// An estimate has intervals just if the user asked for them. They're that estimate's.
claim before Report.text(shown) {
  any cli.read<Options>(_, _, _, _, _) returned options {
    match shown.finding {
      :estimate(fit, :intervals(found)) => options.intervals
        and any flatness.judge(ranking, _) returned _ {
          identical(found, intervals.find(ranking, shown.bounds, fit))
        }
      :estimate(_, :hemmed_in | :clear_of_bounds) => not options.intervals
      :no_estimate(_, _) => true
    }
  }
}

// An estimate without intervals is never reported without asking whether they'd reach a bound.
claim before Report.text(shown) {
  if shown.finding is :estimate(fit, reach) and reach is not :intervals(_) {
    any flatness.judge(ranking, _) returned _ {
      (reach is :hemmed_in) == intervals.would_reach_bound(ranking, shown.bounds, fit)
    }
  }
}

// The table ranks the same lines, and has the ranks that were judged and their verdict.
claim before count_table.bytes(ranked, fitted, shown_verdict) {
  any counts.parse(input, layout) returned _ {
    ranked == entries.ranked(counts.entries_in(input, layout))
  }
    and any flatness.judge(ranking, _) returned verdict {
      identical(fitted, ranking) and identical(shown_verdict, verdict)
    }
}

// A run that gives no estimate never works out an expected count.
claim before curve.log_expected_counts(_, _) {
  any flatness.judge(_, _) returned verdict { verdict is :separated(_) }
}

fn main() -> u8 {
  // A run that ends well has printed the report, then the table if that was asked for, and nothing
  // else.
  claim if result == 0 {
    any Report.text(_) returned text {
      any cli.read<Options>(_, _, _, _, _) returned options {
        if options.table {
          any count_table.bytes(_, _, _) returned rows { io.printed() == text.bytes + "\n" + rows }
        } else {
          io.printed() == text.bytes
        }
      }
    }
  }

  // Any other run was refused its options, its file, its counts or its ranks, or couldn't write.
  claim if result != 0 {
    cli.read failed
      or read_input failed
      or counts.parse failed
      or ranks.choose failed
      or io.with_stdout failed
  }

  options = cli.read<Options>("zipf-fit") catch e { return cli.report(e) }
  input = read_input(options.file) catch e { return complain(2, "{e}") }
  layout: counts.Layout = if options.count_first { :count_first } else { :word_first }
  var ranking = counts.parse(input, layout) catch e {
    return match e {
      :bad_line(number, problem) => complain(1, "line {number}: {problem.message}")
      :nothing_counted => complain(1, "there is no count above 0 to fit")
    }
  }

  listed_words = ranking.rank_count()
  var chosen_ranks: (Int, Int)? = none
  if options.chooses_ranks() {
    ranking = ranks.choose(ranking, options.min_rank, options.max_rank) catch e {
      return complain(1, match e {
        :past_last_word => "a chosen rank is past the last word (words: {listed_words})"
        :nothing_counted => "the chosen ranks have no count above 0 to fit"
      })
    }

    chosen_ranks = (ranking.first_rank, ranking.last_rank())
  }

  bounds = options.bounds()
  verdict = flatness.judge(ranking, bounds)
  finding: Finding = match verdict {
    :separated(fit) => :estimate(fit, intervals.reach(ranking, bounds, fit, options.intervals))
    :inseparable(best_cost, reason) => :no_estimate(best_cost, reason)
  }

  var output = Report { listed_words, chosen_ranks, bounds, finding }.text().into_bytes()
  if options.table {
    ranked = entries.ranked(counts.entries_in(input, layout))
    output.push('\n')
    output.append(count_table.bytes(ranked, ranking, verdict))
  }

  io.with_stdout(print => print(output)) catch e {
    return complain(3, "the output is incomplete: {e}")
  }

  0
}
