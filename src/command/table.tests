// The rows and columns that --table adds, and its expected counts.
import math
import server/scenarios { run_command }
import ../main { bare_lines, field, no_answer, options_for, printed, sample_lines, with_tool }
import ../samples { SmallBounds, SmallCounts, ranked_from, sample_counts }
import ../search

test "--table adds a row for each word" with scenarios {
  with_tool(() => {
    expect run_command("--table", input: sample_lines) == printed([
      "words: 6",
      "exponent: 1",
      "offset: 2",
      "log-likelihood: -585235.7747",
      "",
      "rank\tword\tobserved\texpected",
      "1\tthe\t92400\t92400.00",
      "2\tof\t69300\t69300.00",
      "3\tand\t55440\t55440.00",
      "4\tto\t46200\t46200.00",
      "5\ta\t39600\t39600.00",
      "6\tin\t34650\t34650.00",
    ])
  })
}

test "a table of bare counts has no column for words" with scenarios {
  input = "2100\n09000\n4400\n1250\n3150\n1600\n960\n"
  with_tool(() => {
    expect run_command("--table", input: input) == printed([
      "words: 7",
      "exponent: 1.475193",
      "offset: 0.785313",
      "log-likelihood: -37446.3329",
      "",
      "rank\tobserved\texpected",
      "1\t9000\t8940.03",
      "2\t4400\t4638.65",
      "3\t3150\t2950.22",
      "4\t2100\t2087.70",
      "5\t1600\t1577.93",
      "6\t1250\t1247.21",
      "7\t960\t1018.27",
    ])
  })
}

test "the table has just the chosen ranks, even if they split a tie" with scenarios {
  arguments = "--table --min-rank 3 --max-rank 8"
  input = "in 315000\nthe 2000000\nwith 252000\nit 900\nand 504000\nthat 252000\nof 510000\n"
    + "a 360000\nwas 0\nis 280000\nto 420000\n"
  with_tool(() => {
    expect run_command(arguments, input: input) == printed([
      "words: 11",
      "ranks: 3 to 8",
      "exponent: 1",
      "offset: 2",
      "log-likelihood: -3757422.2037",
      "",
      "rank\tword\tobserved\texpected",
      "3\tand\t504000\t504000.00",
      "4\tto\t420000\t420000.00",
      "5\ta\t360000\t360000.00",
      "6\tin\t315000\t315000.00",
      "7\tis\t280000\t280000.00",
      "8\tthat\t252000\t252000.00",
    ])
  })
}

test "the table comes after the intervals and the warnings" with scenarios {
  arguments = "--table --intervals --max-offset 1"
  input = bare_lines(sample_counts)
  with_tool(() => {
    expect run_command(arguments, input: input) == printed([
      "words: 6",
      "exponent: 0.775613",
      "offset: 1 (on its upper bound)",
      "log-likelihood: -585265.5926",
      "exponent interval: 0.767419 to 0.783232",
      "offset interval: 0.975866 to 1 (on its upper bound)",
      "",
      "An estimate is on a bound, so a better fit may lie beyond it.",
      "An interval reaches a bound, so it may be too narrow.",
      "",
      "rank\tobserved\texpected",
      "1\t92400\t93500.04",
      "2\t69300\t68270.51",
      "3\t55440\t54617.16",
      "4\t46200\t45937.19",
      "5\t39600\t39879.57",
      "6\t34650\t35385.53",
    ])
  })
}

test "an expected count of a billion or more has ten significant digits" with scenarios {
  arguments = "--table --min-exponent 1 --max-exponent 1 --min-offset 0 --max-offset 0"
  input = "of 587654321\nthe 1234567891\nand 377777788\n"
  with_tool(() => {
    expect run_command(arguments, input: input) == printed([
      "words: 3",
      "exponent: 1 (fixed by its bounds)",
      "offset: 0 (fixed by its bounds)",
      "log-likelihood: -2.155861024e9",
      "",
      "rank\tword\tobserved\texpected",
      "1\tthe\t1234567891\t1.200000000e9",
      "2\tof\t587654321\t600000000.00",
      "3\tand\t377777788\t400000000.00",
    ])
  })
}

test "a steep exponent leaves the first rank the whole total" with scenarios {
  with_tool(() => {
    output = run_command("--table --min-exponent 1e308 --max-exponent 1e308", input: "5\n9\n1\n")
    expect output.stdout.ends_with("expected\n1\t9\t15.00\n2\t5\t0.00\n3\t1\t0.00\n")
  })
}

test "with too few words for an estimate, the table has no expected counts" with scenarios {
  with_tool(() => {
    expect run_command("--table", input: "of 10\nthe 30\n") == printed([
      "words: 2",
      "best log-likelihood: -22.4934",  // 30 * ln(3/4) + 10 * ln(1/4)
      "",
      no_answer,
      "There are too few words. A fit needs one more than it has free parameters.",
      "",
      "rank\tword\tobserved",
      "1\tthe\t30",
      "2\tof\t10",
    ])
  })
}

test "two words get neither intervals nor expected counts" with scenarios {
  with_tool(() => {
    expect run_command("--table --intervals", input: "of 30\nthe 70\n") == printed([
      "words: 2",
      "best log-likelihood: -61.0864",  // 70 * ln(0.7) + 30 * ln(0.3)
      "",
      no_answer,
      "There are too few words. A fit needs one more than it has free parameters.",
      "",
      "rank\tword\tobserved",
      "1\tthe\t70",
      "2\tof\t30",
    ])
  })
}

test "with rivals beyond the upper bounds, the table has no expected counts" with scenarios {
  input = "of 500\nthe 1000\nand 250\nto 125\nin 31\na 62\n"
  with_tool(() => {
    expect run_command("--table --max-offset 2", input: input) == printed([
      "words: 6",
      "best log-likelihood: -2580.1806",
      "",
      no_answer,
      "Quite different pairs fit about equally well once the upper bounds are lifted.",
      "",
      "rank\tword\tobserved",
      "1\tthe\t1000",
      "2\tof\t500",
      "3\tand\t250",
      "4\tto\t125",
      "5\ta\t62",
      "6\tin\t31",
    ])
  })
}

test "bare counts with no estimate get a table of just ranks and counts" with scenarios {
  input = "110\n105\n100\n95\n90\n85\n"
  with_tool(() => {
    expect run_command("--table", input: input).stdout
      == run_command("", input: input).stdout
        + "\nrank\tobserved\n1\t110\n2\t105\n3\t100\n4\t95\n5\t90\n6\t85\n"
  })
}

test "the table follows the same report, and agrees with the plain formula" (
  counts: SmallCounts,
  small: SmallBounds,
  skips_first: Bool,
  is_long: Bool,
) with scenarios {
  // Short texts mostly get no estimate, and long ones mostly do.
  values = counts.map(count => count * if is_long { 1000 } else { 1 })
  listed = List.filled_by(values.size, at => (values[at], "w{at}"))
  lines = listed.map(((count, word)) => "{word} {count}\n").join("")
  (first, input) = if skips_first { (2, "{lines}top 9000000\n") } else { (1, lines) }
  bounds = small.bounds()
  arguments = "{options_for(bounds)} --intervals --min-rank {first}"

  best = search.walk_ridge(ranked_from(first, values.map(count => F64(count))), bounds).best
  weights = List.filled_by(values.size, at => (F64(first + at) + best.offset).pow(-best.exponent))
  with_tool(() => {
    plain = run_command(arguments, input: input).stdout
    output = run_command("{arguments} --table", input: input).stdout
    has_estimate = not plain.contains(no_answer)
    heading = "{plain}\nrank\tword\tobserved{if has_estimate { "\texpected" } else { "" }}\n"
    expect output.starts_with(heading)

    rows = output.trim_prefix(heading).lines()
    expect rows.size == listed.size
    for at, (count, word) in listed.sorted_by(pair => (-pair.0, pair.1[..])) {
      start = "{first + at}\t{word}\t{count}"
      if has_estimate {
        (expected, _) = field(rows[at], "{start}\t") else panic("wrong row")
        expect expected.is_near(F64(values.sum()) * weights[at] / math.sum(weights), 0.005_001)
      } else {
        expect rows[at] == start
      }
    }
  })
}
