// Reports that give an estimate: its numbers, and its flags.
import server/scenarios { run_command }
import ../bounds { Range }
import ../main {
  bare_lines, field, no_answer, options_for, printed, sample_lines, sample_words, with_tool,
}
import ../model { pairs_within, plain_log_likelihood }
import ../samples { SmallBounds, SmallCounts, floats, times }

test "prints the exponent, the offset and the log-likelihood" with scenarios {
  with_tool(() => {
    expected = printed(["words: 6", "exponent: 1", "offset: 2", "log-likelihood: -585235.7747"])
    expect run_command("counts") == expected
    expect run_command("", input: sample_lines) == expected
    expect run_command("-", input: sample_lines) == expected

    from_uniq = sample_words.map(((word, count)) => "  {count} {word}\n").join("")
    expect run_command("--count-first", input: from_uniq) == expected
  })
}

test "counts too large for a float give the same pair" with scenarios {
  with_tool(() => {
    expect run_command("", input: sample_lines.replace("\n", "0".repeat(400) + "\n"))
      == printed(["words: 6", "exponent: 1", "offset: 2", "log-likelihood: -5.852357747e405"])
  })
}

test "bare counts too large for a float are ranked and fitted" with scenarios {
  input = [225, 900, 100, 400, 144].map(count => "{count}{"0".repeat(400)}\n").join("")
  with_tool(() => {
    expect run_command("", input: input)
      == printed(["words: 5", "exponent: 2", "offset: 1", "log-likelihood: -2.315348359e403"])
  })
}

test "a negative offset is only found if the lower bound allows it" with scenarios {
  input = "346500\n115500\n69300\n49500\n38500\n31500\n"  // 173250 / (rank - 0.5)
  with_tool(() => {
    expect run_command("--intervals --min-offset -0.9", input: input) == printed([
      "words: 6",
      "exponent: 1",
      "offset: -0.5",
      "log-likelihood: -905085.1339",
      "exponent interval: 0.987242 to 1.012955",
      "offset interval: -0.514045 to -0.485617",
    ])
    expect run_command("", input: input) == printed([
      "words: 6",
      "exponent: 1.397299",
      "offset: 0 (on its lower bound)",
      "log-likelihood: -906313.3097",
      "",
      "An estimate is on a bound, so a better fit may lie beyond it.",
    ])
  })
}

test "an offset near -1 is printed with enough places to give its curve" with scenarios {
  // These are 1.4e15 / (rank - 0.9999986), to the nearest whole number.
  input = "1000000000000000000000\n1399998040002744\n699999510000343\n466666448888991\n"
  with_tool(() => {
    output = run_command("--min-offset -0.99999999", input: input).stdout
    expect output.starts_with("words: 4\nexponent: 1\noffset: -0.9999986\n")
  })
}

test "an estimate on a bound is flagged" with scenarios {
  with_tool(() => {
    expect run_command("counts --min-exponent 2 --min-offset -0.5 --max-offset 1") == printed([
      "words: 6",
      "exponent: 2 (on its lower bound)",
      "offset: 1 (on its upper bound)",
      "log-likelihood: -633417.6316",
      "",
      "An estimate is on a bound, so a better fit may lie beyond it.",
    ])
  })
}

test "counts that separate the two beyond an upper bound get an estimate on it" with scenarios {
  with_tool(() => {
    expect run_command("counts --max-offset 1") == printed([
      "words: 6",
      "exponent: 0.775613",
      "offset: 1 (on its upper bound)",
      "log-likelihood: -585265.5926",
      "",
      "An estimate is on a bound, so a better fit may lie beyond it.",
    ])
    expect run_command("counts --max-exponent 0.75") == printed([
      "words: 6",
      "exponent: 0.75 (on its upper bound)",
      "offset: 0.914078",
      "log-likelihood: -585273.9768",
      "",
      "An estimate is on a bound, so a better fit may lie beyond it.",
    ])
  })
}

test "equal bounds fix a parameter" with scenarios {
  with_tool(() => {
    expect run_command("counts --min-offset 2 --max-offset 2") == printed([
      "words: 6",
      "exponent: 1",
      "offset: 2 (fixed by its bounds)",
      "log-likelihood: -585235.7747",
    ])
  })
}

fn expect_flagged(value: F64, flag: Str, range: Range) {
  expect range.low <= value <= range.high
  expect flag == match (value == range.low, value == range.high) {
    (true, true) => "(fixed by its bounds)"
    (true, false) => "(on its lower bound)"
    (false, true) => "(on its upper bound)"
    (false, false) => ""
  }
}

test "the printed numbers agree with the plain formula" (counts: SmallCounts, small: SmallBounds)
    with scenarios {
  // With a thousand times the text, many more of these get an estimate.
  values = times(floats(counts), 1000.0)
  bounds = small.bounds()
  arguments = options_for(bounds)
  with_tool(() => {
    outcome = run_command(arguments, input: bare_lines(values))
    expect outcome.exit_code == 0 and outcome.stdout.starts_with("words: {counts.size}\n")

    (best, _) = field(outcome.stdout, "log-likelihood: ")
      else field(outcome.stdout, "best log-likelihood: ")
      else panic("every report has a log-likelihood")
    last_digit = 1e-4 + best.abs() * 1e-9
    expect pairs_within(bounds)
      .all(((s, q)) => plain_log_likelihood(values, s, q) <= best + last_digit)

    if outcome.stdout.contains(no_answer) { return }
    (exponent, exponent_flag) = field(outcome.stdout, "exponent: ") else panic("no exponent")
    (offset, offset_flag) = field(outcome.stdout, "offset: ") else panic("no offset")
    expect_flagged(exponent, exponent_flag, bounds.exponent)
    expect_flagged(offset, offset_flag, bounds.offset)
    expect outcome.stdout.contains("is on a bound") == outcome.stdout.contains("(on its ")

    // Rounding the pair to six places moves its log-likelihood a little, too.
    expect plain_log_likelihood(values, exponent, offset).is_near(best, last_digit + 1e-3)
  })
}
