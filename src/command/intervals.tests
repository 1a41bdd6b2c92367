// The lines that --intervals adds to a report.
import server/scenarios { run_command }
import ../main { no_answer, printed, too_narrow, with_tool }

test "--intervals adds a line for each parameter" with scenarios {
  with_tool(() => {
    expect run_command("counts --intervals") == printed([
      "words: 6",
      "exponent: 1",
      "offset: 2",
      "log-likelihood: -585235.7747",
      "exponent interval: 0.93174 to 1.078231",
      "offset interval: 1.693471 to 2.355873",
    ])
  })
}

test "an interval that reaches a bound is flagged, and its warning comes last" with scenarios {
  with_tool(() => {
    expect run_command("counts --intervals --max-offset 2.1") == printed([
      "words: 6",
      "exponent: 1",
      "offset: 2",
      "log-likelihood: -585235.7747",
      "exponent interval: 0.93174 to 1.031519",
      "offset interval: 1.693471 to 2.1 (on its upper bound)",
      "",
      too_narrow,
    ])
    expect run_command("counts --intervals --max-offset 1") == printed([
      "words: 6",
      "exponent: 0.775613",
      "offset: 1 (on its upper bound)",
      "log-likelihood: -585265.5926",
      "exponent interval: 0.767419 to 0.783232",
      "offset interval: 0.975866 to 1 (on its upper bound)",
      "",
      "An estimate is on a bound, so a better fit may lie beyond it.",
      too_narrow,
    ])

    output = run_command("counts --intervals --min-exponent 0.95").stdout
    expect output.contains("exponent interval: 0.95 (on its lower bound) to 1.078231\n")
    expect output.ends_with(" to 2.355873\n\n{too_narrow}\n")
  })
}

test "a fixed parameter has no interval" with scenarios {
  with_tool(() => {
    arguments = "--intervals --max-rank 4 --min-offset 0 --max-offset 0"
    expect run_command(arguments, input: "150\n600\n150\n300\n7\n200\n") == printed([
      "words: 6",
      "ranks: 1 to 4",
      "exponent: 1",
      "offset: 0 (fixed by its bounds)",
      "log-likelihood: -1553.0722",
      "exponent interval: 0.895644 to 1.105039",
    ])

    both = "counts --min-offset 2 --max-offset 2 --min-exponent 1 --max-exponent 1"
    expect run_command("{both} --intervals") == run_command(both)
  })
}

test "the intervals are for the chosen ranks" with scenarios {
  input = "90000 80000 70000 60000 50000 40000 30000 25000 20000 15000 6633 5778 5078 4498 4012 "
    + "3601 3250 2948 2686 2457 2257 2080 1923 1783 1658 1546 1444 1353 1270 1194"
  with_tool(() => {
    expect run_command("--intervals --min-rank 11", input: input.replace(" ", "\n")) == printed([
      "words: 30",
      "ranks: 11 to 30",
      "exponent: 1.998336",
      "offset: 2.983314",
      "log-likelihood: -164336.6718",
      "exponent interval: 1.752827 to 2.321207",
      "offset interval: 0.527072 to 6.266189",
    ])
  })
}

test "a report with no estimate has no intervals" with scenarios {
  with_tool(() => {
    expect run_command("--intervals --min-rank 2", input: "100\n9000\n99\n101\n100\n") == printed([
      "words: 5",
      "ranks: 2 to 5",
      "best log-likelihood: -554.5087",
      "",
      no_answer,
      "The counts are so even that exponent 0 fits about as well as any curve, at any offset.",
    ])
  })
}
