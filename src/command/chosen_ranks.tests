// Fitting just some of the ranks, with --min-rank and --max-rank.
import server/scenarios { run_command }
import ../main { printed, with_tool }
import ../samples { SmallCounts }

test "only the chosen ranks are fitted, and they keep their numbers" with scenarios {
  // Ranks 3 to 8 are 2520000 / (rank + 2).
  input = "in 315000\nthe 2000000\nit 900\nand 504000\nthat 252000\nof 510000\na 360000\nwas 0\n"
    + "is 280000\nto 420000\n"
  with_tool(() => {
    expect run_command("--min-rank 3 --max-rank 8", input: input) == printed([
      "words: 10",
      "ranks: 3 to 8",
      "exponent: 1",
      "offset: 2",
      "log-likelihood: -3757422.2037",
    ])
  })
}

test "either rank option adds the ranks to the report, even if it leaves none out" with scenarios {
  with_tool(() => {
    expect run_command("counts {each("--min-rank 1", "--max-rank 6")}").stdout
      == run_command("counts").stdout.replace("words: 6\n", "words: 6\nranks: 1 to 6\n")
    expect run_command("counts --min-rank 6").stdout
      .starts_with("words: 6\nranks: 6 to 6\nbest log-likelihood: 0.0000\n")
  })
}

test "words outside the chosen ranks don't change the report" (
  counts: SmallCounts,
  above: SmallCounts,
  below: SmallCounts,
) with scenarios {
  chosen = counts.map(count => 2000 + 100 * count)
  arguments = "--intervals --min-rank {above.size + 1} --max-rank {above.size + counts.size}"
  drawn = below.map(count => Int(count)) + chosen + above.map(count => 202_000 + count)
  plain = List.filled(above.size, 1_000_000_000_000) + chosen + List.filled(below.size, 0)
  with_tool(() => {
    outcome = run_command(arguments, input: drawn.map(count => "{count}\n").join(""))
    expect outcome.exit_code == 0
    expect outcome == run_command(arguments, input: plain.map(count => "{count}\n").join(""))
  })
}
