// Counts that can't separate the exponent from the offset.
import server/scenarios { run_command }
import ../main { no_answer, printed, with_tool }

test "nearly flat counts get two rival pairs, and no estimate" with scenarios {
  with_tool(() => {
    expect run_command("", input: "110\n105\n100\n95\n90\n85\n") == printed([
      "words: 6",
      "best log-likelihood: -1045.9345",
      "",
      no_answer,
      "Quite different pairs fit about equally well, such as:",
      "  exponent 0.136458, offset 0 (on its lower bound), log-likelihood -1046.1159",
      "  exponent 10 (on its upper bound), offset 1000 (on its upper bound), "
        + "log-likelihood -1047.3921",
    ])
  })
}

test "equal counts, or too few words, get no pair at all" with scenarios {
  with_tool(() => {
    expect run_command("", input: "50\n50\n50\n50\n") == printed([
      "words: 4",
      "best log-likelihood: -277.2589",  // 200 * ln(1/4)
      "",
      no_answer,
      "The counts are so even that exponent 0 fits about as well as any curve, at any offset.",
    ])
    expect run_command("", input: "the 7\n") == printed([
      "words: 1",
      "best log-likelihood: 0.0000",
      "",
      no_answer,
      "There are too few words. A fit needs one more than it has free parameters.",
    ])
  })
}

// 100000, 99900, 99800, … 90100
fn within_a_tenth() -> Text { List.filled_by(100, at => "{100_000 - 100 * at}\n").join("") }

test "an upper bound doesn't hide that the two can't be separated" with scenarios {
  (arguments, input, words, best) = each(
    ("", within_a_tenth(), 100, "-43767761.1199"),
    ("", "64000\n32000\n16000\n8000\n4000\n2000\n1000\n", 7, "-170370.0937"),
    (
      "--min-exponent 0.5 --max-exponent 3 --max-offset 10",
      "1100\n1050\n1000\n950\n900\n850\n",
      6,
      "-10459.4972",
    ),
    ("--max-offset 2.5", "1848\n1386\n1109\n924\n792\n693\n", 6, "-11705.0768"),
  )
  with_tool(() => {
    expect run_command(arguments, input: input) == printed([
      "words: {words}",
      "best log-likelihood: {best}",
      "",
      no_answer,
      "Quite different pairs fit about equally well once the upper bounds are lifted.",
    ])
  })
}

test "fixing one parameter gets an estimate of the other from flat counts" with scenarios {
  with_tool(() => {
    expect run_command("--min-offset 1000 --max-offset 1000", input: within_a_tenth()) == printed([
      "words: 100",
      "exponent: 1.104191",
      "offset: 1000 (fixed by its bounds)",
      "log-likelihood: -43767761.1199",
    ])

    input = "1100\n1050\n1000\n950\n900\n850\n"
    expect run_command("--min-exponent 1 --max-exponent 1 --max-offset 10", input: input)
      == printed([
        "words: 6",
        "exponent: 1 (fixed by its bounds)",
        "offset: 10 (on its upper bound)",
        "log-likelihood: -10464.4111",
        "",
        "An estimate is on a bound, so a better fit may lie beyond it.",
      ])
  })
}
