// Runs that fail: what they say, and their exit codes.
import server/scenarios { CommandResult, run_command, start_command }
import ../main { with_tool }

fn refused(exit_code: u8, message: Str) -> CommandResult {
  CommandResult { exit_code, stderr: "zipf-fit: {message}\n" }
}

test "bad counts exit with 1, and a missing file with 2" with scenarios {
  with_tool(() => {
    expect run_command("", input: "a 2\na 1") == refused(1, "line 2: this word was listed already")
    expect run_command("", input: "") == refused(1, "there is no count above 0 to fit")
    expect run_command("x") == refused(2, "\"x\": no such file or folder")
  })
}

test "a bare count among words exits with 1, and its line's number counts blank ones"
    with scenarios {
  with_tool(() => {
    expect run_command("", input: "the 900\nof 400\n\n1984\n")
      == refused(1, "line 4: either every count has a word, or none has")
  })
}

test "bounds that make no sense exit with 2" with scenarios {
  (arguments, message) = each(
    ("--min-exponent 11", "--min-exponent is above --max-exponent"),
    ("--min-offset 5 --max-offset 4", "--min-offset is above --max-offset"),
    ("--min-exponent -1", "has to be 0 or more"),
    ("--min-offset -1", "has to be more than -1"),
    ("--max-offset inf", "has to be a number"),
    ("--max-exponent nan", "has to be a number"),
  )
  with_tool(() => {
    outcome = run_command("counts {arguments}")
    expect outcome.exit_code == 2 and outcome.stdout == ""
    expect outcome.stderr.contains(message)
  })
}

test "bounds in the wrong order exit with 2, though the counts are good" with scenarios {
  with_tool(() => {
    expect run_command("--min-offset 5 --max-offset 4", input: "900\n400\n225\n144\n")
      == refused(2, "--min-offset is above --max-offset (see --help)")
  })
}

test "ranks that make no sense exit with 2" with scenarios {
  arguments = each(
    "--min-rank 0",
    "--max-rank 0",
    "--min-rank -1",
    "--max-rank 2.5",
    "--min-rank two",
    "--max-rank=",
    "--min-rank 4 --max-rank 3",
    "--min-rank 9 --max-rank 8",
    "--min-rank 100000000000000000001 --max-rank 100000000000000000000",
  )
  with_tool(() => {
    outcome = run_command("counts {arguments}")
    expect outcome.exit_code == 2 and outcome.stdout == "" and outcome.stderr.contains("-rank")
  })
}

test "a rank past the last word exits with 1, however large it is" with scenarios {
  option = each("--min-rank", "--max-rank")
  rank = each("7", "18446744073709551615", "9".repeat(6000))
  with_tool(() => {
    expect run_command("counts {option} {rank}")
      == refused(1, "a chosen rank is past the last word (words: 6)")
  })
}

test "chosen ranks with no counts exit with 1, and so does a bad line outside them" with scenarios {
  with_tool(() => {
    expect run_command("--min-rank 2", input: "0\n5\n0\n")
      == refused(1, "the chosen ranks have no count above 0 to fit")
    expect run_command("--max-rank 1", input: "a 9\nb 2\nb 1\n")
      == refused(1, "line 3: this word was listed already")
  })
}

test "zeros rank last wherever they're listed, so choosing only them exits with 1" with scenarios {
  with_tool(() => {
    expect run_command("--min-rank 3", input: "0\n900\n0\n400\n")
      == refused(1, "the chosen ranks have no count above 0 to fit")
  })
}

test "a run that's refused prints no table" with scenarios {
  with_tool(() => {
    expect run_command("--table", input: "the 900\nof 400\nthe 200\n")
      == refused(1, "line 3: this word was listed already")
    expect run_command("--table", input: "the 1 000\n")
      == refused(1, "line 1: expected one word and one count")
    expect run_command("counts --table --max-rank 7")
      == refused(1, "a chosen rank is past the last word (words: 6)")
  })
}

test "a reader that goes away ends the tool with 141" with scenarios {
  with_tool(() => {
    process = start_command("counts")
    process.close_output()
    expect process.wait_for_exit(1m) == 141
  })
}
