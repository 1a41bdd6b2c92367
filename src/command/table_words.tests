// The table's words and observed counts: their order, and how they're written.
import csv
import server/scenarios { run_command, write_file }
import ../main { no_answer, printed, with_tool }
import ../samples { SmallCount }

test "equal counts are in byte order, and a count of 0 has its row" with scenarios {
  arguments =
    "--table --count-first --min-exponent 1 --max-exponent 1 " + "--min-offset 0 --max-offset 0"
  input = "     20 été\n     20 and\n      0 none\n     67 the\n     20 zoo\n     20 The\n"
  with_tool(() => {
    expect run_command(arguments, input: input) == printed([
      "words: 6",
      "exponent: 1 (fixed by its bounds)",
      "offset: 0 (fixed by its bounds)",
      "log-likelihood: -227.4748",
      "",
      "rank\tword\tobserved\texpected",
      "1\tthe\t67\t60.00",
      "2\tThe\t20\t30.00",
      "3\tand\t20\t20.00",
      "4\tzoo\t20\t15.00",
      "5\tété\t20\t12.00",
      "6\tnone\t0\t10.00",
    ])
  })
}

test "huge counts are shown in full, in their exact order" with scenarios {
  zeros = "0".repeat(400)
  arguments = "--table --min-rank 2 --min-exponent 1 --max-exponent 1 --max-offset 0"
  with_tool(() => {
    output = run_command(arguments, input: "a 005{zeros}1\nc 5{zeros}3\nb 5{zeros}2\n").stdout
    expect output.ends_with(
      "expected\n2\tb\t5{zeros}2\t6.000000000e401\n3\ta\t5{zeros}1\t4.000000000e401\n"
    )
  })
}

test "a file's byte-order mark, CR LF, blank lines and padding don't reach the table"
    with scenarios {
  with_tool(() => {
    write_file(
      "counts.txt",
      "\u{feff}de 41000\r\n\r\n  la\t090000  \r\n1984   9900\r\n \t\r\n"
        + "été 22400\r\net\t14500\r\nLe 7300",
    )
    expect run_command("--table counts.txt") == printed([
      "words: 6",
      "exponent: 2.137603",
      "offset: 1.215497",
      "log-likelihood: -263528.2821",
      "",
      "rank\tword\tobserved\texpected",
      "1\tla\t90000\t90090.63",
      "2\tde\t41000\t40631.68",
      "3\tété\t22400\t22776.20",
      "4\tet\t14500\t14449.95",
      "5\t1984\t9900\t9931.70",
      "6\tLe\t7300\t7219.84",
    ])
  })
}

test "a word that has a double quote is quoted, and is ranked as it was given" with scenarios {
  arguments = "--table --min-exponent 1 --max-exponent 1 --min-offset 0 --max-offset 0"
  input = "work\" 100\nthe 670\n\"work 200\n=a 100\n\" 100\nit's 200\na\"\"b 100\n"
  with_tool(() => {
    expect run_command(arguments, input: input) == printed([
      "words: 7",
      "exponent: 1 (fixed by its bounds)",
      "offset: 0 (fixed by its bounds)",
      "log-likelihood: -2432.2499",
      "",
      "rank\tword\tobserved\texpected",
      "1\tthe\t670\t566.94",
      "2\t\"\"\"work\"\t200\t283.47",
      "3\tit's\t200\t188.98",
      "4\t\"\"\"\"\t100\t141.74",
      "5\t=a\t100\t113.39",
      "6\t\"a\"\"\"\"b\"\t100\t94.49",
      "7\t\"work\"\"\"\t100\t80.99",
    ])
  })
}

test "a word that has a double quote is quoted in a table with no expected counts" with scenarios {
  input = "of 100\nthe 9000\nin 99\n\"a 101\nand 100\n"
  with_tool(() => {
    expect run_command("--table --intervals --min-rank 2", input: input) == printed([
      "words: 5",
      "ranks: 2 to 5",
      "best log-likelihood: -554.5087",
      "",
      no_answer,
      "The counts are so even that exponent 0 fits about as well as any curve, at any offset.",
      "",
      "rank\tword\tobserved",
      "2\t\"\"\"a\"\t101",
      "3\tand\t100",
      "4\tof\t100",
      "5\tin\t99",
    ])
  })
}

// Pieces of words that a reader of tables might take for something else.
const pieces: List<Text> = ["\"", "\"\"", "'", ",", ";", "\\", "=", "#", "a", "é", "\u{2028}"]
type Piece = Int where 0 <= it < pieces.size
type Spelling = List<Piece> where 1 <= it.size <= 4
type Spellings = List<(Spelling, SmallCount)> where 1 <= it.size <= 12

test "a standard reader gets back each word and its count" (drawn: Spellings, is_fixed: Bool)
    with scenarios {
  var counts = Map<Text, Int>()
  for (spelling, count) in drawn { counts[spelling.map(at => pieces[at]).join("")] = count + 1 }
  listed = counts.map((word, count) => (count, word))
  input = listed.map(((count, word)) => "{word} {count}\n").join("")

  // With both parameters fixed there's always an estimate, and otherwise there seldom is.
  arguments = if is_fixed { "--table --max-exponent 0 --max-offset 0" } else { "--table" }
  with_tool(() => {
    output = run_command(arguments, input: input).stdout
    (_, some(saved)) = output.cut_text("\n\nrank\t") else panic("no table")
    rows = csv.rows("rank\t{saved}", '\t')
    expect rows.size == 1 + listed.size and rows.all(row => row.size == rows[0].size)
    for at, (count, word) in listed.sorted_by(pair => (-pair.0, pair.1[..])) {
      expect rows[at + 1][..3] == ["{at + 1}", word, "{count}"]
    }
  })
}
