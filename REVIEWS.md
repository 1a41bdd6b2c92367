# Reviews

## 2027-01-06, at 4e2e779
I found no bug in the command itself, and one in README.md's recipe for counting a text.

### The bug: the recipe loses words of a text that isn't UTF-8
**Input.** A Latin-1 text, in a UTF-8 locale, through the recipe under "Running it". "Comparing two texts" uses the same one.

    export LC_ALL=C.UTF-8
    python3 -c 'open("fr.txt", "wb").write(b"de " * 92400 + b"\xe0 " * 69300 + b"la " * 55440 + b"\xe9t\xe9 " * 46200 + b"et " * 39600 + b"le " * 34650)'
    tr -s '[:space:]' '\n' < fr.txt | grep . | sort | uniq -c | tmp/main --count-first

**The right answer** is `words: 6`, exponent 1 and offset 2. These are the counts of README.md's first example, and the command takes a word of any bytes. The same pipeline gives that answer with `LC_ALL=C`.

**What happened.** `à` and `été` never reached the command. It printed `words: 4`, exponent 0.731847 and offset 0 (on its lower bound), and every stage exited with 0. The only hint was `grep: (standard input): binary file matches`. The text `printf 'le \340 le \340 le un\n'` loses its `à` with no message at all.

### For the owner to decide
- **Words that start with a quote are ordinary.** README.md warns that nothing is quoted. In its recipe's table for some English licence texts, 157 of 3,984 words start with `"`, `=`, `+` or `-`, such as `"work` at rank 285. A spreadsheet may join rows or read a formula when that's pasted. I had none to try. Is the warning enough?
- **A table with no estimate can blame the curve for your bounds.** This bears on the open question in NOTES.md. The counts 64000, 32000, … 1000 get 65555.35 at rank 1 and 1351.46 at rank 7, though curves beyond the default bounds fit them almost exactly. Nothing says that the table's pair is on a bound. Should it?
- **A space between thousands can be misread with no warning.** The bare counts `92 400`, `69 300`, `55 440`, `46 200`, `39 600` and `34 650` are fitted as the words 92, 69, … with the counts 400, 300, … That follows the rules. Should a list whose words are all digits get a warning?
- **Both gaps in lifting are still there,** as you settled. `seq 1000000 -1 900001` gets exponent 0.030484 and offset 1000 (on its upper bound), and no estimate with `--max-offset 1e12`. But a lower bound can hide flatness with no flag at all, which the example that you were shown didn't: 3696, 2772, 2218, 1848, 1584 and 1386 can't be separated, yet with `--min-exponent 0.8` they get a plain exponent 1.000713 and offset 2.003337.

### What I tried
- 8,000 drawn lists with drawn bounds and ranks, against a separate search in Python: the best pair, missed rivals with and without lifting, the intervals and the table. Two intervals were under 1% wider than mine, both on billions of words, as README.md allows.
- 3,000 extreme cases, with counts of up to 400 digits and bounds up to the largest float, against 40-digit arithmetic. There was no panic, NaN, wrong log-likelihood or wrong total. Counts of 500,000 and 5,000,000 digits put the last printed digit or two off, which could hurt nobody.
- Real text over five ranges of ranks. Every printed place of the pair and of the expected counts was right.
- 1,500 tables with ties, odd bytes, leading zeros, CR LF, a byte-order mark, and counts around 2^53, 2^63 and 2^64. Every row was right, and the report was the same without the table.
- A list given twice, cut short, reached through a link and piped from the command itself, bad options, and a full or closed output.
- A million words in seven shapes, with intervals and the table: 2 to 10 seconds. On 4,000 to 72,000 different words, `--table` took at most 2 times as long, and `--intervals` 1.6 times. Upper bounds of 1e308 are slow: 16 seconds on 72,000 words, against 0.4.

## 2027-01-07, at 6987710
I looked where the review above didn't, and found no new bug. Its bug is still there: README.md's recipe gives `words: 4` for that Latin-1 text.

### For the owner to decide
Both follow README.md's rules, but each prints a plain estimate that could mislead.
- **With a fixed exponent and a high `--min-rank`, an offset that the counts say nothing about is printed as the answer.** From rank 334 on, the default offsets of 0 and 1000 aren't "quite different", and fixing the exponent turns lifting off. This prints `offset: 288.599312`, with no flag or warning:

      awk 'BEGIN { for (r = 1; r <= 900; r++) printf "%.0f\n", 8000 / (r + 300) }' |
        tmp/main --min-rank 700 --min-exponent 1 --max-exponent 1

  Yet 0 and 1000 both fit within 0.33 of the best, where the limit is 1.92. Only `--intervals` shows it, and with `--max-offset 1e4` there's no estimate. Ranks 700 to 900 of some English licence texts do the same, with the exponent fixed at 1.5. Should the report warn whenever the whole of a parameter's range fits about equally well?
- **A short sample of equally likely words gets an estimate.** This is README.md's gap that ranks are taken as known. 10,000 draws from 10,000 equally likely words got one in five tries of five. These, which are about the counts to expect, get a plain exponent 0.697486 and offset 679.922177:

      python3 -c 'for c, n in (5, 37), (4, 153), (3, 613), (2, 1839), (1, 3679): print(f"{c}\n" * n, end="")' | tmp/main

  All of that slope comes from sorting chance counts. There was no estimate when the unseen words were listed with 0, or with three or more draws for each word. README.md says that intervals are too narrow, but not that the estimate itself can be far off when most words are seen once or twice. Should it?

### What I tried
- README.md's `stet release` in a fresh clone. It passes, and that program printed the same as tmp/main on the 2,000 or so lists that I gave to both.
- 24,000 drawn lists of 42 to 2,500 words, which is long enough for the weighted points to be used, against a separate search in C with 80-bit floats. They had broken curves, plateaus, cliffs, runs of zeros and sampled counts, with drawn bounds and first ranks up to 200,000. Every log-likelihood, interval, table and shown rival agreed, and my search found no rivals that were missed.
- 1,300 more, each scaled to the point where it gains an estimate. None had rivals just past that point, or lost its estimate when I gave the lifted bounds myself.
- A terminal, a socket, a named pipe, slow pipes that don't block, a file that's partly read, stopping and continuing while it writes, and a limit on the output's size. Nothing was lost without an error.
- Odd file names, and options such as `-0`, `inf`, `1,5` and `1e-320`. UTF-16, a count of `1e+05` and a line that lost its word are refused. In two lists joined by `cat`, the second's byte-order mark becomes part of a word, so a repeat of that word isn't noticed.
- Speed on about 100,000 words, in 17 shapes with 10 sets of options: 4 seconds at most. On 300,000 at the edge of a verdict it's 5.5 seconds, against 2. Thirteen million words with intervals and the table take two minutes and 1.6 GB, and give the curve's own pair.
- The limits on time in NOTES.md, with few ranks or fixed parameters. Lifting and `--intervals` took at most 1.9 times as long. `--table` went over its limit of 2 on 112,000 and 468,000 unsorted Cyrillic words, with `--max-rank 200` or both parameters fixed: 2.0 to 2.5 times, which is at most 0.2 seconds more.
