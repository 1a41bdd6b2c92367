# Reviews

## 2027-01-06, at 4e2e779
I found no bug in the command itself, and one in README.md's recipe for counting a text.

### The bug: the recipe loses words of a text that isn't UTF-8
**Input.** A Latin-1 text, in a UTF-8 locale, through the recipe under "Running it". "Comparing two texts" uses the same one.

    export LC_ALL=C.UTF-8
    python3 -c 'open("fr.txt", "wb").write(b"de " * 92400 + b"\xe0 " * 69300 + b"la " * 55440 + b"\xe9t\xe9 " * 46200 + b"et " * 39600 + b"le " * 34650)'
    tr -s '[:space:]' '\n' < fr.txt | grep . | sort | uniq -c | tmp/main --count-first

**The right answer** is `words: 6`, exponent 1 and offset 2. These are the counts of README.md's first example, and the command takes a word of any bytes. The same pipeline gives that answer with `LC_ALL=C`.

**What happened.** `à` and `été` never reached the command. It printed `words: 4`, exponent 0.731847 and offset 0 (on its lower bound), and every stage exited with 0. The only hint was `grep: (standard input): binary file matches`. The text `printf 'le \340 le \340 le un\n'` loses its `à` with no message at all.

### For the owner to decide
- **Words that start with a quote are ordinary.** README.md warns that nothing is quoted. In its recipe's table for some English licence texts, 157 of 3,984 words start with `"`, `=`, `+` or `-`, such as `"work` at rank 285. A spreadsheet may join rows or read a formula when that's pasted. I had none to try. Is the warning enough?
- **A table with no estimate can blame the curve for your bounds.** This bears on the open question in NOTES.md. The counts 64000, 32000, … 1000 get 65555.35 at rank 1 and 1351.46 at rank 7, though curves beyond the default bounds fit them almost exactly. Nothing says that the table's pair is on a bound. Should it?
- **A space between thousands can be misread with no warning.** The bare counts `92 400`, `69 300`, `55 440`, `46 200`, `39 600` and `34 650` are fitted as the words 92, 69, … with the counts 400, 300, … That follows the rules. Should a list whose words are all digits get a warning?
- **Both gaps in lifting are still there,** as you settled. `seq 1000000 -1 900001` gets exponent 0.030484 and offset 1000 (on its upper bound), and no estimate with `--max-offset 1e12`. But a lower bound can hide flatness with no flag at all, which the example that you were shown didn't: 3696, 2772, 2218, 1848, 1584 and 1386 can't be separated, yet with `--min-exponent 0.8` they get a plain exponent 1.000713 and offset 2.003337.

### What I tried
- 8,000 drawn lists with drawn bounds and ranks, against a separate search in Python: the best pair, missed rivals with and without lifting, the intervals and the table. Two intervals were under 1% wider than mine, both on billions of words, as README.md allows.
- 3,000 extreme cases, with counts of up to 400 digits and bounds up to the largest float, against 40-digit arithmetic. There was no panic, NaN, wrong log-likelihood or wrong total. Counts of 500,000 and 5,000,000 digits put the last printed digit or two off, which could hurt nobody.
- Real text over five ranges of ranks. Every printed place of the pair and of the expected counts was right.
- 1,500 tables with ties, odd bytes, leading zeros, CR LF, a byte-order mark, and counts around 2^53, 2^63 and 2^64. Every row was right, and the report was the same without the table.
- A list given twice, cut short, reached through a link and piped from the command itself, bad options, and a full or closed output.
- A million words in seven shapes, with intervals and the table: 2 to 10 seconds. On 4,000 to 72,000 different words, `--table` took at most 2 times as long, and `--intervals` 1.6 times. Upper bounds of 1e308 are slow: 16 seconds on 72,000 words, against 0.4.
