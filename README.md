# zipf-fit

zipf-fit summarizes how quickly the words of a text get rarer as you go down their ranks. It ranks your word counts from most to least common, and finds the Zipf-Mandelbrot curve that makes them most likely. That curve gives the word at rank r a probability in proportion to 1 / (r + offset) ^ exponent, normalized over the ranks that are fitted. If the counts can't separate the exponent from the offset, it says so and gives no estimate.

## From a text to a fit
Build the program with `stet release -o out/zipf-fit`. Then save your text as text.txt, or make one up with this command, whose 500 words follow a curve with the exponent 1 and the offset 2:

    $ awk 'BEGIN { for (r = 1; r <= 500; r++) for (n = 0.5; n < 9000 / (r + 2); n++) print "word" r }' > text.txt

Count the text's words, and fit the counts:

    $ (export LC_ALL=C; tr -s '[:space:]' '\n' < text.txt | grep -a . | sort | uniq -c) | out/zipf-fit --count-first
    words: 500
    exponent: 1.000109
    offset: 2.00075
    log-likelihood: -249738.2484

Keep `LC_ALL=C` and `-a`. They make each step take the text as bytes, so UTF-8 and Latin-1 texts get the same counts in any locale. Words are split only at ASCII whitespace.

## Reading the report
- `words` is the number of different words.
- `exponent` says how quickly the counts fall. The higher it is, the steeper the curve.
- `offset` says how much the curve flattens among the most common words.
- `log-likelihood` is the sum of count × ln(probability), without the multinomial coefficient. The estimate is the pair that makes it highest.

The search keeps within bounds, which you can set. An estimate that lands on a bound is flagged, since a better fit may lie beyond it. The report doesn't say whether the curve suits the counts, which `--table` helps you to judge.

When the counts are so flat that quite different pairs fit about equally well, you get no estimate:

    $ printf '110\n105\n100\n95\n90\n85\n' | out/zipf-fit
    words: 6
    best log-likelihood: -1045.9345

    The exponent and the offset can't be separated, so no pair is the answer.
    Quite different pairs fit about equally well, such as:
      exponent 0.136458, offset 0 (on its lower bound), log-likelihood -1046.1159
      exponent 10 (on its upper bound), offset 1000 (on its upper bound), log-likelihood -1047.3921

To estimate one parameter from such counts, fix the other by giving it equal bounds, as with `--min-offset 2.7 --max-offset 2.7`. The estimate then holds only for the value that you chose. If even that one is too loose, the report still says that the two can't be separated.

## What's proved, and what's only tested
The proofs cover what the program does with the numbers that it works out. The arithmetic itself, and whether a search finds all that there is, are only tested. *Rivals* are two quite different pairs that fit about equally well, as "How it decides" defines them.

These are proved, for every run that doesn't crash or go on forever:
- **Your options.** Exactly the ranks that you choose are fitted, within exactly your bounds. Once ranked, other words have no effect on the verdict, the estimate or the intervals.
- **The output.** A fit that exits with 0 has printed the report, then the table if you asked for it, and nothing else. The report is the same with or without the table. It counts all the words listed, names the ranks if you chose them, and has an estimate's intervals if you asked for them. A run fails only if its options, file, counts or ranks were refused, or it couldn't write.
- **Ranking.** Each line that isn't blank gets one rank. Sorting the counts loses none, and puts them in order from most to least.
- **The estimate** is the best *summit* that the search finds, which is a peak or a bound that the likelihood rises to. The log-likelihood is that pair's, before rounding. The search tries both of the offset's bounds, and climbs to a peak wherever the likelihood rises at one step and falls at the next. No such peak beats the estimate. Nor does any step, unless the likelihood still rises from it within your bounds.
- **The verdict.** You get no estimate if the search finds rivals within your bounds, or there are no more words than free parameters. With neither parameter fixed, you also get none if it judges the counts to be even, or finds rivals once each upper bound is lifted to at least a billion. Otherwise you get one.
- **Intervals.** Before rounding, an interval holds its estimate. It also holds every pair that its search returns, once an end that's very near a bound is moved onto it.
- **Bounds and flags.** Every pair and interval that's shown is within your bounds. A value is flagged as on its lower bound, on its upper bound or fixed exactly when it is, and rounding never moves it onto a bound, off one or past one.
- **Warnings.** You're told that a free parameter's estimate, or an end of its printed interval, is on a bound exactly when it is. An estimate with neither intervals nor that warning gets the one about a pair on a bound exactly when the search along the bounds says that an interval would reach one.
- **The table.** Each fitted rank gets one row, in order, with its own word and count. Rows are ranked by the count's exact value, however long it is, and then by the word's bytes. By the usual rules for quotes, a word is read back exactly, and swallows nothing after it. There's an `expected` column, in the header and in every row, exactly when there's an estimate.

Two pairs that are shown as rivals really are rivals, before rounding. That's checked on every call, by a check that's proved never to be skipped.

The proofs take the program's own log-likelihood, its limit of 1.92 and its test for even counts as given. They don't rule out a NaN (a number that's undefined), which could spoil the ranking or the choice of the best pair.

These are only tested, the first five against the plain formula on generated counts and bounds:
- The log-likelihood is right, and no pair within the bounds is more likely, even if there are two peaks, or a bound is close to a peak or a dip.
- No rivals are missed, even at the very point where counts gain an estimate.
- An interval's ends are right, and it leaves out no pair that fits about equally well.
- An estimate has a warning just if a pair with a free parameter on its bound fits about equally well, with or without `--intervals`.
- The table's expected counts are those of the estimate before rounding, and add up to the observed ones.
- A standard reader of tab-separated files gets back each word and its count.
- Chosen ranks get the weights of their own numbers, and only the ranks that should be are refused.
- The weighted points that stand in for long runs of ranks give the same sums and verdict, and save time.
- Nothing overflows, underflows or gives a NaN, with counts of thousands of digits and bounds up to the largest float.
- Counts and options reach the fit as you wrote them, all valid ones are accepted, and each failure gets the right exit code.
- The printed digits are right, a value is moved onto a bound only if it's very near, and a report that shows no pair words its reason correctly.
- This page's examples print what's shown, and its recipes keep every word of a text or a table, whatever its bytes, in the C, UTF-8 and Latin-1 locales.

## Input and options
The program reads a file that you name, or standard input. Each line is a word and its count with spaces or tabs between, or just a count. Counts are whole numbers of any size, in any order. A count of 0 still takes up a rank.

    $ printf 'of 69300\nthe 92400\nand 55440\nto 46200\nin 34650\na 39600\n' | out/zipf-fit
    words: 6
    exponent: 1
    offset: 2
    log-likelihood: -585235.7747

| Option | Default | |
|-|-|-|
| `--min-exponent`, `--max-exponent` | 0 and 10 | 0 or more |
| `--min-offset`, `--max-offset` | 0 and 1000 | more than -1 |
| `--min-rank`, `--max-rank` | 1 and the last | the ranks to fit, both included |
| `--intervals` | | print a 95% interval for each estimate |
| `--table` | | print each rank's count beside the curve's |
| `--count-first` | | each count comes before its word |

Your bounds can make an estimate look surer than it is. So if neither estimate is on a bound, and `--intervals` isn't given but would show an end on one, the report ends with a warning, before any table. A parameter with equal bounds is marked as fixed, and doesn't count as on a bound. These counts can't be separated with the default bounds:

    $ printf '%s\n' 3696 2772 2218 1848 1584 1386 | out/zipf-fit --min-exponent 0.8
    words: 6
    exponent: 1.000713
    offset: 2.003337
    log-likelihood: -23410.1536

    A pair on a bound fits about equally well, so the bounds may hide quite different pairs.

The exit code is:
- 0 for either kind of report.
- 1 for bad counts, a rank past the last word, or chosen ranks whose counts are all 0.
- 2 for bad options, or a file that can't be read.
- 3 if the output can't be written, or 141 if that's because a pipe was closed.

## Seeing where the curve misses
`--table` follows the report with a row for each fitted rank. The fields have one tab between them:

    $ printf 'of 4400\nthe 9000\nand 3150\nto 2100\na 1600\nin 1250\nis 960\n' | out/zipf-fit --table
    words: 7
    exponent: 1.475193
    offset: 0.785313
    log-likelihood: -37446.3329

    rank	word	observed	expected
    1	the	9000	8940.03
    2	of	4400	4638.65
    3	and	3150	2950.22
    4	to	2100	2087.70
    5	a	1600	1577.93
    6	in	1250	1247.21
    7	is	960	1018.27

To save the table alone:

    out/zipf-fit --table counts.txt | LC_ALL=C sed -n '/^rank[[:blank:]]/,$p' > table.tsv

- `word` is your word, byte for byte. If it has a `"`, it's put between double quotes with its own doubled, so `"work` becomes `"""work"`. Quotes in the input mean nothing special. Equal counts are in the byte order of your own words, so `The` comes before `and`. Bare counts have no such column. Have a spreadsheet import it as text, or a word that starts with `=`, `+` or `-` may be taken for a formula.
- `observed` is your count in full, without leading zeros.
- `expected` is the fitted ranks' total, times the rank's probability under the unrounded estimate. It has two places, or ten significant digits from a billion up. Its last digit can be off if a count has tens of thousands of digits. A report with no estimate has no such column, so fix a parameter to get one.

## Comparing two texts
A longer text has more rare words, and they move the exponent. So fit the same ranks of both texts, with the same bounds, and ask for intervals:

    for text in first.txt second.txt; do
      (export LC_ALL=C; tr -s '[:space:]' '\n' < "$text" | grep -a . | sort | uniq -c) |
        out/zipf-fit --count-first --max-rank 200 --intervals
    done

Each report then looks like this one:

    $ printf '%s\n' 92400 69300 55440 46200 39600 34650 7 1 | out/zipf-fit --max-rank 6 --intervals
    words: 8
    ranks: 1 to 6
    exponent: 1
    offset: 2
    log-likelihood: -585235.7747
    exponent interval: 0.93174 to 1.078231
    offset interval: 1.693471 to 2.355873

If the two texts' intervals overlap widely, the difference could be chance. Don't compare their log-likelihoods, which grow with the length of the text.

**These 95% intervals are too narrow for running text.** They assume independent words, known ranks and a curve that suits the counts. Real words come in bursts, their ranks are taken from the same counts, and no text follows the curve exactly. So a gap between two intervals doesn't by itself show that the texts differ.

Every line is still read, checked, ranked and counted in `words`. The fit and the tests for flatness see only the chosen ranks, even if that splits a tie. Those keep their numbers, so with `--min-rank 11` the first weight is 1 / (11 + offset) ^ exponent.

An interval spans a parameter's values among all the pairs within your bounds that fit about equally well, even around several peaks. Its ends are rounded and flagged as estimates are, and the report warns if one is on a bound. A fixed parameter has no interval, and nor does a report with no estimate.

## Limits
- The fit treats the words of the text as independent draws, and their ranks as known. So when most words are seen only once or twice, the estimate itself can be far off. The counts from 10,000 draws of 10,000 equally likely words can get an exponent of about 0.7.
- Write counts with no spaces in them. A bare count that's written `92 400` is read as the word `92` with the count 400.
- The counting recipes keep a text's byte-order mark as part of its first word.
- A million different words take about 10 seconds. Upper bounds near 1e308 are slow: on 100,000 words they took about 20 seconds, against half a second.

## How it decides
Below, *first* is the first rank that's fitted. Sums are done in logarithms, scaled by the largest term.

**The search** steps through the offsets, by at most a factor of 1.5 in first + offset, finds the one best exponent at each, and climbs every peak that it passes. It takes smaller steps if there's a dip near a summit, but can still miss a peak whose first + offset is within about a thousandth of a summit's. To save time, the look for dips, the lifted search and the intervals replace each long run of ranks with twenty weighted points.

**Flatness.** A pair fits *about equally well* if its log-likelihood is within 1.92 of the best, which is the usual 95% likelihood-ratio limit. That is widened by the rounding error, which only matters for huge counts. Two pairs are *quite different* if one's exponent is at least twice the other's and 0.25 higher, or its first + offset is at least four times the other's. There's no estimate if any of these holds:
- There are rivals within your bounds. Pairs that pass the test by less than about a millionth can be missed.
- Both parameters are free, and there are rivals with the upper bounds *lifted*: each is raised to a billion if it's lower, and the limit is measured from the best pair within those bounds. The report then shows no pair, and gives the best log-likelihood within your own bounds.
- Both parameters are free, and equal probabilities fit about as well as any probabilities could.
- No more words are fitted than there are free parameters.

**The limit of lifting.** Nothing is tried below your lower bounds, or above a billion unless your own bound is higher, so either can still hide rivals. With enough words or large enough counts, even nearly flat ones tell an offset of a billion from a quarter of that. They then get an estimate within your bounds, flagged if it's on one.

**Intervals** use the same limit of 1.92. Its rounding error starts to widen them in the sixth place at about a billion words, and beyond some trillions it alone sets their width. Their search takes steps of about 4% in first + offset near the estimate, and can miss a lower peak that shares a step with a dip. Without `--intervals`, a quicker search along your bounds warns you if a pair on one fits about equally well.
