# zipf-fit

Fits a Zipf-Mandelbrot curve to word counts by maximum likelihood, and says when the counts can't separate its two parameters. The word at rank r gets a probability in proportion to 1 / (r + offset) ^ exponent, normalized over the ranks that are fitted.

## Running it
Build it with `stet release -o out/zipf-fit`. Then give it a file, or standard input:

    $ printf 'of 69300\nthe 92400\nand 55440\nto 46200\nin 34650\na 39600\n' | out/zipf-fit
    words: 6
    exponent: 1
    offset: 2
    log-likelihood: -585235.7747

    $ printf '110\n105\n100\n95\n90\n85\n' | out/zipf-fit
    words: 6
    best log-likelihood: -1045.9345

    The exponent and the offset can't be separated, so no pair is the answer.
    Quite different pairs fit about equally well, such as:
      exponent 0.136458, offset 0 (on its lower bound), log-likelihood -1046.1159
      exponent 10 (on its upper bound), offset 1000 (on its upper bound), log-likelihood -1047.3921

Each line is a word and its count with spaces or tabs between, or just a count. Counts are whole numbers of any size, in any order. A count of 0 still takes up a rank. To start from a text:

    (export LC_ALL=C; tr -s '[:space:]' '\n' < README.md | grep -a . | sort | uniq -c) | out/zipf-fit --count-first

Keep `LC_ALL=C` and `-a`. They make each step take the text as bytes, so UTF-8 and Latin-1 texts get the same counts in any locale. Words are split only at ASCII whitespace.

| Option | Default | |
|-|-|-|
| `--min-exponent`, `--max-exponent` | 0 and 10 | 0 or more |
| `--min-offset`, `--max-offset` | 0 and 1000 | more than -1 |
| `--min-rank`, `--max-rank` | 1 and the last | the ranks to fit, both included |
| `--intervals` | | print a 95% interval for each estimate |
| `--table` | | print each rank's count beside the curve's |
| `--count-first` | | each count comes before its word |

An estimate that lands on a bound is flagged. To fix a parameter, give it equal bounds. The log-likelihood is the sum of count × ln(probability), without the multinomial coefficient.

Your bounds can make an estimate look surer than it is. So if neither estimate is on a bound, and `--intervals` isn't given but would show an end on a bound, the report ends with a warning, before any table. A fixed parameter doesn't count as on a bound. These counts can't be separated with the default bounds:

    $ printf '%s\n' 3696 2772 2218 1848 1584 1386 | out/zipf-fit --min-exponent 0.8
    words: 6
    exponent: 1.000713
    offset: 2.003337
    log-likelihood: -23410.1536

    A pair on a bound fits about equally well, so the bounds may hide quite different pairs.

It exits with 0 for either kind of report, 1 for bad counts, a rank past the last word or chosen ranks whose counts are all 0, 2 for bad options or a file that can't be read, and 3 if the output can't be written, or 141 if that's because a pipe was closed. A million different words take about 10 seconds.

## Seeing where the curve misses
`--table` follows the report with a row for each fitted rank. The fields have one tab between them:

    $ printf 'of 4400\nthe 9000\nand 3150\nto 2100\na 1600\nin 1250\nis 960\n' | out/zipf-fit --table
    words: 7
    exponent: 1.475193
    offset: 0.785313
    log-likelihood: -37446.3329

    rank	word	observed	expected
    1	the	9000	8940.03
    2	of	4400	4638.65
    3	and	3150	2950.22
    4	to	2100	2087.70
    5	a	1600	1577.93
    6	in	1250	1247.21
    7	is	960	1018.27

To save the table alone:

    out/zipf-fit --table counts.txt | LC_ALL=C sed -n '/^rank[[:blank:]]/,$p' > table.tsv

- `word` is your word, byte for byte, unless it has a `"` in it. It's then put between double quotes, with each of its own doubled, so `"work` becomes `"""work"`. Quotes in the input mean nothing special. Equal counts are ranked in the byte order of your own words, so `The` comes before `and`. Bare counts have no such column. A spreadsheet may take a word that starts with `=`, `+` or `-` for a formula, so have it import the column as text.
- `observed` is your count in full, without leading zeros.
- `expected` is the fitted ranks' total, times the rank's probability under the estimate, before that's rounded. It has two places, or ten significant digits from a billion up. It's worked out in logarithms, so its last digit can be off if a count has tens of thousands of digits or more.

A report with no estimate has its table too, but without the `expected` column, since no one curve is the answer. To get a curve, fix a parameter.

## Comparing two texts
A longer text has more rare words, and they move the exponent. So fit the same ranks of both texts, with the same bounds, and ask for intervals:

    for text in first.txt second.txt; do
      (export LC_ALL=C; tr -s '[:space:]' '\n' < "$text" | grep -a . | sort | uniq -c) |
        out/zipf-fit --count-first --max-rank 200 --intervals
    done

Each report then looks like this one:

    $ printf '%s\n' 92400 69300 55440 46200 39600 34650 7 1 | out/zipf-fit --max-rank 6 --intervals
    words: 8
    ranks: 1 to 6
    exponent: 1
    offset: 2
    log-likelihood: -585235.7747
    exponent interval: 0.93174 to 1.078231
    offset interval: 1.693471 to 2.355873

If the two texts' intervals overlap widely, the difference could be chance. Don't compare their log-likelihoods, which grow with the length of the text.

**These 95% intervals are too narrow for running text.** They assume independent words, known ranks and a curve that suits the counts. Real words come in bursts, their ranks are taken from the same counts, and no text follows the curve exactly. So a gap between two intervals doesn't by itself show that the texts differ.

Every line is still read, checked and ranked, and `words:` counts them all. Only the chosen ranks are fitted, even if that splits a tie. They keep their numbers, so with `--min-rank 11` the first weight is 1 / (11 + offset) ^ exponent. The probabilities, the log-likelihood and every test for flatness see those ranks alone.

An interval runs from a parameter's lowest value to its highest, among all the pairs within your bounds that fit about equally well. If those lie around several peaks, it spans them all. Its ends are rounded and flagged as estimates are, and the report warns if one is on a bound. A fixed parameter has no interval, and nor does a report with no estimate.

## How it decides
Below, *first* is the first rank that's fitted, which is 1 unless you give `--min-rank`.

**The search.** Each offset has one best exponent, which is found as the root of the likelihood's slope. The search steps through the offsets, by at most a factor of 1.5 in first + offset, and climbs every peak that it passes. The answer is the best *summit*, which is a peak or a bound that the likelihood rises to. A step can cross a dip and a peak together, so the search looks for a dip on both sides of each summit, and takes smaller steps if there is one. It can still miss a peak whose first + offset is within about a thousandth of a summit's. Sums are done in logarithms, scaled by the largest term. The look for dips and the search with lifted bounds, below, replace each long run of ranks with twenty weighted points that give the same sums apart from rounding, so they add little time.

**Flatness.** A pair fits *about equally well* if its log-likelihood is within 1.92 of the best, which is the usual 95% likelihood-ratio limit. That is widened by the rounding error, which only matters for huge counts. There's no estimate if any of these holds:
- Two such pairs within the bounds are *quite different*: one's exponent is at least twice the other's and 0.25 higher, or its first + offset is at least four times the other's. It finds the lowest and highest such offsets, and then searches all the offsets between them for quite different exponents. It finds those limits to about a millionth, so it can miss pairs that pass the test by less than that.
- Both parameters are free, and the same test finds quite different pairs with the upper bounds *lifted*: each is raised to 1,000,000,000 if it's lower, and the lower bounds are kept. It measures from the best pair within those bounds. The report then shows no pair, and gives the best log-likelihood within your own bounds.
- Both parameters are free, and equal probabilities fit about as well as any probabilities could.
- No more words are fitted than there are free parameters.

**Intervals** use that same limit, rounding error included. That starts to widen them in the sixth place at about a billion words, and beyond some trillions it alone sets their width. The offsets are searched again on the weighted points, in steps of about 4% in first + offset near the estimate. A lower peak can be missed if it shares such a step with a dip. Without `--intervals`, it's quicker to search along each bound for a pair that meets the limit, so the intervals are only worked out if rounding could decide that.

**The limit of lifting.** Nothing is tried below your lower bounds, or above 1,000,000,000 unless your own bound is higher. So a lower bound can still hide quite different pairs, and so can that billion. You're warned if a pair on one of your own bounds fits about equally well. With enough words or large enough counts, even nearly flat ones tell an offset of a billion from a quarter of that. They then get an estimate within your bounds, flagged if it's on one.

**To estimate one parameter from counts that can't separate the two, fix the other,** as with `--min-offset 2.7 --max-offset 2.7`. No bound is lifted then, and the estimate holds only for the value that you chose.

The test treats the words of the text as independent draws, and their ranks as known. It doesn't say whether the curve suits the counts, which `--table` helps you to judge.

## What's proved, and what's tested
Below, *rivals* are two quite different pairs that fit about equally well, as "How it decides" defines them.

Proved, for every run that doesn't crash or go on forever:
- **Your options.** Exactly the ranks that you choose are fitted, within exactly your bounds. Once ranked, words outside those ranks have no effect on the verdict, the estimate or the intervals.
- **The output.** A fit that exits with 0 has printed the report, then the table if you asked for it, and nothing else. The report is the same with or without the table. It counts all the words listed, names the ranks if you chose them, and has an estimate's intervals if you asked for them. A run fails only if its options, its file, its counts or its ranks were refused, or it couldn't write.
- **Ranking.** There's one rank for each line that isn't blank. Sorting the counts loses none, and puts them in order from most to least. That the fit is given the counts that you wrote is only tested.
- **The estimate** is the best summit that the search finds, and the log-likelihood is worked out for that pair, before it's rounded. The search tries both of the offset's bounds, and climbs to a peak wherever the likelihood rises at one step and falls at the next. No such peak beats the answer. Nor does any step, unless the likelihood still rises from it within your bounds. That no other pair is better is only tested.
- **The verdict.** You get no estimate if the search finds rivals within your bounds, or there are no more words than free parameters. With neither parameter fixed, you also get none if it finds rivals with the upper bounds lifted, or judges the counts to be even. Otherwise you get one.
- **Lifting** raises each upper bound to 1,000,000,000 if it's lower, and changes nothing else.
- **Intervals.** Before rounding, an interval holds its estimate. It also holds every pair that its search returns, once an end that's very near a bound is moved onto it. That its ends are in the right place is only tested.
- **Bounds and flags.** Every pair and interval that's shown is within your bounds. A value is printed as on its lower bound, on its upper bound or fixed exactly when it is, and rounding never moves it onto a bound, off one or past one. You're warned that an estimate, or the end of an interval that's shown, is on a bound exactly when it is, unless that parameter is fixed. An estimate with no intervals and no such warning gets the warning about a pair on a bound exactly when the search along the bounds says that an interval would reach one. That this search is right is only tested.
- **The table's words and counts.** Each line's word and count stay together, and are ranked by the count's exact value, however long it is, and then by the word's bytes. Each fitted rank gets one row, in order, with that word, quoted if it has a `"`, and that count without leading zeros. So no row has a higher count than the row above it. By the usual rules for quotes, a word is read back exactly, and swallows nothing after it. The table has an `expected` column exactly when there's an estimate. The numbers in that column are only tested.

Checked on every call, by a check that's proved never to be skipped:
- Two pairs that are shown as rivals really are rivals, before they're rounded.

The proofs stop at the arithmetic. They take the program's own log-likelihood, its limit of 1.92 and its test for even counts as given. They don't rule out a NaN (a number that's undefined), which could spoil the ranking or the choice of the best pair. Nor do they say that a search finds all that there is. So these are only tested:
- That the log-likelihood is right, and that no pair within the bounds is more likely, even if there are two peaks, or a bound is close to a peak or a dip. These are compared with the plain formula on generated counts and bounds, and with curves whose parameters are known.
- That no rivals are missed. Generated counts are scaled to the point where they gain an estimate, and both sides of it are compared with the plain formula. Other tests sit on the edges of 2, 0.25, 4 and 1.92.
- That an interval's ends are right, and that it leaves out no pair that fits about equally well. The plain formula is tried just inside and outside each end, on generated counts and bounds, and on ridges with two peaks.
- That an estimate has a warning just if a pair with a free parameter on its bound fits about equally well, with or without `--intervals`. That's compared with the plain formula on generated counts and bounds, and with the intervals for bounds at their very ends.
- That the table's expected counts are those of the estimate before it's rounded, and add up to the observed ones, and that its header suits its rows.
- That a standard reader of tab-separated files gets back each word and its count.
- That chosen ranks get the weights of their own numbers, and that only the ranks that should be are refused.
- That the weighted points give the same sums and the same verdict as the ranks that they replace, and keep lifting and intervals cheap.
- That nothing overflows, underflows or gives a NaN, with counts of thousands of digits and bounds up to the largest float.
- That counts and options are read as you wrote them, that all valid ones are accepted, and that each failure gets the right exit code.
- That the printed digits are right, that a value is moved onto a bound only if it's very near, and that a report that shows no pair words its reason correctly.
- That this page's examples print what's shown, and that its recipes keep every word of a text or a table, whatever its bytes, in the C, UTF-8 and Latin-1 locales.
