# zipf-fit

Fits a Zipf-Mandelbrot curve to word counts by maximum likelihood, and says when the counts can't separate its two parameters. The word at rank r gets a probability in proportion to 1 / (r + offset) ^ exponent, normalized over the listed ranks.

## Running it
Build it with `stet release -o out/zipf-fit`. Then give it a file, or standard input:

    $ printf 'of 69300\nthe 92400\nand 55440\nto 46200\nin 34650\na 39600\n' | out/zipf-fit
    words: 6
    exponent: 1
    offset: 2
    log-likelihood: -585235.7747

    $ printf '110\n105\n100\n95\n90\n85\n' | out/zipf-fit
    words: 6
    best log-likelihood: -1045.9345

    The exponent and the offset can't be separated, so no pair is the answer.
    Quite different pairs fit about equally well, such as:
      exponent 0.136458, offset 0 (on its lower bound), log-likelihood -1046.1159
      exponent 10 (on its upper bound), offset 1000 (on its upper bound), log-likelihood -1047.3921

Each line is a word and its count with spaces or tabs between, or just a count. Counts are whole numbers of any size, in any order. A count of 0 still takes up a rank. To start from a text:

    tr -s '[:space:]' '\n' < README.md | grep . | sort | uniq -c | out/zipf-fit --count-first

| Option | Default | |
|-|-|-|
| `--min-exponent`, `--max-exponent` | 0 and 10 | 0 or more |
| `--min-offset`, `--max-offset` | 0 and 1000 | more than -1 |
| `--count-first` | | each count comes before its word |

An estimate that lands on a bound is flagged. To fix a parameter, give it equal bounds. The log-likelihood is the sum of count × ln(probability), without the multinomial coefficient.

It exits with 0 for either kind of report, 1 for bad counts, 2 for bad options or a file that can't be read, and 3 if the output can't be written. A million different words take about 10 seconds.

## How it decides
**The search.** Each offset has one best exponent, which is found as the root of the likelihood's slope. The search steps through the offsets, by at most a factor of 1.5 in 1 + offset, and climbs every peak that it passes. Sums are done in logarithms, scaled by the largest term. The search with lifted bounds, below, replaces each long run of ranks with twenty weighted points that give the same sums apart from rounding, so it adds little time.

**Flatness.** A pair fits *about equally well* if its log-likelihood is within 1.92 of the best, which is the usual 95% likelihood-ratio limit. That is widened by the rounding error, which only matters for huge counts. There's no estimate if any of these holds:
- Two such pairs within the bounds are *quite different*: one's exponent is at least twice the other's and 0.25 higher, or its 1 + offset is at least four times the other's. It finds the lowest and highest such offsets, and then searches all the offsets between them for quite different exponents. It finds those limits to about a millionth, so it can miss pairs that pass the test by less than that.
- Both parameters are free, and the same test finds quite different pairs with the upper bounds *lifted*: each is raised to 1,000,000,000 if it's lower, and the lower bounds are kept. It measures from the best pair within those bounds. The report then shows no pair, and gives the best log-likelihood within your own bounds.
- Both parameters are free, and equal probabilities fit about as well as any probabilities could.
- There are no more words than free parameters.

**The limit of lifting.** Nothing is tried below your lower bounds, or above 1,000,000,000 unless your own bound is higher. So a lower bound can still hide quite different pairs, and so can that billion. With enough words or large enough counts, even nearly flat ones tell an offset of a billion from a quarter of that. They then get an estimate within your bounds, flagged if it's on one.

**To estimate one parameter from counts that can't separate the two, fix the other,** as with `--min-offset 2.7 --max-offset 2.7`. No bound is lifted then, and the estimate holds only for the value that you chose.

The test treats the words of the text as independent draws, and their ranks as known. It doesn't say whether the curve suits the counts.

## What's proved, and what's tested
Proved, for every input:
- The search's estimate, and any rival pair, is within the bounds that the search is given.
- Lifting raises each upper bound to 1,000,000,000 if it's lower, and changes nothing else.
- With neither parameter fixed, there's an estimate only if the search with lifted bounds found no rival pairs. Lifting withholds one only if that search found some, and neither is fixed. That the search finds the right pairs is only tested.
- A value is classed as on its lower or upper bound exactly when it is. Rounding it for the report never moves it onto a bound, off one or past one.
- Ranking keeps every count that it's given, and puts them in order from most to least, provided that none is a NaN.

Only tested:
- Reading the counts and the options, and the report's wording, including the flags.
- That the pair is the most likely one, that its log-likelihood is right, and the verdict on flatness. These are compared with the plain formula on generated counts and bounds, and with curves whose parameters are known.
- That the weighted points give the same sums and the same verdict as the ranks that they replace.
- That nothing overflows or underflows, with counts of thousands of digits and bounds up to the largest float.
