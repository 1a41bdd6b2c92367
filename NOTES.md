# Notes

## Open questions about the spec
None.

## Rules that must always hold
1. Every word I list is ranked, from most to least common, whatever order I give them in.
2. No pair within my bounds makes my counts more likely than the pair I'm given, and the log-likelihood is that pair's.
3. Huge counts and steep exponents never give me an overflow, an underflow or a NaN.
4. When quite different pairs fit about equally well, I'm told so, and I'm not given one as the answer. With neither parameter fixed, that includes pairs that only show with the upper bounds lifted, whatever upper bounds I give.
5. No pair or interval that I'm shown goes outside my own bounds.
6. An estimate that's on a bound is flagged, and no other is.
7. If I get an estimate, and a pair with a free parameter on its bound fits about equally well, I'm warned, with or without `--intervals`.
8. Once ranked, words outside my chosen ranks have no effect on the verdict, the estimates, the intervals or the log-likelihood.
9. An interval holds its estimate and, apart from rounding, every pair within my bounds that fits about equally well.
10. Read back with the usual rules for quotes, the table has one row for each fitted rank, with exactly my word and its count. No row has a higher count than the row above it.
11. I get expected counts only with an estimate, and they add up to the observed ones, apart from rounding.
12. Asking for the table changes nothing in the report above it.

## Other rules
- Blank lines, CR LF and a byte-order mark are accepted. There are no comments or header lines.
- Either every line has a word or none has, and at least one count is above 0.
- A word that's listed twice is refused. Words are compared byte for byte, so `The` and `the` are two words.
- A rank may have any number of digits, so a huge one is past the last word, and isn't a bad option.
- The `ranks:` line is there even if a rank option chooses every rank.
- An estimate or an interval's end that's within 1e-9 × (1 + bound) of a bound is moved onto it, and flagged.
- Parameters and the ends of intervals are rounded to six places, unless they're on a bound or rounding would put them on or past one. An offset below -0.9 gets more places, to keep six significant digits of 1 + offset.
- A log-likelihood has four places, or ten significant digits from a billion up.
- An expected count that rounds up to a billion is printed as `1.000000000e9`, and one that's too small for two places as `0.00`.
- On an ordinary text, lifting the upper bounds may at most double the time, and looking for a pair on a bound may add at most a half. A run may take three times as long with `--intervals` as without, and twice as long with `--table`.
