# Notes

## Open questions about the spec
1. Should the offset's lower bound be lifted too? Today it's kept, as you asked, so it can hide flat counts. 105000 and twenty counts of 100000 get exponent 0.008033 and offset 0 (on its lower bound), but can't be separated with `--min-offset -0.999999`. The alternative is to judge with that bound near -1 as well.
2. Should counts get an estimate if their best pair is still on an upper bound once that's lifted? Today they do, if no rival is within 1.92 of it. The counts 1100000, 1099999, … 1000001 are within a tenth of each other, and get exponent 0.02763 and offset 1000 (on its upper bound). The alternative is to say that such counts can't be separated.
3. With one parameter fixed and the other loose, should the report still say that the two "can't be separated"? Today it does. The alternative is to say that the counts don't settle the free one.

## Rules that must always hold
1. Every word I list is ranked, from most to least common, whatever order I give them in.
2. No pair within my bounds makes my counts more likely than the pair I'm given, and the log-likelihood is that pair's.
3. Huge counts and steep exponents never give me an overflow, an underflow or a NaN.
4. When quite different pairs fit about equally well, I'm told so, and I'm not given one as the answer.
5. With neither parameter fixed, counts that can't be separated with the upper bounds lifted never get an estimate, whatever upper bounds I give.
6. No pair that I'm shown is outside my own bounds.
7. An estimate that's on a bound is flagged, and no other is.

## Other rules
- Words are compared byte for byte, so `The` and `the` are two words.
- A word that's listed twice is refused.
- Lifting the upper bounds may at most double the time that an ordinary text takes.
- Blank lines, CR LF and a byte-order mark are accepted. There are no comments or header lines.
- Either every line has a word or none has, and at least one count is above 0.
- A parameter whose bounds are equal is marked as fixed, and not as on a bound.
- An estimate within 1e-9 × (1 + bound) of a bound is moved onto it, and flagged.
- Parameters are rounded to six places, unless they're on a bound or rounding would put them on or past one. An offset below -0.9 gets more places, to keep six significant digits of 1 + offset. A log-likelihood has four places, or ten significant digits from a billion up.
