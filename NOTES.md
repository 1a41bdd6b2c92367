# Notes

## Open questions about the spec
- **Is flatness judged inside the bounds or outside them?** The program looks for rival pairs inside the bounds only. So that narrow bounds can't hide the plainest cases, it also gives no estimate for counts that are all but equal, or for too few words.
- **May an exponent be negative?** A negative bound is refused. Such a curve rises with rank, so it never fits ranked counts better than an exponent of 0 does.
- **Is a word that's listed twice one word or two?** It's refused, since either guess would change the fit without a sign.

## Rules that must always hold
1. Every word I list is ranked, from most to least common, whatever order I give them in.
2. No pair within my bounds makes my counts more likely than the pair I'm given, and the log-likelihood is that pair's.
3. Huge counts and steep exponents never give me an overflow, an underflow or a NaN.
4. When quite different pairs fit about equally well, I'm told so, and I'm not given one as the answer.
5. An estimate is never outside my bounds.
6. An estimate that's on a bound is flagged, and no other is.
