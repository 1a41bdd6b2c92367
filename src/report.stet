// Words the result.
import ./bounds { Bounds, Landing, Range }
import ./flatness { Reason, Verdict }
import ./search { Fit }

pub fn text(word_count: Size, verdict: Verdict, bounds: Bounds) -> Text {
  body = match verdict {
    :separated(fit) => estimate(fit, bounds)
    :inseparable(best_cost, reason) => no_estimate(best_cost, reason, bounds)
  }

  "words: {word_count}\n{body}"
}

fn no_estimate(best_cost: F64, reason: Reason, bounds: Bounds) -> Text {
  """
    best log-likelihood: {log_likelihood(best_cost)}

    The exponent and the offset can't be separated, so no pair is the answer.
    {explanation(reason, bounds)}

    """
}

fn explanation(reason: Reason, bounds: Bounds) -> Text {
  match reason {
    :too_few_words => "There are too few words. A fit needs one more than it has free parameters."
    :even_counts =>
      "The counts are so even that exponent 0 fits about as well as any curve, at any offset."
    :rivals(a, b) => """
      Quite different pairs fit about equally well, such as:
        {rival(a, bounds)}
        {rival(b, bounds)}
      """
    :rivals_when_lifted =>
      "Quite different pairs fit about equally well once the upper bounds are lifted."
  }
}

fn rival(fit: Fit, bounds: Bounds) -> Text {
  exponent = parameter(fit.exponent, bounds.exponent)
  offset = parameter(fit.offset, bounds.offset)
  "exponent {exponent}, offset {offset}, log-likelihood {log_likelihood(fit.cost)}"
}

fn estimate(fit: Fit, bounds: Bounds) -> Text {
  lines = """
    exponent: {parameter(fit.exponent, bounds.exponent)}
    offset: {parameter(fit.offset, bounds.offset)}
    log-likelihood: {log_likelihood(fit.cost)}

    """
  landings = [bounds.exponent.landing(fit.exponent), bounds.offset.landing(fit.offset)]
  if landings.any(landing => landing is :on_lower | :on_upper) {
    lines + "\nAn estimate is on a bound, so a better fit may lie beyond it.\n"
  } else {
    lines
  }
}

table flag(landing: Landing) -> Str {
  :inside   => ""
  :on_lower => " (on its lower bound)"
  :on_upper => " (on its upper bound)"
  :fixed    => " (fixed by its bounds)"
}

fn parameter(value: F64, range: Range) -> Text {
  "{rounded(value, range)}{flag(range.landing(value))}"
}

// Rounds to six places, unless that would show a bound inexactly, or move a value onto or past one.
fn rounded(value: F64, range: Range) -> F64 {
  require range.has(value)

  claim range.low <= result <= range.high
  claim (result == range.low) == (value == range.low)
  claim (result == range.high) == (value == range.high)

  short = value.round_to(6) + 0.0  // Adding 0 turns -0 into 0.
  if range.low < value < range.high and range.low < short < range.high { short } else { value }
}

// Prints -e^cost. A large one is worked out from its logarithm, since it may not fit in a float.
fn log_likelihood(cost: F64) -> Text {
  decades = cost / 10.0.ln()
  if decades < 9.0 {
    size = cost.exp().to_fixed(4)
    return if size == "0.0000" { size } else { "-{size}" }
  }

  power = decades.floor()
  digits = 10.0.pow(decades - power).to_fixed(9)
  if digits == "10.000000000" { "-1.000000000e{power + 1.0}" } else { "-{digits}e{power}" }
}
