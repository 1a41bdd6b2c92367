// Words the result.
import ./bounds { Bounds, Landing, Range }
import ./search { Fit }

pub fn text(word_count: Size, fit: Fit, bounds: Bounds) -> Text {
  "words: {word_count}\n" + estimate(fit, bounds)
}

fn estimate(fit: Fit, bounds: Bounds) -> Text {
  lines = """
    exponent: {parameter(fit.exponent, bounds.exponent)}
    offset: {parameter(fit.offset, bounds.offset)}
    log-likelihood: {log_likelihood(fit.cost)}

    """
  landings = [bounds.exponent.landing(fit.exponent), bounds.offset.landing(fit.offset)]
  if landings.any(landing => landing is :on_lower | :on_upper) {
    lines + "\nAn estimate is on a bound, so a better fit may lie beyond it.\n"
  } else {
    lines
  }
}

table flag(landing: Landing) -> Str {
  :inside   => ""
  :on_lower => " (on its lower bound)"
  :on_upper => " (on its upper bound)"
  :fixed    => " (fixed by its bounds)"
}

fn parameter(value: F64, range: Range) -> Text {
  "{rounded(value, range)}{flag(range.landing(value))}"
}

// Rounds to six places, unless that would show a bound inexactly, or move a value onto or past one.
fn rounded(value: F64, range: Range) -> F64 {
  short = value.round_to(6) + 0.0  // Adding 0 turns -0 into 0.
  if range.low < value < range.high and range.low < short < range.high { short } else { value }
}

// Prints -e^cost. A large one is worked out from its logarithm, since it may not fit in a float.
fn log_likelihood(cost: F64) -> Text {
  decades = cost / 10.0.ln()
  if decades < 9.0 {
    size = cost.exp().to_fixed(4)
    return if size == "0.0000" { size } else { "-{size}" }
  }

  power = decades.floor()
  digits = 10.0.pow(decades - power).to_fixed(9)
  if digits == "10.000000000" { "-1.000000000e{power + 1.0}" } else { "-{digits}e{power}" }
}
