// Words the result.
import ./bounds { Bounds, Landing, Range }
import ./flatness { Reason }
import ./intervals { Reach }
import ./search { Fit }

pub data Report {
  listed_words: Size,
  chosen_ranks: (Int, Int)?,  // The first and the last that were fitted, if the user chose them.
  bounds: Bounds,
  finding: Finding,
}

// A verdict, in which an estimate comes with its reach.
pub type Finding = estimate(Fit, Reach) | no_estimate(best_cost: F64, reason: Reason)

pub fn Report.text(self) -> Text {
  // Every caller has to show that each pair and interval is within the report's own bounds.
  proved require match @finding {
    :estimate(fit, :intervals(shown)) => search.is_within(fit, @bounds) and shown.is_within(@bounds)
    :estimate(fit, :hemmed_in | :clear_of_bounds) => search.is_within(fit, @bounds)
    :no_estimate(_, :rivals(a, b)) => search.is_within(a, @bounds) and search.is_within(b, @bounds)
    :no_estimate(_, :too_few_words | :even_counts | :rivals_when_lifted) => true
  }

  // An estimate is shown with the flags that are due, and no others.
  claim if @finding is :estimate(fit, reach) {
    result
      == due_heading(@listed_words, @chosen_ranks)
        + "exponent: "
        + flagged(fit.exponent, @bounds.exponent)
        + "\noffset: "
        + flagged(fit.offset, @bounds.offset)
        + "\nlog-likelihood: {log_likelihood(fit.cost)}\n"
        + due_intervals(reach, @bounds)
        + due_warnings(fit, reach, @bounds)
  }

  // Any other report says that there's no answer, and has no lines for one.
  claim if @finding is :no_estimate(best_cost, reason) {
    result
      == due_heading(@listed_words, @chosen_ranks)
        + "best log-likelihood: {log_likelihood(best_cost)}\n\n"
        + "The exponent and the offset can't be separated, so no pair is the answer.\n"
        + "{explanation(reason, @bounds)}\n"
  }

  body = match @finding {
    :estimate(fit, reach) => estimate(fit, reach, @bounds)
    :no_estimate(best_cost, reason) => no_estimate(best_cost, reason, @bounds)
  }

  rank_line = if @chosen_ranks is some((first, last)) { "ranks: {first} to {last}\n" } else { "" }
  "words: {@listed_words}\n{rank_line}{body}"
}

spec fn due_heading(listed_words: Size, chosen_ranks: (Int, Int)?) -> [u8] {
  (first, last) = chosen_ranks else return "words: {listed_words}\n"
  "words: {listed_words}\nranks: {first} to {last}\n"
}

spec fn flagged(value: F64, range: Range) -> [u8] {
  "{rounded(value, range)}{due_flag(value, range)}"
}

// The flags as the README gives them, worked out from the bounds alone.
spec fn due_flag(value: F64, range: Range) -> Str {
  if range.low == range.high { return " (fixed by its bounds)" }
  if value == range.low { return " (on its lower bound)" }
  if value == range.high { return " (on its upper bound)" }
  ""
}

spec fn due_intervals(reach: Reach, bounds: Bounds) -> [u8] {
  :intervals(shown) = reach else return ""
  due_interval("exponent", shown.exponent, bounds.exponent)
    + due_interval("offset", shown.offset, bounds.offset)
}

spec fn due_interval(name: Str, interval: Range, range: Range) -> [u8] {
  if range.low == range.high { return "" }
  "{name} interval: " + flagged(interval.low, range) + " to " + flagged(interval.high, range) + "\n"
}

spec fn due_warnings(fit: Fit, reach: Reach, bounds: Bounds) -> [u8] {
  for_estimate =
    is_on_bound(fit.exponent, bounds.exponent) or is_on_bound(fit.offset, bounds.offset)
  for_interval = reach is :intervals(shown)
    and (ends_on_bound(shown.exponent, bounds.exponent)
      or ends_on_bound(shown.offset, bounds.offset))
  match (for_estimate, for_interval) {
    (false, false) if reach is :hemmed_in =>
      "\nA pair on a bound fits about equally well, so the bounds may hide quite different pairs.\n"
    (false, false) => ""
    (true, false) => "\nAn estimate is on a bound, so a better fit may lie beyond it.\n"
    (false, true) => "\nAn interval reaches a bound, so it may be too narrow.\n"
    (true, true) => "\nAn estimate is on a bound, so a better fit may lie beyond it.\n"
      + "An interval reaches a bound, so it may be too narrow.\n"
  }
}

spec fn ends_on_bound(interval: Range, range: Range) -> Bool {
  is_on_bound(interval.low, range) or is_on_bound(interval.high, range)
}

spec fn is_on_bound(value: F64, range: Range) -> Bool {
  range.low < range.high and (value == range.low or value == range.high)
}

fn no_estimate(best_cost: F64, reason: Reason, bounds: Bounds) -> Text {
  """
    best log-likelihood: {log_likelihood(best_cost)}

    The exponent and the offset can't be separated, so no pair is the answer.
    {explanation(reason, bounds)}

    """
}

fn explanation(reason: Reason, bounds: Bounds) -> Text {
  claim if reason is :rivals(a, b) {
    result
      == "Quite different pairs fit about equally well, such as:\n"
        + "  {rival(a, bounds)}\n  {rival(b, bounds)}"
  }

  match reason {
    :too_few_words => "There are too few words. A fit needs one more than it has free parameters."
    :even_counts =>
      "The counts are so even that exponent 0 fits about as well as any curve, at any offset."
    :rivals(a, b) => """
      Quite different pairs fit about equally well, such as:
        {rival(a, bounds)}
        {rival(b, bounds)}
      """
    :rivals_when_lifted =>
      "Quite different pairs fit about equally well once the upper bounds are lifted."
  }
}

fn rival(fit: Fit, bounds: Bounds) -> Text {
  claim result
    == "exponent "
      + flagged(fit.exponent, bounds.exponent)
      + ", offset "
      + flagged(fit.offset, bounds.offset)
      + ", log-likelihood {log_likelihood(fit.cost)}"

  exponent = parameter(fit.exponent, bounds.exponent)
  offset = parameter(fit.offset, bounds.offset)
  "exponent {exponent}, offset {offset}, log-likelihood {log_likelihood(fit.cost)}"
}

fn estimate(fit: Fit, reach: Reach, bounds: Bounds) -> Text {
  lines = """
    exponent: {parameter(fit.exponent, bounds.exponent)}
    offset: {parameter(fit.offset, bounds.offset)}
    log-likelihood: {log_likelihood(fit.cost)}

    """
  lines + interval_lines(reach, bounds) + warnings(fit, reach, bounds)
}

fn interval_lines(reach: Reach, bounds: Bounds) -> Text {
  claim result == due_intervals(reach, bounds)

  :intervals(shown) = reach else return ""
  interval_line("exponent", shown.exponent, bounds.exponent)
    + interval_line("offset", shown.offset, bounds.offset)
}

fn interval_line(name: Str, interval: Range, range: Range) -> Text {
  claim result == due_interval(name, interval, range)

  if range.is_fixed() { return "" }
  "{name} interval: {parameter(interval.low, range)} to {parameter(interval.high, range)}\n"
}

fn warnings(fit: Fit, reach: Reach, bounds: Bounds) -> Text {
  claim result == due_warnings(fit, reach, bounds)

  var lines = ""
  if bounds.are_touched_by(fit.exponent, fit.offset) {
    lines.add("An estimate is on a bound, so a better fit may lie beyond it.\n")
  }

  if reach is :intervals(shown) and shown.reach_bound(bounds) {
    lines.add("An interval reaches a bound, so it may be too narrow.\n")
  }

  if lines.is_empty() and reach is :hemmed_in {
    lines.add(
      "A pair on a bound fits about equally well, so the bounds may hide quite different pairs.\n"
    )
  }

  if lines.is_empty() { lines } else { "\n{lines}" }
}

table flag(landing: Landing) -> Str {
  :inside   => ""
  :on_lower => " (on its lower bound)"
  :on_upper => " (on its upper bound)"
  :fixed    => " (fixed by its bounds)"
}

fn parameter(value: F64, range: Range) -> Text {
  claim result == flagged(value, range)

  "{rounded(value, range)}{flag(range.landing(value))}"
}

// Rounds a value, unless that would show a bound inexactly, or move the value onto or past one.
fn rounded(value: F64, range: Range) -> F64 {
  require range.has(value)

  claim range.low <= result <= range.high
  claim (result == range.low) == (value == range.low)
  claim (result == range.high) == (value == range.high)

  short = shortened(value)
  if range.low < value < range.high and range.low < short < range.high { short } else { value }
}

// Keeps six places, or more for an offset near -1, whose curve needs six digits of 1 + offset.
fn shortened(value: F64) -> F64 {
  for places in 6..=15 {
    if 1.0 + value >= 0.1.powi(places - 5) {
      return value.round_to(places) + 0.0  // Adding 0 turns -0 into 0.
    }
  }

  value
}

// Prints -e^cost.
fn log_likelihood(cost: F64) -> Text {
  if cost / 10.0.ln() < 9.0 {
    size = cost.exp().to_fixed(4)
    return if size == "0.0000" { size } else { "-{size}" }
  }

  "-{scientific(cost)}"
}

// Prints ten significant digits of a number from its logarithm, since it may not fit in a float.
pub fn scientific(log_value: F64) -> Text {
  decades = log_value / 10.0.ln()
  power = decades.floor()
  digits = 10.0.pow(decades - power).to_fixed(9)
  if digits == "10.000000000" { "1.000000000e{power + 1.0}" } else { "{digits}e{power}" }
}
