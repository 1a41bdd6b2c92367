// The ranks after the first, as the likelihood's sums see them.
//
// Here the first rank that's fitted is always numbered 1. Starting from a later one gives the same
// curves as a higher offset does, so nothing in this module depends on it.
import math { pi }
import ./logs

// Each term of those sums stands for some number of ranks, its *width*, and for their count. The
// sums are much faster over three lists than over one list of records.
pub data Tail { ranks: List<F64>, log_widths: List<F64>, log_counts: List<F64> }

// Has a term for each rank after the first.
pub fn Tail.new(log_counts: [F64]) -> Tail { term_for_each(2, after_first(log_counts)) }

// Gives the same sums as `Tail.new`, apart from rounding, with a few hundred terms for a million
// ranks.
//
// All that's summed is smooth in the rank. Over a run in which the rank at most doubles, a
// polynomial through `node_count` points matches it to a float's precision, at any exponent and
// offset. So those points can stand for the run, each with its share of the width and the count.
pub fn Tail.condensed(log_counts: [F64]) -> Tail { condense(2, after_first(log_counts)) }

fn after_first(log_counts: [F64]) -> [F64] { log_counts.last_items(max(log_counts.size - 1, 0)) }

// Here and below, `log_counts` are those of a *run* of ranks, which begins at the rank `run_start`.
fn term_for_each(run_start: Int, log_counts: [F64]) -> Tail {
  Tail {
    ranks: List.filled_by(log_counts.size, at => F64(run_start + at)),
    log_widths: List.filled(log_counts.size, 0.0),
    log_counts: copy log_counts,
  }
}

// Each node divides the polynomial's error by almost 6.
const node_count = 20

// Halves a run until each part can be summarized, or is too short to gain by it.
fn condense(run_start: Int, log_counts: [F64]) -> Tail {
  if log_counts.size < 2 * node_count { return term_for_each(run_start, log_counts) }
  if log_counts.size <= run_start and summarize(run_start, log_counts) is some(summary) {
    return summary
  }

  half = log_counts.size / 2
  front = condense(run_start, log_counts[..half])
  back = condense(run_start + half, log_counts[half..])
  Tail {
    ranks: front.ranks + back.ranks,
    log_widths: front.log_widths + back.log_widths,
    log_counts: front.log_counts + back.log_counts,
  }
}

// Shares a run out among its Chebyshev nodes, by each node's Lagrange polynomial. Returns none if a
// share has no logarithm, as happens if the run is short or its counts drop sharply.
fn summarize(run_start: Int, log_counts: [F64]) -> Tail? {
  radius = F64(log_counts.size - 1) / 2.0
  nodes = List.filled_by(node_count, at => {
    radius * (1.0 - (pi * (F64(at) + 0.5) / F64(node_count)).cos())
  })

  products = List.filled_by(log_counts.size, at => product_of_gaps(F64(at), nodes))
  log_largest = log_counts[0]
  scaled_counts = log_counts.map(log_count => logs.ratio(log_count, log_largest).exp())

  var summary = Tail { ranks: [], log_widths: [], log_counts: [] }
  for node in nodes {
    scale = product_of_gaps(node, nodes.filter(other => other != node))
    shares = List.filled_by(products.size, at => products[at] / (F64(at) - node) / scale)
    width = math.sum(shares)
    count = math.dot(shares, scaled_counts)
    if not (width > 0.0 and count > 0.0) { return none }

    summary.ranks.push(F64(run_start) + node)
    summary.log_widths.push(width.ln())
    summary.log_counts.push(log_largest + count.ln())
  }

  summary
}

fn product_of_gaps(point: F64, nodes: [F64]) -> F64 {
  var product = 1.0
  for node in nodes { product *= point - node }
  product
}
