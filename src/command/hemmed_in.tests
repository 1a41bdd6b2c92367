// The warning that a pair on a bound fits about equally well.
import random
import server/scenarios { run_command }
import ../bounds { Bounds, Range }
import ../intervals
import ../main { bare_lines, field, no_answer, options_for, printed, too_narrow, with_tool }
import ../model { allowed_drop, height_on_bounds }
import ../samples {
  SmallBounds, SmallCounts, bounded, floats, ranked_from, sample_counts, text_like_counts, times,
}
import ../search

const hemmed_in =
  "A pair on a bound fits about equally well, so the bounds may hide quite different pairs."

test "an estimate that only a lower bound hems in gets a warning" with scenarios {
  with_tool(() => {
    expect run_command("--min-exponent 0.8", input: "3696\n2772\n2218\n1848\n1584\n1386\n")
      == printed([
        "words: 6",
        "exponent: 1.000713",
        "offset: 2.003337",
        "log-likelihood: -23410.1536",
        "",
        hemmed_in,
      ])
  })
}

test "an offset whose whole range fits about equally well gets a warning" with scenarios {
  input = List.filled_by(900, at => "{(8000.0 / F64(at + 301)).to_fixed(0)}\n").join("")
  with_tool(() => {
    expect run_command("--min-rank 700 --min-exponent 1 --max-exponent 1", input: input)
      == printed([
        "words: 900",
        "ranks: 700 to 900",
        "exponent: 1 (fixed by its bounds)",
        "offset: 288.599312",
        "log-likelihood: -7815.0028",
        "",
        hemmed_in,
      ])
  })
}

test "the warning of a pair on a bound precedes the table, and stops where the interval does"
    with scenarios {
  input = bare_lines(sample_counts)
  estimate: List<Str> = ["words: 6", "exponent: 1", "offset: 2", "log-likelihood: -585235.7747"]
  with_tool(() => {
    expect run_command("--max-offset 2.36", input: input) == printed(estimate)
    expect run_command("--table --max-offset 2.35", input: input) == printed(
      estimate + [
        "",
        hemmed_in,
        "",
        "rank\tobserved\texpected",
        "1\t92400\t92400.00",
        "2\t69300\t69300.00",
        "3\t55440\t55440.00",
        "4\t46200\t46200.00",
        "5\t39600\t39600.00",
        "6\t34650\t34650.00",
      ]
    )
  })
}

fn expect_warning_if_due(counts: [F64], bounds: Bounds) {
  input = bare_lines(counts)
  plain = run_command(options_for(bounds), input: input).stdout
  if plain.contains(no_answer) { return }

  (best, _) = field(plain, "log-likelihood: ") else panic("no log-likelihood")
  drop = best - height_on_bounds(counts, bounds)
  full = run_command("{options_for(bounds)} --intervals", input: input).stdout

  // The printed log-likelihood is rounded, so it can't settle a tie.
  if not drop.is_near(allowed_drop, 1e-3) {
    for output in [plain, full] { expect output.contains(" a bound") == (drop < allowed_drop) }
  }

  expect plain.ends_with("\n\n{hemmed_in}\n") == full.ends_with("\n\n{too_narrow}\n")
  expect not full.contains(hemmed_in)
}

test "an estimate has a warning just if a pair on a bound fits about equally well" (
  counts: SmallCounts,
  small: SmallBounds,
) with scenarios {
  scale = each(1.0, 30.0)
  with_tool(() => expect_warning_if_due(times(floats(counts), scale), small.bounds()))
}

// Fixes a parameter, or puts each of its bounds either near that end of its interval or well clear.
fn bounds_near(estimate: F64, interval: Range, edit rng: random.Rng) -> (F64, F64) {
  if rng.below(5) == 0 { return (estimate, estimate) }
  ends = [interval.low, interval.high].map(end => {
    reach = if rng.below(2) == 0 { 0.7 + 0.6 * rng.float() } else { 3.0 }
    max(0.0, estimate + (end - estimate) * reach)
  })

  (ends[0], ends[1])
}

test "a text's estimate has a warning just if it's due, with bounds near its intervals' ends" (
  seed: u32,
) with scenarios {
  var rng = random.new(seed)
  counts = text_like_counts(edit rng)
  ranking = ranked_from(1, counts)
  best = search.walk_ridge(ranking, bounded()).best
  wide = intervals.find(ranking, bounded(), best)
  bounds = bounded(
    bounds_near(best.exponent, wide.exponent, edit rng),
    bounds_near(best.offset, wide.offset, edit rng),
  )
  with_tool(() => expect_warning_if_due(counts, bounds))
}
