// The user's choice of which ranks to fit.
import big { Nat }
import system
import ./logs
import ./ranking { Ranking }

// A rank that's too large for an Int is still a whole number, and is just past the last word.
pub data Rank { number: Nat }

pub Rank is Shown {
  fn text(self) -> Text { @number.decimal() }
}

pub Rank is FromText {
  misfit = "has to be a whole number, 1 or more"

  fn read(text: Str) -> Rank? {
    number = try Nat.parse_decimal(text, system.no_limit)
    if number.is_zero() { none } else { Rank { number } }
  }
}

pub type RankError = past_last_word | nothing_counted

pub fn are_in_order(min_rank: Rank?, max_rank: Rank?) -> Bool {
  not (min_rank is some(low) and max_rank is some(high) and low.number.compare(high.number) > 0)
}

// True if `chosen` is the run of ranks that the two options ask for.
pub spec fn is_choice(chosen: Ranking, listed: Ranking, min_rank: Rank?, max_rank: Rank?) -> Bool {
  is_given(chosen.first_rank, min_rank, 1)
    and is_given(chosen.last_rank(), max_rank, listed.last_rank())
    and listed.first_rank <= chosen.first_rank <= chosen.last_rank() <= listed.last_rank()
    and identical(chosen, listed.between(chosen.first_rank, chosen.last_rank()))
}

spec fn is_given(number: Int, option: Rank?, otherwise: Int) -> Bool {
  rank = option else return number == otherwise
  rank.number.to_u64() is some(given) and number == given
}

// Returns the chosen ranks of all the words that were listed.
pub fn choose(listed: Ranking, min_rank: Rank?, max_rank: Rank?) -> Ranking {
  claim if succeeds { is_choice(result, listed, min_rank, max_rank) }

  first = if min_rank is some(rank) { number_in(listed, rank) } else { 1 }
  last = if max_rank is some(rank) { number_in(listed, rank) } else { listed.last_rank() }
  chosen = listed.between(first, last)
  if chosen.log_total == logs.of_zero { fail RankError.nothing_counted }
  chosen
}

fn number_in(listed: Ranking, rank: Rank) -> Int {
  if rank.number.to_u64() is some(number) and number <= listed.last_rank() { return Int(number) }
  fail RankError.past_last_word
}
