// Decides how much of a seller's balance has to stay with the brokerage, for its own purchase.
import ./day { HouseholdId, Minute, Money }
import ./ledger { Ledger }
import ./troubles { Review }

// A payout is final, so it mustn't take what the household's purchase may still need.
pub fn to_keep_back(books: Ledger, review: Review, household: HouseholdId, now: Minute) -> Money {
  purchase = books.day.households[household].purchase else return 0
  is_over = books.stages[purchase] is :closed(_) | :rejected(_)
    or review.outlooks[purchase] is :stopped
    or now + books.day.closing_time > books.day.cutoff
  if is_over { 0 } else { books.cash[household] }
}
