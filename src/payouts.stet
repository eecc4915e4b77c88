// Decides how much of a seller's balance has to stay with the brokerage, for its own purchase.
import ./day { HouseholdId, Minute, Money, SaleId }
import ./ledger { Ledger }
import ./papers { Kind, Statement, is_needed }
import ./troubles { Review }

// A payout is final, so it mustn't take what the household's purchase may still need.
pub fn to_keep_back(books: Ledger, review: Review, household: HouseholdId, now: Minute) -> Money {
  claim result >= 0

  // A buyer that can pay for a purchase that's still to come can pay for it after the payout too.
  claim if books.day.households[household].purchase is some(purchase)
      and books.stages[purchase] is :open
      and review.outlooks[purchase] is not :stopped
      and now + books.day.closing_time <= books.day.cutoff
      and books.statement(purchase) is some(money)
      and money.from_cash <= books.cash[household] {
    money.from_cash <= result
  }

  // One that isn't buying, or has bought, waits for nothing.
  claim if books.day.households[household].purchase is some(purchase) {
    if books.stages[purchase] is :closed(_) { result == 0 }
  } else {
    result == 0
  }

  purchase = books.day.households[household].purchase else return 0
  is_over = books.stages[purchase] is :closed(_) | :rejected(_)
    or review.outlooks[purchase] is :stopped
    or now + books.day.closing_time > books.day.cutoff
  if is_over { return 0 }

  balance = books.cash[household]
  money = final_statement(books, purchase) else return balance

  // An instruction that's lost returns its cash, so giving it again takes only any rise since.
  charged: Money = if books.stages[purchase] is :instructed(given) {
    given.money.from_cash
  } else {
    0
  }

  needed: Money = if money.from_cash > charged { money.from_cash - charged } else { 0 }
  is_within_reach = needed <= balance + books.reserves[household].may_still_send()
  if is_within_reach { needed } else { 0 }
}

// Returns none while the amounts may still change. Those that last through the cutoff are never
// renewed.
fn final_statement(books: Ledger, sale: SaleId) -> Statement? {
  are_final = [Kind.approval, :figures].all(kind => {
    not is_needed(kind, books.day.sales[sale])
      or (books.papers[sale].expiry(kind) is some(expires) and books.day.cutoff <= expires)
  })

  if are_final { books.statement(sale) } else { none }
}
