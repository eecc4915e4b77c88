// Works out what a household lacks, by the latest amounts. An answer of zero or less means that it
// lacks nothing. Apart from its cash, it comes down to two amounts:
// - its *cost*, which is the part of its purchase that no loan covers
// - its *debt*, which is what it has yet to bring to its own sale, if that owes more than the price
import ./day { HouseholdId, Money, SaleId }
import ./ledger { Ledger, deficit }

// Its debt, less its cash.
pub fn to_sell(books: Ledger, seller: HouseholdId) -> Money {
  books.unpaid_debt(seller) - books.cash[seller]
}

// What it lacks to buy before it sells. The cash for its debt is set aside, so it needs both.
pub fn to_buy_first(books: Ledger, purchase: SaleId) -> Money {
  cost_less_cash(books, purchase) + books.unpaid_debt(books.day.sales[purchase].buyer)
}

// What it lacks to buy even once its own sale, if it has one, has closed. Returns none if there's
// no telling, since that sale's amounts aren't known or it won't close.
pub fn to_buy_after_selling(books: Ledger, purchase: SaleId) -> Money? {
  lacking = cost_less_cash(books, purchase)
  own = books.day.buyer(purchase).sale else return lacking
  debt = books.unpaid_debt(books.day.sales[purchase].buyer)
  match books.stages[own] {
    :closed(_) => lacking

    // Any debt was paid with the instruction. A rise since counts only if that turns out lost.
    :instructed(given) => lacking - (given.money.proceeds + deficit(given.money))
    :open if debt > 0 => lacking + debt
    :open if not books.papers[own].is_refused() => lacking - (try books.statement(own)).proceeds
    :open | :rejected(_) => none
  }
}

// Whether the buyer can't pay until its own sale has closed. If that sale's debt has risen since it
// was instructed, the cash for the rise is free only once the instruction can't have been lost.
pub fn needs_own_sale(books: Ledger, purchase: SaleId, own: SaleId) -> Bool {
  cost_less_cash(books, purchase) > 0
    or (books.stages[own] is :instructed(_) and to_buy_first(books, purchase) > 0)
}

// A payout takes only what the purchase can't use, so it doesn't count as making the buyer short.
fn cost_less_cash(books: Ledger, purchase: SaleId) -> Money {
  deal = books.day.sales[purchase]
  books.papers[purchase].estimate(deal).from_cash
    - books.cash[deal.buyer]
    - books.paid_out[deal.buyer]
}
