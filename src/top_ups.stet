// Decides which households to call for a top-up, and for how much.
import ./day { HouseholdId, Money }
import ./ledger { Ledger }
import ./troubles { Review }

pub data Lack { household: HouseholdId, amount: Money }

// Returns one for each household at most, in the order of households.
pub fn to_call(books: Ledger, review: Review) -> List<Lack> {
  var lacks = shortfalls(books, review).filter(lack => can_call(books, lack))
  lacks.sort_by(lack => (lack.household, -lack.amount))
  lacks.dedup_by(lack => lack.household)
  lacks
}

fn can_call(books: Ledger, lack: Lack) -> Bool {
  books.reserves[lack.household].can_call(lack.amount)
}

// Leaves out the sales that have been stopped, or that an uncertain closing holds.
fn shortfalls(books: Ledger, review: Review) -> List<Lack> {
  var found = List<Lack>()
  for id, sale in books.day.sales {
    if review.outlooks[id] is :in_doubt | :stopped { continue }
    for trouble in review.troubles[id] {
      if trouble is :buyer_short(amount) { found.push(Lack { household: sale.buyer, amount }) }
      if trouble is :seller_short(amount) { found.push(Lack { household: sale.seller, amount }) }
    }
  }

  found
}
