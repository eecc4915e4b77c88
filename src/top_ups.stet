// Decides which households to call for a top-up, and for how much, and what one may not disturb.
import ./day { SaleId }
import ./ledger { Ledger }
import ./plan { Group, Plan }
import ./reserves { Lack }
import ./shortfalls
import ./troubles { Review }

// Returns one for each household at most, in the order of households.
pub fn to_call(books: Ledger, plan: Plan, review: Review) -> List<Lack> {
  var lacks = own_lacks(books, review).filter(lack => can_call(books, lack))
  for group in plan.groups {
    if group.is_circle and review.outlook(group) is :held and starter(books, group) is some(lack) {
      lacks.push(lack)
    }
  }

  // What a buyer lacks to start a circle includes its own shortfalls.
  lacks.sort_by(lack => (lack.household, not lack.starts_circle, -lack.amount))
  lacks.dedup_by(lack => lack.household)
  lacks
}

fn can_call(books: Ledger, lack: Lack) -> Bool {
  books.reserves[lack.household].can_call(lack.amount)
}

// Leaves out the sales that have been stopped, or that an uncertain closing holds.
fn own_lacks(books: Ledger, review: Review) -> List<Lack> {
  var found = List<Lack>()
  for id, sale in books.day.sales {
    if review.outlooks[id] is :in_doubt | :stopped { continue }
    for trouble in review.troubles[id] {
      if trouble is :buyer_short(amount) { found.push(Lack { household: sale.buyer, amount }) }
      if trouble is :seller_short(amount) { found.push(Lack { household: sale.seller, amount }) }
    }
  }

  found
}

// Returns none until all the circle's amounts are confirmed, and while a call to start it is out.
fn starter(books: Ledger, circle: Group) -> Lack? {
  var lacks = List<Lack>()
  for purchase, _ in circle.turns {
    household = books.day.sales[purchase].buyer
    if books.reserves[household].standing is :out(call) and call.starts_circle { return none }
    if books.statement(purchase) is none { return none }

    amount = shortfalls.to_buy_first(books, purchase)
    lacks.push(Lack { household, amount, starts_circle: true })
  }

  lacks.filter(lack => can_call(books, lack)).min_by(lack => (lack.amount, lack.household))
}

// A top-up that arrives halfway up a group can free a purchase to go early, and the sales below it
// then wait until as late as the group's finish. If their confirmations lapsed meanwhile, that
// could strand a household that has sold. Returns the purchases that have to keep their turns.
pub fn to_queue(books: Ledger, group: Group) -> List<SaleId> {
  later = group.turns.keys().filter(sale => group.turns[sale] > 0)
  can_wait = later.all(sale => books.papers[sale].last_until(books.day.sales[sale], group.finish()))
  if can_wait { return [] }
  later.filter(sale => books.reserves[books.day.sales[sale].buyer].standing is :out(_))
}
