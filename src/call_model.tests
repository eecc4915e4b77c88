// A slow model of top-ups. It works out from the auditor's books which calls each minute should
// bring, and shares no code with the desk. The auditor runs it on every day that it audits.
import ./auditor_books { Auditor, latest_amounts }
import ./day { HouseholdId, Minute, SaleId }
import ./watch { Watched, scripted_bank_answer }

// The sale whose proceeds an open purchase needs.
fn funding(books: Auditor, purchase: SaleId) -> SaleId? {
  buyer = books.day.sales[purchase].buyer
  own = try books.day.households[buyer].sale
  tied_up = if books.statuses[own] is :in_doubt { books.still_owed(buyer) } else { 0 }
  can_pay = latest_amounts(books, purchase).cost + tied_up <= books.cents[buyer]
  if books.statuses[purchase] is not :open or can_pay { none } else { own }
}

// Whether the sale, or any that it depends on, is refused, rejected or uncertain.
fn is_barred(books: Auditor, first: SaleId) -> Bool {
  var reached: List<SaleId> = [first], at = 0
  while reached.get(at) is some(sale) {
    at += 1
    if books.statuses[sale] is :rejected or books.uncertain.has(sale) { return true }
    if books.statuses[sale] is not :open { continue }
    if books.refused.has(sale) { return true }

    seller = books.day.seller(sale)
    if funding(books, sale) is some(own) { reached.push_unique(own) }
    if seller.purchase is some(purchase) and not seller.agrees_to_gap {
      reached.push_unique(purchase)
    }
  }

  false
}

fn is_live(books: Auditor, sale: SaleId) -> Bool {
  books.statuses[sale] is :open
    and latest_amounts(books, sale).are_confirmed
    and not is_barred(books, sale)
}

// What the household's own sale will add to its cash or take from it, if that's known.
fn expected(books: Auditor, household: HouseholdId) -> Int? {
  own = books.day.households[household].sale else return 0
  match books.statuses[own] {
    :closed => 0
    :in_doubt => max(books.paid[own].1, 0)
    :open if books.still_owed(household) > 0 => -books.still_owed(household)
    :open if latest_amounts(books, own).are_confirmed and not books.refused.has(own) =>
      latest_amounts(books, own).proceeds
    :open | :rejected => none
  }
}

// What it's short on its sale and on its purchase. It isn't short if that's zero or less.
fn shortfalls(books: Auditor, id: HouseholdId) -> List<Int> {
  household = books.day.households[id]
  var found = List<Int>()
  if household.sale is some(sale) and books.statuses[sale] is :open and not is_barred(books, sale) {
    found.push(books.still_owed(id) - books.cents[id])
  }

  if household.purchase is some(purchase)
      and is_live(books, purchase)
      and expected(books, id) is some(coming) {
    found.push(latest_amounts(books, purchase).cost - coming - books.cents[id])
  }

  found
}

// The cents that each buyer in the household's circle lacks. It's empty unless there's a circle,
// with all its amounts confirmed.
fn circle_lacks(books: Auditor, first: HouseholdId) -> List<(Int, HouseholdId)> {
  var lacks = List<(Int, HouseholdId)>(), buyer = first
  loop {
    purchase = books.day.households[buyer].purchase else return []
    own = funding(books, purchase) else return []
    if not is_live(books, purchase) { return [] }
    set_aside = max(-latest_amounts(books, own).proceeds, 0)
    lacks.push((latest_amounts(books, purchase).cost + set_aside - books.cents[buyer], buyer))
    buyer = books.day.sales[own].buyer
    if buyer == first { return lacks }
  }
}

// Goes by the calls that reached the bank before this minute, and by its script.
fn can_call(run: Watched, household: HouseholdId, cents: Int, now: Minute) -> Bool {
  var left = run.file.day.households[household].reserve.units
  for (sent, call) in run.sent.calls {
    if call.household != household or sent >= now { continue }
    (answer, at) = scripted_bank_answer(run.file, household, sent)
    if at > now or answer is :refused(_) { return false }
    if answer is :arrived { left -= call.amount.units }
  }

  0 < cents <= left
}

// Checks the calls that reached the banks in this minute. `starting` has the minute in which each
// household's latest call to start a circle is answered.
pub fn expect_calls(
  run: Watched,
  books: Auditor,
  edit starting: Map<HouseholdId, Minute>,
  now: Minute,
) {
  var due = List<(HouseholdId, Int)>()
  for id in 0..books.day.households.size {
    if now >= books.day.cutoff { break }
    circle = circle_lacks(books, id)
    is_being_started =
      circle.any(((_, buyer)) => starting.get(buyer) is some(until) and now < until)
    least = circle.filter(((cents, buyer)) => can_call(run, buyer, cents, now)).min()
    if not is_being_started and least is some((cents, buyer)) and buyer == id {
      due.push((id, cents))
      starting[id] = scripted_bank_answer(run.file, id, now).1
    } else if shortfalls(books, id).filter(cents => can_call(run, id, cents, now)).max()
        is some(cents) {
      due.push((id, cents))
    }
  }

  made = run.sent.calls.filter(((sent, _)) => sent == now)
  expect made.map(((_, call)) => (call.household, call.amount.units)).sorted() == due
}
