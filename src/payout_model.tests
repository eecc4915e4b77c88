// Runs generated days with and without payouts. A slow model works out from the auditor's books for
// the day without them which payouts each minute should bring, and shares no code with the desk.
import random
import ./auditor { audit, place }
import ./auditor_books { Auditor, latest_amounts }
import ./day { Household, HouseholdId, Minute, Money, SaleId }
import ./desk { Entry }
import ./generators { pair_of_days }
import ./papers { Kind }
import ./runner
import ./summary { Summary }
import ./watch { Watched, watch }

// Whether the purchase, or one that it has to wait for up the chain, is refused or rejected.
fn is_stopped(books: Auditor, purchase: SaleId) -> Bool {
  var sale = purchase
  while books.statuses[sale] is :open and not books.refused.has(sale) {
    seller = books.day.seller(sale)
    if seller.agrees_to_gap { return false }
    sale = seller.purchase else return false
  }

  books.statuses[sale] is :open | :rejected
}

fn may_change(books: Auditor, sale: SaleId, kind: Kind) -> Bool {
  (books.held.get((sale, kind))?.expires else 0) < books.day.cutoff
}

// The cents of a seller's money that it can't need for its purchase, if its bank may yet send some.
fn spare(books: Auditor, id: HouseholdId, to_come: Int, now: Minute) -> Int {
  cents = books.cents[id]
  purchase = books.day.households[id].purchase else return cents
  if books.statuses[purchase] is :closed or is_stopped(books, purchase) { return cents }
  if now > books.day.cutoff - books.day.closing_time { return cents }
  if may_change(books, purchase, :figures) { return 0 }
  if books.day.sales[purchase].loan > 0 and may_change(books, purchase, :approval) { return 0 }

  // What it would have left if any instruction were lost, and it bought at the latest amounts.
  left = cents + (books.paid.get(purchase)?.0 else 0) - latest_amounts(books, purchase).cost
  if left + to_come < 0 { cents } else { min(left, cents) }
}

// The payouts that are due on a day, if those households ask. `plain` is the day with none.
pub fn payouts_due(plain: Watched, households: [Household]) -> List<Entry> {
  day = plain.file.day
  var books = Auditor.new(day), due = List<Entry>()
  var to_come = households.map(household => household.reserve.units)
  var spoken_for = List.filled(households.size, 0)  // what's been paid out, or is to go back
  for now in day.opens..=day.cutoff + 61 {
    events = plain.desk.log.filter(entry => entry.at == now).map(entry => entry.event)
    for event in events {
      books.hear(event)
      if event is :bank_answered(call, :refused(_)) { to_come[call.household] = 0 }
      if event is :bank_answered(call, :arrived) {
        to_come[call.household] -= call.amount.units
        spoken_for[call.household] += call.amount.units
      }
    }

    for id, household in households {
      sale = household.sale else continue
      if not household.pay_out or books.statuses[sale] is not :closed { continue }
      cents = spare(books, id, to_come[id], now) - spoken_for[id]
      if cents <= 0 { continue }
      spoken_for[id] += cents
      due.push(Entry { at: now, event: :paid_out(id, Money.units(cents)) })
    }

    for event in events {
      if event is :instructed(given) {
        books.charge(given.sale, given.money.from_cash.units, given.money.proceeds.units)
      }
    }
  }

  due
}

const days_per_seed = 20

test "whatever the offices and the banks do, the desk makes just the payouts that are due" (
  seed: u64,
) {
  var rng = random.new(seed)
  for _ in 0..days_per_seed {
    (file, paying) = pair_of_days(edit rng)
    plain = watch(file)
    audit(plain)
    log = runner.run(paying).log
    expect log.filter(entry => entry.event is :paid_out(_, _))
      == payouts_due(plain, paying.day.households)
    expect log.map(entry => (entry.at, place(entry.event))).is_sorted()
  }
}

// Rules 13 to 15, whatever the model says.
test "payouts change nothing else, and a seller ends the day with just its own money" (seed: u64) {
  var rng = random.new(seed)
  for _ in 0..days_per_seed {
    (file, paying) = pair_of_days(edit rng)
    plain = runner.run(file)
    desk = runner.run(paying)
    expect desk.log.filter(entry => entry.event is not :paid_out(_, _)) == plain.log
    expect Summary { ..Summary.new(desk), paid_out: [] } == Summary.new(plain)

    var sold = Set<HouseholdId>(), cents = List.filled(file.day.households.size, 0)
    for entry in desk.log {
      if entry.event is :settled(sale, :closed) { sold.add(file.day.sales[sale].seller) }
      :paid_out(id, amount) = entry.event else continue
      expect sold.has(id)
      cents[id] += amount.units
    }

    for id, household in paying.day.households {
      own = plain.books.cash[id] - plain.books.goes_back(id)
      expect cents[id] == if household.pay_out and sold.has(id) { own.units } else { 0 }
    }
  }
}
