// Audits generated days on which households have reserves. A slow model works out from the
// auditor's books which calls each minute should bring, and shares no code with the desk.
import random
import ./audit { Auditor, audit, expect_nobody_stranded }
import ./day { HouseholdId, Minute, SaleId }
import ./day_file { DayFile }
import ./desk { Entry, Event }
import ./file_values { ClockTime }
import ./generators { day_with_reserves, length, pick }
import ./samples { row_file, with_reserve }
import ./script { Change }
import ./watch { Watched, scripted_bank_answer, watch }

// The cash that the buyer has to bring, and the seller's proceeds, by the latest amounts.
pub data Amounts { cost: Int, proceeds: Int, are_confirmed: Bool }

pub fn amounts(books: Auditor, sale: SaleId) -> Amounts {
  deal = books.day.sales[sale]
  approval = books.held.get((sale, :approval))?.terms
  figures = books.held.get((sale, :figures))?.terms
  var cost = deal.price.units, proceeds = cost
  cost -= if approval is some(:approval(loan)) {
    min(loan.units, deal.loan.units)
  } else {
    deal.loan.units
  }

  if figures is some(:figures(given)) {
    cost += given.buyer_fees.units
    proceeds -= given.seller_fees.units + given.payoff.units
  }

  are_confirmed = figures is not none and (deal.loan == 0 or approval is not none)
  Amounts { cost: max(cost, 0), proceeds, are_confirmed }
}

// The sale whose proceeds an open purchase needs.
fn funding(books: Auditor, purchase: SaleId) -> SaleId? {
  buyer = books.day.sales[purchase].buyer
  own = try books.day.households[buyer].sale
  tied_up = if books.statuses[own] is :in_doubt { books.still_owed(buyer) } else { 0 }
  can_pay = amounts(books, purchase).cost + tied_up <= books.cents[buyer]
  if books.statuses[purchase] is not :open or can_pay { none } else { own }
}

// Whether the sale, or any that it depends on, is refused, rejected or uncertain.
fn is_barred(books: Auditor, first: SaleId) -> Bool {
  var reached: List<SaleId> = [first], at = 0
  while reached.get(at) is some(sale) {
    at += 1
    if books.statuses[sale] is :rejected or books.uncertain.has(sale) { return true }
    if books.statuses[sale] is not :open { continue }
    if books.refused.has(sale) { return true }

    seller = books.day.seller(sale)
    if funding(books, sale) is some(own) { reached.push_unique(own) }
    if seller.purchase is some(purchase) and not seller.agrees_to_gap {
      reached.push_unique(purchase)
    }
  }

  false
}

fn is_live(books: Auditor, sale: SaleId) -> Bool {
  books.statuses[sale] is :open
    and amounts(books, sale).are_confirmed
    and not is_barred(books, sale)
}

// What the household's own sale will add to its cash or take from it, if that's known.
fn expected(books: Auditor, household: HouseholdId) -> Int? {
  own = books.day.households[household].sale else return 0
  match books.statuses[own] {
    :closed => 0
    :in_doubt => max(books.paid[own].1, 0)
    :open if books.still_owed(household) > 0 => -books.still_owed(household)
    :open if amounts(books, own).are_confirmed and not books.refused.has(own) =>
      amounts(books, own).proceeds
    :open | :rejected => none
  }
}

// What it's short on its sale and on its purchase. It isn't short if that's zero or less.
fn shortfalls(books: Auditor, id: HouseholdId) -> List<Int> {
  household = books.day.households[id]
  var found = List<Int>()
  if household.sale is some(sale) and books.statuses[sale] is :open and not is_barred(books, sale) {
    found.push(books.still_owed(id) - books.cents[id])
  }

  if household.purchase is some(purchase)
      and is_live(books, purchase)
      and expected(books, id) is some(coming) {
    found.push(amounts(books, purchase).cost - coming - books.cents[id])
  }

  found
}

// The cents that each buyer in the household's circle lacks. It's empty unless there's a circle,
// with all its amounts confirmed.
fn circle_lacks(books: Auditor, first: HouseholdId) -> List<(Int, HouseholdId)> {
  var lacks = List<(Int, HouseholdId)>(), buyer = first
  loop {
    purchase = books.day.households[buyer].purchase else return []
    own = funding(books, purchase) else return []
    if not is_live(books, purchase) { return [] }
    kept_back = max(-amounts(books, own).proceeds, 0)
    lacks.push((amounts(books, purchase).cost + kept_back - books.cents[buyer], buyer))
    buyer = books.day.sales[own].buyer
    if buyer == first { return lacks }
  }
}

// Goes by the calls that reached the bank before this minute, and by its script.
fn can_call(run: Watched, household: HouseholdId, cents: Int, now: Minute) -> Bool {
  var left = run.file.day.households[household].reserve.units
  for (sent, call) in run.sent.calls {
    if call.household != household or sent >= now { continue }
    (answer, at) = scripted_bank_answer(run.file, household, sent)
    if at > now or answer is :refused(_) { return false }
    if answer is :arrived { left -= call.amount.units }
  }

  0 < cents <= left
}

// Checks the calls that reached the banks in this minute. `starting` has the minute in which each
// household's latest call to start a circle is answered.
pub fn expect_calls(
  run: Watched,
  books: Auditor,
  edit starting: Map<HouseholdId, Minute>,
  now: Minute,
) {
  var due = List<(HouseholdId, Int)>()
  for id in 0..books.day.households.size {
    if now >= books.day.cutoff { break }
    circle = circle_lacks(books, id)
    is_being_started =
      circle.any(((_, buyer)) => starting.get(buyer) is some(until) and now < until)
    least = circle.filter(((cents, buyer)) => can_call(run, buyer, cents, now)).min()
    if not is_being_started and least is some((cents, buyer)) and buyer == id {
      due.push((id, cents))
      starting[id] = scripted_bank_answer(run.file, id, now).1
    } else if shortfalls(books, id).filter(cents => can_call(run, id, cents, now)).max()
        is some(cents) {
      due.push((id, cents))
    }
  }

  made = run.sent.calls.filter(((sent, _)) => sent == now)
  expect made.map(((_, call)) => (call.household, call.amount.units)).sorted() == due
}

// Where an event belongs within its minute.
pub fn place(event: Event) -> (Int, Int) {
  match event {
    :heard(_, _, _) | :uncertain(_) | :settled(_, _) => (0, 0)
    :bank_answered(call, _) => (1, call.household)
    :paid_out(household, _) => (2, household)
    :renewing(_, _, _) | :started(_) | :instructed(_) => (3, 0)
    :calling(call) => (4, call.household)
  }
}

// The log has just the calls that reached the banks and the answers in their scripts, in order.
pub fn audit_banks(run: Watched) {
  day = run.file.day
  var entries = List<Entry>(), drawn = List.filled(day.households.size, 0)
  for (sent, call) in run.sent.calls {
    // Rule 11, whatever the model says: no call could overdraw the reserve.
    expect drawn[call.household] + call.amount.units <= day.households[call.household].reserve.units
    (answer, at) = scripted_bank_answer(run.file, call.household, sent)
    if answer is :arrived { drawn[call.household] += call.amount.units }

    entries.push(Entry { at: sent, event: :calling(call) })
    if at <= day.cutoff + 60 {
      entries.push(Entry { at, event: :bank_answered(call, answer) })
    }
  }

  log = run.desk.log
  expect log.map(entry => (entry.at, place(entry.event))).is_sorted()
  expect log.filter(entry => entry.event is :calling(_) | :bank_answered(_, _))
    == entries.sorted_by(entry => (entry.at, place(entry.event)))
}

const days_per_seed = 30

test "whatever the offices and the banks do, the desk makes just the calls that are due" (
  seed: u64,
) {
  var rng = random.new(seed)
  for _ in 0..days_per_seed {
    audit(watch(day_with_reserves(edit rng, closings_go_well: false)))
  }
}

test "whatever the banks do, closings that go well strand nobody" (seed: u64) {
  var rng = random.new(seed)
  for _ in 0..days_per_seed {
    run = watch(day_with_reserves(edit rng, closings_go_well: true))
    audit(run)
    expect_nobody_stranded(run.desk)
  }
}

// A row or a ring whose first figures leave households a dollar short. The renewed ones don't, so
// it starts at 09:12 with top-ups on their way. Any further renewal is refused.
fn day_of_needless_top_ups(edit rng: random.Rng) -> DayFile {
  var file = row_file("r".repeat(3 + rng.below(4)), is_ring: rng.below(2) == 0)
  for id, edit script in file.scripts {
    script.closing = [Change { takes: length(pick(edit rng, [1, 10, 15, 15])) }]
    script.figures = [
      Change {
        buyer_fees: if id == 0 or rng.below(6) == 0 { 0 } else { 1 },
        payoff: 100,
        lasts: length(1),
      },
      Change {
        from: ClockTime { minute: 541 },
        payoff: 0,
        lasts: length(15 * (id + 1 + rng.below(4))),
      },
      Change { from: ClockTime { minute: 550 }, answer: :no },
    ]
  }

  for id in 0..file.day.households.size {
    file = with_reserve(file, id, 1, "[\{\"takes\": \"{8 + rng.below(60)}m\"}]")
  }

  file
}

test "a top-up that arrives halfway up a group strands nobody" (seed: u64) {
  var rng = random.new(seed)
  for _ in 0..days_per_seed {
    run = watch(day_of_needless_top_ups(edit rng))
    audit(run)
    expect_nobody_stranded(run.desk)
  }
}
