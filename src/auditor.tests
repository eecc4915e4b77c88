// Audits a day against the rules in NOTES.md. The auditor checks the log against what reached the
// offices and the banks, and what their scripts say. Then it replays the log in its own books.
import ./auditor_books { Auditor }
import ./call_model { expect_calls }
import ./day { HouseholdId, Minute, SaleId }
import ./desk { Desk, Entry, Event }
import ./papers { Kind }
import ./summary { Summary }
import ./watch { Watched, scripted_bank_answer, scripted_outcome, scripted_reply }

// Follows the seller's purchase up the chain, as far as a gap, a closing or the way back to
// `first`. Returns the sales on the way, which have to close together.
fn Auditor.expect_a_home(self, first: Int, now: Minute) -> List<Int> {
  var sale = first, until = now + @day.closing_time, together: List<Int> = [first]
  loop {
    seller = @day.sales[sale].seller
    purchase = @day.sales.find_where(other => other.buyer == seller) else break
    if @day.households[seller].agrees_to_gap or @statuses[purchase] is :closed { break }
    if purchase == first { break }

    expect @statuses[purchase] is :open
    (_, proceeds) = @confirmed_amounts(sale, now) else panic("the sale isn't confirmed")
    (cash, _) = @confirmed_amounts(purchase, now) else panic("the purchase isn't confirmed")
    expect cash <= @cents[seller] + proceeds
    until = @day.closing_time + if cash > @cents[seller] { until } else { now }
    expect @confirmed_amounts(purchase, until) is not none
    sale = purchase
    together.push(sale)
  }

  together
}

fn is_answer(entry: Entry, sale: SaleId, kind: Kind) -> Bool {
  entry.event is :heard(about, of, :confirmed(_) | :refused(_)) and (about, of) == (sale, kind)
}

// When the desk stops waiting on a request: at a yes or no, or `pause` minutes after it stalls.
fn end_of_wait(run: Watched, sale: SaleId, kind: Kind, sent: Minute, pause: Int) -> Minute {
  (reply, back) = scripted_reply(run.file, sale, kind, sent)
  deadline = sent + run.file.day.patience
  stall = if reply is :not_yet { min(back, deadline) } else { deadline }
  answer = run.desk.log.first_where(entry => sent < entry.at and is_answer(entry, sale, kind))
  min(stall + pause, answer?.at else Int.max_value())
}

fn is_awaiting_an_answer(run: Watched, sale: SaleId, now: Minute) -> Bool {
  Kind.all.any(kind => {
    run.requests(sale, kind).last_where(at => at <= now) is some(sent)
      and now < end_of_wait(run, sale, kind, sent, pause: 0)
  })
}

// Each office is asked as the day opens, and never while it's still answering or after a refusal.
fn audit_requests(run: Watched, sale: SaleId) {
  day = run.file.day
  refusal = run.desk.log.first_where(entry => {
    entry.event is :heard(about, _, :refused(_)) and about == sale
  })

  for kind in Kind.all {
    requests = run.requests(sale, kind)
    is_needed = kind != :approval or day.sales[sale].loan > 0
    expect requests.first() == if is_needed { day.opens } else { none }
    expect requests.all(sent => sent < (refusal?.at else day.cutoff))
    for at in 1..requests.size {
      expect requests[at] >= end_of_wait(run, sale, kind, requests[at - 1], pause: 5)
    }

    // Until it first says yes or no, it's asked again after each pause.
    answer = run.desk.log.first_where(entry => is_answer(entry, sale, kind))
    until = min(answer?.at else day.cutoff, refusal?.at else day.cutoff)
    for sent in requests {
      again = end_of_wait(run, sale, kind, sent, pause: 5)
      expect again >= until or requests.has(again)
    }
  }
}

// Each yes or no in the log is what an office said, in that minute, to a request that reached it.
fn audit_answers(run: Watched) {
  for entry in run.desk.log {
    :heard(sale, kind, reply) = entry.event else continue
    if reply is :not_yet | :no_answer { continue }
    expect run.requests(sale, kind)
      .any(sent => scripted_reply(run.file, sale, kind, sent) == (reply, entry.at))
  }
}

// What the log should say of a sale's closing, given the instructions that reached its office.
fn closing_entries(run: Watched, sale: SaleId) -> List<Entry> {
  day = run.file.day
  var entries = List<Entry>()
  for (sent, instruction) in run.sent.instructions {
    if instruction.sale != sale { continue }

    // Rule 5: any earlier instruction was lost, and the office has said so.
    if entries.last() is some(last) {
      expect last.event == :settled(sale, :never_arrived) and last.at <= sent
    }

    entries.push(Entry { at: sent, event: :instructed(instruction) })
    (outcome, known) = scripted_outcome(run.file, sale, sent)
    due = sent + day.closing_time
    if known <= due and outcome is not :never_arrived {
      entries.push(Entry { at: known, event: :settled(sale, outcome) })
      continue
    }

    // An inquiry takes a minute, and the next is five minutes later.
    entries.push(Entry { at: due, event: :uncertain(sale) })
    for asked in due..=day.cutoff + 60 by 6 {
      if asked + 1 < known { continue }
      entries.push(Entry { at: asked + 1, event: :settled(sale, outcome) })
      break
    }
  }

  entries
}

fn audit_closings(run: Watched) {
  for sale in 0..run.file.day.sales.size {
    logged = run.desk.log.filter(entry => match entry.event {
      :instructed(given) => given.sale == sale
      :uncertain(about) | :settled(about, _) => about == sale
      :heard(_, _, _) | :renewing(_, _, _) | :started(_) => false
      :calling(_) | :bank_answered(_, _) | :paid_out(_, _) => false
    })

    expect logged == closing_entries(run, sale)
  }
}

// Where an event belongs within its minute.
pub fn place(event: Event) -> (Int, Int) {
  match event {
    :heard(_, _, _) | :uncertain(_) | :settled(_, _) => (0, 0)
    :bank_answered(call, _) => (1, call.household)
    :paid_out(household, _) => (2, household)
    :renewing(_, _, _) | :started(_) | :instructed(_) => (3, 0)
    :calling(call) => (4, call.household)
  }
}

// The log has just the calls that reached the banks and the answers in their scripts, in order.
fn audit_banks(run: Watched) {
  day = run.file.day
  var entries = List<Entry>(), drawn = List.filled(day.households.size, 0)
  for (sent, call) in run.sent.calls {
    // Rule 11, whatever the model says: no call could overdraw the reserve.
    expect drawn[call.household] + call.amount.units <= day.households[call.household].reserve.units
    (answer, at) = scripted_bank_answer(run.file, call.household, sent)
    if answer is :arrived { drawn[call.household] += call.amount.units }

    entries.push(Entry { at: sent, event: :calling(call) })
    if at <= day.cutoff + 60 {
      entries.push(Entry { at, event: :bank_answered(call, answer) })
    }
  }

  log = run.desk.log
  expect log.map(entry => (entry.at, place(entry.event))).is_sorted()
  expect log.filter(entry => entry.event is :calling(_) | :bank_answered(_, _))
    == entries.sorted_by(entry => (entry.at, place(entry.event)))
}

pub fn audit(run: Watched) {
  audit_answers(run)
  audit_closings(run)
  audit_banks(run)
  for sale in 0..run.file.day.sales.size { audit_requests(run, sale) }

  desk = run.desk
  day = run.file.day
  var auditor = Auditor.new(day)
  var starting = Map<HouseholdId, Minute>()
  for minute in desk.log.chunks_by(entry => entry.at) {
    now = minute[0].at
    for entry in minute { auditor.hear(entry.event) }

    // A minute's instructions go out together, so each is judged by what was known before them.
    given = minute.filter_map(entry => if entry.event is :instructed(one) { one } else { none })
    for instruction in given {
      together = auditor.expect_a_home(instruction.sale, now)
      expect together.size == 1 or not together.any(sale => is_awaiting_an_answer(run, sale, now))
    }

    for instruction in given {
      sale = instruction.sale
      expect auditor.statuses[sale] is :open
      due = now + day.closing_time
      (cash, proceeds) = auditor.confirmed_amounts(sale, due) else panic("the sale isn't confirmed")
      expect (instruction.money.from_cash.units, instruction.money.proceeds.units)
        == (cash, proceeds)
      expect instruction.money.from_loan.units + cash == auditor.cost(sale)
      expect instruction.money.from_loan <= day.sales[sale].loan
      auditor.charge(sale, cash, proceeds)
    }

    for instruction in given {
      expect auditor.still_owed(instruction.buyer) <= auditor.cents[instruction.buyer]
    }

    expect_calls(run, auditor, edit starting, now)
  }

  expect desk.books.cash.map(balance => balance.units) == auditor.cents

  summary = Summary.new(desk)
  expect summary.completed.size == auditor.statuses.count(status => status is :closed)
  expect summary.unresolved.size == auditor.statuses.count(status => status is :in_doubt)
  expect summary.postponed.size == auditor.statuses.count(status => status is :open | :rejected)
}

pub fn expect_nobody_stranded(desk: Desk) {
  for household in desk.books.day.households {
    if household.agrees_to_gap { continue }
    if household.sale is some(sale) and household.purchase is some(purchase) {
      expect desk.books.stages[sale] is not :closed(_) or desk.books.stages[purchase] is :closed(_)
    }
  }
}
