// Runs generated days, and audits them against the rules in NOTES.md. The auditor checks the log
// against what reached the offices and what their scripts say. Then it keeps its own books from the
// log, and shares no arithmetic with the program.
import random
import ./calls { audit_banks, expect_calls }
import ./day { Amount, Day, HouseholdId, Minute, SaleId }
import ./day_file { DayFile }
import ./desk { Desk, Entry, Event }
import ./generators { length, one_price_day, pick, random_day }
import ./papers { Confirmation, Kind }
import ./runner
import ./script { Answer, Change, Script }
import ./summary { Summary }
import ./watch { Watched, scripted_outcome, scripted_reply, watch }

pub type Status = open | in_doubt | closed | rejected

pub data Auditor {
  day: Day,
  cents: List<Int>,  // what each household has, after every payment that may have been made
  statuses: List<Status>,
  held: Map<(Int, Kind), Confirmation> = Map(),
  paid: Map<Int, (Int, Int)> = Map(),  // each instruction's cash from the buyer, and its proceeds
  refused: Set<Int> = Set(),
  uncertain: Set<Int> = Set(),
}

pub fn Auditor.new(day: Day) -> Auditor {
  Auditor {
    day,
    cents: day.households.map(household => household.cash.units),
    statuses: List.filled(day.sales.size, Status.open),
  }
}

// The cash that the buyer has to bring, and the seller's proceeds, if everything is confirmed.
fn Auditor.amounts(self, sale: Int, until: Minute) -> (Int, Int)? {
  var cash = @day.sales[sale].price.units, proceeds = cash
  for kind in Kind.all {
    if kind == :approval and @day.sales[sale].loan == 0 { continue }
    confirmation = try @held.get((sale, kind))
    if confirmation.expires < until or until > @day.cutoff { return none }
    if confirmation.terms is :approval(loan) {
      cash -= min(loan.units, @day.sales[sale].loan.units)
    }

    if confirmation.terms is :figures(figures) {
      cash += figures.buyer_fees.units
      proceeds -= figures.payoff.units + figures.seller_fees.units
    }
  }

  (max(cash, 0), proceeds)
}

// The price and the buyer's fees.
fn Auditor.cost(self, sale: Int) -> Int {
  some(:figures(figures)) = @held.get((sale, :figures))?.terms else panic("there are no figures")
  @day.sales[sale].price.units + figures.buyer_fees.units
}

// What the household has yet to pay in for its own sale, by the latest figures, if that may close.
pub fn Auditor.still_owed(self, household: HouseholdId) -> Int {
  sale = @day.households[household].sale else return 0
  if @refused.has(sale) or @statuses[sale] is :closed | :rejected { return 0 }
  some(:figures(figures)) = @held.get((sale, :figures))?.terms else return 0
  paid_in = max(-(@paid.get(sale)?.1 else 0), 0)
  max(figures.payoff.units + figures.seller_fees.units - @day.sales[sale].price.units - paid_in, 0)
}

// Follows the seller's purchase up the chain, as far as a gap, a closing or the way back to
// `first`. Returns the sales on the way, which have to close together.
fn Auditor.expect_a_home(self, first: Int, now: Minute) -> List<Int> {
  var sale = first, until = now + @day.closing_time, together: List<Int> = [first]
  loop {
    seller = @day.sales[sale].seller
    purchase = @day.sales.find_where(other => other.buyer == seller) else break
    if @day.households[seller].agrees_to_gap or @statuses[purchase] is :closed { break }
    if purchase == first { break }

    expect @statuses[purchase] is :open
    (_, proceeds) = @amounts(sale, now) else panic("the sale isn't confirmed")
    (cash, _) = @amounts(purchase, now) else panic("the purchase isn't confirmed")
    expect cash <= @cents[seller] + proceeds
    until = @day.closing_time + if cash > @cents[seller] { until } else { now }
    expect @amounts(purchase, until) is not none
    sale = purchase
    together.push(sale)
  }

  together
}

fn is_answer(entry: Entry, sale: SaleId, kind: Kind) -> Bool {
  entry.event is :heard(about, of, :confirmed(_) | :refused(_)) and (about, of) == (sale, kind)
}

// When the desk stops waiting on a request: at a yes or no, or `pause` minutes after it stalls.
fn end_of_wait(run: Watched, sale: SaleId, kind: Kind, sent: Minute, pause: Int) -> Minute {
  (reply, back) = scripted_reply(run.file, sale, kind, sent)
  deadline = sent + run.file.day.patience
  stall = if reply is :not_yet { min(back, deadline) } else { deadline }
  answer = run.desk.log.first_where(entry => sent < entry.at and is_answer(entry, sale, kind))
  min(stall + pause, answer?.at else Int.max_value())
}

fn is_awaiting_an_answer(run: Watched, sale: SaleId, now: Minute) -> Bool {
  Kind.all.any(kind => {
    run.requests(sale, kind).last_where(at => at <= now) is some(sent)
      and now < end_of_wait(run, sale, kind, sent, pause: 0)
  })
}

// Each office is asked as the day opens, and never while it's still answering or after a refusal.
fn audit_requests(run: Watched, sale: SaleId) {
  day = run.file.day
  refusal = run.desk.log.first_where(entry => {
    entry.event is :heard(about, _, :refused(_)) and about == sale
  })

  for kind in Kind.all {
    requests = run.requests(sale, kind)
    is_needed = kind != :approval or day.sales[sale].loan > 0
    expect requests.first() == if is_needed { day.opens } else { none }
    expect requests.all(sent => sent < (refusal?.at else day.cutoff))
    for at in 1..requests.size {
      expect requests[at] >= end_of_wait(run, sale, kind, requests[at - 1], pause: 5)
    }

    // Until it first says yes or no, it's asked again after each pause.
    answer = run.desk.log.first_where(entry => is_answer(entry, sale, kind))
    until = min(answer?.at else day.cutoff, refusal?.at else day.cutoff)
    for sent in requests {
      again = end_of_wait(run, sale, kind, sent, pause: 5)
      expect again >= until or requests.has(again)
    }
  }
}

// Each yes or no in the log is what an office said, in that minute, to a request that reached it.
fn audit_answers(run: Watched) {
  for entry in run.desk.log {
    :heard(sale, kind, reply) = entry.event else continue
    if reply is :not_yet | :no_answer { continue }
    expect run.requests(sale, kind)
      .any(sent => scripted_reply(run.file, sale, kind, sent) == (reply, entry.at))
  }
}

// What the log should say of a sale's closing, given the instructions that reached its office.
fn closing_entries(run: Watched, sale: SaleId) -> List<Entry> {
  day = run.file.day
  var entries = List<Entry>()
  for (sent, instruction) in run.sent.instructions {
    if instruction.sale != sale { continue }

    // Rule 5: any earlier instruction was lost, and the office has said so.
    if entries.last() is some(last) {
      expect last.event == :settled(sale, :never_arrived) and last.at <= sent
    }

    entries.push(Entry { at: sent, event: :instructed(instruction) })
    (outcome, known) = scripted_outcome(run.file, sale, sent)
    due = sent + day.closing_time
    if known <= due and outcome is not :never_arrived {
      entries.push(Entry { at: known, event: :settled(sale, outcome) })
      continue
    }

    // An inquiry takes a minute, and the next is five minutes later.
    entries.push(Entry { at: due, event: :uncertain(sale) })
    for asked in due..=day.cutoff + 60 by 6 {
      if asked + 1 < known { continue }
      entries.push(Entry { at: asked + 1, event: :settled(sale, outcome) })
      break
    }
  }

  entries
}

fn audit_closings(run: Watched) {
  for sale in 0..run.file.day.sales.size {
    logged = run.desk.log.filter(entry => match entry.event {
      :instructed(given) => given.sale == sale
      :uncertain(about) | :settled(about, _) => about == sale
      :heard(_, _, _) | :renewing(_, _, _) | :started(_) => false
      :calling(_) | :bank_answered(_, _) | :paid_out(_, _) => false
    })

    expect logged == closing_entries(run, sale)
  }
}

pub fn audit(run: Watched) {
  audit_answers(run)
  audit_closings(run)
  audit_banks(run)
  for sale in 0..run.file.day.sales.size { audit_requests(run, sale) }

  desk = run.desk
  day = run.file.day
  var auditor = Auditor.new(day)
  var starting = Map<HouseholdId, Minute>()
  for minute in desk.log.chunks_by(entry => entry.at) {
    now = minute[0].at
    for entry in minute { auditor.hear(entry.event) }

    // A minute's instructions go out together, so each is judged by what was known before them.
    given = minute.filter_map(entry => if entry.event is :instructed(one) { one } else { none })
    for instruction in given {
      together = auditor.expect_a_home(instruction.sale, now)
      expect together.size == 1 or not together.any(sale => is_awaiting_an_answer(run, sale, now))
    }

    for instruction in given {
      sale = instruction.sale
      expect auditor.statuses[sale] is :open
      due = now + day.closing_time
      (cash, proceeds) = auditor.amounts(sale, due) else panic("the sale isn't confirmed")
      expect (instruction.money.from_cash.units, instruction.money.proceeds.units)
        == (cash, proceeds)
      expect instruction.money.from_loan.units + cash == auditor.cost(sale)
      expect instruction.money.from_loan <= day.sales[sale].loan
      auditor.charge(sale, cash, proceeds)
    }

    for instruction in given {
      expect auditor.still_owed(instruction.buyer) <= auditor.cents[instruction.buyer]
    }

    expect_calls(run, auditor, edit starting, now)
  }

  expect desk.books.cash.map(balance => balance.units) == auditor.cents

  summary = Summary.new(desk)
  expect summary.completed.size == auditor.statuses.count(status => status is :closed)
  expect summary.unresolved.size == auditor.statuses.count(status => status is :in_doubt)
  expect summary.postponed.size == auditor.statuses.count(status => status is :open | :rejected)
}

pub fn Auditor.charge(edit self, sale: SaleId, cash: Int, proceeds: Int) {
  @cents[@day.sales[sale].buyer] -= cash
  @cents[@day.sales[sale].seller] += min(proceeds, 0)
  expect @cents.all(balance => balance >= 0)
  @paid[sale] = (cash, proceeds)
  @statuses[sale] = :in_doubt
}

pub fn Auditor.hear(edit self, event: Event) {
  if event is :heard(sale, kind, :confirmed(confirmation)) { @held[(sale, kind)] = confirmation }
  if event is :heard(sale, kind, :refused(_)) {
    @held.swap_remove((sale, kind))
    @refused.add(sale)
  }

  if event is :bank_answered(call, :arrived) { @cents[call.household] += call.amount.units }
  if event is :uncertain(sale) { @uncertain.add(sale) }
  :settled(sale, outcome) = event else return
  @uncertain.swap_remove(sale)
  (cash, proceeds) = @paid.swap_remove(sale) else panic("the sale wasn't instructed")
  if outcome is :closed {
    @cents[@day.sales[sale].seller] += max(proceeds, 0)
  } else {
    @cents[@day.sales[sale].buyer] += cash
    @cents[@day.sales[sale].seller] -= min(proceeds, 0)
  }

  @statuses[sale] = match outcome {
    :closed => :closed
    :rejected(_) => :rejected
    :never_arrived => :open
  }
}

pub fn expect_nobody_stranded(desk: Desk) {
  for household in desk.books.day.households {
    if household.agrees_to_gap { continue }
    if household.sale is some(sale) and household.purchase is some(purchase) {
      expect desk.books.stages[sale] is not :closed(_) or desk.books.stages[purchase] is :closed(_)
    }
  }
}

// The harmful cases need several offices to misbehave at just the wrong moment, so try many days.
const days_per_seed = 40

test "whatever the offices do, every instruction keeps the rules" (seed: u64) {
  var rng = random.new(seed)
  for _ in 0..days_per_seed {
    audit(watch(one_price_day(edit rng, closings_go_well: false)))
  }
}

test "if every closing succeeds on time, nobody is left without a home unwillingly" (seed: u64) {
  var rng = random.new(seed)
  for _ in 0..days_per_seed {
    run = watch(one_price_day(edit rng, closings_go_well: true))
    audit(run)
    expect_nobody_stranded(run.desk)
  }
}

// Whether just these sales could all close: each paid for in some order, and every seller housed.
fn is_possible(day: Day, fees: [Int], chosen: [Int]) -> Bool {
  var cents = day.households.map(household => household.cash.units), left = copy chosen
  for _ in chosen {
    at = left.find_where(id => cents[id] + day.sales[id].loan.units >= 10_000 + fees[id])
      else return false
    cents[day.sales[left.remove(at)].seller] += 10_000
  }

  chosen.all(id => {
    seller = day.sales[id].seller
    day.households[seller].agrees_to_gap or seller >= day.sales.size or chosen.has(seller)
  })
}

fn compare_with_the_model(edit rng: random.Rng) {
  day = random_day(edit rng)
  fees = List.filled_by(day.sales.size, _ => rng.below(2))
  is_stalled = List.filled_by(day.sales.size, _ => rng.below(6) == 0)
  scripts = List.filled_by(day.sales.size, id => {
    stall = pick(edit rng, [Answer.no, :not_yet, :lost])
    Script {
      buyer_signature: [Change { answer: if is_stalled[id] { stall } else { :yes } }],
      seller_signature: [
        Change {
          takes: length(pick(edit rng, [1, 20, 60])),
          lasts: length(pick(edit rng, [95, 120])),
        },
      ],
      figures: [
        Change {
          buyer_fees: Amount.units(fees[id]),
          takes: length(pick(edit rng, [1, 20, 45])),
          lasts: length(pick(edit rng, [95, 120])),
        },
      ],
    }
  })

  // The model tries every subset of the sales.
  var best = List<Int>()
  for mask in 0..(1 << day.sales.size) {
    var chosen = List<Int>()
    for id in 0..day.sales.size {
      if (mask >> id) % 2 == 1 and not is_stalled[id] { chosen.push(id) }
    }

    if chosen.size > best.size and is_possible(day, fees, chosen) { best = chosen }
  }

  desk = runner.run(DayFile { day, scripts })
  for id, stage in desk.books.stages {
    expect (stage is :closed(_)) == best.has(id)
    if best.has(id) { continue }
    origin = desk.tracer.causes[id]?.origin else panic("a postponement has no cause")
    expect not best.has(origin.sale)
    if origin.trouble is not :buyer_short(_) | :circle(_) { expect is_stalled[origin.sale] }
  }
}

test "every sale that could close does, and the rest are blamed on a real obstacle" (seed: u64) {
  var rng = random.new(seed)
  for _ in 0..days_per_seed { compare_with_the_model(edit rng) }
}
