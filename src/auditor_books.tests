// The books that the auditor and the slow models keep, from the log alone. They share no arithmetic
// with the program.
import ./day { Day, HouseholdId, Minute, SaleId }
import ./desk { Event }
import ./papers { Confirmation, Kind }

pub type Status = open | in_doubt | closed | rejected

pub data Auditor {
  day: Day,
  cents: List<Int>,  // what each household has, after every payment that may have been made
  statuses: List<Status>,
  held: Map<(Int, Kind), Confirmation> = Map(),
  paid: Map<Int, (Int, Int)> = Map(),  // each instruction's cash from the buyer, and its proceeds
  refused: Set<Int> = Set(),
  uncertain: Set<Int> = Set(),
}

pub fn Auditor.new(day: Day) -> Auditor {
  Auditor {
    day,
    cents: day.households.map(household => household.cash.units),
    statuses: List.filled(day.sales.size, Status.open),
  }
}

// The cash that the buyer has to bring, and the seller's proceeds, if everything is confirmed.
pub fn Auditor.confirmed_amounts(self, sale: Int, until: Minute) -> (Int, Int)? {
  var cash = @day.sales[sale].price.units, proceeds = cash
  for kind in Kind.all {
    if kind == :approval and @day.sales[sale].loan == 0 { continue }
    confirmation = try @held.get((sale, kind))
    if confirmation.expires < until or until > @day.cutoff { return none }
    if confirmation.terms is :approval(loan) {
      cash -= min(loan.units, @day.sales[sale].loan.units)
    }

    if confirmation.terms is :figures(figures) {
      cash += figures.buyer_fees.units
      proceeds -= figures.payoff.units + figures.seller_fees.units
    }
  }

  (max(cash, 0), proceeds)
}

// The price and the buyer's fees.
pub fn Auditor.cost(self, sale: Int) -> Int {
  some(:figures(figures)) = @held.get((sale, :figures))?.terms else panic("there are no figures")
  @day.sales[sale].price.units + figures.buyer_fees.units
}

// What the household has yet to pay in for its own sale, by the latest figures, if that may close.
pub fn Auditor.still_owed(self, household: HouseholdId) -> Int {
  sale = @day.households[household].sale else return 0
  if @refused.has(sale) or @statuses[sale] is :closed | :rejected { return 0 }
  some(:figures(figures)) = @held.get((sale, :figures))?.terms else return 0
  paid_in = max(-(@paid.get(sale)?.1 else 0), 0)
  max(figures.payoff.units + figures.seller_fees.units - @day.sales[sale].price.units - paid_in, 0)
}

// The cash that the buyer has to bring, and the seller's proceeds, by the latest amounts.
pub data Amounts { cost: Int, proceeds: Int, are_confirmed: Bool }

pub fn latest_amounts(books: Auditor, sale: SaleId) -> Amounts {
  deal = books.day.sales[sale]
  approval = books.held.get((sale, :approval))?.terms
  figures = books.held.get((sale, :figures))?.terms
  var cost = deal.price.units, proceeds = cost
  cost -= if approval is some(:approval(loan)) {
    min(loan.units, deal.loan.units)
  } else {
    deal.loan.units
  }

  if figures is some(:figures(given)) {
    cost += given.buyer_fees.units
    proceeds -= given.seller_fees.units + given.payoff.units
  }

  are_confirmed = figures is not none and (deal.loan == 0 or approval is not none)
  Amounts { cost: max(cost, 0), proceeds, are_confirmed }
}

pub fn Auditor.charge(edit self, sale: SaleId, cash: Int, proceeds: Int) {
  @cents[@day.sales[sale].buyer] -= cash
  @cents[@day.sales[sale].seller] += min(proceeds, 0)
  expect @cents.all(balance => balance >= 0)
  @paid[sale] = (cash, proceeds)
  @statuses[sale] = :in_doubt
}

pub fn Auditor.hear(edit self, event: Event) {
  if event is :heard(sale, kind, :confirmed(confirmation)) { @held[(sale, kind)] = confirmation }
  if event is :heard(sale, kind, :refused(_)) {
    @held.swap_remove((sale, kind))
    @refused.add(sale)
  }

  if event is :bank_answered(call, :arrived) { @cents[call.household] += call.amount.units }
  if event is :uncertain(sale) { @uncertain.add(sale) }
  :settled(sale, outcome) = event else return
  @uncertain.swap_remove(sale)
  (cash, proceeds) = @paid.swap_remove(sale) else panic("the sale wasn't instructed")
  if outcome is :closed {
    @cents[@day.sales[sale].seller] += max(proceeds, 0)
  } else {
    @cents[@day.sales[sale].buyer] += cash
    @cents[@day.sales[sale].seller] -= min(proceeds, 0)
  }

  @statuses[sale] = match outcome {
    :closed => :closed
    :rejected(_) => :rejected
    :never_arrived => :open
  }
}
