// The books: where each sale stands, and what each household may spend. Only this module can make
// an Instruction, and it makes one only when the rules allow it, whatever the planner proposes.
import ./day { Day, HouseholdId, Minute, Money, SaleId }
import ./papers { Confirmation, Kind, Papers, Refusal, Statement, held, kind_of }
import ./reserves { BankAnswer, Call, Lack, Reserve }

pub type Instruction {
  pub readonly sale: SaleId,
  pub readonly buyer: HouseholdId,
  pub readonly seller: HouseholdId,
  pub readonly money: Statement,
  pub readonly sent: Minute,
  pub readonly due: Minute,  // with no answer by then, the closing is uncertain
}

// An uncertain closing is still `instructed`: its money has left, and its proceeds haven't come.
pub type Stage = open | instructed(Instruction) | closed(Instruction) | rejected(reason: Text)

// What became of an instruction, once that's known.
pub type Outcome = closed | rejected(reason: Text) | never_arrived

// Sales that must close together, each with the number of closings that have to come before it.
pub type Turns = Map<SaleId, Size>

pub data NotReady {}

pub type Ledger {
  pub readonly day: Day,
  pub readonly papers: List<Papers>,
  pub readonly stages: List<Stage>,
  pub readonly cash: List<Money>,
  pub readonly reserves: List<Reserve>,
  pub readonly paid_out: List<Money>,
}
  claim @papers.size == @day.sales.size and @stages.size == @day.sales.size
  claim @cash.size == @day.households.size and @reserves.size == @day.households.size
  claim @paid_out.size == @day.households.size
  claim every id, reserve in @reserves { reserve.limit == @day.households[id].reserve }
  claim every stage in @stages {
    if stage is :instructed(given) {
      given.buyer < @cash.size and given.seller < @cash.size and given.money.from_cash >= 0
    }
  }

  // No cent is made up, lost, or spent or paid out twice, and nobody is overdrawn. A top-up counts
  // only once it has arrived.
  claim every id in 0..@cash.size {
    @cash[id].units
      == @day.households[id].cash.units
        + @reserves[id].arrived.units
        + @stages.sum(stage => cents_moved(stage, id))
        - @paid_out[id].units
  }
  claim every balance in @cash { balance >= 0 }

  // Nobody is paid out unless it asked to be, and its sale has closed.
  claim every id, paid in @paid_out { paid == 0 or (paid > 0 and may_be_paid(@day, @stages, id)) }

  // The prices, the households and the hours never change.
  claim every method { @day == old @day }

  // A closing or a rejection is final.
  claim every method {
    every sale in 0..@stages.size {
      if (old @stages)[sale] is :closed(_) | :rejected(_) { @stages[sale] == (old @stages)[sale] }
    }
  }

// Payments count from the moment they're instructed, but proceeds only once the sale has closed.
spec fn cents_moved(stage: Stage, household: Int) -> Int {
  match stage {
    :open | :rejected(_) => 0
    :instructed(given) => (if given.seller == household {
      min(given.money.proceeds.units, 0)
    } else {
      0
    }) - (if given.buyer == household { given.money.from_cash.units } else { 0 })
    :closed(given) => (if given.seller == household { given.money.proceeds.units } else { 0 })
      - (if given.buyer == household { given.money.from_cash.units } else { 0 })
  }
}

spec fn may_be_paid(day: Day, stages: [Stage], id: Int) -> Bool {
  household = day.households.get(id) else return false
  household.pay_out and household.sale is some(sale) and stages.get(sale) is some(:closed(_))
}

// What the seller has to bring, when the price doesn't cover the payoff and the fees.
pub fn deficit(money: Statement) -> Money {
  if money.proceeds < 0 { -money.proceeds } else { 0 }
}

pub fn Ledger.new(take day: Day) -> Ledger {
  claim every stage in result.stages { stage is :open }
  claim every reserve in result.reserves { reserve.arrived == 0 and reserve.standing is :idle }
  claim every paid in result.paid_out { paid == 0 }
  claim every papers in result.papers {
    not papers.is_refused() and every kind: Kind { held(papers, kind) is none }
  }

  Ledger {
    papers: List.filled(day.sales.size, Papers {}),
    stages: List.filled(day.sales.size, Stage.open),
    cash: day.households.map(household => Money.units(household.cash.units)),
    reserves: day.households.map(household => Reserve.new(household.reserve)),
    paid_out: List.filled(day.households.size, Money.units(0)),
    day,
  }
}

pub fn Ledger.confirm(edit self, sale: SaleId, confirmation: Confirmation) {
  claim @stages == old @stages
  claim every id, papers in @papers { papers.is_refused() == (old @papers)[id].is_refused() }
  claim every id in 0..@papers.size {
    every kind: Kind {
      held(@papers[id], kind)
        == if id == sale and kind == kind_of(confirmation.terms) {
          confirmation
        } else {
          held((old @papers)[id], kind)
        }
    }
  }

  @papers[sale].add(confirmation)
}

pub fn Ledger.record_refusal(edit self, sale: SaleId, refusal: Refusal) {
  claim @stages == old @stages
  claim every id, papers in @papers {
    papers.is_refused() == (id == sale or (old @papers)[id].is_refused())
  }

  claim every id in 0..@papers.size {
    every other: Kind {
      held(@papers[id], other)
        == if id == sale and other == refusal.kind { none } else { held((old @papers)[id], other) }
    }
  }

  @papers[sale].record_refusal(refusal)
}

pub fn Ledger.statement(self, sale: SaleId) -> Statement? {
  @papers[sale].statement(@day.sales[sale])
}

// What the household has yet to bring to its own sale, which is set aside from its cash. The
// figures alone show it, since the buyer's loan can't change what the seller owes.
pub fn Ledger.unpaid_debt(self, household: HouseholdId) -> Money {
  claim result.units == cents_still_needed(self, household)

  own = @day.households[household].sale else return 0
  if @papers[own].is_refused() { return 0 }
  owed = deficit(@papers[own].estimate(@day.sales[own]))
  match @stages[own] {
    :open => owed
    :instructed(given) if owed > deficit(given.money) => owed - deficit(given.money)
    :instructed(_) | :closed(_) | :rejected(_) => 0
  }
}

// The rules for one sale of a group, for the claims. `is_ready` is the code that they judge.
spec fn may_close(books: Ledger, sale: SaleId, turn: Size, turns: Turns, now: Minute) -> Bool {
  deal = books.day.sales.get(sale) else return false
  seller = books.day.households[deal.seller]
  due = now + (turn + 1) * books.day.closing_time
  books.stages[sale] is :open
    and not books.papers[sale].is_refused()
    and due <= books.day.cutoff
    and books.papers[sale].last_until(deal, due)
    and books.papers[sale].statement(deal) is some(money)
    and money.from_cash.units
      <= books.cash[deal.buyer].units + cents_expected(books, deal.buyer, turn, turns)
    and books.cash[deal.seller].units + money.proceeds.units >= 0
    and (seller.agrees_to_gap
      or seller.purchase is none
      or (seller.purchase is some(purchase)
        and (books.stages[purchase] is :closed(_) or turns.has(purchase))))
}

// How a buyer's own sale changes its funds. Only one with an earlier turn in the group adds to
// them.
spec fn cents_expected(books: Ledger, buyer: HouseholdId, turn: Size, turns: Turns) -> Int {
  if books.day.households[buyer].sale is some(own)
      and turns.get(own) is some(own_turn)
      and own_turn < turn
      and books.papers[own].statement(books.day.sales[own]) is some(money) {
    money.proceeds.units
  } else {
    -cents_still_needed(books, buyer)
  }
}

// What the figures in hand say that a household has yet to bring to its own sale. One that's been
// instructed was paid for then, but has to be paid for afresh if the instruction is lost.
spec fn cents_still_needed(books: Ledger, household: HouseholdId) -> Int {
  own = books.day.households.get(household)?.sale else return 0
  figures = books.papers[own].figures?.value else return 0
  owed = figures.payoff.units + figures.seller_fees.units - books.day.sales[own].price.units
  if books.papers[own].is_refused() { return 0 }
  match books.stages[own] {
    :open => max(owed, 0)
    :instructed(given) => max(owed + min(given.money.proceeds.units, 0), 0)
    :closed(_) | :rejected(_) => 0
  }
}

// Whether the sale can close in its turn, if those before it in the group close on time.
fn Ledger.is_ready(self, sale: SaleId, turn: Size, turns: Turns, now: Minute) -> Bool {
  claim result == may_close(self, sale, turn, turns, now)

  due = now + (turn + 1) * @day.closing_time
  @stages[sale] is :open
    and not @papers[sale].is_refused()
    and due <= @day.cutoff
    and @papers[sale].last_until(@day.sales[sale], due)
    and @is_funded(sale, turn, turns)
    and @houses_the_seller(sale, turns)
}

fn Ledger.is_funded(self, sale: SaleId, turn: Size, turns: Turns) -> Bool {
  money = @statement(sale) else return false
  buyer = @day.sales[sale].buyer
  expected = if @day.buyer(sale).sale is some(own)
      and turns.get(own) is some(own_turn)
      and own_turn < turn
      and @statement(own) is some(own_money) {
    own_money.proceeds
  } else {
    -@unpaid_debt(buyer)
  }

  money.from_cash <= @cash[buyer] + expected and deficit(money) <= @cash[@day.sales[sale].seller]
}

fn Ledger.houses_the_seller(self, sale: SaleId, turns: Turns) -> Bool {
  seller = @day.seller(sale)
  purchase = seller.purchase else return true
  seller.agrees_to_gap or @stages[purchase] is :closed(_) or turns.has(purchase)
}

// Instructs the sales whose turn is 0, provided that the whole group is ready.
pub fn Ledger.instruct(edit self, turns: Turns, now: Minute) -> List<Instruction> {
  // A group is refused only if one of its sales isn't ready, and then nothing changes.
  claim succeeds == every sale, turn in turns { may_close(old self, sale, turn, turns, now) }
  claim if fails { identical(self, old self) }
  claim @papers == old @papers

  // The sales whose turn has come are instructed, and every other stays as it was.
  claim if succeeds {
    every sale in 0..@stages.size {
      if turns.get(sale) == 0 {
        @stages[sale] is :instructed(_)
      } else {
        @stages[sale] == (old @stages)[sale]
      }
    }
  }

  // Each of them gets one instruction, and no more.
  claim if succeeds {
    every sale in 0..@stages.size {
      result.count(given => given.sale == sale) == if turns.get(sale) == 0 { 1 } else { 0 }
    }
  }

  // Each instruction is for a sale that was open, has the amounts that the offices confirmed, and
  // is due before any confirmation expires.
  claim if succeeds {
    every given in result {
      turns.get(given.sale) == 0
        and (old @stages)[given.sale] is :open
        and @stages[given.sale] == :instructed(given)
        and given.buyer == @day.sales[given.sale].buyer
        and given.seller == @day.sales[given.sale].seller
        and @papers[given.sale].statement(@day.sales[given.sale]) == given.money
        and given.due == now + @day.closing_time
        and @papers[given.sale].last_until(@day.sales[given.sale], given.due)
    }
  }

  // Nobody borrows more than it applied for, or more than was approved.
  claim if succeeds {
    every given in result {
      given.money.from_loan <= @day.sales[given.sale].loan
        and given.money.from_loan <= (@papers[given.sale].approval?.value else 0)
    }
  }

  // Each purchase is paid from cash in hand, and not with any that its buyer's own sale still
  // needs.
  claim if succeeds {
    every given in result {
      given.money.from_cash.units + cents_still_needed(old self, given.buyer)
        <= (old @cash)[given.buyer].units
    }
  }

  // Nobody sells, without agreeing to a gap, while their purchase is uncertain, rejected or
  // unconfirmed.
  claim if succeeds {
    every given in result {
      every other in 0..@day.sales.size {
        if @day.sales[other].buyer == given.seller
            and not @day.households[given.seller].agrees_to_gap {
          (old @stages)[other] is :closed(_)
            or ((old @stages)[other] is :open
              and @papers[other].last_until(@day.sales[other], given.due))
        }
      }
    }
  }

  if not turns.all((sale, turn) => @is_ready(sale, turn, turns, now)) { fail NotReady {} }

  var instructions = List<Instruction>()
  for sale, turn in turns {
    invariant every id in 0..@stages.size {
      if turns.get(id) == 0 and not _rest.has(id) {
        @stages[id] is :instructed(_)
      } else {
        @stages[id] == (old @stages)[id]
      }
    }

    // A household has one purchase and one sale at most, and its cash was checked against both. So
    // paying for one sale leaves the rest covered.
    invariant every id in 0..@stages.size {
      if turns.get(id) == 0 and _rest.has(id) {
        is_covered(
          self,
          id,
          set_aside: if @day.buyer(id).sale is some(own)
              and turns.get(own) == 0
              and _rest.has(own) {
            cents_owed(self, own)
          } else {
            0
          },
        )
      }
    }

    if turn == 0 { instructions.push(@commit(sale, now)) }
  }

  instructions
}

// What the sale's seller has to bring.
spec fn cents_owed(books: Ledger, sale: SaleId) -> Int {
  deal = books.day.sales.get(sale) else return 0
  money = books.papers[sale].statement(deal) else return 0
  max(-money.proceeds.units, 0)
}

// Whether the sale is open, and both sides have their part in hand, with some of the buyer's cents
// set aside.
spec fn is_covered(books: Ledger, sale: SaleId, set_aside: Int) -> Bool {
  deal = books.day.sales.get(sale) else return false
  books.stages[sale] is :open
    and books.papers[sale].statement(deal) is some(money)
    and money.from_cash.units + set_aside <= books.cash[deal.buyer].units
    and cents_owed(books, sale) <= books.cash[deal.seller].units
}

fn Ledger.commit(edit self, sale: SaleId, now: Minute) -> Instruction {
  proved require is_covered(self, sale, set_aside: 0), now + @day.closing_time <= @day.cutoff
  claim never panics

  money = @statement(sale) else panic("a sale that's covered has a statement")
  buyer = @day.sales[sale].buyer
  seller = @day.sales[sale].seller
  instruction = Instruction { sale, buyer, seller, money, sent: now, due: now + @day.closing_time }
  @cash[buyer] -= money.from_cash
  @cash[seller] -= deficit(money)
  @stages[sale] = :instructed(instruction)
  instruction
}

pub fn Ledger.settle(edit self, sale: SaleId, outcome: Outcome) {
  // Only word that the instruction never arrived opens a sale again, and only a closing pays.
  claim (@stages[sale] is :open) == (outcome is :never_arrived)
  claim (@stages[sale] is :closed(_)) == (outcome is :closed)
  claim every other in 0..@stages.size { other == sale or @stages[other] == (old @stages)[other] }
  claim @papers == old @papers

  // A closing is booked with the amounts that it was instructed with.
  claim if @stages[sale] is :closed(given) { (old @stages)[sale] == :instructed(given) }

  :instructed(given) = @stages[sale] else panic("only an instructed sale has an outcome")
  @cash[given.seller] += deficit(given.money)
  if outcome is :closed {
    @cash[given.seller] += given.money.proceeds
  } else {
    @cash[given.buyer] += given.money.from_cash
  }

  @stages[sale] = match outcome {
    :closed => :closed(given)
    :rejected(reason) => :rejected(reason)
    :never_arrived => :open
  }
}

// Returns none if the household's reserve doesn't allow the call.
pub fn Ledger.call(edit self, lack: Lack, now: Minute) -> Call? {
  claim @stages == old @stages and @papers == old @papers and @cash == old @cash
  claim every id, reserve in @reserves {
    reserve.arrived == (old @reserves)[id].arrived
      and if id == lack.household and result is some(call) {
        call.household == id
          and reserve.standing == :out(call)
          and (old @reserves)[id].standing is :idle
      } else {
        reserve.standing == (old @reserves)[id].standing
      }
  }

  @reserves[lack.household].call(lack, now)
}

// Returns the call that the answer is to.
pub fn Ledger.settle_call(edit self, household: HouseholdId, answer: BankAnswer) -> Call {
  claim @stages == old @stages and @papers == old @papers

  call = @reserves[household].settle(answer)
  if answer is :arrived { @cash[household] += call.amount }
  call
}

// What the household gets back of its top-ups, if the day ends now.
pub fn Ledger.goes_back(self, household: HouseholdId) -> Money {
  // It's no more than arrived and no more than is held, and none that's unspent is kept.
  claim 0 <= result <= @reserves[household].arrived and result <= @cash[household]
  claim result == @reserves[household].arrived or result == @cash[household]

  min(@reserves[household].arrived, @cash[household])
}

pub fn Ledger.is_payable(self, id: HouseholdId) -> Bool {
  claim result == may_be_paid(@day, @stages, id)

  household = @day.households[id]
  household.pay_out and household.sale is some(sale) and @stages[sale] is :closed(_)
}

// Pays out the household's balance, less its top-ups and what's kept back. Returns the amount,
// which is 0 if there's nothing to pay.
pub fn Ledger.pay_out(edit self, household: HouseholdId, kept_back: Money) -> Money {
  require kept_back >= 0
  claim @stages == old @stages and @papers == old @papers and @reserves == old @reserves
  claim result.units
    == if may_be_paid(@day, @stages, household) {
      max((old @cash)[household].units - @reserves[household].arrived.units - kept_back.units, 0)
    } else {
      0
    }

  claim every id, paid in @paid_out {
    paid.units == (old @paid_out)[id].units + if id == household { result.units } else { 0 }
  }

  // It takes nothing from what goes back, even once what's kept back has been spent.
  claim @goes_back(household) == (old self).goes_back(household)
  claim result == 0
    or @cash[household].units - kept_back.units >= @reserves[household].arrived.units

  amount = @cash[household] - @reserves[household].arrived - kept_back
  if amount <= 0 or not @is_payable(household) { return 0 }
  @cash[household] -= amount
  @paid_out[household] += amount
  amount
}
