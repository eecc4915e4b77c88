// The books: where each sale stands, and what each household may spend. Only this module can make
// an Instruction, and it makes one only when the rules allow it, whatever the planner proposes.
import ./day { Day, HouseholdId, Minute, Money, SaleId }
import ./papers { Confirmation, Kind, Papers, Statement }

pub type Instruction {
  pub readonly sale: SaleId,
  pub readonly buyer: HouseholdId,
  pub readonly seller: HouseholdId,
  pub readonly money: Statement,
  pub readonly due: Minute,  // with no answer by then, the closing is uncertain
}

// An uncertain closing is still `instructed`: its money has left, and its proceeds haven't come.
pub type Stage = open | instructed(Instruction) | closed(Instruction) | rejected

// What became of an instruction, once that's known.
pub type Outcome = closed | rejected(reason: Text) | never_arrived

// Sales that must close together, each with the number of closings that have to come before it.
pub type Turns = Map<SaleId, Size>

pub data NotReady {}

pub type Ledger {
  pub readonly day: Day,
  pub readonly papers: List<Papers>,
  pub readonly stages: List<Stage>,
  pub readonly cash: List<Money>,
}
  claim @papers.size == @day.sales.size and @stages.size == @day.sales.size
  claim @cash.size == @day.households.size
  claim every stage in @stages {
    if stage is :instructed(given) {
      given.buyer < @cash.size and given.seller < @cash.size and given.money.from_cash >= 0
    }
  }

  // No cent is made up, lost or spent twice, and nobody is overdrawn.
  claim every id in 0..@cash.size {
    @cash[id].units == @day.households[id].cash.units + @stages.sum(stage => cents_moved(stage, id))
  }
  claim every balance in @cash { balance >= 0 }

// Payments count from the moment they're instructed, but proceeds only once the sale has closed.
spec fn cents_moved(stage: Stage, household: Int) -> Int {
  match stage {
    :open | :rejected => 0
    :instructed(given) => (if given.seller == household {
      min(given.money.proceeds.units, 0)
    } else {
      0
    }) - (if given.buyer == household { given.money.from_cash.units } else { 0 })
    :closed(given) => (if given.seller == household { given.money.proceeds.units } else { 0 })
      - (if given.buyer == household { given.money.from_cash.units } else { 0 })
  }
}

// What the seller has to bring, when the price doesn't cover the payoff and the fees.
pub fn deficit(money: Statement) -> Money {
  if money.proceeds < 0 { -money.proceeds } else { 0 }
}

pub fn Ledger.new(take day: Day) -> Ledger {
  Ledger {
    papers: List.filled(day.sales.size, Papers {}),
    stages: List.filled(day.sales.size, Stage.open),
    cash: day.households.map(household => Money.units(household.cash.units)),
    day,
  }
}

pub fn Ledger.confirm(edit self, sale: SaleId, confirmation: Confirmation) {
  @papers[sale].add(confirmation)
}

pub fn Ledger.withdraw(edit self, sale: SaleId, kind: Kind) { @papers[sale].withdraw(kind) }

pub fn Ledger.statement(self, sale: SaleId) -> Statement? {
  @papers[sale].statement(@day.sales[sale])
}

// Whether the sale can close in its turn, if those before it in the group close on time.
fn Ledger.is_ready(self, sale: SaleId, turn: Size, turns: Turns, now: Minute) -> Bool {
  due = now + (turn + 1) * @day.closing_time
  @stages[sale] is :open
    and due <= @day.cutoff
    and @papers[sale].last_until(@day.sales[sale], due)
    and @is_funded(sale, turn, turns)
    and @houses_the_seller(sale, turns)
}

fn Ledger.is_funded(self, sale: SaleId, turn: Size, turns: Turns) -> Bool {
  money = @statement(sale) else return false
  var funds = @cash[@day.sales[sale].buyer]
  if @day.buyer(sale).sale is some(own) and turns.get(own) is some(own_turn) {
    own_money = @statement(own) else return false
    funds += if own_turn < turn { own_money.proceeds } else { -deficit(own_money) }
  }

  money.from_cash <= funds and deficit(money) <= @cash[@day.sales[sale].seller]
}

fn Ledger.houses_the_seller(self, sale: SaleId, turns: Turns) -> Bool {
  seller = @day.seller(sale)
  purchase = seller.purchase else return true
  seller.agrees_to_gap or @stages[purchase] is :closed(_) or turns.has(purchase)
}

// Instructs the sales whose turn is 0, provided that the whole group is ready.
pub fn Ledger.instruct(edit self, turns: Turns, now: Minute) -> List<Instruction> {
  if not turns.all((sale, turn) => @is_ready(sale, turn, turns, now)) { fail NotReady {} }

  var instructions = List<Instruction>()
  for sale, turn in turns {
    if turn == 0 { instructions.push(@commit(sale, now)) }
  }

  instructions
}

fn Ledger.commit(edit self, sale: SaleId, now: Minute) -> Instruction {
  money = @statement(sale) else panic("a sale that's ready has a statement")
  buyer = @day.sales[sale].buyer
  seller = @day.sales[sale].seller
  if @stages[sale] is not :open
      or @cash[buyer] < money.from_cash
      or @cash[seller] < deficit(money) {
    panic("a sale that's ready is open and covered")
  }

  instruction = Instruction { sale, buyer, seller, money, due: now + @day.closing_time }
  @cash[buyer] -= money.from_cash
  @cash[seller] -= deficit(money)
  @stages[sale] = :instructed(instruction)
  instruction
}

pub fn Ledger.settle(edit self, sale: SaleId, outcome: Outcome) {
  :instructed(given) = @stages[sale] else panic("only an instructed sale has an outcome")
  @cash[given.seller] += deficit(given.money)
  if outcome is :closed {
    @cash[given.seller] += given.money.proceeds
  } else {
    @cash[given.buyer] += given.money.from_cash
  }

  @stages[sale] = match outcome {
    :closed => :closed(given)
    :rejected(_) => :rejected
    :never_arrived => :open
  }
}
