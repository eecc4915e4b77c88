import ./day_file
import ./papers { Figures, Terms }
import ./samples { confirm_all }

const alder = 0
const birch = 1
const noon = 720

// Bell needs all of Alder's proceeds, and all its cash, to buy Birch.
const chain: Str = `
  {
    "households": [{"name": "Ames", "cash": 100}, {"name": "Bell", "cash": 50}, {"name": "Cruz"}],
    "sales": [
      {"home": "Alder", "seller": "Bell", "buyer": "Ames", "price": 100},
      {"home": "Birch", "seller": "Cruz", "buyer": "Bell", "price": 150}
    ]
  }
  `

fn confirmed(text: Str) -> Ledger { confirm_all(Ledger.new(day_file.parse(text).day)) }

fn both() -> Turns { Map.of_pairs([(alder, 0), (birch, 1)]) }

fn only(sale: SaleId) -> Turns { Map.of_pairs([(sale, 0)]) }

test "a sale's proceeds pay for the purchase once it has closed, and not before" {
  var books = confirmed(chain)
  expect books.instruct(only(birch), noon) fails NotReady {}
  expect books.instruct(both(), noon).map(given => given.sale) == [alder]
  expect books.instruct(only(birch), noon + 60) fails NotReady {}

  books.settle(alder, :closed)
  expect books.cash == [0, 150, 0]
  expect books.instruct(only(birch), noon + 60)[0].money.from_cash == 150
  expect books.cash == [0, 0, 0]
}

test "a cent short on either purchase stops both" {
  var books = confirmed(chain)
  terms = Terms.figures(Figures { buyer_fees: 0.01 })
  books.confirm(each(alder, birch), Confirmation { terms, expires: 2000 })
  expect books.instruct(both(), noon) fails NotReady {}
}

test "a sale goes without its seller's purchase only by agreement" {
  var books = confirmed(chain)
  expect books.instruct(only(alder), noon) fails NotReady {}

  books = confirmed(chain.replace(`"cash": 50`, `"agrees_to_gap": true`))
  expect books.instruct(only(alder), noon).size == 1
}

test "the purchase has to be confirmed until its own turn is over, and before the cutoff" {
  var books = confirmed(chain)
  expect books.instruct(both(), books.day.cutoff - 29) fails NotReady {}

  books.confirm(birch, Confirmation { terms: :seller_signature, expires: noon + 30 })
  expect books.instruct(both(), noon + 1) fails NotReady {}
  expect books.instruct(both(), noon).size == 1
}

test "a sale waits while its seller's purchase is uncertain" {
  var books = confirmed(chain.replace(`"cash": 50`, `"cash": 150`))
  _ = books.instruct(only(birch), noon)
  expect books.instruct(each(only(alder), both()), noon + 60) fails NotReady {}

  books.settle(birch, :closed)
  expect books.instruct(only(alder), noon + 60).size == 1
}

test "a sale is instructed again only if the first instruction never arrived" {
  var books = confirmed(chain)
  _ = books.instruct(both(), noon)
  expect books.instruct(both(), noon) fails NotReady {}

  outcome = each(Outcome.never_arrived, :rejected("no title"))
  books.settle(alder, outcome)
  expect books.cash == [100, 50, 0]
  again = books.instruct(both(), noon) catch _ { [] }
  expect again.size == if outcome is :never_arrived { 1 } else { 0 }
}

test "a seller who owes more than the price brings the rest in cash" {
  var books = confirmed(chain.replace(`"cash": 50`, `"cash": 50, "agrees_to_gap": true`))
  books.confirm(alder, Confirmation { terms: :figures(Figures { payoff: 150.01 }), expires: 2000 })
  expect books.instruct(only(alder), noon) fails NotReady {}

  books.confirm(alder, Confirmation { terms: :figures(Figures { payoff: 150 }), expires: 2000 })
  _ = books.instruct(only(alder), noon)
  expect books.cash == [0, 0, 0]
  books.settle(alder, :closed)
  expect books.cash == [0, 0, 0]
}

test "a household that buys and sells at once needs the cash for both" {
  // Each has the price of the other's home, and Bell has a cent more.
  var books = confirmed(`
    {
      "households": [{"name": "Ames", "cash": 100}, {"name": "Bell", "cash": 100.01}],
      "sales": [
        {"home": "Alder", "seller": "Bell", "buyer": "Ames", "price": 100},
        {"home": "Birch", "seller": "Ames", "buyer": "Bell", "price": 100}
      ]
    }
    `)
  swap: Turns = Map.of_pairs([(alder, 0), (birch, 0)])
  books.confirm(alder, Confirmation { terms: :figures(Figures { payoff: 100.02 }), expires: 2000 })
  expect books.instruct(swap, noon) fails NotReady {}

  books.confirm(alder, Confirmation { terms: :figures(Figures { payoff: 100.01 }), expires: 2000 })
  expect books.instruct(swap, noon).size == 2
  expect books.cash == [0, 0]
}

test "cash is set aside for a sale that's outside the group, until that's refused" {
  var books = confirmed(chain.replace(`"cash": 50`, `"cash": 150`))
  books.confirm(alder, Confirmation { terms: :figures(Figures { payoff: 100.01 }), expires: 2000 })
  expect books.instruct(only(birch), noon) fails NotReady {}

  books.record_refusal(alder, Refusal { kind: each(Kind.all), reason: "no" })
  expect books.instruct(only(birch), noon).size == 1
}

const bell = 1

fn bell_lacks(amount: Money) -> Lack { Lack { household: bell, amount } }

// Bell has a reserve of $50 in place of its cash.
fn short_chain() -> Ledger { confirmed(chain.replace(`"cash": 50`, `"reserve": 50`)) }

test "a top-up pays for a purchase once it has arrived, and not before" {
  var books = short_chain()
  expect books.call(bell_lacks(50), noon)?.amount == 50
  expect books.instruct(both(), noon) fails NotReady {}

  _ = books.settle_call(bell, :arrived)
  expect books.cash == [100, 50, 0] and books.goes_back(bell) == 50

  _ = books.instruct(both(), noon)
  books.settle(alder, :closed)
  expect books.goes_back(bell) == 50
  _ = books.instruct(only(birch), noon)
  expect books.goes_back(bell) == 0
}

test "a household has one call out at most, and none for more than is left of its reserve" {
  var books = short_chain()
  expect books.call(bell_lacks(each(50.01, 0)), noon) is none
  expect books.call(bell_lacks(20), noon) is not none
  expect books.call(bell_lacks(20), noon) is none

  _ = books.settle_call(bell, :arrived)
  expect books.call(bell_lacks(30.01), noon) is none
  expect books.call(bell_lacks(30), noon) is not none
}

test "a lost call uses none of the reserve, and a refusal ends the calls" {
  var books = short_chain()
  _ = books.call(bell_lacks(50), noon)
  _ = books.settle_call(bell, :never_reached)
  expect books.call(bell_lacks(50), noon) is not none

  _ = books.settle_call(bell, :refused("frozen"))
  expect books.call(bell_lacks(0.01), noon) is none
  expect books.cash == [100, 0, 0]
}

// Bell asks to be paid out, and has agreed to a gap.
fn paying_chain() -> Ledger {
  confirmed(
    chain.replace(`"cash": 50`, `"cash": 50, "reserve": 9, "agrees_to_gap": true, "pay_out": true`)
  )
}

fn after_alder(take books: Ledger, outcome: Outcome) -> Ledger {
  _ = books.instruct(only(alder), noon)
  books.settle(alder, outcome)
  books
}

test "a household is paid out only if it asked, and its sale has closed" {
  var books = paying_chain()
  expect books.pay_out(bell, kept_back: 0) == 0
  _ = books.instruct(only(alder), noon)
  expect books.pay_out(bell, kept_back: 0) == 0

  books = after_alder(paying_chain(), each(Outcome.never_arrived, :rejected("no title")))
  expect books.pay_out(bell, kept_back: 0) == 0

  books = after_alder(confirmed(chain.replace(`"cash": 50`, `"agrees_to_gap": true`)), :closed)
  expect books.pay_out(bell, kept_back: 0) == 0
}

test "what has been paid out can't be paid again, or spent" {
  var books = after_alder(paying_chain(), :closed)
  expect books.pay_out(bell, kept_back: 149.99) == 0.01
  expect books.instruct(only(birch), noon) fails NotReady {}
  expect books.pay_out(bell, kept_back: 0) == 149.99
  expect books.pay_out(bell, kept_back: 0) == 0
  expect books.cash == [0, 0, 0] and books.paid_out == [0, 150, 0]
}

test "a top-up goes back and isn't paid out, whether it arrives before the payout or after" {
  var books = after_alder(paying_chain(), :closed)
  for paid in [150, 0] {
    _ = books.call(bell_lacks(4), noon)
    _ = books.settle_call(bell, :arrived)
    expect books.pay_out(bell, kept_back: 0) == Money(paid)
  }

  expect books.goes_back(bell) == 8
}
