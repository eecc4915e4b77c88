import ./day { Amount }
import ./papers { Confirmation, Figures, Refusal, Terms }
import ./ledger { Turns }
import ./reserves { Lack }
import ./samples { confirm_all, row, row_file, with_reserve }

fn review(books: Ledger, now: Minute = 0) -> Review {
  Review.new(books, Requests.new(books.stages.size), Plan.new(books, now), now)
}

fn set_figures(edit books: Ledger, sale: SaleId, figures: Figures) {
  books.confirm(sale, Confirmation { terms: :figures(figures), expires: 2000 })
}

test "a missing confirmation holds only the sales that depend on it" {
  var books = row("rpPpp")
  for sale in 0..4 {
    for terms in [Terms.buyer_signature, :seller_signature] {
      books.confirm(sale, Confirmation { terms, expires: 2000 })
    }

    if sale != 2 { set_figures(edit books, sale, Figures {}) }
  }

  expect review(books).troubles == [[], [], [:missing(:figures)], []]
  expect review(books).outlooks == [:on_track, :on_track, :held, :held]
}

test "a refused sale's troubles are just its refusals, in the order of their kinds" {
  var books = row("rpp")
  books.record_refusal(0, Refusal { kind: :figures, reason: "lien" })
  books.record_refusal(0, Refusal { kind: :buyer_signature, reason: "ill" })
  expect review(books).troubles[0]
    == [:refused(:buyer_signature, "ill"), :refused(:figures, "lien")]
  expect review(books).outlooks == [:stopped, :stopped]
}

test "a confirmation has to last through its own sale's turn" {
  var books = confirm_all(row("rpp"))
  for sale in 0..2 {
    books.confirm(sale, Confirmation { terms: :buyer_signature, expires: 30 })
  }

  expect review(books, 0).troubles == [[], []]
  expect review(books, 1).troubles == [[], [:expiring(:buyer_signature)]]
}

test "a shortfall is found before the sale that funds it is instructed" {
  var books = confirm_all(row("rpp"))
  set_figures(edit books, 0, Figures { seller_fees: 0.01 })
  expect review(books).troubles == [[], [:buyer_short(0.01)]]
  expect review(books).outlooks == [:held, :held]
}

test "cash that a household's sale will need isn't spent on its purchase" {
  var books = confirm_all(row("rrp"))
  set_figures(edit books, 0, Figures { payoff: 105 })
  expect review(books).troubles == [[], [:buyer_short(5)]]
  set_figures(edit books, 0, Figures { payoff: 201 })
  expect review(books).troubles[0] == [:seller_short(1)]
}

test "an overdue closing holds those that need it, and a rejected one stops them" {
  var books = confirm_all(row("rpp"))
  _ = books.instruct(Plan.new(books, 0).groups[0].turns, 0)
  expect review(books, 14).outlooks == [:on_track, :on_track]
  expect review(books, 15)
    == Review { troubles: [[:uncertain], []], outlooks: [:in_doubt, :in_doubt] }

  books.settle(0, :rejected("no title"))
  expect review(books, 15).outlooks == [:stopped, :stopped]
}

test "a circle says how much cash would let each buyer go first" {
  expect review(confirm_all(row("pp", is_ring: true))).troubles == [[:circle(100)], [:circle(100)]]
}

// Whether the ledger lets household 0 go first in a swap, with so much cash.
fn can_start(take books: Ledger, cash: Money) -> Bool {
  _ = books.call(Lack { household: 0, amount: cash }, 0)
  _ = books.settle_call(0, :arrived)
  turns: Turns = Map.of_pairs([(0, 0), (1, 1)])
  _ = books.instruct(turns, 0) catch _ { return false }
  true
}

test "the amount that's given for a circle is the least that starts it" (fees: u16, payoff: u16) {
  var books = confirm_all(Ledger.new(with_reserve(row_file("pp", is_ring: true), 0, 9_999).day))
  set_figures(edit books, 0, Figures { buyer_fees: Amount.units(fees) })
  set_figures(edit books, 1, Figures { payoff: Amount.units(payoff) })
  [.., :circle(amount)] = review(books).troubles[0] else panic("it isn't in a circle")
  expect can_start(books, amount) and not can_start(books, amount - 0.01)
}
