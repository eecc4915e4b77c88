// Works out the plan that the day would have had if nobody had kept the desk waiting. The day's own
// plan can be longer, since a purchase needs its proceeds while a top-up is on its way, or once a
// renewal has raised its cost.
import graph { Graph }
import ./day { Amount, Day, SaleId }
import ./ledger { Ledger }
import ./papers { Confirmation, Figures, Kind, Papers, Terms }
import ./plan { Plan }
import ./requests { Requests }
import ./reserves { BankAnswer, Lack }
import ./top_ups
import ./troubles { Review }

pub type NoWaits {
  first: List<Papers>,  // each sale's first amounts

  // This is kept until there are more first amounts, or a bank says yes or no.
  cached: Frozen<Forecast>? = none,
}

// The plan for the whole day, and the sales whose order in it can't be known yet.
pub data Forecast { plan: Plan, unsure: List<SaleId> }

pub fn NoWaits.new(sale_count: Size) -> NoWaits {
  NoWaits { first: List.filled(sale_count, Papers {}) }
}

pub fn NoWaits.note_confirmation(edit self, sale: SaleId, kind: Kind, confirmation: Confirmation) {
  if kind is not :approval | :figures or @first[sale].expiry(kind) is not none { return }
  @first[sale].add(confirmation)
  @cached = none
}

pub fn NoWaits.note_bank_answer(edit self, answer: BankAnswer) {
  if answer is not :never_reached { @cached = none }
}

pub fn NoWaits.forecast(edit self, books: Ledger) -> Frozen<Forecast> {
  forecast = @cached.take() else Frozen.of(@make_forecast(books))
  @cached = forecast
  forecast
}

// Plans the day as it opens, with every call answered. A bank that has refused is taken to send no
// more than it did, and any other to send what it's asked for.
fn NoWaits.make_forecast(self, books: Ledger) -> Forecast {
  var households = copy books.day.households
  for id, reserve in books.reserves {
    households[id].reserve = Amount.units((reserve.arrived + reserve.may_still_send()).units)
  }

  var prompt = @first_books(Day { ..books.day, households })

  // The first calls don't foresee a refusal, and what they bring can change who starts a circle.
  if books.reserves.any(reserve => reserve.standing is :refused(_, _)) {
    top_up(edit prompt, calls_due(@first_books(books.day)))
  }

  top_up(edit prompt, calls_due(prompt))
  Forecast { plan: Plan.new(prompt, books.day.opens), unsure: @unsure_rings(books, prompt) }
}

// The books as the day opens, with every sale's first amounts in hand. Figures that haven't come
// may leave the seller nothing, and then it would call for all that its purchase lacks.
fn NoWaits.first_books(self, day: Day) -> Ledger {
  var books = Ledger.new(day)
  for id, sale in day.sales {
    figures = @first[id].figures?.value else Figures { payoff: sale.price }
    for terms in [Terms.figures(figures), :approval(@first[id].approval?.value else sale.loan)] {
      books.confirm(id, Confirmation { terms, expires: day.cutoff })
    }
  }

  books
}

// If a reserve could stand in for a ring's proceeds, any amount or bank that hasn't been heard from
// could change who starts it.
fn NoWaits.unsure_rings(self, books: Ledger, prompt: Ledger) -> List<SaleId> {
  day = books.day
  rings = Graph
    .filled_by(day.sales.size, (edges, sale) => {
      if day.buyer(sale).sale is some(own) { edges.add(own) }
    })
    .strongly_connected_components()

  var unsure = List<SaleId>()
  for component in 0..rings.count {
    if rings.members(component).size == 1 { continue }
    ring = rings.members(component).map(sale => SaleId(sale))
    is_unheard = ring.any(sale => {
      buyer = day.sales[sale].buyer
      @first[sale].statement(day.sales[sale]) is none
        or (prompt.reserves[buyer].arrived > 0 and books.reserves[buyer].arrived == 0)
    })

    can_be_reordered = ring.any(sale => {
      buyer = day.buyer(sale)
      0 < @first[sale].estimate(day.sales[sale]).from_cash - buyer.cash <= buyer.reserve
    })

    if is_unheard and can_be_reordered { unsure.extend(ring) }
  }

  unsure
}

fn calls_due(books: Ledger) -> List<Lack> {
  now = books.day.opens
  plan = Plan.new(books, now)
  top_ups.to_call(books, plan, Review.new(books, Requests.new(books.stages.size), plan, now))
}

// Brings in each top-up that its reserve covers.
fn top_up(edit books: Ledger, lacks: [Lack]) {
  for lack in lacks {
    if books.call(lack, books.day.opens) is not none {
      _ = books.settle_call(lack.household, :arrived)
    }
  }
}
