// Works out whether a sale's chain is too long for the day, and if not, when its last chance is.
//
// By a given plan, a sale needs the minutes of the closings that it follows, and then the whole
// `closing_time` for each turn of its own group. A closing that came on time counts for what it
// took, and any other for one minute, which is the least that it could take.
//
// The chain is too long if the sale needs more minutes than the day has by both of two plans: the
// day's own, and the one that it would have had with no waits. The second is asked only if the
// first doesn't fit, and the smaller answer stands. While the second can't yet tell a ring's order,
// each of that ring's sales needs just its own closing.
import ./day { Minute, SaleId }
import ./ledger { Ledger }
import ./no_waits { NoWaits }
import ./papers { Confirmation, Kind }
import ./plan { Plan, dependents }
import ./reserves { BankAnswer }

pub type Fit = too_long(minutes: Int) | fits(last_chance: Minute)

pub type Lengths {
  closings: List<Closing> = [],  // in the order that they became known
  no_waits: NoWaits,
}

data Closing { sale: SaleId, minutes: Int, followers: List<SaleId> }

// The fewest minutes that each sale could have needed since the day opened, and could need still.
data Needs { in_all: List<Int>, from_now: List<Int> }

pub fn Lengths.new(sale_count: Size) -> Lengths { Lengths { no_waits: NoWaits.new(sale_count) } }

// Call this before the closing is booked. One that was uncertain is a delay, and says nothing about
// how long the chain is.
pub fn Lengths.note_closing(edit self, books: Ledger, sale: SaleId, now: Minute) {
  :instructed(given) = books.stages[sale] else panic("only an instructed sale closes")
  minutes = if now <= given.due { now - given.sent } else { 1 }
  @closings.push(Closing { sale, minutes, followers: dependents(books, sale) })
}

pub fn Lengths.note_confirmation(edit self, sale: SaleId, kind: Kind, confirmation: Confirmation) {
  @no_waits.note_confirmation(sale, kind, confirmation)
}

pub fn Lengths.note_bank_answer(edit self, answer: BankAnswer) {
  @no_waits.note_bank_answer(answer)
}

// Returns how each sale fits the day, which only means anything for those that are open.
pub fn Lengths.measure(edit self, books: Ledger, plan: Plan) -> List<Fit> {
  count = books.stages.size
  day_length = books.day.cutoff - books.day.opens
  var needs = needs_by(books, plan, @closings, spent_ahead(count, @closings))
  if needs.in_all.any(minutes => minutes > day_length) {
    prompt = @needs_with_no_waits(books)
    for sale in 0..count {
      if needs.in_all[sale] <= day_length { continue }
      needs.in_all[sale] = min(needs.in_all[sale], prompt.in_all[sale])
      needs.from_now[sale] = min(needs.from_now[sale], prompt.from_now[sale])
    }
  }

  List.filled_by(count, sale => if needs.in_all[sale] > day_length {
    Fit.too_long(needs.in_all[sale])
  } else {
    Fit.fits(books.day.cutoff - needs.from_now[sale])
  })
}

// This plan is for the whole day, so the sales that have closed are still in it.
fn Lengths.needs_with_no_waits(edit self, books: Ledger) -> Needs {
  forecast = @no_waits.forecast(books)
  var needs = needs_by(books, forecast.plan, @closings, List.filled(books.stages.size, 0))
  for sale in forecast.unsure {
    needs.in_all[sale] = books.day.closing_time
    needs.from_now[sale] = books.day.closing_time
  }

  needs
}

// The day's own plan leaves out the sales that have closed. These are the minutes that they took
// ahead of each sale.
fn spent_ahead(sale_count: Size, closings: [Closing]) -> List<Int> {
  var spent = List.filled(sale_count, 0)
  for closing in closings {
    for other in closing.followers {
      spent[other] = max(spent[other], spent[closing.sale] + closing.minutes)
    }
  }

  spent
}

fn needs_by(books: Ledger, plan: Plan, closings: [Closing], spent: [Int]) -> Needs {
  var takes = List.filled(spent.size, 1)
  for closing in closings { takes[closing.sale] = closing.minutes }
  still_takes = books.stages.map(stage => if stage is :open { 1 } else { 0 })
  Needs {
    in_all: fewest_minutes(books, plan, spent, takes),
    from_now: fewest_minutes(books, plan, List.filled(spent.size, 0), still_takes),
  }
}

// The minutes that each sale needs by the plan, if so many are spent ahead of it, and each closing
// takes so long. A sale that's still open needs the whole time for the rest of its group.
fn fewest_minutes(books: Ledger, plan: Plan, spent: [Int], takes: [Int]) -> List<Int> {
  var closed_after = copy spent, fewest = copy spent
  for group in plan.groups {
    var start = 0, needed = 0
    for sale, _ in group.turns { start = max(start, spent[sale]) }
    for other in group.follows {
      start = max(start, closed_after[other])
      needed = max(needed, fewest[other])
    }

    for sale, turn in group.turns {
      ready = if turn > 0 and books.day.buyer(sale).sale is some(own) {
        closed_after[own]
      } else {
        start
      }

      closed_after[sale] = ready + takes[sale]
      if books.stages[sale] is :open {
        needed = max(needed, ready + group.length - turn * books.day.closing_time)
      }
    }

    for sale, _ in group.turns { fewest[sale] = needed }
  }

  fewest
}
