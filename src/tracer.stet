// Keeps each sale's cause, in case it's postponed. This has to be done as the day goes: by the
// cutoff, a late signature may have come, and every sale looks merely out of time. The cause is
// what last held the sale (causes.stet), unless its chain is too long (lengths.stet). If that came
// out of a renewal, an earlier delay may be behind it (delays.stet).
import ./causes { Cause, Origin, trace }
import ./day { Minute, SaleId }
import ./delays { Delays }
import ./ledger { Ledger }
import ./lengths { Fit, Lengths }
import ./papers { Confirmation, Kind }
import ./plan { Plan }
import ./requests { Requests }
import ./reserves { BankAnswer }
import ./troubles { Review, is_about_renewal }

pub type Tracer {
  pub readonly causes: List<Cause?>,  // the latest thing to hold each sale while it still had time
  delays: Delays,
  lengths: Lengths,
}

pub fn Tracer.new(sale_count: Size) -> Tracer {
  Tracer {
    causes: List.filled(sale_count, none),
    delays: Delays.new(sale_count),
    lengths: Lengths.new(sale_count),
  }
}

pub fn Tracer.update(
  edit self,
  books: Ledger,
  requests: Requests,
  plan: Plan,
  review: Review,
  now: Minute,
) {
  current = trace(plan, review.troubles, now)
  @delays.update(books, plan, review, current, now)

  fits = @lengths.measure(books, plan)
  for sale, held in take current {
    cause = cause_that_counts(books, sale, held, fits[sale], now) else continue
    if is_about_renewal(cause.origin.trouble) {
      @delays.suspect_for_lapses(requests, sale, review.troubles[sale])
    }

    @causes[sale] = cause
  }
}

// Returns none if this minute says nothing about why the sale would be postponed.
fn cause_that_counts(
  books: Ledger,
  sale: SaleId,
  take held: Cause?,
  fit: Fit,
  now: Minute,
) -> Cause? {
  if books.stages[sale] is not :open { return held }
  match fit {
    :too_long(minutes) => Cause {
      origin: Origin { sale, trouble: :too_long(minutes), as_of: now },
      via: none,
    }
    :fits(last_chance) => if held_since(books, (try held).origin) <= last_chance {
      held
    } else {
      none
    }
  }
}

// A closing that has just become uncertain has been holding its sales since it was instructed.
fn held_since(books: Ledger, origin: Origin) -> Minute {
  if books.stages[origin.sale] is :instructed(given) and given.due == origin.as_of {
    given.sent
  } else {
    origin.as_of
  }
}

// Call this for each request to renew. A chase asks again for a renewal that has had no answer.
pub fn Tracer.note_renewal(
  edit self,
  books: Ledger,
  sale: SaleId,
  kind: Kind,
  is_chase: Bool,
  now: Minute,
) {
  @delays.note_renewal(books, sale, kind, @causes[sale]?.origin, is_chase, now)
}

pub fn Tracer.note_lost_instruction(edit self, sale: SaleId) {
  @delays.suspect_lost_instruction(sale)
}

// Call this before the closing is booked.
pub fn Tracer.note_closing(edit self, books: Ledger, sale: SaleId, now: Minute) {
  @lengths.note_closing(books, sale, now)
}

pub fn Tracer.note_late(edit self, sale: SaleId, kind: Kind) { @delays.note_late(sale, kind) }

// Call this before the confirmation is booked.
pub fn Tracer.note_confirmation(
  edit self,
  books: Ledger,
  sale: SaleId,
  kind: Kind,
  confirmation: Confirmation,
) {
  if books.papers[sale].is_revised_by(books.day.sales[sale], confirmation.terms) {
    @delays.note_revision(sale, kind)
  }

  @lengths.note_confirmation(sale, kind, confirmation)
}

pub fn Tracer.note_bank_answer(edit self, answer: BankAnswer) { @lengths.note_bank_answer(answer) }

// If a trouble came out of a renewal, returns the delay that led to that renewal.
pub fn Tracer.delay_behind(self, books: Ledger, origin: Origin) -> Origin? {
  @delays.behind(books, origin)
}
