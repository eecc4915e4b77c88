// Traces each delay along the chain to where it began. This has to be done as the day goes: by the
// cutoff, a late signature may have come, and every sale looks merely out of time.
import ./causes { Cause, Origin, trace, trace_only }
import ./day { Minute, SaleId }
import ./histories { ConfirmationId, Grounds, Histories }
import ./ledger { Ledger }
import ./lengths { Lengths }
import ./papers { Confirmation, Kind }
import ./plan { Plan }
import ./requests { Requests }
import ./reserves { BankAnswer }
import ./troubles { Rank, Review, Trouble, is_about_renewal, rank }

pub type Tracer {
  pub readonly causes: List<Cause?>,  // the latest thing to hold each sale while it still had time
  delays: List<Origin?>,              // the last delay to hold it, if only renewals have since
  lengths: Lengths,
  histories: Histories = Histories.new(),
  behind_circle: Map<SaleId, Origin> = Map(),  // the delay that put each sale in a circle
}

pub fn Tracer.new(sale_count: Size) -> Tracer {
  Tracer {
    causes: List.filled(sale_count, none),
    delays: List.filled(sale_count, none),
    lengths: Lengths.new(sale_count),
  }
}

pub fn Tracer.update(
  edit self,
  books: Ledger,
  requests: Requests,
  plan: Plan,
  review: Review,
  now: Minute,
) {
  var current = trace(plan, review.troubles, now)
  @follow_delays(books, plan, review, current, now)

  for sale, fit in @lengths.measure(books, plan) {
    if books.stages[sale] is not :open { continue }
    edit cause = current[sale]
    match fit {
      :too_long(minutes) => cause = Cause {
        origin: Origin { sale, trouble: :too_long(minutes), as_of: now },
        via: none,
      }

      // Whatever happens to a sale after its last chance isn't why it was postponed.
      :fits(last_chance) => if cause is some(held)
          and held_since(books, held.origin) > last_chance {
        cause = none
      }
    }
  }

  for sale, cause in take current {
    held = cause else continue
    if is_about_renewal(held.origin.trouble) { @note_lapses(requests, sale, review.troubles[sale]) }
    @causes[sale] = held
  }
}

// A closing that has just become uncertain has been holding its sales since it was instructed.
fn held_since(books: Ledger, origin: Origin) -> Minute {
  if books.stages[origin.sale] is :instructed(given) and given.due == origin.as_of {
    given.sent
  } else {
    origin.as_of
  }
}

// Remembers the delay that holds each sale, until something other than a renewal holds it instead.
fn Tracer.follow_delays(
  edit self,
  books: Ledger,
  plan: Plan,
  review: Review,
  current: [Cause?],
  now: Minute,
) {
  for group in plan.groups {
    if group.is_circle { @note_circle(group.turns.keys()) }
  }

  uncertain = trace_only(plan, review, now, (_, trouble) => trouble is :uncertain)
  @note_overdue_closings(books, uncertain, now)
  for sale, cause in current {
    origin = (uncertain[sale] else cause)?.origin else continue
    if is_about_renewal(origin.trouble) { continue }

    // A shortfall that one of a delay's renewals brought is part of that delay.
    root = @delay_behind(books, origin) else origin
    if not @histories.is_delay(root) {
      @delays[sale] = none
    } else if root == origin or not root.is_like(@delays[sale]) {
      @delays[sale] = root
    }
  }

  @excuse_short_lived(review, now)

  // After this, every first confirmation has either come or been chased.
  if now <= books.day.opens + books.day.patience { @excuse_ordinary_waits(plan, review, now) }
}

// A closing that has just become uncertain has been holding its sales since it was instructed. So
// it's behind the renewals that they've asked for meanwhile, unless another delay is.
fn Tracer.note_overdue_closings(edit self, books: Ledger, uncertain: [Cause?], now: Minute) {
  for sale, cause in uncertain {
    delay = cause?.origin else continue
    :instructed(given) = books.stages[delay.sale] else panic("an uncertain closing was instructed")
    if given.due != now { continue }
    for kind in Kind.all {
      is_meanwhile = @histories.all.get((sale, kind))?.renewed_at is some(at) and at > given.sent
      if is_meanwhile { @histories.suspect((sale, kind), delay, :hindsight) }
    }
  }
}

// If a confirmation is too short-lived to use when it comes, coming late isn't what went wrong.
fn Tracer.excuse_short_lived(edit self, review: Review, now: Minute) {
  for edit delay in @delays {
    if delay is some(Origin { sale, trouble: :missing(kind), as_of })
        and as_of == now - 1
        and review.troubles[sale].has(:expiring(kind)) {
      delay = none
    }
  }
}

// A late confirmation has been missing since the day opened. So if it outlasts an ordinary wait, it
// takes the blame for the renewals that were asked for during both.
fn Tracer.excuse_ordinary_waits(edit self, plan: Plan, review: Review, now: Minute) {
  outlasted = @histories.all.filter_map((id, history) => {
    wait = try history.blamed
    is_over = wait.trouble is :missing(_) and not review.troubles[wait.sale].has(wait.trouble)
    if is_over and not @histories.is_delay(wait) { (id, wait.as_of) } else { none }
  })

  if outlasted.is_empty() { return }
  late = trace_only(plan, review, now, (sale, trouble) => @histories.is_late(sale, trouble))
  for ((sale, kind), as_of) in outlasted {
    delay = late[sale]?.origin else continue
    @histories.suspect((sale, kind), Origin { ..delay, as_of }, :hindsight)
  }
}

// A delay may end so late that what lapsed during it is never asked for again.
fn Tracer.note_lapses(edit self, requests: Requests, sale: SaleId, troubles: [Trouble]) {
  delay = @delays[sale] else return
  for trouble in troubles {
    :expiring(kind) = trouble else continue
    request = requests.get(sale, kind)
    is_asked_for = request.state is :out(_) or request.is_stalled
    if not is_asked_for { @histories.suspect((sale, kind), delay, :lingering) }
  }
}

// Call this for each request. A chase is one that asks again for a renewal that has had no answer.
pub fn Tracer.note_renewal(
  edit self,
  books: Ledger,
  sale: SaleId,
  kind: Kind,
  is_chase: Bool,
  now: Minute,
) {
  if not is_chase { @histories.note_renewal((sale, kind), now) }
  cause = @causes[sale]?.origin else return
  (origin, grounds) = @reason_to_renew(books, sale, cause, is_chase, now) else return
  @histories.suspect((sale, kind), origin, grounds)
}

// Why the desk is asking for one of the sale's renewals now, given the latest thing to hold it.
fn Tracer.reason_to_renew(
  self,
  books: Ledger,
  sale: SaleId,
  cause: Origin,
  is_chase: Bool,
  now: Minute,
) -> (Origin, Grounds)? {
  // A trouble that's over isn't why the desk is asking now, unless it was a delay.
  holding: Rank = if cause.as_of == now { rank(cause.trouble) } else { :renewal }
  match (holding, @delays[sale]) {
    (:money, _) => @reason_while_short(books, cause)
    (_, some(delay)) if delay.trouble is :uncertain and delay.as_of < now and not is_chase =>
      (delay, :direct)
    (:final | :waiting, _) => (cause, :direct)
    (:renewal, some(delay)) => (delay, :lingering)
    (:renewal, none) => none
  }
}

// An earlier renewal may have brought the shortfall, so look to what was behind that.
fn Tracer.reason_while_short(self, books: Ledger, shortfall: Origin) -> (Origin, Grounds) {
  wait = @delay_behind(books, shortfall) else shortfall
  if @histories.is_delay(wait) { return (wait, :lingering) }

  // A confirmation that still hasn't come may yet turn out to be late.
  is_unfinished = wait.trouble is :missing(kind) and books.papers[wait.sale].expiry(kind) is none
  (if is_unfinished { wait } else { shortfall }, :last_resort)
}

// The sale was ready, so a renewal that was already out could only stop it because of this delay.
pub fn Tracer.note_lost_instruction(edit self, sale: SaleId) {
  delay = @delays[sale] else return
  for kind in Kind.all { @histories.suspect((sale, kind), delay, :hindsight) }
}

// New amounts at any one of its sales can turn a ring into a circle.
fn Tracer.note_circle(edit self, members: [SaleId]) {
  amounts: List<ConfirmationId> =
    members.flat_map(sale => [(sale, Kind.figures), (sale, Kind.approval)])
  delay = @histories.behind_revision(amounts) else return
  if not @histories.is_delay(delay) { return }
  for sale in members { @behind_circle[sale] = delay }
}

// Call this before the closing is booked.
pub fn Tracer.note_closing(edit self, books: Ledger, sale: SaleId, now: Minute) {
  @lengths.note_closing(books, sale, now)
}

pub fn Tracer.note_late(edit self, sale: SaleId, kind: Kind) { @histories.note_late((sale, kind)) }

// Call this before the confirmation is booked.
pub fn Tracer.note_confirmation(
  edit self,
  books: Ledger,
  sale: SaleId,
  kind: Kind,
  confirmation: Confirmation,
) {
  if books.papers[sale].is_revised_by(books.day.sales[sale], confirmation.terms) {
    @histories.note_revision((sale, kind))
  }

  @lengths.note_confirmation(sale, kind, confirmation)
}

pub fn Tracer.note_bank_answer(edit self, answer: BankAnswer) { @lengths.note_bank_answer(answer) }

// If a trouble came out of a renewal, returns the delay that led to that renewal.
pub fn Tracer.delay_behind(self, books: Ledger, origin: Origin) -> Origin? {
  sale = origin.sale
  delay: Origin = match origin.trouble {
    :refused(kind, _) | :expiring(kind) | :renewing(kind) =>
      try @histories.all.get((sale, kind))?.blamed
    :seller_short(_) => try @histories.behind_revision([(sale, :figures)])
    :buyer_short(_) | :circle(_) => {
      var amounts: List<ConfirmationId> = [(sale, :figures), (sale, :approval)]
      if books.day.buyer(sale).sale is some(own) { amounts.push((own, :figures)) }
      revision = @histories.behind_revision(amounts)
      if origin.trouble is :circle(_)
          and @behind_circle.get(sale) is some(common)
          and not common.is_like(revision) {
        return common
      }

      try revision
    }
    :missing(_) | :uncertain | :rejected(_) | :too_long(_) => return none
  }

  // Another chain's length is no delay, and this one may have fitted the day.
  if delay.trouble is :too_long(_) { return none }

  // A circle that was there before the renewal is its own cause, whichever sale it was seen at.
  if delay.trouble is :circle(_) and origin.trouble is :circle(_) { return none }

  // So is a shortfall that a renewal only changed in size.
  if delay.sale == sale and rank(delay.trouble) == rank(origin.trouble) { none } else { delay }
}
