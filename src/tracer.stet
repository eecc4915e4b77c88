// Traces each delay along the chain to where it began. This has to be done as the day goes: by the
// cutoff, a late signature may have come, and every sale looks merely out of time.
import ./causes { Cause, Origin, trace, trace_only }
import ./day { Minute, SaleId }
import ./ledger { Ledger }
import ./lengths { Lengths }
import ./papers { Confirmation, Kind }
import ./plan { Plan }
import ./requests { Requests }
import ./reserves { BankAnswer }
import ./troubles { Rank, Review, Trouble, is_about_renewal, rank }

pub type Tracer {
  pub readonly causes: List<Cause?>,  // the latest thing to hold each sale while it still had time
  delays: List<Origin?>,              // the last delay to hold it, if only renewals have since
  lengths: Lengths,
  renewed_during: Map<(SaleId, Kind), Origin> = Map(),
  renewed_at: Map<(SaleId, Kind), Minute> = Map(),
  revised: Set<(SaleId, Kind)> = Set(),
  late: Set<(SaleId, Kind)> = Set(),           // first confirmations that the desk had to chase
  behind_circle: Map<SaleId, Origin> = Map(),  // the delay that put each sale in a circle
}

pub fn Tracer.new(sale_count: Size) -> Tracer {
  Tracer {
    causes: List.filled(sale_count, none),
    delays: List.filled(sale_count, none),
    lengths: Lengths.new(sale_count),
  }
}

pub fn Tracer.update(
  edit self,
  books: Ledger,
  requests: Requests,
  plan: Plan,
  review: Review,
  now: Minute,
) {
  var current = trace(plan, review.troubles, now)
  @follow_delays(books, plan, review, current, now)

  for sale, fit in @lengths.measure(books, plan) {
    if books.stages[sale] is not :open { continue }
    edit cause = current[sale]
    match fit {
      :too_long(minutes) => cause = Cause {
        origin: Origin { sale, trouble: :too_long(minutes), as_of: now },
        via: none,
      }

      // Whatever happens to a sale after its last chance isn't why it was postponed.
      :fits(last_chance) => if cause is some(held)
          and held_since(books, held.origin) > last_chance {
        cause = none
      }
    }
  }

  for sale, cause in take current {
    held = cause else continue
    if is_about_renewal(held.origin.trouble) { @note_lapses(requests, sale, review.troubles[sale]) }
    @causes[sale] = held
  }
}

// A closing that has just become uncertain has been holding its sales since it was instructed.
fn held_since(books: Ledger, origin: Origin) -> Minute {
  if books.stages[origin.sale] is :instructed(given) and given.due == origin.as_of {
    given.sent
  } else {
    origin.as_of
  }
}

// Whether it's a wait that goes on being blamed once it's over, for the renewals that it leaves.
fn Tracer.is_delay(self, origin: Origin) -> Bool {
  origin.trouble is :uncertain
    or (origin.trouble is :missing(kind) and @late.has((origin.sale, kind)))
}

// Remembers the delay that holds each sale, until something other than a renewal holds it instead.
fn Tracer.follow_delays(
  edit self,
  books: Ledger,
  plan: Plan,
  review: Review,
  current: [Cause?],
  now: Minute,
) {
  for group in plan.groups {
    if group.is_circle { @note_circle(group.turns.keys()) }
  }

  uncertain = trace_only(plan, review, now, (_, trouble) => trouble is :uncertain)
  @note_overdue_closings(books, uncertain, now)
  for sale, cause in current {
    origin = (uncertain[sale] else cause)?.origin else continue
    if is_about_renewal(origin.trouble) { continue }

    // A shortfall that one of a delay's renewals brought is part of that delay.
    root = @delay_behind(books, origin) else origin
    if not @is_delay(root) {
      @delays[sale] = none
    } else if root == origin or not root.is_like(@delays[sale]) {
      @delays[sale] = root
    }
  }

  @excuse_short_lived(review, now)

  // After this, every first confirmation has either come or been chased.
  if now <= books.day.opens + books.day.patience { @excuse_ordinary_waits(plan, review, now) }
}

// A closing that has just become uncertain has been holding its sales since it was instructed. So
// it's behind the renewals that they've asked for meanwhile, unless another delay is.
fn Tracer.note_overdue_closings(edit self, books: Ledger, uncertain: [Cause?], now: Minute) {
  for sale, cause in uncertain {
    delay = cause?.origin else continue
    :instructed(given) = books.stages[delay.sale] else panic("an uncertain closing was instructed")
    if given.due != now { continue }
    for kind in Kind.all {
      is_meanwhile = @renewed_at.get((sale, kind)) is some(at) and at > given.sent
      if is_meanwhile { @blame_unless_delayed((sale, kind), delay) }
    }
  }
}

// If a confirmation is too short-lived to use when it comes, coming late isn't what went wrong.
fn Tracer.excuse_short_lived(edit self, review: Review, now: Minute) {
  for edit delay in @delays {
    if delay is some(Origin { sale, trouble: :missing(kind), as_of })
        and as_of == now - 1
        and review.troubles[sale].has(:expiring(kind)) {
      delay = none
    }
  }
}

// A late confirmation has been missing since the day opened. So if it outlasts an ordinary wait, it
// takes the blame for the renewals that were asked for during both.
fn Tracer.excuse_ordinary_waits(edit self, plan: Plan, review: Review, now: Minute) {
  excused = @renewed_during.filter((_, wait) => {
    wait.trouble is :missing(_)
      and not @is_delay(wait)
      and not review.troubles[wait.sale].has(wait.trouble)
  })

  if excused.is_empty() { return }
  held = trace_only(
    plan,
    review,
    now,
    (sale, trouble) => trouble is :missing(kind) and @late.has((sale, kind)),
  )
  for (sale, kind), wait in excused {
    if held[sale] is some(cause) {
      @renewed_during[(sale, kind)] = Origin { ..cause.origin, as_of: wait.as_of }
    }
  }
}

// A delay may end so late that what lapsed during it is never asked for again.
fn Tracer.note_lapses(edit self, requests: Requests, sale: SaleId, troubles: [Trouble]) {
  delay = @delays[sale] else return
  for trouble in troubles {
    :expiring(kind) = trouble else continue
    request = requests.get(sale, kind)
    is_asked_for = request.state is :out(_) or request.is_stalled
    if not is_asked_for { @blame((sale, kind), delay) }
  }
}

// Call this for each request. A chase is one that asks again for a renewal that has had no answer.
pub fn Tracer.note_renewal(
  edit self,
  books: Ledger,
  sale: SaleId,
  kind: Kind,
  is_chase: Bool,
  now: Minute,
) {
  renewal = (sale, kind)
  if not is_chase { @renewed_at[renewal] = now }
  origin = @causes[sale]?.origin else return

  // A trouble that's over isn't why the desk is asking now, unless it was a delay.
  holding: Rank = if origin.as_of == now { rank(origin.trouble) } else { :renewal }
  match (holding, @delays[sale]) {
    (:money, _) => @note_renewal_while_short(books, renewal, origin)
    (_, some(delay)) if delay.trouble is :uncertain and delay.as_of < now and not is_chase =>
      @renewed_during[renewal] = delay
    (:final | :waiting, _) => @renewed_during[renewal] = origin
    (:renewal, some(delay)) => @blame(renewal, delay)
    (:renewal, none) => {}
  }
}

// An earlier renewal may have brought the shortfall, so look to the delay that was behind that.
fn Tracer.note_renewal_while_short(
  edit self,
  books: Ledger,
  renewal: (SaleId, Kind),
  shortfall: Origin,
) {
  wait = @delay_behind(books, shortfall) else shortfall
  if @is_delay(wait) { return @blame(renewal, wait) }

  // A confirmation that still hasn't come may yet turn out to be late.
  is_unfinished = wait.trouble is :missing(kind) and books.papers[wait.sale].expiry(kind) is none
  _ = @renewed_during.get_or_insert(renewal, if is_unfinished { wait } else { shortfall })
}

// If the same delay is already behind an earlier renewal, that one's time stands.
fn Tracer.blame(edit self, renewal: (SaleId, Kind), delay: Origin) {
  if not delay.is_like(@renewed_during.get(renewal)) { @renewed_during[renewal] = delay }
}

fn Tracer.blame_unless_delayed(edit self, renewal: (SaleId, Kind), delay: Origin) {
  has_delay = @renewed_during.get(renewal) is some(earlier) and @is_delay(earlier)
  if not has_delay { @renewed_during[renewal] = delay }
}

// The sale was ready, so a renewal that was already out could only stop it because of this delay.
pub fn Tracer.note_lost_instruction(edit self, sale: SaleId) {
  delay = @delays[sale] else return
  for kind in Kind.all { @blame_unless_delayed((sale, kind), delay) }
}

// New amounts at any one of its sales can turn a ring into a circle.
fn Tracer.note_circle(edit self, members: [SaleId]) {
  amounts: List<(SaleId, Kind)> =
    members.flat_map(sale => [(sale, Kind.figures), (sale, Kind.approval)])
  delay = @behind_revision(amounts) else return
  if not @is_delay(delay) { return }
  for sale in members { @behind_circle[sale] = delay }
}

// Call this before the closing is booked.
pub fn Tracer.note_closing(edit self, books: Ledger, sale: SaleId, now: Minute) {
  @lengths.note_closing(books, sale, now)
}

pub fn Tracer.note_late(edit self, sale: SaleId, kind: Kind) { @late.add((sale, kind)) }

// Call this before the confirmation is booked.
pub fn Tracer.note_confirmation(
  edit self,
  books: Ledger,
  sale: SaleId,
  kind: Kind,
  confirmation: Confirmation,
) {
  if books.papers[sale].is_revised_by(books.day.sales[sale], confirmation.terms) {
    @revised.add((sale, kind))
  }

  @lengths.note_confirmation(sale, kind, confirmation)
}

pub fn Tracer.note_bank_answer(edit self, answer: BankAnswer) { @lengths.note_bank_answer(answer) }

// If a trouble came out of a renewal, returns the delay that led to that renewal.
pub fn Tracer.delay_behind(self, books: Ledger, origin: Origin) -> Origin? {
  sale = origin.sale
  delay: Origin = match origin.trouble {
    :refused(kind, _) | :expiring(kind) | :renewing(kind) => try @renewed_during.get((sale, kind))
    :seller_short(_) => try @behind_revision([(sale, :figures)])
    :buyer_short(_) | :circle(_) => {
      var amounts: List<(SaleId, Kind)> = [(sale, :figures), (sale, :approval)]
      if books.day.buyer(sale).sale is some(own) { amounts.push((own, :figures)) }
      revision = @behind_revision(amounts)
      if origin.trouble is :circle(_)
          and @behind_circle.get(sale) is some(common)
          and not common.is_like(revision) {
        return common
      }

      try revision
    }
    :missing(_) | :uncertain | :rejected(_) | :too_long(_) => return none
  }

  // Another chain's length is no delay, and this one may have fitted the day.
  if delay.trouble is :too_long(_) { return none }

  // A circle that was there before the renewal is its own cause, whichever sale it was seen at.
  if delay.trouble is :circle(_) and origin.trouble is :circle(_) { return none }

  // So is a shortfall that a renewal only changed in size.
  if delay.sale == sale and rank(delay.trouble) == rank(origin.trouble) { none } else { delay }
}

// Of several amounts that renewals changed, a change from before the latest delay did no harm.
fn Tracer.behind_revision(self, amounts: [(SaleId, Kind)]) -> Origin? {
  revised = amounts.filter(amount => @revised.has(amount))
  behind: List<Origin> = revised.filter_map(amount => @renewed_during.get(amount))
  latest = behind.filter(origin => @is_delay(origin)).max_by(origin => origin.as_of)
    else return @renewed_during.get(try revised.first())
  behind.first_where(origin => origin.is_like(latest))
}
