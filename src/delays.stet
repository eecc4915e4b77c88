// Finds the delay behind each renewal, so that a renewal that goes wrong isn't given as its own
// cause. It names suspects, with the grounds for each, and histories.stet says which one is blamed.
import ./causes { Cause, Origin, trace_only }
import ./day { Minute, SaleId }
import ./histories { ConfirmationId, Grounds, Histories }
import ./ledger { Ledger }
import ./papers { Kind }
import ./plan { Plan }
import ./requests { Requests }
import ./troubles { Rank, Review, Trouble, is_about_renewal, rank }

pub type Delays {
  histories: Histories,
  lingering: List<Origin?>,  // the last to hold each sale, if only renewals have since
  behind_circle: Map<SaleId, Origin> = Map(),  // the delay that put each sale in a circle
}

pub fn Delays.new(sale_count: Size) -> Delays {
  Delays { histories: Histories.new(), lingering: List.filled(sale_count, none) }
}

// Call this each minute, with what holds each sale. Each step goes by what those before it found.
pub fn Delays.update(
  edit self,
  books: Ledger,
  plan: Plan,
  review: Review,
  current: [Cause?],
  now: Minute,
) {
  for group in plan.groups {
    if group.is_circle { @note_circle(group.turns.keys()) }
  }

  uncertain = trace_only(plan, review, now, (_, trouble) => trouble is :uncertain)
  @suspect_uncertain_closings(books, uncertain, now)
  for sale, cause in current {
    if (uncertain[sale] else cause) is some(held) and not is_about_renewal(held.origin.trouble) {
      @lingering[sale] = @delay_in(books, sale, held.origin)
    }

    if @lingering[sale] is some(delay) and came_too_short_lived(review, delay, now) {
      @lingering[sale] = none
    }
  }

  // After this, every first confirmation has either come or been chased.
  if now <= books.day.opens + books.day.patience { @suspect_late_confirmations(plan, review, now) }
}

// New amounts at any one of its sales can turn a ring into a circle.
fn Delays.note_circle(edit self, members: [SaleId]) {
  amounts: List<ConfirmationId> =
    members.flat_map(sale => [(sale, Kind.figures), (sale, Kind.approval)])
  delay = @histories.behind_revision(amounts) else return
  if not @histories.is_delay(delay) { return }
  for sale in members { @behind_circle[sale] = delay }
}

// Returns the trouble that holds the sale if it's a delay, or else any delay that it's part of. A
// shortfall is part of the delay whose renewal brought it, and doesn't move that delay's time.
fn Delays.delay_in(self, books: Ledger, sale: SaleId, origin: Origin) -> Origin? {
  root = @behind(books, origin) else origin
  if not @histories.is_delay(root) { return none }
  if root != origin and root.is_like(@lingering[sale]) { @lingering[sale] } else { root }
}

// If a confirmation is too short-lived to use when it comes, coming late isn't what went wrong.
fn came_too_short_lived(review: Review, delay: Origin, now: Minute) -> Bool {
  delay.trouble is :missing(kind)
    and delay.as_of == now - 1
    and review.troubles[delay.sale].has(:expiring(kind))
}

// `cause` is the latest thing to hold the sale.
pub fn Delays.note_renewal(
  edit self,
  books: Ledger,
  sale: SaleId,
  kind: Kind,
  cause: Origin?,
  is_chase: Bool,
  now: Minute,
) {
  if not is_chase { @histories.note_renewal((sale, kind), now) }
  latest = cause else return
  (origin, grounds) = @reason_to_renew(books, sale, latest, is_chase, now) else return
  @histories.suspect((sale, kind), origin, grounds)
}

// Why the desk is asking for one of the sale's renewals now.
fn Delays.reason_to_renew(
  self,
  books: Ledger,
  sale: SaleId,
  cause: Origin,
  is_chase: Bool,
  now: Minute,
) -> (Origin, Grounds)? {
  // A trouble that's over isn't why the desk is asking now, unless it was a delay.
  holding: Rank = if cause.as_of == now { rank(cause.trouble) } else { :renewal }
  match (holding, @lingering[sale]) {
    (:money, _) => @reason_while_short(books, cause)
    (_, some(delay)) if delay.trouble is :uncertain and delay.as_of < now and not is_chase =>
      (delay, :direct)
    (:final | :waiting, _) => (cause, :direct)
    (:renewal, some(delay)) => (delay, :lingering)
    (:renewal, none) => none
  }
}

// An earlier renewal may have brought the shortfall, so look to what was behind that.
fn Delays.reason_while_short(self, books: Ledger, shortfall: Origin) -> (Origin, Grounds) {
  wait = @behind(books, shortfall) else shortfall
  if @histories.is_delay(wait) { return (wait, :lingering) }

  // A confirmation that still hasn't come may yet turn out to be late.
  is_unfinished = wait.trouble is :missing(kind) and books.papers[wait.sale].expiry(kind) is none
  (if is_unfinished { wait } else { shortfall }, :last_resort)
}

// A delay may end so late that what lapsed during it is never asked for again.
pub fn Delays.suspect_for_lapses(edit self, requests: Requests, sale: SaleId, troubles: [Trouble]) {
  delay = @lingering[sale] else return
  for trouble in troubles {
    :expiring(kind) = trouble else continue
    request = requests.get(sale, kind)
    is_asked_for = request.state is :out(_) or request.is_stalled
    if not is_asked_for { @histories.suspect((sale, kind), delay, :lingering) }
  }
}

// A closing is seen to be a delay only when it's due, but it has been holding its sales since it
// was instructed. So it's suspected for the renewals that they've asked for meanwhile.
fn Delays.suspect_uncertain_closings(edit self, books: Ledger, uncertain: [Cause?], now: Minute) {
  for sale, cause in uncertain {
    delay = cause?.origin else continue
    :instructed(given) = books.stages[delay.sale] else panic("an uncertain closing was instructed")
    if given.due != now { continue }
    for kind in Kind.all {
      is_meanwhile = @histories.all.get((sale, kind))?.renewed_at is some(at) and at > given.sent
      if is_meanwhile { @histories.suspect((sale, kind), delay, :hindsight) }
    }
  }
}

// A confirmation is seen to be late only when it's chased, but it has been missing since the day
// opened. So if it outlasts an ordinary wait, it's suspected for the renewals that came during
// both.
fn Delays.suspect_late_confirmations(edit self, plan: Plan, review: Review, now: Minute) {
  outlasted = @histories.all.filter_map((id, history) => {
    wait = try history.blamed
    is_over = wait.trouble is :missing(_) and not review.troubles[wait.sale].has(wait.trouble)
    if is_over and not @histories.is_delay(wait) { (id, wait.as_of) } else { none }
  })

  if outlasted.is_empty() { return }
  late = trace_only(plan, review, now, (sale, trouble) => @histories.is_late(sale, trouble))
  for ((sale, kind), as_of) in outlasted {
    delay = late[sale]?.origin else continue
    @histories.suspect((sale, kind), Origin { ..delay, as_of }, :hindsight)
  }
}

// The sale was ready, so a renewal that was already out could only stop it because of this delay.
pub fn Delays.suspect_lost_instruction(edit self, sale: SaleId) {
  delay = @lingering[sale] else return
  for kind in Kind.all { @histories.suspect((sale, kind), delay, :hindsight) }
}

pub fn Delays.note_late(edit self, sale: SaleId, kind: Kind) { @histories.note_late((sale, kind)) }

pub fn Delays.note_revision(edit self, sale: SaleId, kind: Kind) {
  @histories.note_revision((sale, kind))
}

// If a trouble came out of a renewal, returns the delay that led to that renewal.
pub fn Delays.behind(self, books: Ledger, origin: Origin) -> Origin? {
  sale = origin.sale
  delay: Origin = match origin.trouble {
    :refused(kind, _) | :expiring(kind) | :renewing(kind) =>
      try @histories.all.get((sale, kind))?.blamed
    :seller_short(_) => try @histories.behind_revision([(sale, :figures)])
    :buyer_short(_) | :circle(_) => {
      var amounts: List<ConfirmationId> = [(sale, :figures), (sale, :approval)]
      if books.day.buyer(sale).sale is some(own) { amounts.push((own, :figures)) }
      revision = @histories.behind_revision(amounts)
      if origin.trouble is :circle(_)
          and @behind_circle.get(sale) is some(common)
          and not common.is_like(revision) {
        return common
      }

      try revision
    }
    :missing(_) | :uncertain | :rejected(_) | :too_long(_) => return none
  }

  // Another chain's length is no delay, and this one may have fitted the day.
  if delay.trouble is :too_long(_) { return none }

  // A circle that was there before the renewal is its own cause, whichever sale it was seen at.
  if delay.trouble is :circle(_) and origin.trouble is :circle(_) { return none }

  // So is a shortfall that a renewal only changed in size.
  if delay.sale == sale and rank(delay.trouble) == rank(origin.trouble) { none } else { delay }
}
