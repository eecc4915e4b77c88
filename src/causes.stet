// Traces each delay along the chain to where it began. This has to be done as the day goes: by the
// cutoff, a late signature may have come, and every sale looks merely out of time.
import ./day { Minute, SaleId }
import ./ledger { Ledger }
import ./papers { Kind }
import ./plan { Link, Plan }
import ./troubles { Review, Trouble }

pub data Origin { sale: SaleId, trouble: Trouble, as_of: Minute }

// `via` is the next step toward the origin, or none if the trouble is the sale's own.
pub data Cause { origin: Origin, via: Link? }

pub type Tracer {
  pub readonly causes: List<Cause?>,  // the latest thing to hold each sale while it still had time
  renewed_during: Map<(SaleId, Kind), Origin> = Map(),
  revised: Set<(SaleId, Kind)> = Set(),
}

// Where several troubles reach a sale, the one to blame is the first in this order.
type Rank = final | money | waiting | renewal

table rank(trouble: Trouble) -> Rank {
  :refused(_, _) or :rejected(_) or :too_long(_)    => :final
  :buyer_short(_) or :seller_short(_) or :circle(_) => :money
  :missing(_) or :uncertain                         => :waiting
  :expiring(_) or :renewing(_)                      => :renewal
}

// Such a trouble is usually the result of a delay, and not its cause.
pub fn is_about_renewal(trouble: Trouble) -> Bool { rank(trouble) is :renewal }

pub fn Tracer.new(sale_count: Size) -> Tracer { Tracer { causes: List.filled(sale_count, none) } }

pub fn Tracer.update(edit self, books: Ledger, plan: Plan, review: Review, now: Minute) {
  var current = trace(plan, review, now)
  for group in plan.groups {
    if group.finish() <= books.day.cutoff { continue }

    // Whatever happens to a sale after its last chance isn't why it was postponed.
    needed = group.finish() - now
    for sale, _ in group.turns {
      current[sale] = if needed > books.day.cutoff - books.day.opens {
        Cause { origin: Origin { sale, trouble: :too_long(needed), as_of: now }, via: none }
      } else {
        none
      }
    }
  }

  for sale, cause in take current {
    if cause is not none { @causes[sale] = cause }
  }
}

// Blames each sale's delay on the nearest trouble of the first rank that reaches it.
fn trace(plan: Plan, review: Review, now: Minute) -> List<Cause?> {
  var dependents = List.filled(plan.links.size, List<(SaleId, Link)>())
  for sale, links in plan.links {
    for link in links { dependents[link.sale].push((sale, link)) }
  }

  var causes: List<Cause?> = List.filled(plan.links.size, none)
  for wanted in Rank.all {
    var reached = Deque<(SaleId, Origin)>()
    for sale, troubles in review.troubles {
      if causes[sale] is not none { continue }
      trouble = troubles.first_where(own => rank(own) == wanted) else continue
      origin = Origin { sale, trouble, as_of: now }
      causes[sale] = Cause { origin, via: none }
      reached.push_back((sale, origin))
    }

    while reached.pop_front() is some((sale, origin)) {
      for (dependent, link) in dependents[sale] {
        if causes[dependent] is not none { continue }
        causes[dependent] = Cause { origin, via: link }
        reached.push_back((dependent, origin))
      }
    }
  }

  causes
}

pub fn Tracer.note_renewal(edit self, sale: SaleId, kind: Kind) {
  cause = @causes[sale] else return
  match rank(cause.origin.trouble) {
    :final | :waiting => @renewed_during[(sale, kind)] = cause.origin

    // An earlier renewal may have brought this shortfall, so keep the delay that was behind that.
    :money => _ = @renewed_during.get_or_insert((sale, kind), cause.origin)
    :renewal => {}
  }
}

pub fn Tracer.note_revision(edit self, sale: SaleId, kind: Kind) { @revised.add((sale, kind)) }

// If a trouble came out of a renewal, returns the delay during which that renewal fell due.
pub fn Tracer.delay_behind(self, books: Ledger, origin: Origin) -> Origin? {
  sale = origin.sale
  renewal = match origin.trouble {
    :refused(kind, _) | :expiring(kind) | :renewing(kind) => (sale, kind)
    :seller_short(_) => try @first_revised([(sale, :figures)])
    :buyer_short(_) | :circle(_) => {
      var amounts: List<(SaleId, Kind)> = [(sale, :figures), (sale, :approval)]
      if books.day.buyer(sale).sale is some(own) { amounts.push((own, :figures)) }
      try @first_revised(amounts)
    }
    :missing(_) | :uncertain | :rejected(_) | :too_long(_) => return none
  }

  delay = try @renewed_during.get(renewal)

  // A shortfall that a renewal only changed in size is its own cause.
  if delay.sale == sale and rank(delay.trouble) == rank(origin.trouble) { none } else { delay }
}

fn Tracer.first_revised(self, renewals: [(SaleId, Kind)]) -> (SaleId, Kind)? {
  renewals.first_where(renewal => @revised.has(renewal))
}
