// Follows each trouble along the plan, to the sales that it holds in one minute.
import ./day { Minute, SaleId }
import ./plan { Link, Plan }
import ./troubles { Rank, Review, Trouble, rank }

pub data Origin { sale: SaleId, trouble: Trouble, as_of: Minute }

// Whether both are the same trouble, whenever each was seen.
pub fn Origin.is_like(self, other: Origin?) -> Bool {
  other is some(origin) and origin.sale == @sale and origin.trouble == @trouble
}

// `via` is the next step toward the origin, or none if the trouble is the sale's own.
pub data Cause { origin: Origin, via: Link? }

// Blames each sale's delay on the nearest trouble of the first rank that reaches it.
pub fn trace(plan: Plan, by_sale: [List<Trouble>], now: Minute) -> List<Cause?> {
  var waiting = List.filled(plan.links.size, List<(SaleId, Link)>())
  for sale, links in plan.links {
    for link in links { waiting[link.sale].push((sale, link)) }
  }

  var causes: List<Cause?> = List.filled(plan.links.size, none)
  for wanted in Rank.all {
    var reached = Deque<(SaleId, Origin)>()
    for sale, troubles in by_sale {
      if causes[sale] is not none { continue }
      trouble = troubles.first_where(own => rank(own) == wanted) else continue
      origin = Origin { sale, trouble, as_of: now }
      causes[sale] = Cause { origin, via: none }
      reached.push_back((sale, origin))
    }

    while reached.pop_front() is some((sale, origin)) {
      for (dependent, link) in waiting[sale] {
        if causes[dependent] is not none { continue }
        causes[dependent] = Cause { origin, via: link }
        reached.push_back((dependent, origin))
      }
    }
  }

  causes
}

// Finds the sales that the wanted troubles hold, whatever else holds them too.
pub fn trace_only(
  plan: Plan,
  review: Review,
  now: Minute,
  is_wanted: fn(SaleId, Trouble) -> Bool,
) -> List<Cause?> {
  wanted = List.filled_by(
    review.troubles.size,
    sale => review.troubles[sale].filter(trouble => is_wanted(sale, trouble)),
  )
  if wanted.all(own => own.is_empty()) { return List.filled(wanted.size, none) }
  trace(plan, wanted, now)
}
