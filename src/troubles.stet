// Finds what stands in each sale's own way, and how far along the chain that reaches.
import ./day { Minute, Money, SaleId }
import ./ledger { Ledger }
import ./papers { Kind, needed_by }
import ./plan { Group, Plan }
import ./requests { Requests }
import ./shortfalls

pub type Trouble =
  | missing(Kind)
  | expiring(Kind)  // it wouldn't last through the sale's turn, if its group started now
  | renewing(Kind)
  | refused(Kind, reason: Text)
  | buyer_short(Money)
  | seller_short(Money)
  | circle(short: Money)
  | uncertain
  | rejected(reason: Text)
  | too_long(minutes: Int)  // it and the closings before it need more than the whole day

// Where several troubles reach a sale, the one to blame is the first in this order.
pub type Rank = final | money | waiting | renewal

pub table rank(trouble: Trouble) -> Rank {
  :refused(_, _) or :rejected(_) or :too_long(_)    => :final
  :buyer_short(_) or :seller_short(_) or :circle(_) => :money
  :missing(_) or :uncertain                         => :waiting
  :expiring(_) or :renewing(_)                      => :renewal
}

// Such a trouble is usually the result of a delay, and not its cause.
pub fn is_about_renewal(trouble: Trouble) -> Bool { rank(trouble) is :renewal }

// The worst of a sale's own troubles, and those of every sale that it depends on. It's in doubt
// while an uncertain closing holds it.
pub type Outlook = on_track | held | in_doubt | stopped

pub data Review { troubles: List<List<Trouble>>, outlooks: List<Outlook> }

pub fn Review.new(books: Ledger, requests: Requests, plan: Plan, now: Minute) -> Review {
  var troubles = books.stages.map(stage => {
    var found = List<Trouble>()
    match stage {
      :instructed(given) => if now >= given.due { found.push(:uncertain) }
      :rejected(reason) => found.push(:rejected(reason))
      :open | :closed(_) => {}
    }

    found
  })

  var outlooks = troubles.map(own => outlook_of(own))
  for group in plan.groups {
    var outlook = Outlook.on_track
    for other in group.follows { outlook = worse(outlook, outlooks[other]) }
    for sale, turn in group.turns {
      due = now + (turn + 1) * books.day.closing_time
      troubles[sale] = paper_troubles(books, requests, sale, group, due)
      if not books.papers[sale].is_refused() {
        troubles[sale].append(money_troubles(books, sale, group))
      }

      outlook = worse(outlook, outlook_of(troubles[sale]))
    }

    for sale, _ in group.turns { outlooks[sale] = outlook }
  }

  Review { troubles, outlooks }
}

pub fn Review.outlook(self, group: Group) -> Outlook { @outlooks[group.first_sale()] }

fn outlook_of(troubles: [Trouble]) -> Outlook {
  if troubles.any(trouble => trouble is :refused(_, _) | :rejected(_)) { return :stopped }
  if troubles.has(:uncertain) { return :in_doubt }
  if troubles.is_empty() { :on_track } else { :held }
}

fn worse(a: Outlook, b: Outlook) -> Outlook {
  if Int(a) >= Int(b) { a } else { b }
}

fn paper_troubles(
  books: Ledger,
  requests: Requests,
  sale: SaleId,
  group: Group,
  due: Minute,
) -> List<Trouble> {
  // After a refusal nobody asks for the rest, so their absence is no office's fault.
  papers = books.papers[sale]
  if papers.is_refused() {
    refusals = papers.refusals.sorted_by(refusal => Int(refusal.kind))
    return refusals.map(refusal => Trouble.refused(refusal.kind, refusal.reason))
  }

  needed_by(books.day.sales[sale]).filter_map(kind => {
    expires = papers.expiry(kind) else return Trouble.missing(kind)
    if expires < due { return Trouble.expiring(kind) }

    // The office may say no, or change its figures. Halfway through a group, that would leave a
    // household that has sold with nothing to buy.
    is_renewing = requests.get(sale, kind).state is :out(_)
    if is_renewing and group.turns.size > 1 { Trouble.renewing(kind) } else { none }
  })
}

fn money_troubles(books: Ledger, sale: SaleId, group: Group) -> List<Trouble> {
  var found = List<Trouble>()
  is_priced = books.statement(sale) is not none
  if is_priced and shortfalls.to_buy_after_selling(books, sale) is some(amount) and amount > 0 {
    found.push(:buyer_short(amount))
  }

  seller_lacks = shortfalls.to_sell(books, books.day.sales[sale].seller)
  if seller_lacks > 0 { found.push(:seller_short(seller_lacks)) }
  if is_priced and group.is_circle { found.push(:circle(shortfalls.to_buy_first(books, sale))) }
  found
}
