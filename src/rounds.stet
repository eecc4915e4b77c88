// When two of a group's confirmations each go stale sooner than they can be renewed, renewing each
// as it falls due can have them take turns all day. So one round is planned in which they all meet,
// and as soon as they can, since other groups may have to follow.
import ./day { Minute, SaleId }
import ./ledger { Ledger }
import ./papers { Kind, needed_by }
import ./plan { Group }
import ./requests { Requests }
import ./troubles { Review, is_about_renewal }

// A confirmation, and the starts of its group that it can be good for if its office keeps its pace.
data Prospect {
  sale: SaleId,
  kind: Kind,
  ready: Minute,  // the one that's held, or that's out, is good for a start from then
  until: Minute,  // up to then
  turnaround: Int,
  slack: Int,        // how long after a new one comes the group may still start
  is_overdue: Bool,  // it's chased as usual, which does no harm, since the first answer counts
}

fn Prospect.can_meet(self, start: Minute) -> Bool {
  @ready <= start <= @until or start >= @ready + @turnaround
}

// Returns what to ask for now, or none if the group has no need of such a round, or no time for
// one.
pub fn to_ask(
  books: Ledger,
  requests: Requests,
  review: Review,
  group: Group,
  now: Minute,
) -> List<(SaleId, Kind)>? {
  is_held_by_renewals = group.follows.is_empty()
    and group.turns.all(
      (sale, _) => review.troubles[sale].all(trouble => is_about_renewal(trouble))
    )
  if not is_held_by_renewals { return none }

  prospects = try prospects_of(books, requests, group, now)
  if prospects.count(one => one.slack < one.turnaround) < 2 { return none }

  last_start = books.day.cutoff - group.length
  for start in now..=last_start {
    if not prospects.all(one => one.can_meet(start)) { continue }
    return prospects
      .filter(one => one.is_overdue or one.until < start <= now + one.turnaround + one.slack)
      .filter(one => requests.may_ask(one.sale, one.kind, now))
      .map(one => (one.sale, one.kind))
  }

  none
}

// Returns none if an office can't be counted on to send one that lasts through its sale's turn.
fn prospects_of(books: Ledger, requests: Requests, group: Group, now: Minute) -> List<Prospect>? {
  var prospects = List<Prospect>()
  for sale, turn in group.turns {
    wait = (turn + 1) * books.day.closing_time
    for kind in needed_by(books.day.sales[sale]) {
      request = requests.get(sale, kind)
      slack = request.lifetime - wait
      if slack < 0 { return none }

      // An office that's slower than the desk's patience stalls each time, yet keeps its pace.
      overdue = request.overdue.first()
      is_on_pace = overdue is some(sent) and now < sent + request.turnaround
      if request.is_stalled and not is_on_pace { return none }

      first_out = overdue else if request.state is :out(since) { since } else { none }
      (ready, until) = if first_out is some(since) {
        back = max(since + request.turnaround, now + 1)
        (back, back + slack)
      } else {
        (now, (try books.papers[sale].expiry(kind)) - wait)
      }

      prospects.push(Prospect {
        sale,
        kind,
        ready,
        until,
        turnaround: request.turnaround,
        slack,
        is_overdue: overdue is not none,
      })
    }
  }

  prospects
}
