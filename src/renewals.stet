// Decides which confirmations to ask for, and times each renewal so that a whole group's
// confirmations are good at the same moment.
import ./day { Minute, SaleId }
import ./ledger { Ledger }
import ./papers { Kind, needed_by }
import ./plan { Group }
import ./requests { Request, Requests }
import ./troubles { Outlook, Review }

// Whether the group is only waiting for the renewals that are out, and has all that it needs to
// start once they're back or overdue. Asking for more could then only hold it for longer.
pub fn can_wait_them_out(books: Ledger, requests: Requests, review: Review, group: Group) -> Bool {
  if not group.follows.is_empty() { return false }

  var last_sent: Minute? = none
  for sale, _ in group.turns {
    for trouble in review.troubles[sale] {
      :renewing(kind) = trouble else return false
      :out(since) = requests.get(sale, kind).state else panic("a renewal that holds a group is out")
      last_sent = max(last_sent else since, since)
    }
  }

  day = books.day
  sent = last_sent else return false
  start = min(sent + day.patience, day.cutoff - group.length)
  group.turns.all((sale, turn) => {
    books.papers[sale].last_until(day.sales[sale], start + (turn + 1) * day.closing_time)
  })
}

pub fn to_ask(
  books: Ledger,
  requests: Requests,
  group: Group,
  outlook: Outlook,
  now: Minute,
) -> List<(SaleId, Kind)> {
  last_start = books.day.cutoff - group.length
  round_end = last_renewal_back(books, requests, group, now)
  var wanted = List<(SaleId, Kind)>()
  for sale, turn in group.turns {
    if books.papers[sale].is_refused() { continue }
    for kind in needed_by(books.day.sales[sale]) {
      if not requests.may_ask(sale, kind, now) { continue }
      expires = books.papers[sale].expiry(kind) else {
        wanted.push((sale, kind))
        continue
      }

      // A group that's held may be freed at any time, so it renews ahead by as long as the office
      // takes. But a group doesn't start while a renewal is out, so once one is, the rest aim for
      // its return, or they could take turns holding it up all day.
      request = requests.get(sale, kind)
      start = if outlook is :on_track {
        group.start
      } else {
        max(group.start, round_end else now + request.turnaround)
      }

      timing = Timing {
        now,
        start: min(start, last_start),
        last_start,
        wait: (turn + 1) * books.day.closing_time,
      }

      if outlook is not :stopped and should_renew(request, expires, timing) {
        wanted.push((sale, kind))
      }
    }
  }

  wanted
}

data Timing {
  now: Minute,
  start: Minute,       // when the group hopes to start
  last_start: Minute,  // any later, and it would miss the cutoff
  wait: Int,           // the minutes from its start until this sale's closing is due
}

fn should_renew(request: Request, expires: Minute, timing: Timing) -> Bool {
  Timing { now, start, last_start, wait } = timing
  if now >= last_start or expires >= start + wait { return false }

  // A renewal that's likely to come too late would only hold the group, so use what's left of this.
  back = now + request.turnaround
  if back > last_start { return expires < now + wait }

  // If a new one would expire too early as well, it's no use until this one has lapsed.
  back + request.lifetime >= max(start, back) + wait or expires < now
}

// When the group's renewals should all be back, or none if none is out.
fn last_renewal_back(books: Ledger, requests: Requests, group: Group, now: Minute) -> Minute? {
  var latest: Minute? = none
  for sale, _ in group.turns {
    for kind in Kind.all {
      if books.papers[sale].expiry(kind) is none { continue }
      back = requests.get(sale, kind).expected_back(now) else continue
      latest = max(latest else now, back)
    }
  }

  latest
}
