// Keeps track of asking for confirmations. A request is known by the minute that it was sent. The
// desk waits on at most one for each confirmation, but those that are overdue can still be
// answered.
import ./day { Minute, SaleId }
import ./offices { Reply }
import ./papers { Kind }

// How long to leave an office alone after it has had nothing to say.
pub const retry_pause = 5

pub type State = idle(until: Minute) | out(since: Minute)

pub data Request {
  state: State = :idle(0),
  overdue: List<Minute> = [],  // requests that patience ran out on, and that weren't dropped
  is_stalled: Bool = false,    // the latest request got neither a yes nor a no
  turnaround: Int = 0,         // the minutes that the latest confirmation took to come
  lifetime: Int = 0,           // the minutes that it was good for
}

spec fn is_out(request: Request, sent: Minute) -> Bool {
  request.state == :out(sent) or request.overdue.has(sent)
}

// When the first answer that's still to come should be here, if the office keeps its pace. Returns
// none if no request is out, or only overdue ones that it should have answered by now.
pub fn Request.expected_back(self, now: Minute) -> Minute? {
  if @overdue.first_where(sent => now < sent + @turnaround) is some(sent) {
    return sent + @turnaround
  }

  if @state is :out(since) { since + @turnaround } else { none }
}

fn Request.is_awaited(self, sent: Minute) -> Bool { @state is :out(since) and since == sent }

// Takes in the reply to the request that was sent at `sent`, and returns whether it counts.
fn Request.receive(edit self, sent: Minute, reply: Reply, now: Minute) -> Bool {
  // A yes or no counts just if its request is out, however long ago that was sent.
  claim if reply is :confirmed(_) | :refused(_) { result == is_out(old self, sent) }
  claim result or self == old self

  // Once one has counted, no other request is out, so no other answer can replace it.
  claim if result and reply is :confirmed(_) | :refused(_) {
    every other: Minute { not is_out(self, other) }
  }

  // Silence drops no request, and "not yet" ends only the one that it answers.
  claim if reply is :no_answer {
    every other: Minute { is_out(self, other) == is_out(old self, other) }
  }

  claim if reply is :not_yet {
    every other: Minute {
      other == sent or is_out(self, other) == is_out(old self, other)
    }
  }

  is_answer = reply is :confirmed(_) | :refused(_)
  if not @is_awaited(sent) and not (is_answer and @overdue.has(sent)) { return false }

  if reply is :confirmed(confirmation) {
    @turnaround = now - sent
    @lifetime = confirmation.expires - now
  }

  if is_answer { @overdue.clear() }
  if reply is :no_answer { @overdue.push(sent) }
  @is_stalled = not is_answer
  @state = :idle(if is_answer { now } else { now + retry_pause })
  true
}

pub type Requests { by_sale: List<List<Request>> }

pub fn Requests.new(sale_count: Size) -> Requests {
  Requests { by_sale: List.filled(sale_count, List.filled(Kind.all.size, Request {})) }
}

pub fn Requests.get(self, sale: SaleId, kind: Kind) -> read Request { @by_sale[sale][Int(kind)] }

pub fn Requests.has_overdue(self) -> Bool {
  @by_sale.any(requests => requests.any(request => not request.overdue.is_empty()))
}

// Whether the office is free to be asked: it isn't answering, or being left alone.
pub fn Requests.may_ask(self, sale: SaleId, kind: Kind, now: Minute) -> Bool {
  @get(sale, kind).state is :idle(until) and until <= now
}

pub fn Requests.send(edit self, sale: SaleId, kind: Kind, now: Minute) {
  @by_sale[sale][Int(kind)].state = :out(now)
}

pub fn Requests.receive(
  edit self,
  sale: SaleId,
  kind: Kind,
  sent: Minute,
  reply: Reply,
  now: Minute,
) -> Bool {
  @by_sale[sale][Int(kind)].receive(sent, reply, now)
}

pub fn Requests.drop_overdue(edit self, sale: SaleId) {
  for edit request in @by_sale[sale] { request.overdue.clear() }
}

test "an office is asked again after a pause, but not while it's answering" {
  var requests = Requests.new(1)
  requests.send(0, :figures, 0)
  expect not requests.may_ask(0, :figures, 99) and requests.may_ask(0, :approval, 0)

  expect requests.receive(0, :figures, 0, each(Reply.not_yet, :no_answer), 10)
  expect not requests.may_ask(0, :figures, 14) and requests.may_ask(0, :figures, 15)
}
