// Keeps track of asking for confirmations. There's at most one request out for each, so answers
// can't overtake each other.
import ./day { Minute, SaleId }
import ./offices { Reply }
import ./papers { Kind }

// How long to leave an office alone after it has had nothing to say.
pub const retry_pause = 5

pub type State = idle(until: Minute) | out(since: Minute) | refused(reason: Text)

pub data Request {
  state: State = :idle(0),
  is_stalled: Bool = false,  // the latest request got neither a yes nor a no
  turnaround: Int = 0,       // the minutes that the latest confirmation took to come
  lifetime: Int = 0,         // the minutes that it was good for
}

pub type Requests { by_sale: List<List<Request>> }

pub fn Requests.new(sale_count: Size) -> Requests {
  Requests { by_sale: List.filled(sale_count, List.filled(Kind.all.size, Request {})) }
}

pub fn Requests.get(self, sale: SaleId, kind: Kind) -> read Request { @by_sale[sale][Int(kind)] }

pub fn Requests.is_refused(self, sale: SaleId) -> Bool {
  @by_sale[sale].any(request => request.state is :refused(_))
}

pub fn Requests.may_ask(self, sale: SaleId, kind: Kind, now: Minute) -> Bool {
  @get(sale, kind).state is :idle(until) and until <= now and not @is_refused(sale)
}

pub fn Requests.send(edit self, sale: SaleId, kind: Kind, now: Minute) {
  @by_sale[sale][Int(kind)].state = :out(now)
}

pub fn Requests.receive(edit self, sale: SaleId, kind: Kind, reply: Reply, now: Minute) {
  edit request = @by_sale[sale][Int(kind)]
  :out(since) = request.state else panic("a reply answers a request")
  if reply is :confirmed(confirmation) {
    request.turnaround = now - since
    request.lifetime = confirmation.expires - now
  }

  request.is_stalled = reply is :not_yet | :no_answer
  request.state = match reply {
    :confirmed(_) => :idle(now)
    :refused(reason) => :refused(reason)
    :not_yet | :no_answer => :idle(now + retry_pause)
  }
}

test "an office is asked again after a pause, but not while it's answering" {
  var requests = Requests.new(1)
  requests.send(0, :figures, 0)
  expect not requests.may_ask(0, :figures, 99) and requests.may_ask(0, :approval, 0)

  requests.receive(0, :figures, each(Reply.not_yet, :no_answer), 10)
  expect not requests.may_ask(0, :figures, 14) and requests.may_ask(0, :figures, 15)
}

test "after a refusal, nothing more is asked about that sale" {
  var requests = Requests.new(2)
  requests.send(0, :approval, 0)
  requests.receive(0, :approval, :refused("no"), 10)
  expect not requests.may_ask(0, each(Kind.all), 99) and requests.may_ask(1, :approval, 99)
}
