import random
import ./auditor { audit }
import ./day { Day }
import ./day_file { DayFile }
import ./generators { confirming_offices, length, pick }
import ./offices { Reply }
import ./papers { Confirmation, Figures, Terms }
import ./plan { Plan }
import ./runner
import ./samples { confirm_all, row, row_file, scripted }
import ./script { Change }
import ./watch { watch }

// Two sales that close together, which can start until minute 930.
data Pair { books: Ledger, requests: Requests }

// Every confirmation is good all day but the figures, which lapsed long ago. Each sale's took
// `takes` minutes to come, and left `slack` minutes in which to start.
fn lapsed_pair(takes: [Int], slack: [Int]) -> Pair {
  var pair = Pair { books: confirm_all(row("rpp")), requests: Requests.new(2) }
  for sale in 0..2 {
    signatures = [
      (Kind.buyer_signature, Terms.buyer_signature),
      (:seller_signature, :seller_signature),
    ]
    for (kind, terms) in signatures {
      pair.requests.send(sale, kind, 540)
      pair.hear(sale, kind, 540, :confirmed(Confirmation { terms, expires: 2000 }), 545)
    }

    back = 540 + takes[sale]
    expires = back + slack[sale] + 15 * (sale + 1)
    pair.requests.send(sale, :figures, 540)
    pair.hear(
      sale,
      :figures,
      540,
      :confirmed(Confirmation { terms: :figures(Figures {}), expires }),
      back,
    )
  }

  pair
}

fn Pair.hear(edit self, sale: SaleId, kind: Kind, sent: Minute, reply: Reply, now: Minute) {
  expect @requests.receive(sale, kind, sent, reply, now)
  if reply is :confirmed(confirmation) { @books.confirm(sale, confirmation) }
}

fn Pair.round(self, now: Minute) -> List<(SaleId, Kind)>? {
  plan = Plan.new(@books, now)
  to_ask(@books, @requests, Review.new(@books, @requests, plan, now), plan.groups[0], now)
}

test "the round begins at once, with the slowest office" {
  expect lapsed_pair([45, 60], [5, 5]).round(each(640, 809, 810)) == [(1, :figures)]
}

test "a quicker office is asked only once its answer would last until the slowest is back" {
  var pair = lapsed_pair([45, 60], [5, 5])
  pair.requests.send(1, :figures, 810)
  expect pair.round(819) == []
  expect pair.round(820) == [(0, :figures)]
}

test "there's no round without the time for one" {
  pair = lapsed_pair([45, 60], [5, 5])
  expect pair.round(870) == [(1, :figures)]
  expect pair.round(871) is none
}

test "a round takes two confirmations that go stale sooner than they can be renewed" {
  expect lapsed_pair([45, 60], [44, 5]).round(810) is not none
  expect lapsed_pair([45, 60], [45, 5]).round(810) is none
}

test "there's no round if a confirmation can't last through its turn" {
  expect lapsed_pair([45, 60], [0, 5]).round(810) is not none
  expect lapsed_pair([45, 60], [-1, 5]).round(810) is none
}

test "there's no round for a group that something else holds" {
  var pair = lapsed_pair([45, 60], [5, 5])
  figures = Figures { buyer_fees: 0.01 }
  pair.books.confirm(1, Confirmation { terms: :figures(figures), expires: 635 })
  expect pair.round(810) is none
}

test "a renewal that's out isn't asked for again, even if the round will need another" {
  // It's back at 843, and stale before the other's answer comes at 890.
  var pair = lapsed_pair([45, 50], [5, 5])
  pair.requests.send(0, :figures, 798)
  expect pair.round(840) == [(1, :figures)]
}

test "the round is given up while an office says 'not yet'" {
  var pair = lapsed_pair([45, 60], [5, 5])
  pair.requests.send(0, :figures, 760)
  pair.hear(0, :figures, 760, :not_yet, 805)
  expect pair.round(810) is none
}

test "an overdue request is counted on, and chased, only until its answer should have come" {
  var pair = lapsed_pair([45, 60], [5, 5])
  pair.requests.send(0, :figures, 770)
  pair.hear(0, :figures, 770, :no_answer, 807)
  expect pair.round(811) == [(1, :figures)]
  expect pair.round(814) == [(0, :figures), (1, :figures)]
  expect pair.round(815) is none
}

test "offices that are slower than the desk's patience get a round too" {
  // Each is good for a start within five minutes of its coming, and each request becomes overdue.
  first = scripted(row_file("rpp"), 0, `{"figures": [{"takes": "65m", "lasts": "20m"}]}`)
  file = scripted(first, 1, `{"figures": [{"takes": "70m", "lasts": "35m"}]}`)
  expect runner.run(file).books.stages is [:closed(_), :closed(_)]
}

// A row whose offices always say yes at the same pace, of up to `slowest` minutes. Each
// confirmation lasts through its sale's turn, but many have little to spare.
fn short_lived_day(edit rng: random.Rng, rows: [Str], slowest: Int) -> DayFile {
  var file = row_file(pick(edit rng, rows))
  file.day = Day { ..file.day, patience: pick(edit rng, [1, 20, 60, 600]) }
  groups = Plan.new(Ledger.new(file.day), 0).groups
  for (sale, turn) in groups.flat_map(group => group.turns.map((sale, turn) => (sale, turn))) {
    file.scripts[sale] = confirming_offices(_ => {
      spare = pick(edit rng, [0, 1, 5, 20, 50, 600, 600, 600])
      [Change { takes: length(1 + rng.below(slowest)), lasts: length(15 * (turn + 1) + spare) }]
    })
  }

  file
}

test "if the offices keep their pace, short-lived confirmations meet in the end" (seed: u64) {
  var rng = random.new(seed)
  for _ in 0..10 {
    run = watch(short_lived_day(edit rng, ["rp", "rpp", "rppp"], slowest: 90))
    audit(run)
    expect run.desk.books.stages.all(stage => stage is :closed(_))
  }
}

test "the round leaves time for the sales that follow" {
  // The first sale's two confirmations can meet at 11:15, and the four after it need an hour.
  offices = `{"figures": [{"takes": "45m", "lasts": "15m"}],`
    + `"seller_signature": [{"takes": "50m", "lasts": "15m"}]}`
  file = scripted(row_file("rPpppp"), 0, offices)
  expect runner.run(file).books.stages.all(stage => stage is :closed(_))
}

test "short-lived confirmations meet soon enough for every group that follows" (seed: u64) {
  var rng = random.new(seed)
  for _ in 0..10 {
    // The day has time for each of three groups to wait for one answer, and then for another.
    run = watch(short_lived_day(edit rng, ["rPp", "rrpp", "rPPp", "rPppp", "rprpPp"], slowest: 45))
    audit(run)
    expect run.desk.books.stages.all(stage => stage is :closed(_))
  }
}
