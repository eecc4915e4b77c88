import random
import ./auditor { audit, expect_nobody_stranded }
import ./day { Day }
import ./day_file { DayFile }
import ./file_values { ClockTime }
import ./generators { length, pick }
import ./papers { Confirmation, Refusal }
import ./plan { Plan }
import ./samples { confirm_all, row, row_file }
import ./script { Answer, Change }
import ./watch { Watched, watch }

// Whether to renew now, for a group that hopes to start at its last chance, minute 100. The office
// takes ten minutes, and the sale's closing is due 15 after the start.
fn renews(now: Minute, expires: Minute) -> Bool {
  timing = Timing { now, start: 100, last_start: 100, wait: 15 }
  should_renew(Request { turnaround: 10, lifetime: 60 }, expires, timing)
}

test renews {
  90, 115  => false  // It lasts.
  90, 114  => true   // The new one is back just in time.
  91, 106  => false  // The new one would be late, and this one is good for a start now.
  91, 105  => true
  100, 105 => false  // Not even a quicker answer could be in time.
  44, 114  => false  // The new one would expire too early as well.
  45, 114  => true
}

test "a group's renewals aim for the last of those that are out" {
  books = confirm_all(row("rpp"))
  group = Plan.new(books, 0).groups[0]
  var requests = Requests.new(2)
  expect last_renewal_back(books, requests, group, 0) is none

  // Each office took ten minutes the first time.
  for (sale, renewed) in [(0, 28), (1, 25)] {
    requests.send(sale, :buyer_signature, 0)
    signed = Confirmation { terms: :buyer_signature, expires: 2000 }
    expect requests.receive(sale, :buyer_signature, 0, :confirmed(signed), 10)
    requests.send(sale, :buyer_signature, renewed)
  }

  expect last_renewal_back(books, requests, group, 30) == 38
  expect last_renewal_back(books, requests, group, 40) == 40
}

test "after a refusal, nothing more is asked about that sale" {
  var books = row("rpp")
  books.record_refusal(0, Refusal { kind: each(Kind.all), reason: "no" })
  group = Plan.new(books, 99).groups[0]
  expect to_ask(books, Requests.new(2), group, :stopped, 99)
    == [(1, :buyer_signature), (1, :seller_signature), (1, :figures)]
}

// A slow buyer holds the group for a while, and any renewal of the figures may sink it.
// Each closing takes all of its time, so an answer has every chance to come between two of them.
fn held_group(edit rng: random.Rng) -> DayFile {
  (letters, is_ring) =
    pick(edit rng, [("rpp", false), ("rppp", false), ("rpp", true), ("rprp", true)])
  var file = row_file(letters, is_ring)
  for edit script in file.scripts {
    script.closing = [Change { takes: length(15) }]
    script.figures = [
      Change {
        takes: length(pick(edit rng, [10, 20, 45])),
        lasts: length(pick(edit rng, [90, 120, 600])),
      },
      Change {
        from: ClockTime { minute: 541 },
        answer: pick(edit rng, [Answer.yes, :yes, :no, :not_yet, :lost]),
        takes: length(pick(edit rng, [10, 20, 45, 70])),
        buyer_fees: pick(edit rng, [0, 0.01]),
      },
    ]
  }

  held = rng.below(file.scripts.size)
  file.scripts[held].buyer_signature = [Change { takes: length(1 + rng.below(150)) }]
  file
}

test "a renewal that goes wrong never leaves a group half closed" (seed: u64) {
  var rng = random.new(seed)
  for _ in 0..20 {
    run = watch(held_group(edit rng))
    expect_nobody_stranded(run.desk)
    audit(run)
  }
}

// A group whose offices may be slow, and may never answer a renewal. None takes back its word.
fn unrenewable_group(edit rng: random.Rng) -> DayFile {
  var file = row_file(pick(edit rng, ["rpp", "rppp"]))
  file.day = Day { ..file.day, patience: pick(edit rng, [20, 60]) }
  for edit script in file.scripts {
    offices: List<List<Change>> = List.filled_by(2, _ => [
      Change {
        takes: length(pick(edit rng, [45, 90, 120, 150])),
        lasts: length(pick(edit rng, [90, 120, 150, 180])),
      },
      Change {
        from: ClockTime { minute: 541 },
        answer: pick(edit rng, [Answer.yes, :lost, :not_yet]),
      },
    ])

    script.figures = offices[0]
    if rng.below(3) == 0 { script.buyer_signature = offices[1] }
  }

  file
}

// Once the group has all that it needs to start when patience has run out, it has to start by then.
fn latest_start(run: Watched) -> Minute? {
  day = run.file.day
  var expiries = Map<(SaleId, Kind), Minute>()
  for entry in run.desk.log {
    :heard(sale, kind, :confirmed(confirmation)) = entry.event else continue
    expiries[(sale, kind)] = confirmation.expires
    start = entry.at + day.patience
    is_ready = expiries.size == 3 * day.sales.size
      and expiries.all(((turn, _), expires) => start + 15 * (turn + 1) <= min(expires, day.cutoff))
    if is_ready { return start }
  }

  none
}

test "renewals hold a group that has all it needs for no longer than patience lasts" (seed: u64) {
  var rng = random.new(seed)
  for _ in 0..10 {
    run = watch(unrenewable_group(edit rng))
    audit(run)
    start = latest_start(run) else continue
    expect run.sent.instructions.first() is some((sent, _)) and sent <= start
    expect run.desk.books.stages.all(stage => stage is :closed(_))
  }
}
