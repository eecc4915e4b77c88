// Takes generated days on which every sale closes, adds one delay, and checks that the report
// blames each postponement on it.
import random
import ./day { Day, Minute, SaleId }
import ./day_file { DayFile }
import ./desk { Desk, Entry }
import ./file_values { ClockTime, Length }
import ./generators { confirming_offices, length, pick, random_day }
import ./ledger { Ledger }
import ./papers { needed_by }
import ./plan { Plan }
import ./runner
import ./samples { row_file, with_reserve }
import ./script { Answer, Change, Script }
import ./summary { Summary }
import ./watch { Watched, scripted_reply, watch }

// An office that confirms promptly at first, but may do anything when it's asked to renew.
fn wary_office(edit rng: random.Rng) -> List<Change> {
  first = Change {
    takes: length(pick(edit rng, [1, 5])),
    lasts: length(pick(edit rng, [60, 100, 150, 600])),
  }

  var changes: List<Change> = [first], minute = 540
  for _ in 0..rng.below(3) {
    minute += 1 + rng.below(150)
    changes.push(Change {
      from: ClockTime { minute },
      answer: pick(edit rng, List.filled(7, Answer.yes) + [:no, :not_yet, :lost]),
      takes: length(pick(edit rng, [1, 5, 20, 45, 90])),
    })
  }

  changes
}

fn wary_script(edit rng: random.Rng) -> Script {
  var script = confirming_offices(_ => wary_office(edit rng))
  for edit change in script.approval[1..] { change.loan = pick(edit rng, [49.99, 50, 50, 200]) }
  for edit change in script.figures[1..] {
    change.buyer_fees = pick(edit rng, [0, 0, 0.01, 1])
    change.payoff = pick(edit rng, [0, 0, 0, 0.01, 100.01])
  }

  script
}

// Whether every request got a yes, with the amounts of the first. If not, the day had bad news
// already, which it only outran, and rule 10 in NOTES.md has an exception for that.
fn has_only_good_news(run: Watched) -> Bool {
  run.sent.requests.all(((sale, kind), times) => {
    terms = times.map(sent => {
      (reply, _) = scripted_reply(run.file, sale, kind, sent)
      if reply is :confirmed(confirmation) { confirmation.terms } else { none }
    })

    terms.all(later => later is not none and later == terms[0])
  })
}

// What a good day needs on the way. Every bank sends a top-up in five minutes, and renewals come of
// ordinary waits.
type Need = nothing | top_ups | renewals

fn wary_day(edit rng: random.Rng, need: Need) -> DayFile {
  day = random_day(edit rng)
  var file = DayFile { scripts: List.filled_by(day.sales.size, _ => wary_script(edit rng)), day }
  match need {
    :nothing => {}
    :top_ups => for id in 0..day.households.size {
      file = with_reserve(file, id, pick(edit rng, [0, 1, 50, 100]))
    }
    :renewals => for edit script in file.scripts {
      script.buyer_signature[0].takes = length(pick(edit rng, [1, 5, 20, 45]))
      script.figures[0].takes = length(pick(edit rng, [1, 5, 20]))
      script.figures[0].lasts = length(pick(edit rng, [30, 60, 100, 600]))
    }
  }

  file
}

fn calls_made(desk: Desk) -> List<Entry> { desk.log.filter(entry => entry.event is :calling(_)) }

fn needed_just(run: Watched, need: Need) -> Bool {
  has_renewed = run.desk.log.any(entry => entry.event is :renewing(_, _, _))
  match need {
    :nothing => not has_renewed
    :top_ups => not has_renewed and not calls_made(run.desk).is_empty()
    :renewals => has_renewed and has_only_good_news(run)
  }
}

// A day on which every sale closes, and the desk at the end of it.
fn good_day(edit rng: random.Rng, needing: Need) -> (DayFile, Desk) {
  loop {
    run = watch(wary_day(edit rng, needing))
    if run.desk.books.stages.all(stage => stage is :closed(_)) and needed_just(run, needing) {
      return (run.file, run.desk)
    }
  }
}

fn original_causes(desk: Desk) -> List<Text> {
  Summary.new(desk).postponed.map(text => {
    text.lines().first_where(line => line.contains("Original cause")) else panic("none is named")
  })
}

fn try_uncertain_closings(edit rng: random.Rng, good: DayFile, on_time: Desk, sales: [SaleId]) {
  for _ in 0..20 {
    sale = pick(edit rng, sales)
    :closed(given) = on_time.books.stages[sale] else panic("every sale closed")
    var file = copy good
    file.scripts[sale].closing = [
      Change { answer: pick(edit rng, [Answer.lost, :yes]), takes: length(16 + rng.below(300)) },
      Change { from: ClockTime { minute: given.sent + 1 }, answer: :yes, takes: length(5) },
    ]

    for cause in original_causes(runner.run(file)) {
      expect cause.contains(": at {sale}, the closing was still uncertain at ")
    }
  }
}

fn try_late_confirmations(
  edit rng: random.Rng,
  good: DayFile,
  is_exception: fn(Desk, SaleId) -> Bool,
) {
  for _ in 0..20 {
    sale = rng.below(good.day.sales.size)
    kinds = needed_by(good.day.sales[sale])
    kind = pick(edit rng, kinds)
    minutes = 61 + rng.below(240)
    stall = pick(edit rng, [Answer.not_yet, :lost, :yes])
    changes: List<Change> = if stall is :yes {
      [Change { takes: length(minutes) }]
    } else {
      [Change { answer: stall }, Change { from: ClockTime { minute: 540 + minutes }, answer: :yes }]
    }

    var file = copy good
    edit script = file.scripts[sale]
    match kind {
      :buyer_signature => script.buyer_signature = changes
      :seller_signature => script.seller_signature = changes
      :approval => script.approval = changes
      :figures => script.figures = changes
    }

    desk = runner.run(file)
    if is_exception(desk, sale) { continue }
    for cause in original_causes(desk) {
      expect cause.contains(": at {sale}, {kind.title} hadn't come by ")
    }
  }
}

test "if an uncertain closing is the only delay, every postponement is blamed on it" (seed: u64) {
  var rng = random.new(seed)
  (good, on_time) = good_day(edit rng, needing: :nothing)
  try_uncertain_closings(edit rng, good, on_time, List.filled_by(good.day.sales.size, sale => sale))
}

test "if a late confirmation is the only delay, every postponement is blamed on it" (seed: u64) {
  var rng = random.new(seed)
  (good, _) = good_day(edit rng, needing: :nothing)
  try_late_confirmations(edit rng, good, (_, _) => false)
}

test "an uncertain closing gets the blame on a day that needed top-ups" (seed: u64) {
  var rng = random.new(seed)
  (good, on_time) = good_day(edit rng, needing: :top_ups)
  try_uncertain_closings(edit rng, good, on_time, List.filled_by(good.day.sales.size, sale => sale))
}

test "a late confirmation gets the blame on a day that needed top-ups" (seed: u64) {
  var rng = random.new(seed)
  (good, on_time) = good_day(edit rng, needing: :top_ups)

  // If the delay puts off a call, the shortfall or the circle can take its place, as rule 10 says.
  try_late_confirmations(edit rng, good, (desk, _) => {
    made = calls_made(desk)
    calls_made(on_time).any(call => not made.has(call))
  })
}

test "an uncertain closing gets the blame on a day that needed renewals anyway" (seed: u64) {
  var rng = random.new(seed)
  (good, on_time) = good_day(edit rng, needing: :renewals)

  // An ordinary wait that's still going on may take the blame, as NOTES.md says. The last sale to
  // be instructed never has one.
  last_wait = good.scripts
      .map(script => {
        max(
          script.buyer_signature[0].takes?.minutes else 0,
          script.figures[0].takes?.minutes else 0,
        )
      })
      .max()
    else 0
  sales = on_time.books.stages.filter_map(stage => {
    if stage is :closed(given) and given.due >= 540 + last_wait { given.sale } else { none }
  })

  try_uncertain_closings(edit rng, good, on_time, sales)
}

// A confirmation isn't known to be late until patience runs out. If its sale is refused before
// then, it was only an ordinary wait, as NOTES.md says.
fn is_refused_early(desk: Desk, late: SaleId) -> Bool {
  desk.log.any(entry => {
    entry.event is :heard(sale, _, :refused(_)) and sale == late and entry.at <= 600
  })
}

test "a late confirmation gets the blame on a day that needed renewals anyway" (seed: u64) {
  var rng = random.new(seed)
  (good, _) = good_day(edit rng, needing: :renewals)
  try_late_confirmations(edit rng, good, is_refused_early)
}

// A day on which every sale closes, though the plan has little or no time to spare.
fn tight_day(edit rng: random.Rng) -> DayFile {
  loop {
    allowed = pick(edit rng, [15, 40, 60])
    cutoff = 540 + pick(edit rng, [45, 80, 125, 200])
    day = Day { ..random_day(edit rng), closing_time: allowed, cutoff }
    groups = Plan.new(Ledger.new(day), day.opens).groups
    if groups.all(group => group.finish() + allowed <= cutoff) { continue }

    scripts = List.filled_by(day.sales.size, _ => {
      Script { closing: [Change { takes: length(pick(edit rng, [1, 5, 10, allowed])) }] }
    })

    file = DayFile { day, scripts }
    if runner.run(file).books.stages.all(stage => stage is :closed(_)) { return file }
  }
}

type Fault = late | refused | uncertain | rejected

// Adds the fault to a sale's script, and returns the words that should name it.
fn add_fault(edit script: Script, fault: Fault, takes: Length) -> Str {
  match fault {
    :late => {
      script.seller_signature = [Change { takes }]
      "the seller's signature hadn't come"
    }
    :refused => {
      script.seller_signature = [Change { answer: :no }]
      "the seller's signature was refused"
    }
    :uncertain => {
      script.closing[0].takes = takes
      "the closing was still uncertain"
    }
    :rejected => {
      script.closing[0].answer = :no
      "the closing was rejected"
    }
  }
}

fn try_each_fault(edit rng: random.Rng, good: DayFile) {
  for sale in 0..good.day.sales.size {
    for fault in Fault.all {
      var file = copy good
      takes = length(good.day.closing_time + 1 + rng.below(150))
      words = add_fault(edit file.scripts[sale], fault, takes)
      for cause in original_causes(runner.run(file)) {
        expect cause.contains(": at {sale}, {words}")
      }
    }
  }
}

test "however tight the hours, a day's one fault gets all the blame" (seed: u64) {
  var rng = random.new(seed)
  for _ in 0..3 {
    good = tight_day(edit rng)
    try_each_fault(edit rng, good)
  }
}

// A row of several groups, whose first confirmations all come before they'd be chased. Some offices
// refuse any renewal.
fn prompt_row(edit rng: random.Rng) -> DayFile {
  var file = row_file(pick(edit rng, ["rPp", "rrp", "rPpp", "rprp", "rpPPp"]))
  file.day = Day { ..file.day, closing_time: pick(edit rng, [15, 30]) }
  for edit script in file.scripts {
    script.buyer_signature = [Change { takes: length(pick(edit rng, [1, 5, 5, 20, 45])) }]
    script.figures = [
      Change { takes: length(pick(edit rng, [5, 20])), lasts: length(15 + rng.below(90)) },
      Change { from: ClockTime { minute: 541 }, answer: pick(edit rng, [Answer.yes, :no]) },
    ]
  }

  file
}

// Whether the desk renewed any confirmation in that minute.
fn is_renewal_sent(run: Watched, minute: Minute) -> Bool {
  minute > run.file.day.opens and run.sent.requests.any((_, times) => times.has(minute))
}

test "an office that wasn't chased is blamed only if a renewal went out while it was awaited" (
  seed: u64,
) {
  var rng = random.new(seed)
  for _ in 0..20 {
    file = prompt_row(edit rng)
    run = watch(file)
    for sale, cause in run.desk.tracer.causes {
      if run.desk.books.stages[sale] is :closed(_) { continue }
      origin = cause?.origin else panic("a postponement has no cause")
      wait = run.desk.tracer.delay_behind(run.desk.books, origin) else continue
      :missing(kind) = wait.trouble else continue
      (_, came) = scripted_reply(file, wait.sale, kind, file.day.opens)
      expect wait.as_of < came and is_renewal_sent(run, wait.as_of)
    }
  }
}
