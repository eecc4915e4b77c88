// Takes generated days on which every sale closes, adds one delay, and checks that the report
// blames each postponement on it.
import random
import ./audit { pick_amount, pick_length, random_day }
import ./day_file { DayFile }
import ./desk { Desk }
import ./file_values { ClockTime, Length }
import ./papers { needed_by }
import ./runner
import ./script { Answer, Change, Script }
import ./summary { Summary }

// An office that confirms promptly at first, but may do anything when it's asked to renew.
fn wary_office(edit rng: random.Rng) -> List<Change> {
  first = Change {
    takes: pick_length(edit rng, [1, 5]),
    lasts: pick_length(edit rng, [60, 100, 150, 600]),
  }

  var changes: List<Change> = [first], minute = 540
  for _ in 0..rng.below(3) {
    minute += 1 + rng.below(150)
    changes.push(Change {
      from: ClockTime { minute },
      answer: (List.filled(7, Answer.yes) + [:no, :not_yet, :lost])[rng.below(10)],
      takes: pick_length(edit rng, [1, 5, 20, 45, 90]),
    })
  }

  changes
}

fn wary_script(edit rng: random.Rng) -> Script {
  var offices = List.filled_by(4, _ => wary_office(edit rng))
  for edit change in offices[2][1..] { change.loan = pick_amount(edit rng, [49.99, 50, 50, 200]) }
  for edit change in offices[3][1..] {
    change.buyer_fees = pick_amount(edit rng, [0, 0, 0.01, 1])
    change.payoff = pick_amount(edit rng, [0, 0, 0, 0.01, 100.01])
  }

  Script {
    buyer_signature: offices[0],
    seller_signature: offices[1],
    approval: offices[2],
    figures: offices[3],
  }
}

// A day on which every sale closes on its first confirmations, and the desk at the end of it.
fn good_day(edit rng: random.Rng) -> (DayFile, Desk) {
  loop {
    day = random_day(edit rng)
    file = DayFile { scripts: List.filled_by(day.sales.size, _ => wary_script(edit rng)), day }
    desk = runner.run(file)
    if desk.books.stages.all(stage => stage is :closed(_))
        and not desk.log.any(entry => entry.event is :renewing(_, _, _)) {
      return (file, desk)
    }
  }
}

fn original_causes(desk: Desk) -> List<Text> {
  Summary.new(desk).postponed.map(text => {
    text.lines().first_where(line => line.contains("Original cause")) else panic("none is named")
  })
}

test "if an uncertain closing is the only delay, every postponement is blamed on it" (seed: u64) {
  var rng = random.new(seed)
  (good, on_time) = good_day(edit rng)
  for _ in 0..20 {
    sale = rng.below(good.day.sales.size)
    :closed(given) = on_time.books.stages[sale] else panic("every sale closed")
    var file = copy good
    file.scripts[sale].closing = [
      Change {
        answer: [Answer.lost, :yes][rng.below(2)],
        takes: Length { minutes: 16 + rng.below(300) },
      },
      Change {
        from: ClockTime { minute: given.sent + 1 },
        answer: :yes,
        takes: Length { minutes: 5 },
      },
    ]

    for cause in original_causes(runner.run(file)) {
      expect cause.contains(": at {sale}, the closing was still uncertain at ")
    }
  }
}

test "if a late confirmation is the only delay, every postponement is blamed on it" (seed: u64) {
  var rng = random.new(seed)
  (good, _) = good_day(edit rng)
  for _ in 0..20 {
    sale = rng.below(good.day.sales.size)
    kinds = needed_by(good.day.sales[sale])
    kind = kinds[rng.below(kinds.size)]
    minutes = 61 + rng.below(240)
    stall = [Answer.not_yet, :lost, :yes][rng.below(3)]
    changes: List<Change> = if stall is :yes {
      [Change { takes: Length { minutes } }]
    } else {
      [Change { answer: stall }, Change { from: ClockTime { minute: 540 + minutes }, answer: :yes }]
    }

    var file = copy good
    edit script = file.scripts[sale]
    match kind {
      :buyer_signature => script.buyer_signature = changes
      :seller_signature => script.seller_signature = changes
      :approval => script.approval = changes
      :figures => script.figures = changes
    }

    for cause in original_causes(runner.run(file)) {
      expect cause.contains(": at {sale}, {kind.title} hadn't come by ")
    }
  }
}
