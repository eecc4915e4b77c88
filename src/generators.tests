// Generates days for the tests of several modules. A day that only one file needs is made there.
import random
import ./day { Amount, Day, Household, Sale }
import ./day_file { DayFile }
import ./file_values { ClockTime, Length }
import ./papers { Kind }
import ./script { Answer, Change, Script }

pub fn pick<T: Copy>(edit rng: random.Rng, choices: [T]) -> T {
  rng.choice(choices) else panic("there's something to pick from")
}

pub fn length(minutes: Int) -> Length { Length { minutes } }

// A script for the four offices that confirm a sale. Its closing goes as usual.
pub fn confirming_offices(changes_for: fn(Kind) -> List<Change>) -> Script {
  Script {
    buyer_signature: changes_for(:buyer_signature),
    seller_signature: changes_for(:seller_signature),
    approval: changes_for(:approval),
    figures: changes_for(:figures),
  }
}

// Up to six households in a row or a ring, each buying the next one's home. Every home costs 100,
// and the other amounts are picked to land on either side of that by a cent.
pub fn random_day(edit rng: random.Rng) -> Day {
  count = 2 + rng.below(5)
  sale_count = count - rng.below(2)
  var households = List<Household>(), sales = List<Sale>()
  for id in 0..count {
    previous = (id + count - 1) % count
    households.push(Household {
      name: "{id}",
      cash: pick(edit rng, if id == 0 { [100.01, 100.01, 100, 0] } else { [0, 0.01, 50, 100.01] }),
      agrees_to_gap: rng.below(3) == 0,
      sale: if previous < sale_count { previous } else { none },
      purchase: if id < sale_count { id } else { none },
    })
  }

  for id in 0..sale_count {
    loan: Amount = pick(edit rng, [0, 50])
    sales.push(Sale { home: "{id}", buyer: id, seller: (id + 1) % count, price: 100, loan })
  }

  Day { opens: 540, cutoff: 840, closing_time: 15, patience: 60, households, sales }
}

// An office that changes its ways up to twice. `answers` is what it may say.
pub fn random_changes(edit rng: random.Rng, answers: [Answer], takes: [Int]) -> List<Change> {
  var changes = List<Change>(), minute = 540
  for _ in 0..rng.below(4) {
    changes.push(Change {
      from: ClockTime { minute },
      answer: pick(edit rng, answers),
      takes: length(pick(edit rng, takes)),
    })

    minute += 1 + rng.below(150)
  }

  changes
}

fn fickle_script(edit rng: random.Rng, closings_go_well: Bool) -> Script {
  answers: List<Answer> = List.filled(12, Answer.yes) + [:not_yet, :not_yet, :lost, :no]
  var script = confirming_offices(_ => {
    var changes = random_changes(edit rng, answers, [1, 5, 20, 45])
    for edit change in changes { change.lasts = length(pick(edit rng, [30, 60, 100, 600])) }
    changes
  })

  for edit change in script.approval { change.loan = pick(edit rng, [49.99, 50, 50, 200]) }
  for edit change in script.figures {
    change.buyer_fees = pick(edit rng, [0, 0, 0.01])
    change.payoff = pick(edit rng, [0, 0, 0, 0.01, 50, 100.01])
  }

  script.closing = if closings_go_well {
    random_changes(edit rng, [:yes], [1, 5, 15])
  } else {
    random_changes(edit rng, [:yes, :yes, :yes, :lost, :no], [5, 15, 16, 90, 600])
  }

  script
}

// A `random_day` whose offices change their answers, their pace and their amounts.
pub fn one_price_day(edit rng: random.Rng, closings_go_well: Bool) -> DayFile {
  day = random_day(edit rng)
  DayFile {
    scripts: List.filled_by(day.sales.size, _ => fickle_script(edit rng, closings_go_well)),
    day,
  }
}

// Who buys from whom, in one or two rows or rings.
fn random_pairs(edit rng: random.Rng, household_count: Int) -> List<(Int, Int)> {
  var ids = List.filled_by(household_count, id => id), pairs = List<(Int, Int)>()
  rng.shuffle(edit ids)
  for chain in ids.chunks(max(2 + rng.below(6), household_count / 2)) {
    for at in 1..chain.size { pairs.push((chain[at - 1], chain[at])) }
    if chain.size > 1 and rng.below(3) == 0 { pairs.push((chain[chain.size - 1], chain[0])) }
  }

  rng.shuffle(edit pairs)
  pairs
}

// A day whose offices all say yes at once. Most households have just the cash that they need, with
// or without their proceeds, and a few are a cent short.
pub fn steady_day(edit rng: random.Rng) -> DayFile {
  var households = List.filled_by(2 + rng.below(6), id => Household {
    name: "Household {id}",
    cash: 0,
    agrees_to_gap: rng.below(4) == 0,
  })

  var sales = List<Sale>(), scripts = List<Script>()
  var costs = List.filled(households.size, 0), proceeds = List.filled(households.size, 0)
  for id, (buyer, seller) in random_pairs(edit rng, households.size) {
    price = pick(edit rng, [0, 9_999, 9_999, 25_000, 25_000, 123_456, 123_456, 98_765_432_109_876])
    loan = pick(edit rng, [0, 0, 0, price / 2, price / 2, price + 500])
    approved = max(loan + pick(edit rng, [0, 0, -1, 700]), 0)
    buyer_fees = pick(edit rng, [0, 1, 1_234])
    seller_fees = pick(edit rng, [0, 2, 4_321])
    payoff = pick(edit rng, [0, 0, 0, price / 3, price / 3, price + 3])

    costs[buyer] = max(price + buyer_fees - min(approved, loan), 0)
    proceeds[seller] = price - payoff - seller_fees
    households[buyer].purchase = id
    households[seller].sale = id
    sales.push(Sale {
      home: "Lot {id}",
      buyer,
      seller,
      price: Amount.units(price),
      loan: Amount.units(loan),
    })

    scripts.push(Script {
      approval: [Change { loan: if approved == loan { none } else { Amount.units(approved) } }],
      figures: [
        Change {
          buyer_fees: Amount.units(buyer_fees),
          seller_fees: Amount.units(seller_fees),
          payoff: Amount.units(payoff),
        },
      ],
    })
  }

  for id, edit household in households {
    counted = if rng.below(5) == 0 { min(proceeds[id], 0) } else { proceeds[id] }
    spare = pick(edit rng, [0, 0, 0, 0, 0, 0, 0, 1, 1, 1, 5_000, -1])
    household.cash = Amount.units(max(costs[id] - counted + spare, 0))
  }

  opens = pick(edit rng, [0, 487, 1_139])
  day = Day {
    opens,
    cutoff: opens + pick(edit rng, [60, 170, 300, 300]),
    closing_time: pick(edit rng, [1, 7, 7, 15, 40]),
    patience: pick(edit rng, [1, 20, 60, 600]),
    households,
    sales,
  }

  DayFile { day, scripts }
}

// Keeps an office's first amounts, and has it change its answers and its pace up to twice.
fn unsettle(
  edit rng: random.Rng,
  edit changes: List<Change>,
  day: Day,
  answers: [Answer],
  takes: [Int],
) {
  count = rng.below(4)
  var minute = day.opens
  for at in 0..count {
    if at == changes.size { changes.push(Change { from: ClockTime { minute } }) }
    changes[at].answer = pick(edit rng, answers)
    changes[at].takes = length(pick(edit rng, takes))
    minute += 1 + rng.below((day.cutoff - day.opens) / 3)
  }
}

fn nudged(edit rng: random.Rng, amount: Amount) -> Amount? {
  if rng.below(4) > 0 { return none }
  Amount.units(max(amount.units + pick(edit rng, [-1, 1, 5_000]), 0))
}

// A `steady_day` whose offices change. It varies what `one_price_day` holds still: the hours,
// the prices, the fees, the number of chains, and the order in which everything is listed.
pub fn varied_day(edit rng: random.Rng, closings_go_well: Bool) -> DayFile {
  var file = steady_day(edit rng)
  day = copy file.day
  allowed = day.closing_time
  answers: List<Answer> = List.filled(20, Answer.yes) + [:not_yet, :not_yet, :lost, :no]
  for id, edit script in file.scripts {
    steady = copy script
    script = confirming_offices(kind => {
      var changes = List<Change>()
      if kind is :approval { changes = steady.approval }
      if kind is :figures { changes = steady.figures }
      unsettle(edit rng, edit changes, day, answers, [1, 5, 20, 45])
      for edit change in changes {
        change.lasts = length(pick(edit rng, [2 * allowed, 3 * allowed + 20, 100, 600]))
      }

      changes
    })

    first = steady.figures[0]
    for edit change in script.approval[1..] { change.loan = nudged(edit rng, day.sales[id].loan) }
    for edit change in script.figures[1..] {
      change.buyer_fees = nudged(edit rng, first.buyer_fees else 0)
      change.seller_fees = nudged(edit rng, first.seller_fees else 0)
      change.payoff = nudged(edit rng, first.payoff else 0)
    }

    script.closing = [Change { takes: length(pick(edit rng, [1, allowed])) }]
    if closings_go_well {
      unsettle(edit rng, edit script.closing, day, [:yes], [1, allowed / 2 + 1, allowed])
    } else {
      outcomes: List<Answer> = [:yes, :yes, :yes, :lost, :lost, :no]
      unsettle(edit rng, edit script.closing, day, outcomes, [
        1,
        allowed,
        allowed + 1,
        90,
        200,
        600,
      ])
    }
  }

  file
}

// Gives most households a reserve, and a bank that changes its ways up to twice. Some lose cash.
fn with_reserves(edit rng: random.Rng, take file: DayFile) -> DayFile {
  var households = copy file.day.households
  answers: List<Answer> = List.filled(5, Answer.yes) + [:lost, :lost, :no]
  for id, edit household in households {
    lost = pick(edit rng, [0, 0, 0, 1, 5_000, household.cash.units])
    household.cash = Amount.units(max(household.cash.units - lost, 0))
    plenty = 100_000_000_000_000
    household.reserve =
      Amount.units(pick(edit rng, [0, 1, lost, 5_000, 10_001, plenty, plenty, plenty]))

    var changes = List<Change>(), minute = file.day.opens
    for _ in 0..rng.below(4) {
      changes.push(Change {
        from: ClockTime { minute },
        answer: pick(edit rng, answers),
        takes: length(pick(edit rng, [1, 5, 20, 45, 70, 150, 300])),
      })

      minute += 1 + rng.below(90)
    }

    file.banks[id] = changes
  }

  file.day = Day { ..file.day, households }
  file
}

// Days of both kinds: at one price, and with varied hours and amounts.
pub fn day_with_reserves(edit rng: random.Rng, closings_go_well: Bool) -> DayFile {
  file = if rng.below(2) == 0 {
    one_price_day(edit rng, closings_go_well)
  } else {
    varied_day(edit rng, closings_go_well)
  }

  with_reserves(edit rng, file)
}

// A day of any kind, and the same day with most of its households asking to be paid out.
pub fn pair_of_days(edit rng: random.Rng) -> (DayFile, DayFile) {
  closings_go_well = rng.below(3) == 0
  plain = match rng.below(4) {
    0 => steady_day(edit rng)
    1 => varied_day(edit rng, closings_go_well)
    else => day_with_reserves(edit rng, closings_go_well)
  }

  var households = copy plain.day.households
  for edit household in households { household.pay_out = rng.below(5) > 0 }
  (plain, DayFile { ..plain, day: Day { ..plain.day, households } })
}
