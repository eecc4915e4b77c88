// Audits generated days that vary what those in audit.tests hold still: the hours, the prices, the
// fees, the number of chains, and the order in which the households and the sales are listed.
import random
import ./audit { audit, expect_nobody_stranded, pick_length }
import ./day { Amount, Day, Household, Sale }
import ./day_file { DayFile }
import ./file_values { ClockTime }
import ./script { Answer, Change, Script }
import ./watch { watch }

pub fn pick(edit rng: random.Rng, numbers: [Int]) -> Int { numbers[rng.below(numbers.size)] }

// Who buys from whom, in one or two rows or rings.
fn random_pairs(edit rng: random.Rng, household_count: Int) -> List<(Int, Int)> {
  var ids = List.filled_by(household_count, id => id), pairs = List<(Int, Int)>()
  rng.shuffle(edit ids)
  for chain in ids.chunks(max(2 + rng.below(6), household_count / 2)) {
    for at in 1..chain.size { pairs.push((chain[at - 1], chain[at])) }
    if chain.size > 1 and rng.below(3) == 0 { pairs.push((chain[chain.size - 1], chain[0])) }
  }

  rng.shuffle(edit pairs)
  pairs
}

// A day whose offices all say yes at once. Most households have just the cash that they need, with
// or without their proceeds, and a few are a cent short.
pub fn steady_day(edit rng: random.Rng) -> DayFile {
  var households = List.filled_by(2 + rng.below(6), id => Household {
    name: "Household {id}",
    cash: 0,
    agrees_to_gap: rng.below(4) == 0,
  })

  var sales = List<Sale>(), scripts = List<Script>()
  var costs = List.filled(households.size, 0), proceeds = List.filled(households.size, 0)
  for id, (buyer, seller) in random_pairs(edit rng, households.size) {
    price = pick(edit rng, [0, 9_999, 9_999, 25_000, 25_000, 123_456, 123_456, 98_765_432_109_876])
    loan = pick(edit rng, [0, 0, 0, price / 2, price / 2, price + 500])
    approved = max(loan + pick(edit rng, [0, 0, -1, 700]), 0)
    buyer_fees = pick(edit rng, [0, 1, 1_234])
    seller_fees = pick(edit rng, [0, 2, 4_321])
    payoff = pick(edit rng, [0, 0, 0, price / 3, price / 3, price + 3])

    costs[buyer] = max(price + buyer_fees - min(approved, loan), 0)
    proceeds[seller] = price - payoff - seller_fees
    households[buyer].purchase = id
    households[seller].sale = id
    sales.push(Sale {
      home: "Lot {id}",
      buyer,
      seller,
      price: Amount.units(price),
      loan: Amount.units(loan),
    })

    scripts.push(Script {
      approval: [Change { loan: if approved == loan { none } else { Amount.units(approved) } }],
      figures: [
        Change {
          buyer_fees: Amount.units(buyer_fees),
          seller_fees: Amount.units(seller_fees),
          payoff: Amount.units(payoff),
        },
      ],
    })
  }

  for id, edit household in households {
    counted = if rng.below(5) == 0 { min(proceeds[id], 0) } else { proceeds[id] }
    spare = pick(edit rng, [0, 0, 0, 0, 0, 0, 0, 1, 1, 1, 5_000, -1])
    household.cash = Amount.units(max(costs[id] - counted + spare, 0))
  }

  opens = pick(edit rng, [0, 487, 1_139])
  day = Day {
    opens,
    cutoff: opens + pick(edit rng, [60, 170, 300, 300]),
    closing_time: pick_length(edit rng, [1, 7, 7, 15, 40]).minutes,
    patience: pick_length(edit rng, [1, 20, 60, 600]).minutes,
    households,
    sales,
  }

  DayFile { day, scripts }
}

// Keeps an office's first amounts, and has it change its answers and its pace up to twice.
fn unsettle(
  edit rng: random.Rng,
  edit changes: List<Change>,
  day: Day,
  answers: [Answer],
  takes: [Int],
) {
  count = rng.below(4)
  var minute = day.opens
  for at in 0..count {
    if at == changes.size { changes.push(Change { from: ClockTime { minute } }) }
    changes[at].answer = answers[rng.below(answers.size)]
    changes[at].takes = pick_length(edit rng, takes)
    minute += 1 + rng.below((day.cutoff - day.opens) / 3)
  }
}

fn nudged(edit rng: random.Rng, amount: Amount) -> Amount? {
  if rng.below(4) > 0 { return none }
  Amount.units(max(amount.units + pick(edit rng, [-1, 1, 5_000]), 0))
}

pub fn fickle_day(edit rng: random.Rng, closings_go_well: Bool) -> DayFile {
  DayFile { day, scripts: steady, banks: _ } = steady_day(edit rng)
  allowed = day.closing_time
  answers: List<Answer> = List.filled(20, Answer.yes) + [:not_yet, :not_yet, :lost, :no]
  var scripts = List<Script>()
  for id, script in steady {
    var offices = [script.buyer_signature, script.seller_signature, script.approval, script.figures]
    for edit changes in offices {
      unsettle(edit rng, edit changes, day, answers, [1, 5, 20, 45])
      for edit change in changes {
        change.lasts = pick_length(edit rng, [2 * allowed, 3 * allowed + 20, 100, 600])
      }
    }

    first = script.figures[0]
    for edit change in offices[2][1..] { change.loan = nudged(edit rng, day.sales[id].loan) }
    for edit change in offices[3][1..] {
      change.buyer_fees = nudged(edit rng, first.buyer_fees else 0)
      change.seller_fees = nudged(edit rng, first.seller_fees else 0)
      change.payoff = nudged(edit rng, first.payoff else 0)
    }

    var closing: List<Change> = [Change { takes: pick_length(edit rng, [1, allowed]) }]
    if closings_go_well {
      unsettle(edit rng, edit closing, day, [:yes], [1, allowed / 2 + 1, allowed])
    } else {
      outcomes: List<Answer> = [:yes, :yes, :yes, :lost, :lost, :no]
      unsettle(edit rng, edit closing, day, outcomes, [1, allowed, allowed + 1, 90, 200, 600])
    }

    scripts.push(Script {
      buyer_signature: offices[0],
      seller_signature: offices[1],
      approval: offices[2],
      figures: offices[3],
      closing,
    })
  }

  DayFile { day, scripts }
}

const days_per_seed = 30

test "whatever the hours and the amounts, every instruction keeps the rules" (seed: u64) {
  var rng = random.new(seed)
  for _ in 0..days_per_seed { audit(watch(fickle_day(edit rng, closings_go_well: false))) }
}

test "whatever the hours and the amounts, closings that go well strand nobody" (seed: u64) {
  var rng = random.new(seed)
  for _ in 0..days_per_seed {
    run = watch(fickle_day(edit rng, closings_go_well: true))
    audit(run)
    expect_nobody_stranded(run.desk)
  }
}
