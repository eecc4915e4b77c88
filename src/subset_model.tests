// Compares the sales that close on generated days with a model that tries every subset of them.
import random
import ./day { Amount, Day }
import ./day_file { DayFile }
import ./generators { length, pick, random_day }
import ./runner
import ./script { Answer, Change, Script }

// Whether just these sales could all close: each paid for in some order, and every seller housed.
fn is_possible(day: Day, fees: [Int], chosen: [Int]) -> Bool {
  var cents = day.households.map(household => household.cash.units), left = copy chosen
  for _ in chosen {
    at = left.find_where(id => cents[id] + day.sales[id].loan.units >= 10_000 + fees[id])
      else return false
    cents[day.sales[left.remove(at)].seller] += 10_000
  }

  chosen.all(id => {
    seller = day.sales[id].seller
    day.households[seller].agrees_to_gap or seller >= day.sales.size or chosen.has(seller)
  })
}

fn compare_with_the_model(edit rng: random.Rng) {
  day = random_day(edit rng)
  fees = List.filled_by(day.sales.size, _ => rng.below(2))
  is_stalled = List.filled_by(day.sales.size, _ => rng.below(6) == 0)
  scripts = List.filled_by(day.sales.size, id => {
    stall = pick(edit rng, [Answer.no, :not_yet, :lost])
    Script {
      buyer_signature: [Change { answer: if is_stalled[id] { stall } else { :yes } }],
      seller_signature: [
        Change {
          takes: length(pick(edit rng, [1, 20, 60])),
          lasts: length(pick(edit rng, [95, 120])),
        },
      ],
      figures: [
        Change {
          buyer_fees: Amount.units(fees[id]),
          takes: length(pick(edit rng, [1, 20, 45])),
          lasts: length(pick(edit rng, [95, 120])),
        },
      ],
    }
  })

  // The model tries every subset of the sales.
  var best = List<Int>()
  for mask in 0..(1 << day.sales.size) {
    var chosen = List<Int>()
    for id in 0..day.sales.size {
      if (mask >> id) % 2 == 1 and not is_stalled[id] { chosen.push(id) }
    }

    if chosen.size > best.size and is_possible(day, fees, chosen) { best = chosen }
  }

  desk = runner.run(DayFile { day, scripts })
  for id, stage in desk.books.stages {
    expect (stage is :closed(_)) == best.has(id)
    if best.has(id) { continue }
    origin = desk.tracer.causes[id]?.origin else panic("a postponement has no cause")
    expect not best.has(origin.sale)
    if origin.trouble is not :buyer_short(_) | :circle(_) { expect is_stalled[origin.sale] }
  }
}

test "every sale that could close does, and the rest are blamed on a real obstacle" (seed: u64) {
  var rng = random.new(seed)
  for _ in 0..40 { compare_with_the_model(edit rng) }
}
