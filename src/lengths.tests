// Runs generated days with tight hours twice: once with every answer in a minute, and once with
// waits. Only the first run says whether a chain is too long.
import random
import ./day { Day, SaleId }
import ./day_file { DayFile }
import ./desk { Desk }
import ./file_values { ClockTime }
import ./generators { length, pick, random_day }
import ./runner
import ./samples { with_reserve }
import ./script { Answer, Change, Script }

const at_once = Change { takes: length(1) }

fn day_with_no_waits(edit rng: random.Rng, closings_take: [Int]) -> DayFile {
  cutoff = 540 + pick(edit rng, [60, 100, 140, 180])
  day = Day { ..random_day(edit rng), closing_time: 40, patience: 600, cutoff }
  scripts = List.filled_by(day.sales.size, _ => Script {
    buyer_signature: [at_once],
    seller_signature: [at_once],
    approval: [Change { ..at_once, loan: pick(edit rng, [49.99, 50, 50, 200]) }],
    figures: [
      Change {
        ..at_once,
        buyer_fees: pick(edit rng, [0, 0, 0.01, 1]),
        payoff: pick(edit rng, [0, 0, 0, 50, 100, 100.01]),
      },
    ],
    closing: [Change { takes: length(pick(edit rng, closings_take)) }],
  })

  var file = DayFile { day, scripts }
  for id in 0..day.households.size {
    file = with_reserve(file, id, pick(edit rng, [0, 1, 50, 100, 200, 200]))
    file.banks[id] = [Change { ..at_once, answer: if rng.below(8) == 0 { :no } else { :yes } }]
  }

  file
}

// Slows about one office or bank in three. The answers stay the same.
fn slow_down(edit rng: random.Rng, edit changes: List<Change>, takes: [Int]) {
  if rng.below(3) > 0 { return }
  changes[0].takes = length(pick(edit rng, takes))
  if rng.below(4) == 0 {
    changes.push(Change { from: ClockTime { minute: 570 }, answer: changes[0].answer else :yes })
    changes[0].answer = Answer.lost
  }
}

// Some figures lapse during a wait, and are renewed with other amounts.
fn with_waits(edit rng: random.Rng, take file: DayFile) -> DayFile {
  for _, edit bank in file.banks { slow_down(edit rng, edit bank, [5, 25, 70, 600]) }
  for edit script in file.scripts {
    if rng.below(2) == 0 { continue }
    slow_down(edit rng, edit script.seller_signature, [5, 25, 70])
    slow_down(edit rng, edit script.approval, [5, 25, 70])
    slow_down(edit rng, edit script.figures, [5, 25, 70, 600])
    if script.figures.size == 1 and rng.below(3) == 0 {
      script.figures[0].lasts = length(pick(edit rng, [45, 90]))
      script.figures.push(Change {
        from: ClockTime { minute: 541 },
        buyer_fees: pick(edit rng, [0, 1, 50]),
        payoff: pick(edit rng, [0, 100]),
      })
    }
  }

  file
}

// The minutes that the report gives, if it blames the chain's length for the sale in either line.
fn blamed_length(desk: Desk, sale: SaleId) -> Int? {
  if desk.books.stages[sale] is not :open { return none }
  origin = desk.tracer.causes[sale]?.origin else panic("a postponement has no cause")
  original = desk.tracer.delay_behind(desk.books, origin) else origin
  if original.trouble is :too_long(minutes) { minutes } else { none }
}

const days_per_seed = 100

test "a sale that closes with no waits is never blamed on its chain's length" (seed: u64) {
  var rng = random.new(seed)
  for _ in 0..days_per_seed {
    file = day_with_no_waits(edit rng, closings_take: [1, 5, 25, 40])
    prompt = runner.run(file)
    slow = runner.run(with_waits(edit rng, file))
    for sale, stage in prompt.books.stages {
      if stage is :closed(_) { expect blamed_length(slow, sale) is none }
    }
  }
}

// A circle is left out, since it's blamed as one for as long as it waits to be started.
test "a row that's too long anyway is blamed for the same minutes, however late its banks" (
  seed: u64,
) {
  var rng = random.new(seed)
  for _ in 0..days_per_seed {
    var file = day_with_no_waits(edit rng, closings_take: [1])
    if file.day.sales.size == file.day.households.size { continue }

    prompt = runner.run(file)
    for _, edit bank in file.banks { slow_down(edit rng, edit bank, [5, 25, 70, 600]) }
    slow = runner.run(file)

    // A refusal that the desk never hears is just a wait.
    refusals =
      [prompt, slow].map(desk => desk.books.reserves.count(one => one.standing is :refused(_, _)))
    if refusals[0] != refusals[1] { continue }
    for sale in 0..file.day.sales.size {
      expect blamed_length(slow, sale) == blamed_length(prompt, sale)
    }
  }
}
