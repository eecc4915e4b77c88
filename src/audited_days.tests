// Runs each kind of generated day past the auditor.
import random
import ./auditor { audit, expect_nobody_stranded }
import ./day_file { DayFile }
import ./file_values { ClockTime }
import ./generators { day_with_reserves, length, one_price_day, pick, varied_day }
import ./samples { row_file, with_reserve }
import ./script { Change }
import ./watch { watch }

// The harmful cases need several offices to misbehave at just the wrong moment, so try many days.
const one_price_days_per_seed = 40
const days_per_seed = 30

test "whatever the offices do, every instruction keeps the rules" (seed: u64) {
  var rng = random.new(seed)
  for _ in 0..one_price_days_per_seed {
    audit(watch(one_price_day(edit rng, closings_go_well: false)))
  }
}

test "if every closing succeeds on time, nobody is left without a home unwillingly" (seed: u64) {
  var rng = random.new(seed)
  for _ in 0..one_price_days_per_seed {
    run = watch(one_price_day(edit rng, closings_go_well: true))
    audit(run)
    expect_nobody_stranded(run.desk)
  }
}

test "whatever the hours and the amounts, every instruction keeps the rules" (seed: u64) {
  var rng = random.new(seed)
  for _ in 0..days_per_seed { audit(watch(varied_day(edit rng, closings_go_well: false))) }
}

test "whatever the hours and the amounts, closings that go well strand nobody" (seed: u64) {
  var rng = random.new(seed)
  for _ in 0..days_per_seed {
    run = watch(varied_day(edit rng, closings_go_well: true))
    audit(run)
    expect_nobody_stranded(run.desk)
  }
}

test "whatever the offices and the banks do, the desk makes just the calls that are due" (
  seed: u64,
) {
  var rng = random.new(seed)
  for _ in 0..days_per_seed {
    audit(watch(day_with_reserves(edit rng, closings_go_well: false)))
  }
}

test "whatever the banks do, closings that go well strand nobody" (seed: u64) {
  var rng = random.new(seed)
  for _ in 0..days_per_seed {
    run = watch(day_with_reserves(edit rng, closings_go_well: true))
    audit(run)
    expect_nobody_stranded(run.desk)
  }
}

// A row or a ring whose first figures leave households a dollar short. The renewed ones don't, so
// it starts at 09:12 with top-ups on their way. Any further renewal is refused.
fn day_of_needless_top_ups(edit rng: random.Rng) -> DayFile {
  var file = row_file("r".repeat(3 + rng.below(4)), is_ring: rng.below(2) == 0)
  for id, edit script in file.scripts {
    script.closing = [Change { takes: length(pick(edit rng, [1, 10, 15, 15])) }]
    script.figures = [
      Change {
        buyer_fees: if id == 0 or rng.below(6) == 0 { 0 } else { 1 },
        payoff: 100,
        lasts: length(1),
      },
      Change {
        from: ClockTime { minute: 541 },
        payoff: 0,
        lasts: length(15 * (id + 1 + rng.below(4))),
      },
      Change { from: ClockTime { minute: 550 }, answer: :no },
    ]
  }

  for id in 0..file.day.households.size {
    file = with_reserve(file, id, 1, "[\{\"takes\": \"{8 + rng.below(60)}m\"}]")
  }

  file
}

test "a top-up that arrives halfway up a group strands nobody" (seed: u64) {
  var rng = random.new(seed)
  for _ in 0..days_per_seed {
    run = watch(day_of_needless_top_ups(edit rng))
    audit(run)
    expect_nobody_stranded(run.desk)
  }
}
