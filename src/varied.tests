// Audits generated days that vary what those in audit.tests hold still: the hours, the prices, the
// fees, the number of chains, and the order in which the households and the sales are listed.
import random
import ./audit { audit, expect_nobody_stranded }
import ./generators { varied_day }
import ./watch { watch }

const days_per_seed = 30

test "whatever the hours and the amounts, every instruction keeps the rules" (seed: u64) {
  var rng = random.new(seed)
  for _ in 0..days_per_seed { audit(watch(varied_day(edit rng, closings_go_well: false))) }
}

test "whatever the hours and the amounts, closings that go well strand nobody" (seed: u64) {
  var rng = random.new(seed)
  for _ in 0..days_per_seed {
    run = watch(varied_day(edit rng, closings_go_well: true))
    audit(run)
    expect_nobody_stranded(run.desk)
  }
}
