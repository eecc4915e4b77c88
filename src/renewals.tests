// Runs generated days on which a group is often freed while one of its renewals is out.
import random
import ./audit { audit, expect_nobody_stranded, pick_amount, pick_length }
import ./day_file { DayFile }
import ./file_values { ClockTime, Length }
import ./samples { row_file }
import ./script { Answer, Change }
import ./watch { watch }

// A slow buyer holds the group for a while, and any renewal of the figures may sink it.
// Each closing takes all of its time, so an answer has every chance to come between two of them.
fn held_group(edit rng: random.Rng) -> DayFile {
  (letters, is_ring) =
    [("rpp", false), ("rppp", false), ("rpp", true), ("rprp", true)][rng.below(4)]
  var file = row_file(letters, is_ring)
  for edit script in file.scripts {
    script.closing = [Change { takes: Length { minutes: 15 } }]
    script.figures = [
      Change {
        takes: pick_length(edit rng, [10, 20, 45]),
        lasts: pick_length(edit rng, [90, 120, 600]),
      },
      Change {
        from: ClockTime { minute: 541 },
        answer: [Answer.yes, :yes, :no, :not_yet, :lost][rng.below(5)],
        takes: pick_length(edit rng, [10, 20, 45, 70]),
        buyer_fees: pick_amount(edit rng, [0, 0.01]),
      },
    ]
  }

  held = rng.below(file.scripts.size)
  file.scripts[held].buyer_signature = [Change { takes: Length { minutes: 1 + rng.below(150) } }]
  file
}

test "a renewal that goes wrong never leaves a group half closed" (seed: u64) {
  var rng = random.new(seed)
  for _ in 0..20 {
    run = watch(held_group(edit rng))
    expect_nobody_stranded(run.desk)
    audit(run)
  }
}
