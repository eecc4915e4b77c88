import random
import ./audit { audit }
import ./day { Day }
import ./day_file { DayFile }
import ./file_values { Length }
import ./runner
import ./samples { row_file, scripted }
import ./script { Change }
import ./varied { pick }
import ./watch { watch }

test "offices that are slower than the desk's patience get a last round too" {
  // Each is good for a start within five minutes of its coming, and each request becomes overdue.
  first = scripted(row_file("rpp"), 0, `{"figures": [{"takes": "65m", "lasts": "20m"}]}`)
  file = scripted(first, 1, `{"figures": [{"takes": "70m", "lasts": "35m"}]}`)
  expect runner.run(file).books.stages is [:closed(_), :closed(_)]
}

// A group whose offices always say yes at the same pace. Each confirmation lasts through its sale's
// turn, but many have little to spare. Also returns whether the notes promise that it closes.
fn short_lived_day(edit rng: random.Rng) -> (DayFile, Bool) {
  var file = row_file(["rp", "rpp", "rppp"][rng.below(3)]), stale_count = 0, slowest = 0
  file.day = Day { ..file.day, patience: pick(edit rng, [1, 20, 60, 600]) }
  for turn, edit script in file.scripts {
    offices: List<List<Change>> = List.filled_by(3, _ => {
      takes = 1 + rng.below(90)
      spare = pick(edit rng, [0, 1, 5, 20, 50, 600, 600, 600])
      slowest = max(slowest, takes)
      if spare < takes { stale_count += 1 }
      lasts = 15 * (turn + 1) + spare
      [Change { takes: Length { minutes: takes }, lasts: Length { minutes: lasts } }]
    })

    script.buyer_signature = offices[0]
    script.seller_signature = offices[1]
    script.figures = offices[2]
  }

  // An open question in NOTES.md covers just one that goes stale, with a slow office.
  (file, stale_count != 1 or slowest <= file.day.patience)
}

test "if the offices keep their pace, short-lived confirmations meet in the end" (seed: u64) {
  var rng = random.new(seed)
  for _ in 0..10 {
    (file, is_promised) = short_lived_day(edit rng)
    run = watch(file)
    audit(run)
    if is_promised {
      expect run.desk.books.stages.all(stage => stage is :closed(_))
    }
  }
}
