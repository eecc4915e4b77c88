// Runs generated days with slow offices, and compares all that the desk heard with a model. The
// model is told only when each request was sent, and works out the rest from the scripts.
import random
import ./audit { audit, pick_length, random_changes, random_day }
import ./day { Day, Minute, SaleId }
import ./day_file { DayFile }
import ./desk { Entry }
import ./ledger { Ledger }
import ./papers { Kind }
import ./plan { Plan }
import ./script { Answer, Script }
import ./watch { watch }

// The lengths are picked so that answers often meet each other, or a deadline, in one minute.
fn slow_day(edit rng: random.Rng) -> DayFile {
  day = Day { ..random_day(edit rng), patience: pick_length(edit rng, [1, 20, 60]).minutes }
  answers: List<Answer> = List.filled(12, Answer.yes) + [:not_yet, :not_yet, :lost, :lost, :no]
  scripts = List.filled_by(day.sales.size, _ => {
    var offices = List.filled_by(4, _ => {
      random_changes(edit rng, answers, [1, 5, 20, 21, 30, 45, 70, 125, 300])
    })

    for edit changes in offices {
      // No two changes last as long, so an expiry shows which of them an answer came from.
      for at, edit change in changes { change.lasts = pick_length(edit rng, [60 + at, 100 + at]) }
    }

    Script {
      buyer_signature: offices[0],
      seller_signature: offices[1],
      approval: offices[2],
      figures: offices[3],
      closing: random_changes(edit rng, [:yes, :yes, :lost], [5, 15, 90]),
    }
  })

  DayFile { day, scripts }
}

// For each sale, the minutes at which a sale of its group was instructed.
fn group_instructions(day: Day, log: [Entry]) -> Set<(SaleId, Minute)> {
  var books = Ledger.new(day), found = Set<(SaleId, Minute)>()
  for minute in log.chunks_by(entry => entry.at) {
    now = minute[0].at
    var instructed = List<SaleId>()
    for entry in minute {
      match entry.event {
        :heard(sale, _, :confirmed(confirmation)) => books.confirm(sale, confirmation)
        :heard(sale, kind, :refused(_)) => books.withdraw(sale, kind)
        :settled(sale, outcome) => books.settle(sale, outcome)
        :instructed(given) => instructed.push(given.sale)
        else => {}
      }
    }

    for group in Plan.new(books, now).groups {
      if not instructed.any(sale => group.turns.has(sale)) { continue }
      _ = books.instruct(group.turns, now)
      for sale, _ in group.turns { found.add((sale, now)) }
    }
  }

  found
}

type Word = yes(expires: Minute) | no | not_yet | no_answer

fn heard(log: [Entry], sale: SaleId, kind: Kind) -> List<(Minute, Word)> {
  log.filter_map(entry => {
    :heard(about, of, reply) = entry.event else return none
    word: Word = match reply {
      :confirmed(confirmation) => :yes(confirmation.expires)
      :refused(_) => :no
      :not_yet => :not_yet
      :no_answer => :no_answer
    }

    if (about, of) == (sale, kind) { (entry.at, word) } else { none }
  })
}

// What the log should say that the desk heard about one confirmation.
fn model(
  file: DayFile,
  sale: SaleId,
  kind: Kind,
  is_sent: fn(Minute) -> Bool,
  is_instructed: fn(Minute) -> Bool,
) -> List<(Minute, Word)> {
  var words = List<(Minute, Word)>(), out = List<Minute>()
  for now in file.day.opens..=file.day.cutoff {
    var answer: Word? = none, stall: Word? = none
    for sent in out {
      office = file.scripts[sale].confirming(kind, sent)
      deadline = min(sent + file.day.patience, file.day.cutoff)
      is_back = now == sent + office.takes
      if is_back and office.answer is :yes { answer = :yes(now + office.lasts) }
      if is_back and office.answer is :no { answer = :no }
      if office.answer is :not_yet and sent + office.takes <= deadline {
        if is_back { stall = :not_yet }
      } else if now == deadline {
        stall = :no_answer
      }
    }

    if answer is some(word) {
      words.push((now, word))
      out.clear()
    } else if stall is some(word) and words.last() is not some((_, :not_yet | :no_answer)) {
      words.push((now, word))
    }

    if is_instructed(now) { out.retain(sent => now < sent + file.day.patience) }
    if is_sent(now) { out.push(now) }
  }

  words
}

test "the first yes or no to any request that's out counts, however late it is" (seed: u64) {
  var rng = random.new(seed)
  for _ in 0..10 {
    file = slow_day(edit rng)
    run = watch(file)
    audit(run)
    instructed = group_instructions(file.day, run.desk.log)
    for sale in 0..file.day.sales.size {
      for kind in Kind.all {
        requests = run.requests(sale, kind)
        expected =
          model(file, sale, kind, now => requests.has(now), now => instructed.has((sale, now)))
        expect heard(run.desk.log, sale, kind) == expected
      }
    }
  }
}
