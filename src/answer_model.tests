// Runs generated days with slow offices, and compares all that the desk heard with a model. The
// model is told only when each request was sent, and works out the rest from the scripts.
import random
import ./auditor { audit }
import ./day { Day, Minute, Sale, SaleId }
import ./day_file { DayFile }
import ./desk { Entry }
import ./file_values { ClockTime }
import ./generators { confirming_offices, length, pick, random_changes, random_day }
import ./ledger { Ledger }
import ./papers { Kind, Refusal }
import ./plan { Plan }
import ./samples { row_file }
import ./script { Answer, Change }
import ./watch { Watched, scripted_reply, watch }

// The lengths are picked so that answers often meet each other, or a deadline, in one minute.
fn slow_day(edit rng: random.Rng) -> DayFile {
  day = Day { ..random_day(edit rng), patience: pick(edit rng, [1, 20, 60]) }
  answers: List<Answer> = List.filled(12, Answer.yes) + [:not_yet, :not_yet, :lost, :lost, :no]
  scripts = List.filled_by(day.sales.size, _ => {
    var script = confirming_offices(_ => {
      var changes = random_changes(edit rng, answers, [1, 5, 20, 21, 30, 45, 70, 125, 300])

      // No two changes last as long, so an expiry shows which of them an answer came from.
      for at, edit change in changes { change.lasts = length(pick(edit rng, [60 + at, 100 + at])) }
      changes
    })

    script.closing = random_changes(edit rng, [:yes, :yes, :lost], [5, 15, 90])
    script
  })

  DayFile { day, scripts }
}

// For each sale, the minutes at which a sale of its group was instructed.
fn group_instructions(day: Day, log: [Entry]) -> Set<(SaleId, Minute)> {
  var books = Ledger.new(day), found = Set<(SaleId, Minute)>()
  for minute in log.chunks_by(entry => entry.at) {
    now = minute[0].at
    var instructed = List<SaleId>()
    for entry in minute {
      match entry.event {
        :heard(sale, _, :confirmed(confirmation)) => books.confirm(sale, confirmation)
        :heard(sale, kind, :refused(reason)) => books.record_refusal(sale, Refusal { kind, reason })
        :settled(sale, outcome) => books.settle(sale, outcome)
        :instructed(given) => instructed.push(given.sale)
        else => {}
      }
    }

    for group in Plan.new(books, now).groups {
      if not instructed.any(sale => group.turns.has(sale)) { continue }
      _ = books.instruct(group.turns, now)
      for sale, _ in group.turns { found.add((sale, now)) }
    }
  }

  found
}

type Word = yes(expires: Minute) | no | not_yet | no_answer

fn heard(log: [Entry], sale: SaleId, kind: Kind) -> List<(Minute, Word)> {
  log.filter_map(entry => {
    :heard(about, of, reply) = entry.event else return none
    word: Word = match reply {
      :confirmed(confirmation) => :yes(confirmation.expires)
      :refused(_) => :no
      :not_yet => :not_yet
      :no_answer => :no_answer
    }

    if (about, of) == (sale, kind) { (entry.at, word) } else { none }
  })
}

// What the log should say that the desk heard about one confirmation.
fn model(
  file: DayFile,
  sale: SaleId,
  kind: Kind,
  is_sent: fn(Minute) -> Bool,
  is_instructed: fn(Minute) -> Bool,
) -> List<(Minute, Word)> {
  var words = List<(Minute, Word)>(), out = List<Minute>()
  for now in file.day.opens..=file.day.cutoff {
    var answer: Word? = none, stall: Word? = none
    for sent in out {
      office = file.scripts[sale].confirming(kind, sent)
      deadline = min(sent + file.day.patience, file.day.cutoff)
      is_back = now == sent + office.takes
      if is_back and office.answer is :yes { answer = :yes(now + office.lasts) }
      if is_back and office.answer is :no { answer = :no }
      if office.answer is :not_yet and sent + office.takes <= deadline {
        if is_back { stall = :not_yet }
      } else if now == deadline {
        stall = :no_answer
      }
    }

    if answer is some(word) {
      words.push((now, word))
      out.clear()
    } else if stall is some(word) and words.last() is not some((_, :not_yet | :no_answer)) {
      words.push((now, word))
    }

    if is_instructed(now) { out.retain(sent => now < sent + file.day.patience) }
    if is_sent(now) { out.push(now) }
  }

  words
}

test "the first yes or no to any request that's out counts, however late it is" (seed: u64) {
  var rng = random.new(seed)
  for _ in 0..10 {
    file = slow_day(edit rng)
    run = watch(file)
    audit(run)
    instructed = group_instructions(file.day, run.desk.log)
    for sale in 0..file.day.sales.size {
      for kind in Kind.all {
        requests = run.requests(sale, kind)
        expected =
          model(file, sale, kind, now => requests.has(now), now => instructed.has((sale, now)))
        expect heard(run.desk.log, sale, kind) == expected
      }
    }
  }
}

// An office that never says no, and may answer in the last minute that leaves time to close, or the
// one after. Its yes lasts all day, but it may first give one that's of no use and has to be
// renewed.
fn slow_office(edit rng: random.Rng, minutes_to_last_start: Int) -> List<Change> {
  if rng.below(3) > 0 { return [] }
  takes = [5, 21, 70, 125, 300, minutes_to_last_start, minutes_to_last_start + 1]
  var changes = random_changes(edit rng, [:yes, :yes, :yes, :not_yet, :lost], takes)
  if not changes.is_empty() and rng.below(3) == 0 {
    for edit change in changes { change.from = ClockTime { minute: change.from.minute + 1 } }
    changes[0].lasts = length(24 * 60)
    changes.insert(0, Change { lasts: length(1) })
  }

  changes
}

// When the offices had given every yes that the day needs, whether or not the desk took them in.
fn last_yes(run: Watched) -> Minute? {
  var last = run.file.day.opens
  for (sale, kind), requests in run.sent.requests {
    yeses = requests.filter_map(sent => {
      (reply, at) = scripted_reply(run.file, sale, kind, sent)
      if reply is :confirmed(given) and given.expires > run.file.day.cutoff { at } else { none }
    })

    last = max(last, try yeses.min())
  }

  last
}

test "a group starts in the minute of its last yes, if that leaves time to close" (seed: u64) {
  var rng = random.new(seed)
  for _ in 0..10 {
    var file = row_file(pick(edit rng, ["rp", "rpp", "rppp"]))
    file.day = Day {
      ..file.day,
      patience: pick(edit rng, [1, 20, 60]),
      sales: file.day.sales.map(sale => Sale { ..sale, loan: 50 }),
    }

    last_start = file.day.cutoff - 15 * file.day.sales.size
    for edit script in file.scripts {
      script = confirming_offices(_ => slow_office(edit rng, last_start - file.day.opens))
    }

    run = watch(file)
    audit(run)
    if last_yes(run) is some(minute) and minute <= last_start {
      expect run.sent.instructions.first()?.0 == minute
      expect run.desk.books.stages.all(stage => stage is :closed(_))
    } else {
      expect run.sent.instructions.is_empty()
    }
  }
}
