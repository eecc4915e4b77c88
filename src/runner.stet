// Runs the day. Each of the desk's errands gets a task of its own, so a slow office holds up nobody
// else, and only the desk's task touches the books.
import queue
import tasks
import ./day { Day }
import ./day_file { DayFile }
import ./desk { Desk, Errand, News }
import ./offices { Offices }
import ./simulation { Mail, Mailbag, Simulation }
import ./timeline { DayClock, Timeline, next_minute }

shared port Inbox = Tray { put, take_all }

type Tray { news: List<News> = [] }

fn Tray.put(edit self, take item: News) { @news.push(item) }

fn Tray.take_all(edit self) -> List<News> { replace(edit @news, []) }

// Even if a task panics, the clock mustn't go on waiting for it.
unique type RunningTask {} cleanup Timeline.end_task()

// Runs the day against its scripts.
pub fn run(file: DayFile) -> Desk {
  with Timeline = DayClock.new(file.day.opens), Mail = Mailbag.new() {
    with Offices =
        (Simulation { sales: file.day.sales, scripts: file.scripts, banks: file.banks }) {
      run_day(file.day)
    }
  }
}

// Returns the desk as it stands at the end of the day.
pub fn run_day(day: Day) -> Desk {
  claim never uses Offices.close except [carry_out]
  claim never uses Offices.call_bank except [carry_out]

  var desk = Desk.new(day)
  with Inbox = Tray {} {
    queue.Queue<Errand>.new(64).feed_workers(
      max_tasks: tasks.unlimited,
      start => work_until_done(edit desk, start),
      errand => {
        _running = RunningTask {}
        Inbox.put(carry_out(errand))
      },
    )
  }

  desk
}

fn work_until_done(edit desk: Desk, start: fn(take Errand) -> Bool) {
  loop {
    now = Timeline.now()
    var news = Inbox.take_all()
    for late in Offices.late_replies() {
      news.push(:reply(late.sale, late.kind, late.sent, late.reply))
    }

    errands = desk.step(news, now)
    if errands.is_empty() and Timeline.has_no_tasks() and not desk.has_more_to_do(now) { return }
    for errand in errands {
      Timeline.add_task()
      if not start(errand) { panic("nothing cancels the desk during the day") }
    }

    next_minute()
  }
}

// A call that breaks says nothing about what the office did, so it counts as no answer.
fn carry_out(errand: Errand) -> News {
  // An instruction is sent just as it was given, once, and not again if the call breaks.
  claim before Offices.close(instruction) { errand == :close(instruction) }
  claim Offices.close.calls.size == if errand is :close(_) { 1 } else { 0 }

  // An outcome is passed on only if the office gave it.
  claim if result is :outcome(sale, some(outcome)) {
    (any Offices.close(given) returned answer { given.sale == sale and answer == :ok(outcome) })
      or (any Offices.inquire(given) returned answer {
        given.sale == sale and answer == :ok(outcome)
      })
  }

  // The same goes for a call to a bank, and its answer.
  claim before Offices.call_bank(call, deadline) { errand == :call(call, deadline) }
  claim Offices.call_bank.calls.size == if errand is :call(_, _) { 1 } else { 0 }
  claim if result is :bank(household, some(word)) {
    any Offices.call_bank(call, _) returned answer {
      call.household == household and answer == :ok(word)
    }
  }

  match errand {
    :confirm(sale, kind, sent, deadline) => {
      answer = Offices.confirm(sale, kind, deadline)
      :reply(sale, kind, sent, if answer is :ok(reply) { reply } else { :no_answer })
    }
    :close(instruction) => {
      answer = Offices.close(instruction)
      :outcome(instruction.sale, if answer is :ok(outcome) { outcome } else { none })
    }
    :inquire(instruction) => {
      answer = Offices.inquire(instruction)
      :outcome(instruction.sale, if answer is :ok(outcome) { outcome } else { none })
    }
    :call(call, deadline) => {
      answer = Offices.call_bank(call, deadline)
      :bank(call.household, if answer is :ok(word) { word } else { none })
    }
  }
}
