// Runs a day with a watcher between the desk and the offices, so that a test needn't take the log's
// word for what was sent. The scripts are read here without the simulation's help.
import ./day { HouseholdId, Minute, SaleId }
import ./day_file { DayFile }
import ./desk { Desk }
import ./ledger { Instruction, Outcome }
import ./offices { Offices, Reply }
import ./papers { Confirmation, Figures, Kind, Terms }
import ./reserves { BankAnswer, Call }
import ./runner
import ./script { Change }
import ./simulation { Mail, Mailbag, Simulation }
import ./timeline { DayClock, Timeline }

// What reached the offices, and when.
pub data Sent {
  requests: Map<(SaleId, Kind), List<Minute>> = Map(),
  instructions: List<(Minute, Instruction)> = [],
  calls: List<(Minute, Call)> = [],
}

pub data Watched { file: DayFile, desk: Desk, sent: Sent }

shared port Outbox = Sent { add_request, add_instruction, add_call, all }

fn Sent.add_request(edit self, sale: SaleId, kind: Kind, at: Minute) {
  @requests.get_or_insert((sale, kind), []).push(at)
}

fn Sent.add_instruction(edit self, instruction: Instruction, at: Minute) {
  @instructions.push((at, instruction))
}

fn Sent.add_call(edit self, call: Call, at: Minute) { @calls.push((at, call)) }

fn Sent.all(self) -> Sent { self }

type Watcher {}

Watcher is Offices {
  forward late_replies, inquire

  fn confirm(self, sale: SaleId, kind: Kind, deadline: Minute) -> Offices.confirm {
    Outbox.add_request(sale, kind, Timeline.now())
    Offices.confirm(sale, kind, deadline)
  }

  fn close(self, instruction: Instruction) -> Offices.close {
    Outbox.add_instruction(instruction, Timeline.now())
    Offices.close(instruction)
  }

  fn call_bank(self, call: Call, deadline: Minute) -> Offices.call_bank {
    Outbox.add_call(call, Timeline.now())
    Offices.call_bank(call, deadline)
  }
}

pub fn watch(file: DayFile) -> Watched {
  with Timeline = DayClock.new(file.day.opens), Mail = Mailbag.new(), Outbox = Sent {} {
    with Offices =
        (Simulation { sales: file.day.sales, scripts: file.scripts, banks: file.banks }) {
      with Offices = (Watcher {}) {
        Watched { file, desk: runner.run_day(file.day), sent: Outbox.all() }
      }
    }
  }
}

pub fn Watched.requests(self, sale: SaleId, kind: Kind) -> List<Minute> {
  @sent.requests.get((sale, kind)) else []
}

// What the last change so far to name a field set it to.
fn latest<T: Owned>(changes: [Change], now: Minute, field: fn(Change) -> T?) -> T? {
  changes.filter(change => change.from.minute <= now).filter_map(field).pop()
}

fn answered_at(changes: [Change], sent: Minute) -> Minute {
  sent + (latest(changes, sent, change => change.takes?.minutes) else 5)
}

fn reason_at(changes: [Change], sent: Minute) -> Text {
  latest(changes, sent, change => change.reason) else "no reason given"
}

// What an office says to a request that's sent then, and the minute that it says so.
pub fn scripted_reply(file: DayFile, sale: SaleId, kind: Kind, sent: Minute) -> (Reply, Minute) {
  script = file.scripts[sale]
  changes = match kind {
    :buyer_signature => script.buyer_signature
    :seller_signature => script.seller_signature
    :approval => script.approval
    :figures => script.figures
  }

  terms: Terms = match kind {
    :buyer_signature => :buyer_signature
    :seller_signature => :seller_signature
    :approval =>
      :approval(latest(changes, sent, change => change.loan) else file.day.sales[sale].loan)
    :figures => :figures(Figures {
      buyer_fees: latest(changes, sent, change => change.buyer_fees) else 0,
      seller_fees: latest(changes, sent, change => change.seller_fees) else 0,
      payoff: latest(changes, sent, change => change.payoff) else 0,
    })
  }

  at = answered_at(changes, sent)
  expires = at + (latest(changes, sent, change => change.lasts?.minutes) else (24 * 60))
  reply: Reply = match latest(changes, sent, change => change.answer) else :yes {
    :yes => :confirmed(Confirmation { terms, expires })
    :no => :refused(reason_at(changes, sent))
    :not_yet => :not_yet
    :lost => :no_answer
  }

  (reply, at)
}

// What becomes of an instruction that's sent then, and the first minute that it can be learned.
pub fn scripted_outcome(file: DayFile, sale: SaleId, sent: Minute) -> (Outcome, Minute) {
  changes = file.scripts[sale].closing
  outcome: Outcome = match latest(changes, sent, change => change.answer) else :yes {
    :yes => :closed
    :no => :rejected(reason_at(changes, sent))
    :lost | :not_yet => :never_arrived
  }

  (outcome, answered_at(changes, sent))
}

// What a household's bank says to a call that's made then, and the minute that it says so.
pub fn scripted_bank_answer(
  file: DayFile,
  household: HouseholdId,
  sent: Minute,
) -> (BankAnswer, Minute) {
  changes = file.banks.get(household) else []
  answer: BankAnswer = match latest(changes, sent, change => change.answer) else :yes {
    :yes => :arrived
    :no => :refused(reason_at(changes, sent))
    :lost | :not_yet => :never_reached
  }

  (answer, answered_at(changes, sent))
}
