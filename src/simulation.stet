// Offices that follow their scripts, and take simulated time to answer.
import ./day { HouseholdId, Minute, Sale, SaleId }
import ./ledger { Instruction, Outcome }
import ./offices { LateReply, Offices, Reply }
import ./papers { Confirmation, Kind, Terms }
import ./reserves { BankAnswer, Call }
import ./script { BankScript, Behavior, Script, behavior_at }
import ./timeline { Timeline, sleep_until }

// Holds each late reply until the minute that it arrives.
pub shared port Mail = Mailbag { post, deliver }

pub type Mailbag { by_arrival: Map<Minute, List<LateReply>> }

pub fn Mailbag.new() -> Mailbag { Mailbag { by_arrival: Map() } }

fn Mailbag.post(edit self, arrives: Minute, take late: LateReply) {
  @by_arrival.get_or_insert(arrives, []).push(late)
}

fn Mailbag.deliver(edit self, now: Minute) -> List<LateReply> {
  @by_arrival.swap_remove(now) else []
}

pub data Simulation {
  sales: List<Sale>,
  scripts: List<Script>,
  banks: Map<HouseholdId, BankScript> = Map(),
}

pub Simulation is Offices {
  fn confirm(self, sale: SaleId, kind: Kind, deadline: Minute) -> Offices.confirm {
    sent = Timeline.now()
    office = @scripts[sale].confirming(kind, sent)
    answered = sent + office.takes
    reply: Reply = match office.answer {
      :yes => :confirmed(Confirmation {
        terms: terms(office, @sales[sale], kind),
        expires: answered + office.lasts,
      })
      :no => :refused(office.reason)
      :not_yet => :not_yet
      :lost => :no_answer
    }

    if reply is not :no_answer {
      if answered <= deadline {
        sleep_until(answered)
        return :ok(reply)
      }

      Mail.post(answered, LateReply { sale, kind, sent, reply })
    }

    sleep_until(deadline)
    :ok(:no_answer)
  }

  fn late_replies(self) -> List<LateReply> { Mail.deliver(Timeline.now()) }

  fn close(self, instruction: Instruction) -> Offices.close {
    (outcome, known) = @fate(instruction)
    is_answered = known <= instruction.due and outcome is not :never_arrived
    sleep_until(if is_answered { known } else { instruction.due })
    :ok(if is_answered { outcome } else { none })
  }

  fn inquire(self, instruction: Instruction) -> Offices.inquire {
    (outcome, known) = @fate(instruction)
    sleep_until(Timeline.now() + 1)
    :ok(if known <= Timeline.now() { outcome } else { none })
  }

  fn call_bank(self, call: Call, deadline: Minute) -> Offices.call_bank {
    bank = behavior_at(@banks.get(call.household) else [], call.sent)
    answer: BankAnswer = match bank.answer {
      :yes => :arrived
      :no => :refused(bank.reason)
      :lost => :never_reached
      :not_yet => panic("a script's bank never answers not_yet")
    }

    answered = call.sent + bank.takes
    sleep_until(min(answered, deadline))
    :ok(if answered <= deadline { answer } else { none })
  }
}

fn terms(office: Behavior, sale: Sale, kind: Kind) -> Terms {
  match kind {
    :buyer_signature => :buyer_signature
    :seller_signature => :seller_signature
    :approval => :approval(office.loan else sale.loan)
    :figures => :figures(office.figures)
  }
}

// What becomes of an instruction, and the first minute at which the office can say so.
fn Simulation.fate(self, instruction: Instruction) -> (Outcome, Minute) {
  office = behavior_at(@scripts[instruction.sale].closing, instruction.sent)
  outcome: Outcome = match office.answer {
    :yes => :closed
    :no => :rejected(office.reason)
    :lost => :never_arrived
    :not_yet => panic("a script's closing never answers not_yet")
  }

  (outcome, instruction.sent + office.takes)
}
