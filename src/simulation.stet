// Offices that follow their scripts, and take simulated time to answer.
import ./day { Minute, Sale, SaleId }
import ./ledger { Instruction, Outcome }
import ./offices { Offices, Reply }
import ./papers { Confirmation, Kind, Terms }
import ./script { Behavior, Script, behavior_at }
import ./timeline { Timeline, sleep_until }

pub data Simulation { sales: List<Sale>, scripts: List<Script> }

pub Simulation is Offices {
  fn confirm(self, sale: SaleId, kind: Kind, deadline: Minute) -> Offices.confirm {
    office = @scripts[sale].confirming(kind, Timeline.now())
    answered = Timeline.now() + office.takes
    reply: Reply = match office.answer {
      _ if answered > deadline => :no_answer
      :yes => :confirmed(Confirmation {
        terms: terms(office, @sales[sale], kind),
        expires: answered + office.lasts,
      })
      :no => :refused(office.reason)
      :not_yet => :not_yet
      :lost => :no_answer
    }

    sleep_until(if reply is :no_answer { deadline } else { answered })
    :ok(reply)
  }

  fn close(self, instruction: Instruction) -> Offices.close {
    (outcome, known) = @fate(instruction)
    is_answered = known <= instruction.due and outcome is not :never_arrived
    sleep_until(if is_answered { known } else { instruction.due })
    :ok(if is_answered { outcome } else { none })
  }

  fn inquire(self, instruction: Instruction) -> Offices.inquire {
    (outcome, known) = @fate(instruction)
    sleep_until(Timeline.now() + 1)
    :ok(if known <= Timeline.now() { outcome } else { none })
  }
}

fn terms(office: Behavior, sale: Sale, kind: Kind) -> Terms {
  match kind {
    :buyer_signature => :buyer_signature
    :seller_signature => :seller_signature
    :approval => :approval(office.loan else sale.loan)
    :figures => :figures(office.figures)
  }
}

// What becomes of an instruction, and the first minute at which the office can say so.
fn Simulation.fate(self, instruction: Instruction) -> (Outcome, Minute) {
  office = behavior_at(@scripts[instruction.sale].closing, instruction.sent)
  outcome: Outcome = match office.answer {
    :yes => :closed
    :no => :rejected(office.reason)
    :lost => :never_arrived
    :not_yet => panic("a script's closing never answers not_yet")
  }

  (outcome, instruction.sent + office.takes)
}
