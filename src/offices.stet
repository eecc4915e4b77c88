// The offices that the brokerage deals with: signing agents, lenders, closing agents and banks.
import ./day { Minute, SaleId }
import ./ledger { Instruction, Outcome }
import ./papers { Confirmation, Kind }
import ./reserves { BankAnswer, Call }

pub type Reply =
  | confirmed(Confirmation)
  | refused(reason: Text)  // final, and it withdraws an earlier confirmation
  | not_yet
  | no_answer

pub data LateReply { sale: SaleId, kind: Kind, sent: Minute, reply: Reply }

// The time limits are on the simulated clock, so each call gives up by its own deadline.
pub port Offices {
  confirm(sale: SaleId, kind: Kind, deadline: Minute) within forever -> Reply

  // Returns the replies that have come this minute, after their calls to `confirm` gave up. They're
  // collected, since a task that waited for each would take a lot of memory on a large, slow day.
  late_replies() -> List<LateReply>

  // This can't be undone. Returns none if there's no answer by the time that it's due.
  close(instruction: Instruction) within forever -> Outcome?

  // Returns none if the office can't yet say what became of the instruction.
  inquire(instruction: Instruction) within forever -> Outcome?

  // Returns none if the bank hasn't answered by the deadline. The money may still come.
  call_bank(call: Call, deadline: Minute) within forever -> BankAnswer?
}
