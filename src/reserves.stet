// What a household has sent from its reserve, and where its latest call stands. Only this module
// can make a Call, and it makes one only when the rules allow it.
import ./day { Amount, HouseholdId, Minute, Money }

// What a household needs from its reserve.
pub data Lack { household: HouseholdId, amount: Money, starts_circle: Bool = false }

pub type Call {
  pub readonly household: HouseholdId,
  pub readonly amount: Money,
  pub readonly starts_circle: Bool,
  pub readonly sent: Minute,
}

pub type BankAnswer = arrived | refused(reason: Text) | never_reached

// A call that's had no answer stays `out`, since its money may still come.
pub type Standing = idle | out(Call) | refused(Call, reason: Text)

pub type Reserve {
  pub readonly limit: Amount,
  pub readonly arrived: Money = 0,
  pub readonly standing: Standing = :idle,
}
  // What has arrived, plus what may still arrive, never exceeds the reserve.
  claim 0 <= @arrived <= @limit
  claim if @standing is :out(call) { 0 < call.amount.units <= @limit.units - @arrived.units }

pub fn Reserve.new(limit: Amount) -> Reserve { Reserve { limit } }

pub fn Reserve.can_call(self, amount: Money) -> Bool {
  @standing is :idle and 0 < amount <= @limit - @arrived
}

// The most that can still arrive, counting any call that's out.
pub fn Reserve.may_still_send(self) -> Money {
  if @standing is :refused(_, _) { 0 } else { @limit - @arrived }
}

// Returns none if the call isn't allowed.
pub fn Reserve.call(edit self, lack: Lack, now: Minute) -> Call? {
  // It's for the whole amount, and is made just if that's covered, no other call is out, and the
  // bank hasn't refused one.
  claim (result is not none)
    == ((old @standing) is :idle and 0 < lack.amount.units <= @limit.units - @arrived.units)
  claim if result is some(call) {
    @standing == :out(call) and call.household == lack.household and call.amount == lack.amount
  } else {
    @standing == old @standing
  }

  // Calling brings no money.
  claim @arrived == old @arrived and @limit == old @limit

  Lack { household, amount, starts_circle } = lack
  if not @can_call(amount) { return none }
  call = Call { household, amount, starts_circle, sent: now }
  @standing = :out(call)
  call
}

// Returns the call that the answer is to.
pub fn Reserve.settle(edit self, answer: BankAnswer) -> Call {
  // Only an arrival brings money, and it brings just what was called for.
  claim (old @standing) == :out(result) and @limit == old @limit
  claim @arrived.units
    == old @arrived.units + if answer is :arrived { result.amount.units } else { 0 }
  claim @standing
    == if answer is :refused(reason) { Standing.refused(result, reason) } else { Standing.idle }

  :out(call) = @standing else panic("only a call that's out has an answer")
  if answer is :arrived { @arrived += call.amount }
  @standing = if answer is :refused(reason) { :refused(call, reason) } else { :idle }
  call
}
