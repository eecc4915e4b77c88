# Notes

## Rules that must always hold
1. No purchase is instructed unless confirmed funds cover it to the cent, and no cent is spent twice.
2. My sale isn't instructed until my purchase is ready, unless I've agreed to a gap.
3. After an uncertain closing, nothing that depends on it proceeds until its status is known.
4. No sale is instructed on a signature, an approval or figures that expire before it should close.
5. No sale is instructed again while an earlier instruction for it may have taken effect.
6. A stall holds up only the sales that depend on it, or on money that it ties up. Cash is set
   aside for a seller's debt even if its sale can't close, which can hold its purchase. Its sale and
   its purchase also share one reserve and one call at a time, and a circle waits for the one call
   that's to start it.
7. Every sale is accounted for at the end, and every postponement names its original cause.
8. A sale is never postponed for want of an answer that an office or a bank gave in time to close,
   except in two ways:
   - A request that an instruction dropped stays dropped, even if the instruction is lost.
   - A group waits for a renewal that's out, even if what it has lapses meanwhile, and even if the
     top-up that it needed has arrived.
9. An older request's answer never replaces a newer one's.
10. If every sale would have closed but for one delay, every postponement names that delay as its
    original cause, except in these ways:
    - A renewal that's asked for before the delay, or during an ordinary wait, can take the blame or
      pass it to that wait, though the sale would have gone ahead before its bad news came.
    - An ordinary wait that outlasts the start of an uncertainty can take its place, or leave the
      renewals that follow with nothing behind them.
    - An office that answers within `patience` isn't blamed for renewals that follow its answer. Nor
      is a slower one, if a refusal or a larger loan ends the wait for it before patience runs out.
    - A shortfall in the first amounts is its own cause, though a timely renewal or top-up would
      have cured it. So is a circle.
    - A bank's delay is never a cause of its own. A wait for a top-up is traced as the shortfall or
      the circle, even if a delay put off the call. It can take that delay's place, or leave the
      renewals that follow with nothing behind them.
    - A rejection is always its own cause.
11. What has arrived from a household's bank, plus what may still arrive, never exceeds its reserve,
    and no shortfall is called for twice while the first call may bring it.
12. No sale is instructed on a top-up that hasn't arrived, and every cent that arrives is spent once
    or goes back.
13. No cent is paid out twice, or both paid out and sent back.
14. Nobody is paid out before its sale is known to have closed.
15. Payouts add their own lines to the report, and change nothing else. So none costs a household
    its purchase.
16. No purchase is paid with cash that the figures in hand show its buyer's own sale still needs.
17. Nobody borrows more than it applied for, or more than was approved.
18. A chain that would have fitted the day with no waits is never blamed on its length.

## Other rules
These add to SPEC.md and README.md.

### The order of closings
- Proceeds count as confirmed funds only once their sale has closed. So a circle, in which every
  buyer needs them, has no first step, and is postponed unless a top-up starts it.
- A purchase is ready when its confirmations last until it should close, before the cutoff, when the
  proceeds will cover it, and when its own seller's purchase is ready in turn. Plans allow the whole
  `closing_time` for each closing, however quick the offices have been.
- A household that can buy without its proceeds buys first, and without a gap it sells only once
  that has closed. In a ring of such households, they all go at once.
- A refusal or a rejection is final for the day. A refused renewal withdraws the confirmation, and
  cash isn't set aside for the debt on a sale that has been refused or rejected.
- If a seller's debt first shows or rises while its sale is instructed, a purchase that would use
  the cash for the rise waits for the outcome. Nothing is called for the rise unless the instruction
  was lost.
- An uncertain closing is asked about until an hour after the cutoff, and is then reported as
  unresolved, and not as postponed. If the office says that the instruction never arrived, it's
  given again, under the same rules as the first time.

### Confirmations and renewals
- A confirmation is good through the minute that it expires, and the latest replaces the earlier.
- Only as much of a loan is drawn as the purchase needs. The log gives the amount that the lender
  approved, even if that's more than counts.
- An office that says "not yet", or doesn't answer, is asked again five minutes later. A request
  that patience has run out on is overdue, and can still be answered until the cutoff. A "not yet"
  to it changes nothing, and isn't logged.
- The first yes or no to arrive counts from that minute, and of two in one minute, the later
  request's. The other requests for that confirmation are dropped, and leave no further trace.
- A group of several sales doesn't start while a renewal is out, unless that's overdue. A lone sale
  does, and its renewal stays out.
- A held group renews ahead by as long as the office last took, from the request that it answered.
  While renewals are out, the rest of the group's aim for the last of their answers, and an overdue
  request is counted on until the office has had as long as it last took. Nothing is renewed for a
  group that a refusal or the cutoff has stopped.
- If only renewals that are out hold a group, and what it has will last until they're overdue, it
  asks for nothing more and chases nothing.
- If only renewals hold a group, and two of its confirmations go stale sooner than they can be
  renewed, a round is timed so that all of them are good at once, as soon as they can be. That's
  given up while an office has stalled, unless an overdue request is still within its last pace.

### Top-ups
- A call is made in the minute that confirmed amounts show a shortfall. A seller's debt takes just
  its figures. A buyer needs its purchase's figures and any approval, and those of its own sale too,
  unless that sale's figures show a debt. Expected proceeds count first. Amounts that have lapsed
  count until they're replaced.
- A household that's short on both its sale and its purchase calls for the larger that's covered.
  Its one call stays out however long it takes, and it then calls for any rest. A lost call can be
  made again in the minute that the bank says so.
- No call is made for a sale that a refusal or a rejection has stopped, or while an uncertain
  closing holds it. One is still made for a sale that has no time left to close.
- Once all of a circle's amounts are confirmed, one buyer calls for what it lacks to buy without its
  proceeds: the one that lacks least, of those that can call for it, and the first listed household
  on a tie. No other buyer is asked to start it while that call is out, but they still call for
  their own shortfalls. It's asked even if one of those calls would start the circle anyway, and its
  money may then only go back.
- What a buyer lacks to start a circle, in a call or anywhere in the report, includes any shortfall
  of its own, and any cash that's set aside for its debt.
- Renewals go on while a top-up is on its way. Banks are heard through an hour after the cutoff.
- A top-up that arrives halfway up a group can let a purchase go early, and the sales below then
  wait for it. But if a confirmation that the group still needs expires before the group should
  finish, it keeps its order for as long as nothing holds it.

### Payouts
- Money that's no longer kept back, or that a failed purchase returns, is paid out in that minute,
  so a household can be paid more than once. Payouts go on after the cutoff, and a payout of nothing
  isn't made.
- Money is kept back while a purchase may still be instructed, or instructed again. Its amounts may
  change until the figures and any approval are good through the cutoff. Nothing is kept back for a
  purchase that a refusal or a rejection has stopped, that has no time left for a closing, or whose
  amounts can't change and are more than the balance and the reserve could cover.
- A household's shortfall is worked out as if it hadn't been paid out.

### A postponement's cause
- The cause is what held the sale at its last chance to start. Of several, a refusal or a rejection
  comes first, then a shortfall, then a wait, then a renewal, and then the nearest.
- A sale still has a chance if it could start in time were each closing that it follows to take a
  minute. A closing that becomes uncertain has held it since the instruction.
- For rule 18, waiting for a top-up is a wait. With no waits, each sale would have had its first
  amounts, and each bank would have sent what those call for, unless it has refused. If that plan
  fits and the day's own doesn't, a sale's last chance is by that plan.
- The minutes given for a chain that's too long are the fewest that it could have needed, going by
  the closings that came on time.
- The length isn't blamed while an answer that hasn't come could show that the chain fits. That's
  figures that could lead to a top-up for all that a purchase lacks, or, in a ring where a reserve
  could do that, any amount or any bank that it would have called.

### The delay behind a renewal
- If a cause came out of a renewal, the delay that led to the renewal is given as the original
  cause. A chain's length never is. For a renewal that's asked for during a delay, the time given is
  the last minute in the delay at which it was asked for, even if it's chased afterwards.
- An uncertain closing is behind a renewal that's asked for once its status is known, if it held
  that sale, and nothing but renewals has held the sale since. The time given is the last minute at
  which it was uncertain.
- A first confirmation that had to be chased is likewise behind the renewals that follow it, unless
  it was too short-lived to use when it came. One that wasn't chased is an ordinary wait, and is
  behind only the confirmations that are renewed during it, unless a chased one outlasts it. It
  stays behind their later renewals until another wait or delay is.
- Unless another delay is behind them, a closing that becomes uncertain is behind the renewals that
  the sales it holds asked for after the minute of its instruction, as of when it was due. So is a
  lost instruction behind a renewal that was out when it was given.
- A shortfall or a circle that one of a delay's renewals brought is part of that delay, and so is a
  lapse that there's no time left to renew.

### The report
- Within a minute, the log has the offices' news, then the banks' answers, then payouts, then what
  the desk sends, with calls last. Answers, payouts and calls go in the order of households.
- A "Cause" or "Original cause" line that gives a household as short, or as lacking money to start a
  circle, ends with the time of any call to its bank that was out at the end of the minute that the
  cause is taken from. An "Also" line doesn't, and none is given for a shortfall that has been made
  up by an hour after the cutoff.
- If a purchase fails after the household's sale has closed, the report names the household.
