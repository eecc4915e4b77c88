# Notes

## Open questions
- **Should a debt that first shows after its sale is instructed hold the seller's purchase?** The
  sale closes on the figures that it was instructed with, but needs the new amount if the
  instruction was lost. To keep rule 16, the purchase waits for the outcome, which can cost it the
  day if that stays uncertain.

## Rules that must always hold
1. No purchase is instructed unless confirmed funds cover it to the cent, and no cent is spent twice.
2. My sale isn't instructed until my purchase is ready, unless I've agreed to a gap.
3. After an uncertain closing, nothing that depends on it proceeds until its status is known.
4. No sale is instructed on a signature, an approval or figures that expire before it should close.
5. No sale is instructed again while an earlier instruction for it may have taken effect.
6. A stall holds up only the sales that depend on it, or on money that it ties up. Cash is kept
   back for a household's sale even if that can't close, which can hold its purchase. Its sale and
   its purchase also share one reserve and one call at a time, and a circle waits for the one call
   that's to start it.
7. Every sale is accounted for at the end, and every postponement names its original cause.
8. A sale is never postponed for want of an answer that an office or a bank gave in time to close,
   except in two ways:
   - A request that an instruction dropped stays dropped, even if the instruction is lost.
   - A group waits for a renewal that's out, even if what it has lapses meanwhile, and even if the
     top-up that it needed has arrived.
9. An older request's answer never replaces a newer one's.
10. If every sale would have closed but for one delay, every postponement names that delay as its
    original cause, except in these ways:
    - A renewal that's asked for before the delay, or during an ordinary wait, can take the blame or
      pass it to that wait, though the sale would have gone ahead before its bad news came.
    - An ordinary wait that outlasts the start of an uncertainty can take its place, or leave the
      renewals that follow with nothing behind them.
    - An office that answers within `patience` isn't blamed for renewals that follow its answer. Nor
      is a slower one, if a refusal or a larger loan ends the wait for it before patience runs out.
    - A shortfall in the first amounts is its own cause, though a timely renewal or top-up would
      have cured it. So is a circle.
    - A bank's delay is never a cause of its own. A wait for a top-up is traced as the shortfall or
      the circle, even if a delay put off the call. It can take that delay's place, or leave the
      renewals that follow with nothing behind them.
    - A rejection is always its own cause.
11. What has arrived from a household's bank, plus what may still arrive, never exceeds its reserve,
    and no shortfall is called for twice while the first call may bring it.
12. No sale is instructed on a top-up that hasn't arrived, and every cent that arrives is spent once
    or goes back.
13. No cent is paid out twice, or both paid out and sent back.
14. Nobody is paid out before its sale is known to have closed.
15. Payouts add their own lines to the report, and change nothing else. So none costs a household
    its purchase, and a day on which nobody asks for one is reported as if there were no payouts.
16. No purchase is paid with cash that the figures in hand show its buyer's own sale still needs.
17. Nobody borrows more than it applied for, or more than was approved.
18. A chain that would have fitted the day with no waits is never blamed on its length.

## Other rules
- Proceeds count as confirmed funds only once their sale has closed. So a circle in which every
  buyer needs them has no first step, and is postponed unless a top-up starts it.
- A household has one sale and one purchase at most, and a second is refused as bad input. List a
  builder or an estate once for each home.
- If a purchase fails after the household's sale has closed, the report names the household.
- A closing whose status is never learned is reported as unresolved, and not as postponed.
- A purchase is ready when its confirmations last until it should close, before the cutoff, when the
  proceeds will cover it, and when its own seller's purchase is ready in turn.
- A household that can buy without its proceeds buys first, and without a gap it sells only once
  that has closed. In a ring of such households, they all go at once.
- Plans allow the whole `closing_time` for each closing, however quick the offices have been.
- A seller who owes more than the price brings the rest in cash. From the minute that the figures
  show it, whether or not its buyer's lender has answered, the cash is kept back from its purchase,
  unless the sale has been refused or rejected.
- If that debt rises while the sale is instructed, a purchase that would use the cash for the rise
  waits for the outcome. Nothing is called for the rise unless the instruction was lost.
- An approval is asked for only if there's a loan, and only as much is drawn as the purchase needs.
- An approval for more than the sale's `loan` counts everywhere as one for just that `loan`, even if
  the buyer is then short or needs its proceeds. The log gives the amount that the lender approved.
- A confirmation is good through the minute that it expires. The latest one replaces the earlier.
- A refusal or a rejected closing is final for the day. A refused renewal withdraws the
  confirmation.
- An office that says "not yet", or doesn't answer, is asked again five minutes later.
- A request that patience has run out on is overdue, and can still be answered until the cutoff. A
  "not yet" to it changes nothing, and isn't logged.
- The first yes or no to arrive counts from that minute, and of two in one minute, the later
  request's. The other requests for that confirmation are dropped, and leave no further trace.
- When a sale is instructed, its whole group's overdue requests are dropped, even if the instruction
  turns out to be lost. A lone sale's renewal that isn't overdue yet stays out.
- A held group renews ahead by as long as the office last took, from the request that it answered.
  A group of several sales doesn't start while a renewal is out, unless that's overdue. Nothing is
  renewed for one that a refusal or the cutoff has stopped.
- While renewals are out, the rest of the group's aim for the last of their answers. An overdue
  request is counted on until the office has had as long as it last took.
- If only renewals that are out hold a group, and what it has will last until they're overdue, it
  asks for nothing more and chases nothing.
- If only renewals hold a group, and two of its confirmations go stale sooner than they can be
  renewed, a round is timed so that all of them are good at once, as soon as they can be. That's
  given up while an office has stalled, unless an overdue request is still within its last pace.
- An uncertain closing is asked about until an hour after the cutoff. If the office says that the
  instruction never arrived, it's given again, under the same rules as the first time.
- A postponement's cause is what held the sale at its last chance to start. Of several, a refusal or
  a rejection comes first, then a shortfall, then a wait, then a renewal, and then the nearest. If
  it came out of a renewal, the delay that led to the renewal is given as the original cause.
- A sale still has a chance if it could start in time were each closing that it follows to take a
  minute. A closing that becomes uncertain has held it since the instruction.
- A chain is blamed on its length only if it wouldn't have fitted the day with no waits at all, and
  waiting for a top-up is a wait. The minutes given are the fewest that it could have needed, going
  by the closings that came on time. A length is never given as what led to a renewal.
- With no waits, each sale would have had its first amounts, and each bank would have sent what
  those call for, unless it has refused. If that plan fits and the day's own doesn't, a sale's last
  chance is by that plan.
- The length isn't blamed while an answer that hasn't come could show that the chain fits. That's
  figures that could lead to a top-up for all that a purchase lacks, or, in a ring where a reserve
  could do that, any amount or any bank that it would have called.
- An uncertain closing is the delay behind a renewal that's asked for once its status is known, if
  it held that sale, and nothing but renewals has held the sale since. The time given is the last
  minute at which it was uncertain. For a renewal that's asked for during a delay, it's the last
  minute in the delay at which it was asked for, even if it's chased afterwards.
- A closing that becomes uncertain is also behind the renewals that the sales it holds asked for
  after the minute of its instruction, unless another delay is. The time given is when it was due.
- A first confirmation that had to be chased is likewise behind the renewals that follow it, unless
  it was too short-lived to use when it came. One that wasn't chased is an ordinary wait, and is
  behind only the confirmations that are renewed during it, unless a chased one outlasts it. It
  stays behind their later renewals until another wait or delay is.
- A shortfall or a circle that one of a delay's renewals brought is part of that delay, and so is a
  lapse that there's no time left to renew. A lost instruction is also behind a renewal that was
  out when it was given, unless another delay is.
- The desk calls for exactly what a buyer or a seller is short, in the minute that confirmed amounts
  show it. A seller's debt takes just its figures. A buyer needs its purchase's figures and any
  approval, and those of its own sale too, unless that sale's figures show a debt. Expected proceeds
  count first. Amounts that have lapsed count until they're replaced.
- It never calls for part of a shortfall, so there's no call if too little of the reserve is left. A
  household that's short on both its sale and its purchase calls for the larger that's covered.
- A household has one call out at most, however long it takes, and then calls for any rest. A lost
  call can be made again in the minute that the bank says so. A refusal ends its calls for the day.
- No call is made for a sale that a refusal or a rejection has stopped, while an uncertain closing
  holds it, or from the cutoff on. One is still made for a sale that has no time left to close.
- A reserve stands in for proceeds only to start a circle. Once all the circle's amounts are
  confirmed, one buyer calls for what it lacks to buy without its proceeds: the one that lacks
  least, of those that can call for it, and the first listed household on a tie. No other buyer is
  asked to start it while that call is out. It's asked even if another buyer's ordinary call would
  start the circle anyway, and its money may then only go back.
- What a buyer lacks to start a circle, in a call or anywhere in the report, includes any shortfall
  of its own, and any cash that's kept back for its sale. The circle's other households still call
  for their own shortfalls.
- A top-up is cash from the minute that it arrives. Until then the household is short, and renewals
  go on. Banks are heard through an hour after the cutoff, and a postponement's "Also" lines leave
  out a shortfall that has been made up by then.
- A "Cause" or "Original cause" line that gives a household as short, or as lacking money to start a
  circle, ends with the time of any call to its bank that was out at the end of the minute that the
  cause is taken from. An "Also" line doesn't.
- A top-up that arrives halfway up a group can let a purchase go early, and the sales below then
  wait for it. But if a confirmation that the group still needs expires before the group should
  finish, it keeps its order for as long as nothing holds it.
- Within a minute, the log has the offices' news, then the banks' answers, then payouts, then what
  the desk sends, with calls last. Answers, payouts and calls go in the order of households.
- What goes back is all that arrived, or the household's balance at the end if that's less.
- A household that asks is paid out in the minute that its sale is known to have closed, even after
  the cutoff. It gets its balance, less every top-up that has arrived and what's kept back for its
  purchase. A payout of nothing isn't made.
- While its purchase may still be instructed, or instructed again, what that may still need is kept
  back. That's the whole balance while its amounts may change, which is until the figures and any
  approval are good through the cutoff. If they never come, it's until the last time to instruct it.
- Nothing is kept back for a purchase that a refusal or a rejection has stopped, that has no time
  left for a closing, or whose amounts are good through the cutoff and are more than the balance and
  the reserve could cover.
- Money that's no longer kept back, or that a failed purchase returns, is paid out in that minute.
  So a household can be paid more than once.
- A household's shortfall is worked out as if it hadn't been paid out.
