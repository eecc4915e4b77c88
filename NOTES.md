# Notes

## Open questions
- **How far does rule 10 go?** The tracer knows what held each sale, and not how the day would have
  gone otherwise. These are the known exceptions to the rule:
  - A renewal that's asked for before the delay, or during an ordinary wait, can take the blame or
    pass it to that wait, though the sale would have gone ahead before its bad news came.
  - An ordinary wait that outlasts the start of an uncertainty can take its place, or leave the
    renewals that follow with nothing behind them.
  - An office that answers within `patience` isn't blamed for renewals that follow its answer. Nor
    is a slower one, if a refusal or a larger loan ends the wait for it before patience runs out.
  - A shortfall in the first amounts is its own cause, though a timely renewal would have cured it.
  - A rejection is always its own cause.
- **Should a lost instruction bring back the requests that it dropped?** They stay dropped, as the
  ticket says, so an answer to one is never heard, against rule 8. Figures that are renewed at 11:46
  and given at 13:16 go unheard if an instruction is lost at 12:50, and the sale can be postponed.
- **Should a group wait for a renewal that's out, if what it has will lapse meanwhile?** It waits,
  so that a refusal can't come halfway up the group. If the renewal never comes, the group is
  postponed though it could have closed, which is also against rule 8.
- **Should cash be kept back for a sale that can't close?** A household with $100 that owes $500
  more than its sale brings can't sell. Its $100 purchase is postponed too, as $500 short, even if
  it has agreed to a gap. Letting that go ahead would keep rule 6, but spend cash that it owes.

## Rules that must always hold
1. No purchase is instructed unless confirmed funds cover it to the cent, and no cent is spent twice.
2. My sale isn't instructed until my purchase is ready, unless I've agreed to a gap.
3. After an uncertain closing, nothing that depends on it proceeds until its status is known.
4. No sale is instructed on a signature, an approval or figures that expire before it should close.
5. No sale is instructed again while an earlier instruction for it may have taken effect.
6. A stall holds up only the sales that depend on it.
7. Every sale is accounted for at the end, and every postponement names its original cause.
8. A sale is never postponed for want of an answer that the office gave in time to close.
9. An older request's answer never replaces a newer one's.
10. If every sale would have closed but for one delay, every postponement names that delay as its
    original cause.

## Other rules
- Proceeds count as confirmed funds only once their sale has closed. So a circle in which every
  buyer needs them has no first step, and is postponed.
- A household has one sale and one purchase at most, and a second is refused as bad input. List a
  builder or an estate once for each home.
- If a purchase fails after the household's sale has closed, the report names the household.
- A closing whose status is never learned is reported as unresolved, and not as postponed.
- A purchase is ready when its confirmations last until it should close, before the cutoff, when the
  proceeds will cover it, and when its own seller's purchase is ready in turn.
- A household that can buy without its proceeds buys first, and without a gap it sells only once
  that has closed. In a ring of such households, they all go at once.
- Plans allow the whole `closing_time` for each closing, however quick the offices have been.
- A seller who owes more than the price brings the rest in cash. Once that's known, the cash is kept
  back from its purchase, unless the sale has been refused or rejected.
- An approval is asked for only if there's a loan, and only as much is drawn as the purchase needs.
- A confirmation is good through the minute that it expires. The latest one replaces the earlier.
- A refusal or a rejected closing is final for the day. A refused renewal withdraws the
  confirmation.
- An office that says "not yet", or doesn't answer, is asked again five minutes later.
- A request that patience has run out on is overdue, and can still be answered until the cutoff. A
  "not yet" to it changes nothing, and isn't logged.
- The first yes or no to arrive counts from that minute, and of two in one minute, the later
  request's. The other requests for that confirmation are dropped, and leave no further trace.
- When a sale is instructed, its whole group's overdue requests are dropped, even if the instruction
  turns out to be lost. A lone sale's renewal that isn't overdue yet stays out.
- A held group renews ahead by as long as the office last took, from the request that it answered.
  A group of several sales doesn't start while a renewal is out, unless that's overdue. Nothing is
  renewed for one that a refusal or the cutoff has stopped.
- While renewals are out, the rest of the group's aim for the last of their answers. An overdue
  request is counted on until the office has had as long as it last took.
- If only renewals that are out hold a group, and what it has will last until they're overdue, it
  asks for nothing more and chases nothing.
- If only renewals hold a group, and two of its confirmations go stale sooner than they can be
  renewed, a round is timed so that all of them are good at once, as soon as they can be. That's
  given up while an office has stalled, unless an overdue request is still within its last pace.
- An uncertain closing is asked about until an hour after the cutoff. If the office says that the
  instruction never arrived, it's given again, under the same rules as the first time.
- A postponement's cause is what held the sale at its last chance to start. Of several, a refusal or
  a rejection comes first, then a shortfall, then a wait, then a renewal, and then the nearest. If
  it came out of a renewal, the delay that led to the renewal is given as the original cause.
- A sale still has a chance if it could start in time were each closing that it follows to take a
  minute. A closing that becomes uncertain has held it since the instruction.
- A chain is blamed on its length only if it wouldn't have fitted the day with no waits at all. The
  minutes given are the fewest that it could have needed, going by the closings that came on time.
- An uncertain closing is the delay behind a renewal that's asked for once its status is known, if
  it held that sale, and nothing but renewals has held the sale since. The time given is the last
  minute at which it was uncertain. For a renewal that's asked for during a delay, it's the last
  minute in the delay at which it was asked for, even if it's chased afterwards.
- A closing that becomes uncertain is also behind the renewals that the sales it holds asked for
  after the minute of its instruction, unless another delay is. The time given is when it was due.
- A first confirmation that had to be chased is likewise behind the renewals that follow it, unless
  it was too short-lived to use when it came. One that wasn't chased is an ordinary wait, and is
  behind only the confirmations that are renewed during it, unless a chased one outlasts it. It
  stays behind their later renewals until another wait or delay is.
- A shortfall or a circle that one of a delay's renewals brought is part of that delay, and so is a
  lapse that there's no time left to renew. A lost instruction is also behind a renewal that was
  out when it was given, unless another delay is.
