# close-chain

close-chain brings a brokerage's day of linked home sales to completion. On such a day, many buyers
need the proceeds of their own sale, so one late signature can hold up a whole chain.

You describe the day in a JSON file. The program asks simulated offices for their *confirmations*,
which are the signatures, the lender's approval and the final figures, and renews those that would
expire too early. It closes each part of the chain that can go ahead, and traces each postponement
to its original cause. It can also call a household's bank for a *top-up* when the household is
short, and pay a seller as soon as its home is sold.

## Running a day
Build the program, and give it a day file, or `-` to read one from standard input. In this day, Bell
needs the proceeds of Alder to buy Birch, so the two close together, once Cruz has signed.

    stet build -o tmp/close-chain
    tmp/close-chain - <<'END'
    {
      "households": [{"name": "Ames", "cash": 20000}, {"name": "Bell"}, {"name": "Cruz"}],
      "sales": [
        {"home": "Alder", "buyer": "Ames", "seller": "Bell", "price": 100000, "loan": 80000},
        {"home": "Birch", "buyer": "Bell", "seller": "Cruz", "price": 100000,
         "offices": {"seller_signature": [{"answer": "not_yet"}, {"from": "13:00", "answer": "yes"}]}}
      ]
    }
    END

It prints the plan, the day's log and the outcome:

    Plan, before final figures
      Together: Alder; Birch

    The day
      09:05 Alder: got the buyer's signature
      09:05 Alder: got the seller's signature
      09:05 Alder: got the lender's approval for $80,000.00
      09:05 Alder: got the statement of final figures (buyer's fees $0.00, seller's fees $0.00, payoff $0.00)
      09:05 Birch: got the buyer's signature
      09:05 Birch: the seller's signature isn't ready yet
      09:05 Birch: got the statement of final figures (buyer's fees $0.00, seller's fees $0.00, payoff $0.00)
      13:05 Birch: got the seller's signature
      13:05 Closing together: Alder; Birch
      13:05 Alder: INSTRUCTED, with $20,000.00 from Ames and a loan of $80,000.00
      13:10 Alder: CLOSED
      13:10 Birch: INSTRUCTED, with $100,000.00 from Bell
      13:15 Birch: CLOSED

    Completed
      Alder: Ames bought it for $100,000.00, and Bell received $100,000.00.
      Birch: Bell bought it for $100,000.00, and Cruz received $100,000.00.

    2 completed, 0 postponed, 0 unresolved

Time is simulated, so the day takes an instant, and the same file always gives the same report.
Nothing is saved. For a day on which things go wrong, run `tmp/close-chain examples/friday.json`.

| Exit code | Meaning |
|-|-|
| 0 | Every sale completed |
| 1 | Some were postponed |
| 2 | The command line or the day file is wrong |
| 3 | The report couldn't be written |
| 4 | A closing's status is still unknown |

## The day file
A day file lists `households` and `sales`. The values in parentheses are the defaults.

- **The day** may set `opens` (`"09:00"`), `cutoff` (`"16:00"`), `closing_time` (`"15m"`), which is
  the time allowed for each closing before it's uncertain, and `patience` (`"1h"`), which is how
  long to wait for a confirmation before asking again. A later answer still counts.
- **A household** has a `name`, and may have cleared `cash` and `"agrees_to_gap": true`. It may also
  have a `reserve` (0), which is the most that it will send during the day, and a `bank`, which is
  scripted like a closing office. With `"pay_out": true`, it's paid its balance as soon as its home
  is sold. It sells at most one home and buys at most one, and a second is refused as bad input, so
  list a builder or an estate once for each home.
- **A sale** has a `home`, a `buyer`, a `seller` and a `price`, and may have the `loan` that was
  applied for. Amounts are dollars with up to two decimals, and at most a trillion.
- **A sale's `offices`** may script its `buyer_signature`, `seller_signature`, `approval`, `figures`
  and `closing`. Each is a list of changes in order of time. A change replaces only the fields that
  it names, for requests that are sent from its time on.

| Field | Default | Meaning |
|-|-|-|
| `from` | `"00:00"` | When the change begins |
| `answer` | `"yes"` | Or `"no"`, `"not_yet"` (not for a closing or a bank), or `"lost"` if the request never arrives |
| `reason` | | What the office says with a no |
| `takes` | `"5m"` | How long the answer takes. For a closing, how long until its status can be learned |
| `lasts` | `"24h"` | How long a confirmation is good for |
| `loan` | as applied for | What an approval is for. More than was applied for counts as just that |
| `buyer_fees`, `seller_fees`, `payoff` | 0 | The final figures |

## How it decides
The *desk* is the part of the program that decides, each minute, what to send. To *instruct* a sale
is to tell its office to close it, which can't be undone.

A purchase depends on the buyer's own sale if it needs the proceeds. A sale depends on the seller's
own purchase unless the seller has agreed to a *gap*, which is time between homes. Sales that depend
on each other are a *group*. A group starts only when all of it is funded, confirmed through each
sale's turn and able to finish by the cutoff. Then each sale is instructed once the one that funds
it has closed, and the rest of the group is checked again each time.

When confirmed amounts show that a household is short, the desk calls its bank for exactly that, if
what's left of its reserve covers it. A reserve stands in for proceeds only to start a *circle*, in
which every buyer needs its proceeds first. The money counts once it has arrived. The report's
`Top-ups` section says what arrived, what goes back, what was refused and what may still arrive.

A seller who owes more than the price brings the rest in cash. That debt is set aside from the
minute that the figures show it, so the seller's purchase can't use it.

A payout is made in the minute that a sale is known to have closed, and leaves out any top-up that's
to go back. If the seller is also buying, what its purchase may still need is kept back, which is
everything while the purchase's amounts may change. What the purchase doesn't use is paid later. The
`Paid out` section has each household's total. [NOTES.md](NOTES.md) has the rest of the rules.

## Limits
- **A refusal of a request that an instruction dropped is never seen.** Instructing a sale drops its
  group's overdue requests. If a lender then refuses one, a later sale in the group can still draw
  the loan on the approval that it has, with nothing in the log.
- **An approval's script is ignored if the sale has no `loan`.** No lender is asked, so even a `no`
  has no effect, and there's no warning.

## What's proved
`stet prove` checks the statements below for every possible input. The *ledger* keeps the books, and
is the only part of the program that can make an instruction to close. A sale is *open* until it's
instructed, and opens again only on word that the instruction never arrived.

**Money**
- The buyer's loan and cash add up to the price and the fees, to the cent. The loan is within both
  what was applied for and what was approved, and is used first. The cash is in hand.
- A purchase leaves its buyer the cash that the latest figures show its own sale still needs, unless
  that sale is recorded as refused or rejected.
- A household's balance is its opening cash, plus the top-ups that have arrived and the proceeds of
  a closed sale, less its payouts and every payment that may have been made. An uncertain closing
  adds nothing, and nor does a call that's still out.
- No balance goes below zero, even when several sales are instructed together.

**Closings**
- A sale is instructed only while it's open, and on confirmations that last until it's due. It gets
  one instruction at a time, which is the one that the ledger charged for.
- Without a gap, a sale is instructed only if the seller's purchase has closed, or is ready in the
  same group, and never while that purchase is uncertain or rejected. A purchase that's ready can
  still fail afterwards, and that the desk goes on to instruct it is only tested.
- The ledger refuses a group only if one of its sales isn't ready.
- The desk reopens a sale, or records a closing or a rejection, only when it's told so.

**Confirmations**
- A confirmation replaces just its own sale's of that kind. Recording a refusal withdraws just that
  one, and the sale is never instructed afterwards.
- A yes or no counts if its request is still out, however long ago that was sent, and not otherwise.
  It ends every other request for that confirmation. Silence ends none, and "not yet" ends no other.

**Top-ups**
- What has arrived from a household's bank, plus the call that's out, never exceeds its reserve.
- A call is allowed if the reserve covers it, no other is out and the bank hasn't refused one, and
  not otherwise. The desk calls only before the cutoff, and each call is held against the reserve.
- Money counts as arrived, or a call as lost, only when the desk is told so.
- What goes back is all that arrived, or the household's whole balance if that's less.

**Payouts**
- Nobody is paid out unless it asked to be, and its sale is recorded as closed.
- A payout is the balance, less the top-ups that have arrived and what's kept back for a purchase.
  It comes off the balance, so it can't be paid again, and it's logged for that amount.
- A payout doesn't change what would go back at that moment. That the same goes back at the end of
  the day is only tested.
- If the balance covers an open purchase at its latest amounts, so does what's kept back, unless the
  desk has marked the purchase as stopped or there's no time left to close it. Nothing is kept back
  from a household that isn't buying, or has bought. Every other case is only tested, as is not
  keeping back too much from a buyer.

**Sending**
- The task that carries an instruction or a call to a bank sends it just once, and passes on only an
  answer that the office or the bank gave. No other part of the day's run sends one.

The proofs stop there. They take the time and the offices' answers as they're passed in, and they
don't cover the printed report. A desk that never instructed, called for or paid out anything would
meet them.

## What's checked as it runs
The command stops with no report if the ledger refuses a group or a call that the planner proposed,
if an outcome comes for a sale that isn't instructed, if a bank answers a call that isn't out, or if
a postponed sale has no cause. None of those is proved impossible, and no generated day has done it.

## What's only tested
Everything else is only tested, by `stet test --scripts`. That includes reading the day file,
finding each postponement's cause and printing the report. It also includes most of the desk's
choices:
- The desk times renewals, passes the offices' answers to the ledger, chooses between two answers in
  one minute, and drops overdue requests at an instruction or the cutoff.
- It finds the groups, holds one while a renewal is out, keeps its order when a top-up arrives, and
  hands each instruction or call to one task.
- It chooses who calls for a top-up and for how much, and works out what would start a circle.
- It decides when to pay out and which purchases have stopped. It keeps money back for a purchase
  that's uncertain, is waiting for a top-up or has amounts that may change, and passes that amount
  to the ledger.

The days in src/cases, and the example above, have to print exactly their reports. Some days are
also run with their tasks in many orders. Most other checking is done on generated days:
- An independent auditor (src/auditor.tests) replays thousands of them, with varied hours, prices
  and fees. It checks the log against what reached the offices and against their scripts, and then
  checks rules 1 to 5, 16 and 17 of NOTES.md at each instruction.
- A slow model (src/call_model.tests) works out each minute's calls, which have to be just those
  that reached the banks. A top-up that arrives halfway up a group has to strand nobody.
- Another (src/payout_model.tests) works out each minute's payouts. The rest of the report has to be
  the same as with none, so no purchase is lost and the same top-ups go back.
- A third (src/subset_model.tests) tries every subset of the sales, and checks that all that could
  close did. Every home has the same price on those days.
- A fourth (src/answer_model.tests) works out all that the desk should hear from slow offices. A
  group has to start in the minute of its last yes, if those last all day and there's time to close.
- A fifth (src/report_model.tests) checks the amounts, the endings and the exit code that the
  command gives, and the top-up that each cause names. It checks the size of a shortfall only on
  days with no reserves, whose offices never change their amounts.
- Short-lived confirmations have to meet if their offices keep their pace, and soon enough for the
  groups that follow. A group whose confirmations will outlast `patience` has to start by then.
- One delay is added to days that would have closed, with or without renewals or top-ups, and has to
  get all the blame. So does a delay, a refusal or a rejection on a day with tight hours. These
  tests leave out the exceptions to rule 10 in NOTES.md.
- Tight days are run with and without waits. A sale that closes with none is never blamed on its
  chain's length, and a row that's too long anyway is given the same minutes if its banks are late.
  An office's first amounts, and a bank's yes or no, are the same in both runs.

Finally, test/large.sh runs six days of 10,000 sales through the built program. Measured by hand,
each takes about two seconds and under 200 MB.
