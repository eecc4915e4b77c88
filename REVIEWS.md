# Reviews

## 2027-01-09, after payouts
One small bug, in the report's wording of an amount. No money went astray and nothing panicked.

### Tried
- 30,000 random chains and rings through the built command, with gaps, reserves, payouts, sellers
  who owe more than the price, changing amounts, and slow, lost or refusing offices. A separate
  script replayed each log to the cent. Every balance, payout and returned top-up added up, and
  payouts changed no other line.
- 40,000 days each for whether a stated cause agrees with the log, whether short-lived confirmations
  meet, and whether a reserve ever costs a sale, and 80,000 with one delay added. Those that I
  followed up came down to a second delay, changing amounts or an exception in NOTES.md.
- Odd amounts, times and names, repeated keys, `pay_out` of other types, a file that's empty, cut
  short, doubled or behind a link, and the report piped back in. Each was read rightly or refused.
- 10,000 sales as one chain, as one ring, all uncertain, and with every instruction lost: 11 seconds
  at worst. 100,000 sales took 5 seconds and 1.3 GB.

### Bug: the report understates what a buyer lacks to start a circle
It happens when the buyer owes more on its own home than that sells for.

    {"households": [{"name": "Ames", "cash": 10000, "reserve": 10000}, {"name": "Bell"}],
     "sales": [
      {"home": "Alder", "buyer": "Bell", "seller": "Ames", "price": 100000,
       "offices": {"figures": [{"payoff": 105000}]}},
      {"home": "Birch", "buyer": "Ames", "seller": "Bell", "price": 120000, "loan": 100000}]}

**Right answer:** Ames lacked $15,000.00 to start it. NOTES.md says that this amount includes "any
cash that's kept back for its sale", which is $5,000 here. With a reserve of 15000, the desk calls
for $15,000.00 and both sales close.

**What it did:** it made no call, rightly, but named an amount that Ames's reserve covers and that
wouldn't start the circle. The line above it has the right amount.

    Birch
      Original cause: at Birch, Ames was $15,000.00 short.
      Also: every buyer in a circle needed its proceeds first, and Ames lacked $10,000.00 to start it.

### For the owner to decide
NOTES.md allows each of these, but they could hurt a user. Unless it says otherwise, each changes
this day: Ames has $100,000 and buys Alder from Bell for that. Bell has no cash, asks to be paid
out, and buys Birch from Cruz for $60,000.

1. **An uncertain closing is asked about only every six minutes, even when time is running out.**
   Alder's buyer's signature takes `6m` and its closing `395m`. The status can be learned from
   15:41, but is learned at 15:46, a minute too late for Birch. Bell has sold with no home, and
   didn't agree to a gap. With just a closing of `474m`, the status can be learned at 16:59, but
   Alder ends unresolved and Bell isn't paid.
2. **A payout can wait all day, and the report doesn't say why.** Birch's figures last `6h` and its
   closing takes `9h`. Alder closes at 09:10 and Birch is paid for then, but Bell's other $40,000
   isn't paid until 15:46. With a gap, and Birch's figures always `not_yet`, all $100,000 waits as
   long. The ticket asks for payment in the minute of the closing. See NOTES.md's open questions.
3. **A lone sale is instructed while its renewal is out.** Bell agrees to a gap. Alder's buyer's
   signature takes `33m`, and its figures last `45m` and are refused from 09:10. Alder is instructed
   at 09:33, the figures are refused at 09:36, and it closes and pays out at 09:38. The exit code is
   0, and only the log shows the refusal.
4. **A group waits for a renewal that it doesn't need, and can lose the day.** Alder's buyer's
   signature takes `30m`. Birch's figures last `55m`, and requests for them are lost from 09:10. At
   09:30 both sales could close on what they have, but both are postponed (rule 8).
5. **A household can buy with the cash that its sale turns out to need.** Bell has $60,000, and
   Alder's figures take `10m` and show a payoff of $101,000. Birch closes first, and Alder is
   postponed for $1,000. Bell owns two homes, and no section warns of that.
6. **Cash is kept back for a sale that isn't going to close.** Bell has $60,000, Alder's payoff is
   $101,000, and Ames never signs. Birch is postponed too, and both are blamed on Bell (rule 6).
7. **A shortfall is blamed though the desk never called for it.** Bell has $60,000, and Birch's
   closing takes `7h`. Ames has a reserve of $1,000, and Alder's figures take `30m` and show a
   buyer's fee of $1. No call is made while Birch is uncertain. The cause given is "Ames was $1.00
   short", and Alder's entry doesn't mention Birch (rule 10).
8. **A long chain never starts, however quick its closings would be.** On a default day, 28 sales
   that each need the last one's proceeds are all postponed, though each closing takes 5 minutes.
   The cause given is that a signature "hadn't come by 09:00", the minute that the day opened.

## 2027-01-09, a second look
Two bugs: one spends cash that should have been kept back, and one gives the wrong cause. The books
stayed right and nothing panicked.

### Tried
- 30,000 random chains and rings on short days, with `closing_time` and `patience` down to a minute.
  Listing the sales in reverse changed no outcome or amount, and adding an unrelated chain changed
  nothing for the first.
- A third of those had no refusing or lost offices, and left a household sold with no home and no
  gap only after an uncertain closing. They were run again with more cash, a gap, a later cutoff or
  less patience. That cost a sale 78 times. The 12 that I followed up came from tight hours,
  short-lived confirmations or a different answer to a later request, and broke no rule.
- 20,000 tight days, for whether a chain that's blamed on its length would have closed with no
  waits. That found bug 2.
- Wrong command lines, a folder, a full or closed output, a byte-order mark, CRLF, a million nested
  brackets, no sales, and names in other scripts. Each was handled or refused. A closing that's
  learned after midnight is logged at a time such as 24:39.
- 10,000 sales on a day of 24 hours, with one-minute closings or patience, or as a ring whose
  renewals have to meet, and 200 sales with 1,440 changes each: 10 seconds and 171 MB at worst.

### Bug 1: a seller's cash isn't kept back until its buyer's lender has answered

    {"households": [{"name": "Ames", "cash": 20000},
                    {"name": "Bell", "cash": 60000, "agrees_to_gap": true}, {"name": "Cruz"}],
     "sales": [
      {"home": "Alder", "buyer": "Ames", "seller": "Bell", "price": 100000, "loan": 80000,
       "offices": {"figures": [{"payoff": 101000}], "approval": [{"takes": "20m"}]}},
      {"home": "Birch", "buyer": "Bell", "seller": "Cruz", "price": 60000}]}

**Right answer:** Alder closes, and Birch is postponed with Bell $1,000 short, as happens when the
approval takes `5m`. NOTES.md says of a seller who owes more than the price, "Once that's known, the
cash is kept back from its purchase". Alder's figures show it at 09:05, and Ames's loan can't change
what Bell owes. This differs from case 5 above, where the figures hadn't come.

**What it did:** it logged the payoff of $101,000, and then spent all of Bell's cash on Birch, which
can't be undone. Bell owns two homes, and Ames doesn't get Alder. It does the same with no gap.

    09:05 Birch: INSTRUCTED, with $60,000.00 from Bell
    ...
    Alder
      Original cause: at Alder, Bell was $1,000.00 short of the payoff and the fees.

### Bug 2: a chain is blamed on its length, though only a late approval stopped it

    {"opens": "15:00", "closing_time": "40m",
     "households": [{"name": "Ames", "cash": 100000}, {"name": "Bell", "cash": 10000},
                    {"name": "Cruz"}],
     "sales": [
      {"home": "Alder", "buyer": "Ames", "seller": "Bell", "price": 100000},
      {"home": "Birch", "buyer": "Bell", "seller": "Cruz", "price": 60000, "loan": 40000,
       "offices": {"approval": [{"loan": 50000, "answer": "not_yet"},
                                {"from": "15:20", "answer": "yes"}]}}]}

**Right answer:** both postponements name Birch's approval, which came at 15:25. Without the
`not_yet`, both sales close by 15:15. NOTES.md says that "a chain is blamed on its length only if it
wouldn't have fitted the day with no waits at all", and none of rule 10's exceptions applies.

**What it did:** it gave this for both sales, and neither entry mentions the lender.

    Original cause: at Alder, the chain needed 80 minutes, and the day has 60.

A late top-up does it too. Take away Birch's loan and script, give Alder a payoff of 101000, and
give Bell no cash, a reserve of 61000 and a bank that takes `25m`. The length is blamed, where rule
10 asks for the shortfall. With a bank that takes `5m`, both close. It also happens in the default
hours, with a chain of 29 and a larger loan approved late in the middle of it.

### For the owner to decide
NOTES.md allows each of these, but they could hurt a user. They're numbered on from the last review,
and change the same day as there, without the payout.

9. **A sale can close on a loan that the lender has since refused, and nothing shows it.** Patience
   is `10m`. Alder's buyer's signature takes `86m` and its closing `10m`. Birch has a loan of 50000,
   whose approval takes `30m`, lasts `90m` and is refused from 10:00. The overdue renewal is dropped
   when Alder is instructed, so the refusal of 10:31 is ignored, and Birch draws the loan at 10:36.
   The exit code is 0. Unlike case 3, the refusal isn't even in the log.
10. **A dropped yes can cost the day.** As in case 9, but the approval is never refused, and requests
    for it are lost from 10:20. Alder's closing is lost until 10:30. The lender renews at 10:31, but
    that was dropped at the lost instruction, so both sales are postponed (rule 8).
11. **A buyer is given a larger loan than it applied for.** Ames applies for 10000, and the lender
    approves 100000. The desk draws all $100,000, and leaves Ames's cash untouched.
12. **One bank that loses every call holds a circle all day.** Ames and Bell swap homes at 100000,
    with no cash and reserves of 200000. Ames's bank loses each call, and is called again until the
    cutoff. Bell is never asked, yet Birch's cause is that "Bell lacked $100,000.00 to start it".
    Only the log mentions the bank.
13. **A top-up is called for when it can't help.** Birch costs 100500, its figures take `410m`, and
    Bell has a reserve of 1000. The desk calls for $500 at 15:50, after the last time to instruct
    anything, and it all goes back.
14. **An approval's script is ignored without a word if the sale has no `loan`.** Alder's approval
    says `no`, and Alder closes. Other scripts that can't mean anything are refused as bad input.
