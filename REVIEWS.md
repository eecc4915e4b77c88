# Reviews

## 2027-01-09, after payouts
One small bug, in the report's wording of an amount. No money went astray and nothing panicked.

### Tried
- 30,000 random chains and rings through the built command, with gaps, reserves, payouts, sellers
  who owe more than the price, changing amounts, and slow, lost or refusing offices. A separate
  script replayed each log to the cent. Every balance, payout and returned top-up added up, and
  payouts changed no other line.
- 40,000 days each for whether a stated cause agrees with the log, whether short-lived confirmations
  meet, and whether a reserve ever costs a sale, and 80,000 with one delay added. Those that I
  followed up came down to a second delay, changing amounts or an exception in NOTES.md.
- Odd amounts, times and names, repeated keys, `pay_out` of other types, a file that's empty, cut
  short, doubled or behind a link, and the report piped back in. Each was read rightly or refused.
- 10,000 sales as one chain, as one ring, all uncertain, and with every instruction lost: 11 seconds
  at worst. 100,000 sales took 5 seconds and 1.3 GB.

### Bug: the report understates what a buyer lacks to start a circle
It happens when the buyer owes more on its own home than that sells for.

    {"households": [{"name": "Ames", "cash": 10000, "reserve": 10000}, {"name": "Bell"}],
     "sales": [
      {"home": "Alder", "buyer": "Bell", "seller": "Ames", "price": 100000,
       "offices": {"figures": [{"payoff": 105000}]}},
      {"home": "Birch", "buyer": "Ames", "seller": "Bell", "price": 120000, "loan": 100000}]}

**Right answer:** Ames lacked $15,000.00 to start it. NOTES.md says that this amount includes "any
cash that's kept back for its sale", which is $5,000 here. With a reserve of 15000, the desk calls
for $15,000.00 and both sales close.

**What it did:** it made no call, rightly, but named an amount that Ames's reserve covers and that
wouldn't start the circle. The line above it has the right amount.

    Birch
      Original cause: at Birch, Ames was $15,000.00 short.
      Also: every buyer in a circle needed its proceeds first, and Ames lacked $10,000.00 to start it.

### For the owner to decide
NOTES.md allows each of these, but they could hurt a user. Unless it says otherwise, each changes
this day: Ames has $100,000 and buys Alder from Bell for that. Bell has no cash, asks to be paid
out, and buys Birch from Cruz for $60,000.

1. **An uncertain closing is asked about only every six minutes, even when time is running out.**
   Alder's buyer's signature takes `6m` and its closing `395m`. The status can be learned from
   15:41, but is learned at 15:46, a minute too late for Birch. Bell has sold with no home, and
   didn't agree to a gap. With just a closing of `474m`, the status can be learned at 16:59, but
   Alder ends unresolved and Bell isn't paid.
2. **A payout can wait all day, and the report doesn't say why.** Birch's figures last `6h` and its
   closing takes `9h`. Alder closes at 09:10 and Birch is paid for then, but Bell's other $40,000
   isn't paid until 15:46. With a gap, and Birch's figures always `not_yet`, all $100,000 waits as
   long. The ticket asks for payment in the minute of the closing. See NOTES.md's open questions.
3. **A lone sale is instructed while its renewal is out.** Bell agrees to a gap. Alder's buyer's
   signature takes `33m`, and its figures last `45m` and are refused from 09:10. Alder is instructed
   at 09:33, the figures are refused at 09:36, and it closes and pays out at 09:38. The exit code is
   0, and only the log shows the refusal.
4. **A group waits for a renewal that it doesn't need, and can lose the day.** Alder's buyer's
   signature takes `30m`. Birch's figures last `55m`, and requests for them are lost from 09:10. At
   09:30 both sales could close on what they have, but both are postponed (rule 8).
5. **A household can buy with the cash that its sale turns out to need.** Bell has $60,000, and
   Alder's figures take `10m` and show a payoff of $101,000. Birch closes first, and Alder is
   postponed for $1,000. Bell owns two homes, and no section warns of that.
6. **Cash is kept back for a sale that isn't going to close.** Bell has $60,000, Alder's payoff is
   $101,000, and Ames never signs. Birch is postponed too, and both are blamed on Bell (rule 6).
7. **A shortfall is blamed though the desk never called for it.** Bell has $60,000, and Birch's
   closing takes `7h`. Ames has a reserve of $1,000, and Alder's figures take `30m` and show a
   buyer's fee of $1. No call is made while Birch is uncertain. The cause given is "Ames was $1.00
   short", and Alder's entry doesn't mention Birch (rule 10).
8. **A long chain never starts, however quick its closings would be.** On a default day, 28 sales
   that each need the last one's proceeds are all postponed, though each closing takes 5 minutes.
   The cause given is that a signature "hadn't come by 09:00", the minute that the day opened.
