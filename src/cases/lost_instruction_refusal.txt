Plan, before final figures
  Alone: Alder

The day
  09:05 Alder: got the buyer's signature
  09:05 Alder: got the seller's signature
  09:05 Alder: got the lender's approval for $80,000.00, good until 11:05
  09:05 Alder: got the statement of final figures (buyer's fees $0.00, seller's fees $0.00, payoff $0.00)
  09:05 Alder: goes ahead alone
  09:05 Alder: INSTRUCTED, with $20,000.00 from Ames and a loan of $80,000.00
  09:20 Alder: UNCERTAIN, so whatever depends on it waits
  12:09 Alder: the instruction never arrived, so it can be given again
  12:09 Alder: renewing the lender's approval, which is good only until 11:05
  12:14 Alder: the lender's approval was refused (the rate lock has ended)

Postponed
  Alder
    Cause: at Alder, the lender's approval was refused (the rate lock has ended).
    Original cause, which led to that renewal: at Alder, the closing was still uncertain at 12:08.

0 completed, 1 postponed, 0 unresolved
