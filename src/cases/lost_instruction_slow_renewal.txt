Plan, before final figures
  Alone: Alder

The day
  09:05 Alder: got the buyer's signature
  09:05 Alder: got the seller's signature
  09:45 Alder: got the statement of final figures (buyer's fees $0.00, seller's fees $0.00, payoff $0.00), good until 11:45
  09:45 Alder: goes ahead alone
  09:45 Alder: INSTRUCTED, with $100,000.00 from Ames
  10:00 Alder: UNCERTAIN, so whatever depends on it waits
  15:19 Alder: the instruction never arrived, so it can be given again
  15:19 Alder: renewing the statement of final figures, which is good only until 11:45
  16:00 Alder: no answer about the statement of final figures

Postponed
  Alder
    Cause: at Alder, the statement of final figures wouldn't have lasted through the closing, as of 15:45.
    Original cause, which led to that renewal: at Alder, the closing was still uncertain at 15:18.

0 completed, 1 postponed, 0 unresolved
