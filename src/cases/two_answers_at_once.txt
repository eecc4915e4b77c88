Plan, before final figures
  Alone: Alder

The day
  09:05 Alder: got the buyer's signature
  09:05 Alder: got the seller's signature
  10:00 Alder: no answer about the statement of final figures
  10:10 Alder: got the statement of final figures (buyer's fees $200.00, seller's fees $0.00, payoff $0.00)
  10:10 Alder: goes ahead alone
  10:10 Alder: INSTRUCTED, with $100,200.00 from Ames
  10:15 Alder: CLOSED

Completed
  Alder: Ames bought it for $100,000.00, and Bell received $100,000.00.

1 completed, 0 postponed, 0 unresolved
