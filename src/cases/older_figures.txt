Plan, before final figures
  Alone: Alder

The day
  09:05 Alder: got the buyer's signature
  09:05 Alder: the seller's signature isn't ready yet
  10:00 Alder: no answer about the statement of final figures
  10:10 Alder: got the statement of final figures (buyer's fees $0.00, seller's fees $0.00, payoff $0.00)
  13:05 Alder: got the seller's signature
  13:05 Alder: goes ahead alone
  13:05 Alder: INSTRUCTED, with $100,000.00 from Ames
  13:10 Alder: CLOSED

Completed
  Alder: Ames bought it for $100,000.00, and Bell received $100,000.00.

1 completed, 0 postponed, 0 unresolved
