Plan, before final figures
  Alone: Alder

The day
  09:05 Alder: got the buyer's signature
  09:05 Alder: got the seller's signature
  09:05 Alder: got the statement of final figures (buyer's fees $0.00, seller's fees $0.00, payoff $0.00)
  10:00 Alder: no answer about the lender's approval
  11:35 Alder: got the lender's approval for $80,000.00, good until 13:35
  11:35 Alder: goes ahead alone
  11:35 Alder: INSTRUCTED, with $20,000.00 from Ames and a loan of $80,000.00
  11:40 Alder: CLOSED

Completed
  Alder: Ames bought it for $100,000.00, and Bell received $100,000.00.

1 completed, 0 postponed, 0 unresolved
