Plan, before final figures
  Alone: Alder
  Alone: Birch

The day
  09:05 Alder: got the buyer's signature
  09:05 Alder: got the seller's signature
  09:05 Alder: got the statement of final figures (buyer's fees $0.00, seller's fees $0.00, payoff $101,000.00)
  09:05 Birch: got the buyer's signature
  09:05 Birch: got the seller's signature
  09:05 Birch: got the statement of final figures (buyer's fees $0.00, seller's fees $0.00, payoff $0.00)
  09:20 Alder: got the lender's approval for $80,000.00
  09:20 Alder: goes ahead alone
  09:20 Alder: INSTRUCTED, with $20,000.00 from Ames and a loan of $80,000.00
  09:25 Alder: CLOSED

Completed
  Alder: Ames bought it for $100,000.00, and Bell paid in $1,000.00.

Postponed
  Birch
    Original cause: at Birch, Bell was $1,000.00 short.

Between homes
  Bell has sold Alder, and hasn't bought Birch. It agreed to a gap.

1 completed, 1 postponed, 0 unresolved
