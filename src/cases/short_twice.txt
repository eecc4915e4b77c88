Plan, before final figures
  Together: Alder; Birch

The day
  09:05 Alder: got the buyer's signature
  09:05 Alder: got the seller's signature
  09:05 Alder: got the statement of final figures (buyer's fees $0.00, seller's fees $0.00, payoff $100,500.00)
  09:05 Birch: got the buyer's signature
  09:05 Birch: got the seller's signature
  09:05 Birch: got the lender's approval for $89,000.00
  09:05 Birch: got the statement of final figures (buyer's fees $0.00, seller's fees $0.00, payoff $0.00)
  09:05 Bell: calling for a top-up of $1,400.00
  09:10 Bell: the top-up of $1,400.00 ARRIVED
  09:10 Birch: goes ahead alone
  09:10 Birch: INSTRUCTED, with $1,000.00 from Bell and a loan of $89,000.00
  09:15 Birch: CLOSED
  09:15 Alder: goes ahead alone
  09:15 Alder: INSTRUCTED, with $100,000.00 from Ames
  09:20 Alder: CLOSED

Completed
  Alder: Ames bought it for $100,000.00, and Bell paid in $500.00.
  Birch: Bell bought it for $90,000.00, and Cruz received $90,000.00.

Top-ups
  Bell: $1,400.00 arrived, and $0.00 goes back.

2 completed, 0 postponed, 0 unresolved
