Plan, before final figures
  Alone: Birch
  Alone: Alder (after Birch)

The day
  09:05 Alder: got the buyer's signature
  09:05 Alder: got the seller's signature
  09:05 Alder: got the statement of final figures (buyer's fees $0.00, seller's fees $0.00, payoff $101,000.00)
  09:05 Birch: got the buyer's signature
  09:05 Birch: got the seller's signature
  09:05 Birch: got the statement of final figures (buyer's fees $0.00, seller's fees $0.00, payoff $0.00)
  09:05 Bell: calling for a top-up of $1,000.00
  09:10 Bell: the top-up of $1,000.00 ARRIVED
  09:10 Birch: goes ahead alone
  09:10 Birch: INSTRUCTED, with $60,000.00 from Bell
  09:15 Birch: CLOSED
  09:20 Alder: got the lender's approval for $80,000.00
  09:20 Alder: goes ahead alone
  09:20 Alder: INSTRUCTED, with $20,000.00 from Ames and a loan of $80,000.00
  09:25 Alder: CLOSED

Completed
  Alder: Ames bought it for $100,000.00, and Bell paid in $1,000.00.
  Birch: Bell bought it for $60,000.00, and Cruz received $60,000.00.

Top-ups
  Bell: $1,000.00 arrived, and $0.00 goes back.

2 completed, 0 postponed, 0 unresolved
