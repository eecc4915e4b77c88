Plan, before final figures
  Together: Alder; Birch

The day
  09:05 Alder: got the buyer's signature
  09:05 Alder: got the seller's signature
  09:05 Alder: got the statement of final figures (buyer's fees $0.00, seller's fees $0.00, payoff $40,011.40)
  09:05 Birch: got the buyer's signature
  09:05 Birch: got the seller's signature
  09:05 Birch: got the lender's approval for $90,000.00
  09:05 Birch: got the statement of final figures (buyer's fees $0.00, seller's fees $0.00, payoff $0.00)
  09:20 Alder: got the lender's approval for $80,000.00
  09:20 Bell: calling for a top-up of $11.40
  09:25 Bell: the top-up of $11.40 ARRIVED
  09:25 Closing together: Alder; Birch
  09:25 Alder: INSTRUCTED, with $20,000.00 from Ames and a loan of $80,000.00
  09:30 Alder: CLOSED
  09:30 Birch: INSTRUCTED, with $60,000.00 from Bell and a loan of $90,000.00
  09:35 Birch: CLOSED

Completed
  Alder: Ames bought it for $100,000.00, and Bell received $59,988.60.
  Birch: Bell bought it for $150,000.00, and Cruz received $150,000.00.

Top-ups
  Bell: $11.40 arrived, and $0.00 goes back.

2 completed, 0 postponed, 0 unresolved
