Plan, before final figures
  In a circle: Alder; Birch

The day
  09:05 Alder: got the buyer's signature
  09:05 Alder: got the seller's signature
  09:05 Alder: got the statement of final figures (buyer's fees $0.00, seller's fees $0.00, payoff $0.00)
  09:05 Birch: got the buyer's signature
  09:05 Birch: got the seller's signature
  09:05 Birch: got the lender's approval for $100,000.00
  09:05 Birch: got the statement of final figures (buyer's fees $0.00, seller's fees $0.00, payoff $0.00)
  09:05 Ames: calling for a top-up of $20,000.00
  09:10 Ames: the top-up of $20,000.00 ARRIVED
  09:10 Closing together: Birch; Alder
  09:10 Birch: INSTRUCTED, with $20,000.00 from Ames and a loan of $100,000.00
  09:15 Birch: CLOSED
  09:15 Alder: INSTRUCTED, with $100,000.00 from Bell
  09:20 Alder: CLOSED
  09:20 Ames: PAID OUT $80,000.00

Completed
  Alder: Bell bought it for $100,000.00, and Ames received $100,000.00.
  Birch: Ames bought it for $120,000.00, and Bell received $120,000.00.

Top-ups
  Ames: $20,000.00 arrived, and $20,000.00 goes back.

Paid out
  Ames: $80,000.00 in all.

2 completed, 0 postponed, 0 unresolved
