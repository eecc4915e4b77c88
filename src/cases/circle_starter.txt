Plan, before final figures
  In a circle: Alder; Birch; Cedar

The day
  09:05 Alder: got the buyer's signature
  09:05 Alder: got the seller's signature
  09:05 Alder: got the lender's approval for $70,000.00
  09:05 Alder: got the statement of final figures (buyer's fees $0.00, seller's fees $0.00, payoff $0.00)
  09:05 Birch: got the buyer's signature
  09:05 Birch: got the seller's signature
  09:05 Birch: got the lender's approval for $80,000.00
  09:05 Birch: got the statement of final figures (buyer's fees $0.00, seller's fees $0.00, payoff $0.00)
  09:05 Cedar: got the buyer's signature
  09:05 Cedar: got the seller's signature
  09:05 Cedar: got the lender's approval for $90,000.00
  09:05 Cedar: got the statement of final figures (buyer's fees $0.00, seller's fees $0.00, payoff $0.00)
  09:05 Bell: calling for a top-up of $20,000.00
  09:10 Bell: the top-up of $20,000.00 was refused (account frozen)
  09:10 Ames: calling for a top-up of $30,000.00
  09:15 Ames: the top-up of $30,000.00 ARRIVED
  09:15 Closing together: Alder; Birch; Cedar
  09:15 Alder: INSTRUCTED, with $30,000.00 from Ames and a loan of $70,000.00
  09:20 Alder: CLOSED
  09:20 Birch: INSTRUCTED, with $20,000.00 from Bell and a loan of $80,000.00
  09:25 Birch: CLOSED
  09:25 Cedar: INSTRUCTED, with $10,000.00 from Cruz and a loan of $90,000.00
  09:30 Cedar: CLOSED

Completed
  Alder: Ames bought it for $100,000.00, and Bell received $100,000.00.
  Birch: Bell bought it for $100,000.00, and Cruz received $100,000.00.
  Cedar: Cruz bought it for $100,000.00, and Ames received $100,000.00.

Top-ups
  Ames: $30,000.00 arrived, and $30,000.00 goes back.
  Bell: its bank refused $20,000.00 (account frozen).

3 completed, 0 postponed, 0 unresolved
