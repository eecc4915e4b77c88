Plan, before final figures
  Together: Alder; Birch

The day
  09:05 Alder: got the buyer's signature
  09:05 Alder: got the seller's signature
  09:05 Alder: got the statement of final figures (buyer's fees $0.00, seller's fees $0.00, payoff $0.00)
  09:05 Birch: got the buyer's signature
  09:05 Birch: got the seller's signature
  09:05 Birch: got the lender's approval for $50,000.00
  09:05 Birch: got the statement of final figures (buyer's fees $0.00, seller's fees $0.00, payoff $0.00)
  09:05 Closing together: Alder; Birch
  09:05 Alder: INSTRUCTED, with $100,000.00 from Ames
  09:10 Alder: CLOSED
  09:10 Birch: INSTRUCTED, with $20,000.00 from Bell and a loan of $40,000.00
  09:15 Birch: CLOSED

Completed
  Alder: Ames bought it for $100,000.00, and Bell received $100,000.00.
  Birch: Bell bought it for $60,000.00, and Cruz received $60,000.00.

2 completed, 0 postponed, 0 unresolved
