Plan, before final figures
  Together: Alder; Birch; Cedar

The day
  09:05 Alder: got the buyer's signature
  09:05 Alder: got the seller's signature
  09:05 Alder: got the statement of final figures (buyer's fees $0.00, seller's fees $0.00, payoff $0.00)
  09:05 Birch: got the buyer's signature
  09:05 Birch: got the seller's signature
  09:05 Birch: got the statement of final figures (buyer's fees $0.00, seller's fees $0.00, payoff $0.00)
  09:05 Cedar: got the buyer's signature
  09:05 Cedar: got the seller's signature
  09:05 Cedar: got the statement of final figures (buyer's fees $0.00, seller's fees $0.00, payoff $0.00)
  09:05 Closing together: Alder; Birch; Cedar
  09:05 Alder: INSTRUCTED, with $100,000.00 from Ames
  09:05 Birch: INSTRUCTED, with $100,000.00 from Bell
  09:05 Cedar: INSTRUCTED, with $100,000.00 from Cruz
  09:10 Alder: CLOSED
  09:10 Birch: CLOSED
  09:10 Cedar: CLOSED

Completed
  Alder: Ames bought it for $100,000.00, and Bell received $100,000.00.
  Birch: Bell bought it for $100,000.00, and Cruz received $100,000.00.
  Cedar: Cruz bought it for $100,000.00, and Ames received $100,000.00.

3 completed, 0 postponed, 0 unresolved
