Plan, before final figures
  In a circle: Alder; Birch

The day
  09:05 Alder: got the buyer's signature
  09:05 Alder: got the seller's signature
  09:05 Alder: got the statement of final figures (buyer's fees $0.00, seller's fees $0.00, payoff $0.00)
  09:05 Birch: got the buyer's signature
  09:05 Birch: got the seller's signature
  09:05 Birch: got the lender's approval for $100,000.00
  09:05 Birch: got the statement of final figures (buyer's fees $0.00, seller's fees $0.00, payoff $0.00)
  09:05 Ames: calling for a top-up of $20,000.00

Postponed
  Alder
    Original cause: at Alder, every buyer in a circle needed its proceeds first, and Bell lacked $100,000.00 to start it.
  Birch
    Original cause: at Birch, every buyer in a circle needed its proceeds first, and Ames lacked $20,000.00 to start it, and was waiting for a top-up called for at 09:05.

Top-ups
  Ames: $20,000.00 was called for at 09:05, and may still arrive. Don't call for it again.

0 completed, 2 postponed, 0 unresolved
