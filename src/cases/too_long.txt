Plan, before final figures
  Together: Alder; Birch

The day
  15:05 Alder: got the buyer's signature
  15:05 Alder: got the seller's signature
  15:05 Alder: got the statement of final figures (buyer's fees $0.00, seller's fees $0.00, payoff $0.00)
  15:05 Birch: got the buyer's signature
  15:05 Birch: got the seller's signature
  15:05 Birch: got the statement of final figures (buyer's fees $0.00, seller's fees $0.00, payoff $0.00)

Postponed
  Alder
    Original cause: at Alder, the chain needed 80 minutes, and the day has 60.
  Birch
    Original cause: at Birch, the chain needed 80 minutes, and the day has 60.

0 completed, 2 postponed, 0 unresolved
