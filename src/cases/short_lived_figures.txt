Plan, before final figures
  Together: Alder; Birch

The day
  09:05 Alder: got the buyer's signature
  09:05 Alder: got the seller's signature
  09:05 Birch: got the buyer's signature
  09:05 Birch: got the seller's signature
  09:30 Alder: got the statement of final figures (buyer's fees $0.00, seller's fees $0.00, payoff $0.00), good until 09:50
  09:30 Alder: renewing the statement of final figures, which is good only until 09:50
  09:45 Birch: got the statement of final figures (buyer's fees $0.00, seller's fees $0.00, payoff $0.00), good until 10:20
  09:45 Birch: renewing the statement of final figures, which is good only until 10:20
  10:00 Alder: got the statement of final figures (buyer's fees $0.00, seller's fees $0.00, payoff $0.00), good until 10:20
  10:00 Alder: renewing the statement of final figures, which is good only until 10:20
  10:30 Alder: got the statement of final figures (buyer's fees $0.00, seller's fees $0.00, payoff $0.00), good until 10:50
  10:30 Birch: got the statement of final figures (buyer's fees $0.00, seller's fees $0.00, payoff $0.00), good until 11:05
  10:30 Closing together: Alder; Birch
  10:30 Alder: INSTRUCTED, with $100,000.00 from Ames
  10:35 Alder: CLOSED
  10:35 Birch: INSTRUCTED, with $100,000.00 from Bell
  10:40 Birch: CLOSED

Completed
  Alder: Ames bought it for $100,000.00, and Bell received $100,000.00.
  Birch: Bell bought it for $100,000.00, and Cruz received $100,000.00.

2 completed, 0 postponed, 0 unresolved
