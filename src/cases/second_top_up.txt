Plan, before final figures
  Alone: Alder

The day
  09:05 Alder: got the buyer's signature
  09:05 Alder: got the seller's signature
  09:05 Alder: got the statement of final figures (buyer's fees $500.00, seller's fees $0.00, payoff $0.00), good until 11:05
  09:05 Ames: calling for a top-up of $500.00
  10:46 Alder: renewing the statement of final figures, which is good only until 11:05
  10:51 Alder: got the statement of final figures (buyer's fees $650.00, seller's fees $0.00, payoff $0.00)
  11:35 Ames: the top-up of $500.00 ARRIVED
  11:35 Ames: calling for a top-up of $150.00
  11:45 Ames: the top-up of $150.00 ARRIVED
  11:45 Alder: goes ahead alone
  11:45 Alder: INSTRUCTED, with $100,650.00 from Ames
  11:50 Alder: CLOSED

Completed
  Alder: Ames bought it for $100,000.00, and Bell received $100,000.00.

Top-ups
  Ames: $650.00 arrived, and $0.00 goes back.

1 completed, 0 postponed, 0 unresolved
