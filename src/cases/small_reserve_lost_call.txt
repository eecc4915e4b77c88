Plan, before final figures
  Alone: Alder
  Alone: Birch

The day
  09:05 Alder: got the buyer's signature
  09:05 Alder: got the seller's signature
  09:05 Alder: got the statement of final figures (buyer's fees $500.01, seller's fees $0.00, payoff $0.00)
  09:05 Birch: got the buyer's signature
  09:05 Birch: got the seller's signature
  09:05 Birch: got the statement of final figures (buyer's fees $0.00, seller's fees $0.00, payoff $100,500.00)
  09:05 Dunn: calling for a top-up of $400.00
  09:35 Dunn: the call for $400.00 never reached the bank
  09:35 Dunn: calling for a top-up of $400.00
  12:35 Dunn: the top-up of $400.00 ARRIVED
  12:35 Birch: goes ahead alone
  12:35 Birch: INSTRUCTED, with $100,000.00 from Cruz
  12:40 Birch: CLOSED

Completed
  Birch: Cruz bought it for $100,000.00, and Dunn paid in $500.00.

Postponed
  Alder
    Original cause: at Alder, Ames was $500.01 short.

Top-ups
  Dunn: $400.00 arrived, and $0.00 goes back.

1 completed, 1 postponed, 0 unresolved
