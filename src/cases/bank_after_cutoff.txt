Plan, before final figures
  Alone: Alder
  Alone: Birch

The day
  09:05 Alder: got the buyer's signature
  09:05 Alder: got the seller's signature
  09:05 Alder: got the statement of final figures (buyer's fees $40.00, seller's fees $0.00, payoff $0.00)
  09:05 Birch: got the buyer's signature
  09:05 Birch: got the seller's signature
  09:05 Birch: got the statement of final figures (buyer's fees $60.00, seller's fees $0.00, payoff $0.00)
  09:05 Ames: calling for a top-up of $40.00
  09:05 Cruz: calling for a top-up of $60.00
  17:00 Ames: the top-up of $40.00 ARRIVED

Postponed
  Alder
    Original cause: at Alder, Ames was $40.00 short, and was waiting for a top-up called for at 09:05.
  Birch
    Original cause: at Birch, Cruz was $60.00 short, and was waiting for a top-up called for at 09:05.

Top-ups
  Ames: $40.00 arrived, and $40.00 goes back.
  Cruz: $60.00 was called for at 09:05, and may still arrive. Don't call for it again.

0 completed, 2 postponed, 0 unresolved
