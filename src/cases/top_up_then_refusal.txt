Plan, before final figures
  Together: Alder; Birch

The day
  09:05 Alder: got the buyer's signature
  09:05 Alder: got the statement of final figures (buyer's fees $250.00, seller's fees $0.00, payoff $0.00)
  09:05 Birch: got the buyer's signature
  09:05 Birch: got the seller's signature
  09:05 Ames: calling for a top-up of $250.00
  09:10 Ames: the top-up of $250.00 ARRIVED
  09:20 Alder: the seller's signature was refused (a lien was found)
  09:30 Birch: got the statement of final figures (buyer's fees $75.00, seller's fees $0.00, payoff $0.00)

Postponed
  Alder
    Original cause: at Alder, the seller's signature was refused (a lien was found).
  Birch
    Why: Bell needed the proceeds of Alder.
    Original cause: at Alder, the seller's signature was refused (a lien was found).

Top-ups
  Ames: $250.00 arrived, and $250.00 goes back.

0 completed, 2 postponed, 0 unresolved
