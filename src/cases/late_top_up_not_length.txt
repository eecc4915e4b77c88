Plan, before final figures
  Together: Alder; Birch

The day
  15:05 Alder: got the buyer's signature
  15:05 Alder: got the seller's signature
  15:05 Alder: got the statement of final figures (buyer's fees $0.00, seller's fees $0.00, payoff $101,000.00)
  15:05 Birch: got the buyer's signature
  15:05 Birch: got the seller's signature
  15:05 Birch: got the statement of final figures (buyer's fees $0.00, seller's fees $0.00, payoff $0.00)
  15:05 Bell: calling for a top-up of $61,000.00
  15:30 Bell: the top-up of $61,000.00 ARRIVED

Postponed
  Alder
    Original cause: at Alder, Bell was $1,000.00 short of the payoff and the fees, and was waiting for a top-up called for at 15:05.
  Birch
    Original cause: at Birch, Bell was $61,000.00 short, and was waiting for a top-up called for at 15:05.

Top-ups
  Bell: $61,000.00 arrived, and $61,000.00 goes back.

0 completed, 2 postponed, 0 unresolved
