Plan, before final figures
  Alone: Alder
  Alone: Birch

The day
  09:05 Alder: got the seller's signature
  09:05 Birch: got the seller's signature
  09:05 Birch: got the statement of final figures (buyer's fees $0.00, seller's fees $0.00, payoff $0.00)
  09:20 Alder: got the statement of final figures (buyer's fees $0.00, seller's fees $0.00, payoff $0.00), good until 10:00
  09:26 Alder: renewing the statement of final figures, which is good only until 10:00
  09:30 Alder: got the buyer's signature
  09:30 Alder: goes ahead alone
  09:30 Alder: INSTRUCTED, with $100,000.00 from Ames
  09:45 Alder: UNCERTAIN, so whatever depends on it waits
  09:46 Alder: got the statement of final figures (buyer's fees $0.00, seller's fees $0.00, payoff $101,000.00)
  09:50 Birch: got the buyer's signature
  10:34 Alder: the instruction never arrived, so it can be given again
  10:34 Alder: INSTRUCTED, with $100,000.00 from Ames
  10:34 Bell: calling for a top-up of $1,000.00
  10:39 Alder: CLOSED
  10:39 Bell: the top-up of $1,000.00 ARRIVED
  10:39 Birch: goes ahead alone
  10:39 Birch: INSTRUCTED, with $60,000.00 from Bell
  10:44 Birch: CLOSED

Completed
  Alder: Ames bought it for $100,000.00, and Bell paid in $1,000.00.
  Birch: Bell bought it for $60,000.00, and Cruz received $60,000.00.

Top-ups
  Bell: $1,000.00 arrived, and $0.00 goes back.

2 completed, 0 postponed, 0 unresolved
