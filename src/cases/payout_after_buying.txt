Plan, before final figures
  Alone: Birch
  Alone: Alder (after Birch)
  Alone: Cedar (after Alder)

The day
  09:05 Alder: got the buyer's signature
  09:05 Alder: got the seller's signature
  09:05 Alder: got the statement of final figures (buyer's fees $0.00, seller's fees $0.00, payoff $0.00)
  09:05 Birch: got the buyer's signature
  09:05 Birch: got the seller's signature
  09:05 Birch: got the statement of final figures (buyer's fees $0.00, seller's fees $0.00, payoff $0.00)
  09:05 Cedar: got the buyer's signature
  09:05 Cedar: got the seller's signature
  09:05 Cedar: got the statement of final figures (buyer's fees $0.00, seller's fees $0.00, payoff $0.00)
  09:05 Birch: goes ahead alone
  09:05 Birch: INSTRUCTED, with $90,000.00 from Bell
  09:10 Birch: CLOSED
  09:10 Alder: goes ahead alone
  09:10 Alder: INSTRUCTED, with $100,000.00 from Ames
  09:15 Alder: CLOSED
  09:15 Bell: PAID OUT $105,000.00
  09:15 Cedar: goes ahead alone
  09:15 Cedar: INSTRUCTED, with $50,000.00 from Dunn
  09:20 Cedar: CLOSED

Completed
  Alder: Ames bought it for $100,000.00, and Bell received $100,000.00.
  Birch: Bell bought it for $90,000.00, and Cruz received $90,000.00.
  Cedar: Dunn bought it for $50,000.00, and Ames received $50,000.00.

Paid out
  Bell: $105,000.00 in all.

3 completed, 0 postponed, 0 unresolved
