Plan, before final figures
  Together: Alder; Birch

The day
  09:05 Alder: got the buyer's signature
  09:05 Alder: got the seller's signature
  09:05 Alder: got the statement of final figures (buyer's fees $0.00, seller's fees $0.00, payoff $0.00)
  09:05 Birch: got the buyer's signature
  09:05 Birch: got the seller's signature
  09:05 Birch: got the statement of final figures (buyer's fees $0.00, seller's fees $0.00, payoff $0.00)
  09:05 Closing together: Alder; Birch
  09:05 Alder: INSTRUCTED, with $100,000.00 from Ames
  09:10 Alder: CLOSED
  09:10 Bell: PAID OUT $40,000.00
  09:10 Birch: INSTRUCTED, with $60,000.00 from Bell
  09:15 Birch: REJECTED (the deed was defective)
  09:15 Bell: PAID OUT $60,000.00

Completed
  Alder: Ames bought it for $100,000.00, and Bell received $100,000.00.

Postponed
  Birch
    Original cause: at Birch, the closing was rejected (the deed was defective).

Between homes
  Bell has sold Alder, and hasn't bought Birch. It did NOT agree to a gap.

Paid out
  Bell: $100,000.00 in all.

1 completed, 1 postponed, 0 unresolved
