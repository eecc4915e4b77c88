Plan, before final figures
  Alone: Alder
  Alone: Cedar

The day
  09:05 Alder: got the buyer's signature
  09:05 Alder: got the seller's signature
  09:05 Alder: got the statement of final figures (buyer's fees $0.00, seller's fees $0.00, payoff $0.00)
  09:05 Cedar: got the buyer's signature
  09:05 Cedar: got the seller's signature
  09:05 Cedar: got the statement of final figures (buyer's fees $0.00, seller's fees $0.00, payoff $0.00)
  09:05 Alder: goes ahead alone
  09:05 Alder: INSTRUCTED, with $100,000.00 from Ames
  09:05 Cedar: goes ahead alone
  09:05 Cedar: INSTRUCTED, with $70,000.00 from Cruz
  09:20 Alder: UNCERTAIN, so whatever depends on it waits
  09:20 Cedar: UNCERTAIN, so whatever depends on it waits
  16:15 Alder: CLOSED
  16:15 Bell: PAID OUT $100,000.00

Completed
  Alder: Ames bought it for $100,000.00, and Bell received $100,000.00.

Unresolved
  Cedar: instructed at 09:05, and may have closed. Don't instruct it again.

Paid out
  Bell: $100,000.00 in all.

1 completed, 0 postponed, 1 unresolved
