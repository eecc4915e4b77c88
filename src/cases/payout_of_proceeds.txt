Plan, before final figures
  Alone: Alder

The day
  09:05 Alder: got the buyer's signature
  09:05 Alder: got the seller's signature
  09:05 Alder: got the lender's approval for $80,000.00
  09:05 Alder: got the statement of final figures (buyer's fees $1,200.00, seller's fees $5,000.25, payoff $40,000.00)
  09:05 Alder: goes ahead alone
  09:05 Alder: INSTRUCTED, with $21,200.00 from Ames and a loan of $80,000.00
  09:10 Alder: CLOSED
  09:10 Bell: PAID OUT $55,250.25

Completed
  Alder: Ames bought it for $100,000.00, and Bell received $54,999.75.

Paid out
  Bell: $55,250.25 in all.

1 completed, 0 postponed, 0 unresolved
