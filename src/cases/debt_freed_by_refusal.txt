Plan, before final figures
  Alone: Birch
  Alone: Alder (after Birch)

The day
  09:05 Alder: got the buyer's signature
  09:05 Alder: got the seller's signature
  09:05 Alder: got the statement of final figures (buyer's fees $0.00, seller's fees $0.00, payoff $101,000.00)
  09:05 Birch: got the buyer's signature
  09:05 Birch: got the seller's signature
  09:05 Birch: got the statement of final figures (buyer's fees $0.00, seller's fees $0.00, payoff $0.00)
  09:20 Alder: the lender's approval was refused (the appraisal was low)
  09:20 Birch: goes ahead alone
  09:20 Birch: INSTRUCTED, with $60,000.00 from Bell
  09:25 Birch: CLOSED

Completed
  Birch: Bell bought it for $60,000.00, and Cruz received $60,000.00.

Postponed
  Alder
    Original cause: at Alder, the lender's approval was refused (the appraisal was low).

1 completed, 1 postponed, 0 unresolved
