Plan, before final figures
  Alone: Alder

The day
  09:05 Alder: got the buyer's signature
  09:05 Alder: got the seller's signature
  09:05 Alder: got the statement of final figures (buyer's fees $0.00, seller's fees $0.00, payoff $0.00)
  10:00 Alder: no answer about the lender's approval
  10:30 Alder: the lender's approval was refused (the appraisal was low)

Postponed
  Alder
    Original cause: at Alder, the lender's approval was refused (the appraisal was low).

0 completed, 1 postponed, 0 unresolved
