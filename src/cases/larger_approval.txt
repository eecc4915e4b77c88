Plan, before final figures
  Alone: Alder
  Alone: Cedar
  Alone: Elm

The day
  09:05 Alder: got the buyer's signature
  09:05 Alder: got the seller's signature
  09:05 Alder: got the lender's approval for $120,000.00
  09:05 Alder: got the statement of final figures (buyer's fees $0.00, seller's fees $0.00, payoff $0.00)
  09:05 Cedar: got the buyer's signature
  09:05 Cedar: got the seller's signature
  09:05 Cedar: got the lender's approval for $90,000.00
  09:05 Cedar: got the statement of final figures (buyer's fees $0.00, seller's fees $0.00, payoff $0.00)
  09:05 Elm: got the buyer's signature
  09:05 Elm: got the seller's signature
  09:05 Elm: got the lender's approval for $70,000.00
  09:05 Elm: got the statement of final figures (buyer's fees $0.00, seller's fees $0.00, payoff $0.00)
  09:05 Alder: goes ahead alone
  09:05 Alder: INSTRUCTED, with $20,000.00 from Ames and a loan of $80,000.00
  09:05 Elm: goes ahead alone
  09:05 Elm: INSTRUCTED, with $30,000.00 from Eze and a loan of $70,000.00
  09:10 Alder: CLOSED
  09:10 Elm: CLOSED

Completed
  Alder: Ames bought it for $100,000.00, and Bell received $100,000.00.
  Elm: Eze bought it for $100,000.00, and Fox received $100,000.00.

Postponed
  Cedar
    Original cause: at Cedar, Cruz was $0.01 short.

2 completed, 1 postponed, 0 unresolved
