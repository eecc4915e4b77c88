Plan, before final figures
  Alone: Alder
  Alone: Cedar
  Alone: Elm

The day
  09:05 Alder: got the buyer's signature
  09:05 Alder: got the seller's signature
  09:05 Alder: got the statement of final figures (buyer's fees $0.00, seller's fees $0.00, payoff $100,500.00)
  09:05 Cedar: got the buyer's signature
  09:05 Cedar: got the seller's signature
  09:05 Cedar: got the statement of final figures (buyer's fees $0.00, seller's fees $0.00, payoff $70,500.00)
  09:05 Elm: got the buyer's signature
  09:05 Elm: got the seller's signature
  09:05 Elm: got the statement of final figures (buyer's fees $0.00, seller's fees $0.00, payoff $0.00)
  09:05 Alder: goes ahead alone
  09:05 Alder: INSTRUCTED, with $100,000.00 from Ames
  09:05 Cedar: goes ahead alone
  09:05 Cedar: INSTRUCTED, with $70,000.00 from Cruz
  09:05 Elm: goes ahead alone
  09:05 Elm: INSTRUCTED, with $60,000.00 from Eze
  09:10 Alder: CLOSED
  09:10 Cedar: CLOSED
  09:10 Elm: REJECTED (a lien was found)
  09:10 Bell: PAID OUT $0.01

Completed
  Alder: Ames bought it for $100,000.00, and Bell paid in $500.00.
  Cedar: Cruz bought it for $70,000.00, and Dunn paid in $500.00.

Postponed
  Elm
    Original cause: at Elm, the closing was rejected (a lien was found).

Paid out
  Bell: $0.01 in all.

2 completed, 1 postponed, 0 unresolved
