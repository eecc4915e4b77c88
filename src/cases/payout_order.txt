Plan, before final figures
  Alone: Alder
  Alone: Cedar
  Alone: Elm

The day
  09:05 Alder: got the buyer's signature
  09:05 Alder: got the seller's signature
  09:05 Alder: got the statement of final figures (buyer's fees $0.00, seller's fees $0.00, payoff $0.00)
  09:05 Cedar: got the buyer's signature
  09:05 Cedar: got the seller's signature
  09:05 Cedar: got the statement of final figures (buyer's fees $0.00, seller's fees $0.00, payoff $0.00)
  09:05 Elm: got the buyer's signature
  09:05 Elm: got the seller's signature
  09:05 Elm: got the statement of final figures (buyer's fees $0.00, seller's fees $0.00, payoff $0.00)
  09:05 Alder: goes ahead alone
  09:05 Alder: INSTRUCTED, with $100,000.00 from Ames
  09:05 Cedar: goes ahead alone
  09:05 Cedar: INSTRUCTED, with $70,000.00 from Cruz
  09:05 Eze: calling for a top-up of $1,000.00
  09:10 Alder: CLOSED
  09:10 Cedar: CLOSED
  09:10 Eze: the top-up of $1,000.00 ARRIVED
  09:10 Dunn: PAID OUT $70,000.00
  09:10 Bell: PAID OUT $100,000.00
  09:10 Elm: goes ahead alone
  09:10 Elm: INSTRUCTED, with $60,000.00 from Eze
  09:15 Elm: CLOSED
  09:15 Fox: PAID OUT $60,000.00

Completed
  Alder: Ames bought it for $100,000.00, and Bell received $100,000.00.
  Cedar: Cruz bought it for $70,000.00, and Dunn received $70,000.00.
  Elm: Eze bought it for $60,000.00, and Fox received $60,000.00.

Top-ups
  Eze: $1,000.00 arrived, and $0.00 goes back.

Paid out
  Dunn: $70,000.00 in all.
  Bell: $100,000.00 in all.
  Fox: $60,000.00 in all.

3 completed, 0 postponed, 0 unresolved
