Plan, before final figures
  Alone: Alder
  Alone: Cedar
  Alone: Elm

The day
  09:05 Alder: got the buyer's signature
  09:05 Alder: got the seller's signature
  09:05 Alder: the statement of final figures isn't ready yet
  09:05 Cedar: got the buyer's signature
  09:05 Cedar: got the seller's signature
  09:05 Cedar: the statement of final figures isn't ready yet
  09:05 Elm: got the buyer's signature
  09:05 Elm: got the seller's signature
  09:05 Elm: the statement of final figures isn't ready yet
  14:35 Alder: got the statement of final figures (buyer's fees $0.00, seller's fees $0.00, payoff $0.00)
  14:35 Cedar: got the statement of final figures (buyer's fees $0.00, seller's fees $0.00, payoff $0.00)
  14:35 Elm: got the statement of final figures (buyer's fees $0.00, seller's fees $0.00, payoff $0.00)
  14:35 Ames: calling for a top-up of $1,000.00
  14:35 Cruz: calling for a top-up of $1,000.00
  14:35 Eze: calling for a top-up of $1,000.00
  14:40 Eze: the top-up of $1,000.00 was refused (account frozen)
  15:45 Cruz: the top-up of $1,000.00 ARRIVED
  15:45 Cedar: goes ahead alone
  15:45 Cedar: INSTRUCTED, with $100,000.00 from Cruz
  15:46 Ames: the top-up of $1,000.00 ARRIVED
  15:50 Cedar: CLOSED

Completed
  Cedar: Cruz bought it for $100,000.00, and Dunn received $100,000.00.

Postponed
  Alder
    Original cause: at Alder, Ames was $1,000.00 short, and was waiting for a top-up called for at 14:35.
  Elm
    Original cause: at Elm, Eze was $1,000.00 short.

Top-ups
  Ames: $1,000.00 arrived, and $1,000.00 goes back.
  Cruz: $1,000.00 arrived, and $0.00 goes back.
  Eze: its bank refused $1,000.00 (account frozen).

1 completed, 2 postponed, 0 unresolved
