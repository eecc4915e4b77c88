Plan, before final figures
  Together: 1 Alder Row; 2 Birch Lane
  Together: 3 Cedar Court; 4 Dogwood Way (after 2 Birch Lane)
  Together: 5 Elm Street; 6 Fir Close

The day
  09:05 1 Alder Row: got the buyer's signature
  09:05 1 Alder Row: got the seller's signature
  09:05 1 Alder Row: got the statement of final figures (buyer's fees $1,850.25, seller's fees $9,000.00, payoff $96,400.10)
  09:05 2 Birch Lane: got the buyer's signature
  09:05 2 Birch Lane: the seller's signature isn't ready yet
  09:05 2 Birch Lane: got the lender's approval for $215,000.00
  09:05 2 Birch Lane: got the statement of final figures (buyer's fees $2,400.00, seller's fees $14,000.00, payoff $120,000.00)
  09:05 3 Cedar Court: got the buyer's signature
  09:05 3 Cedar Court: got the seller's signature
  09:05 3 Cedar Court: got the lender's approval for $250,000.00
  09:05 3 Cedar Court: got the statement of final figures (buyer's fees $0.00, seller's fees $0.00, payoff $0.00)
  09:05 4 Dogwood Way: got the buyer's signature
  09:05 4 Dogwood Way: got the seller's signature
  09:05 4 Dogwood Way: got the lender's approval for $80,000.00, good until 11:05
  09:05 4 Dogwood Way: got the statement of final figures (buyer's fees $0.00, seller's fees $0.00, payoff $0.00)
  09:05 5 Elm Street: got the buyer's signature
  09:05 5 Elm Street: got the seller's signature
  09:05 5 Elm Street: got the statement of final figures (buyer's fees $0.00, seller's fees $0.00, payoff $0.00)
  09:05 6 Fir Close: got the buyer's signature
  09:05 6 Fir Close: got the seller's signature
  09:05 6 Fir Close: got the statement of final figures (buyer's fees $0.01, seller's fees $0.00, payoff $0.00)
  09:20 1 Alder Row: got the lender's approval for $160,000.00, good until 10:50
  10:06 4 Dogwood Way: renewing the lender's approval, which is good only until 11:05
  10:11 4 Dogwood Way: the lender's approval was refused (the rate lock has ended)
  10:16 1 Alder Row: renewing the lender's approval, which is good only until 10:50
  10:36 1 Alder Row: got the lender's approval for $160,000.00, good until 12:06
  10:55 2 Birch Lane: got the seller's signature
  10:55 Closing together: 1 Alder Row; 2 Birch Lane
  10:55 1 Alder Row: INSTRUCTED, with $41,850.25 from Ames and a loan of $160,000.00
  11:10 1 Alder Row: UNCERTAIN, so whatever depends on it waits
  12:05 1 Alder Row: CLOSED
  12:05 2 Birch Lane: INSTRUCTED, with $97,400.00 from Bell and a loan of $215,000.00
  12:10 2 Birch Lane: CLOSED

Completed
  1 Alder Row: Ames bought it for $200,000.00, and Bell received $94,599.90.
  2 Birch Lane: Bell bought it for $310,000.00, and Cruz received $176,000.00.

Postponed
  3 Cedar Court
    Why: Dunn is buying 4 Dogwood Way, and hasn't agreed to a gap.
    Cause: at 4 Dogwood Way, the lender's approval was refused (the rate lock has ended).
    Original cause, which led to that renewal: at 2 Birch Lane, the seller's signature hadn't come by 10:06.
  4 Dogwood Way
    Cause: at 4 Dogwood Way, the lender's approval was refused (the rate lock has ended).
    Original cause, which led to that renewal: at 2 Birch Lane, the seller's signature hadn't come by 10:06.
  5 Elm Street
    Why: Gill is buying 6 Fir Close, and hasn't agreed to a gap.
    Original cause: at 6 Fir Close, Gill was $0.01 short.
  6 Fir Close
    Original cause: at 6 Fir Close, Gill was $0.01 short.

Between homes
  Cruz has sold 2 Birch Lane, and hasn't bought 3 Cedar Court. It agreed to a gap.

2 completed, 4 postponed, 0 unresolved
