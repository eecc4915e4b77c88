Plan, before final figures
  Together: Alder; Birch

The day
  09:05 Alder: got the buyer's signature
  09:05 Alder: got the seller's signature
  09:05 Alder: got the statement of final figures (buyer's fees $0.00, seller's fees $0.00, payoff $0.00), good until 11:05
  09:05 Birch: got the buyer's signature
  09:05 Birch: got the seller's signature
  09:05 Birch: got the statement of final figures (buyer's fees $0.00, seller's fees $0.00, payoff $0.00)
  09:05 Closing together: Alder; Birch
  09:05 Alder: INSTRUCTED, with $100,000.00 from Ames
  09:20 Alder: UNCERTAIN, so whatever depends on it waits
  12:09 Alder: the instruction never arrived, so it can be given again
  12:09 Alder: renewing the statement of final figures, which is good only until 11:05
  12:14 Alder: got the statement of final figures (buyer's fees $25.00, seller's fees $0.00, payoff $0.00), good until 14:14
  13:55 Alder: renewing the statement of final figures, which is good only until 14:14
  14:00 Alder: got the statement of final figures (buyer's fees $25.00, seller's fees $0.00, payoff $0.00)

Postponed
  Alder
    Cause: at Alder, Ames was $25.00 short.
    Original cause, which led to that renewal: at Alder, the closing was still uncertain at 12:08.
  Birch
    Why: Bell needed the proceeds of Alder.
    Cause: at Alder, Ames was $25.00 short.
    Original cause, which led to that renewal: at Alder, the closing was still uncertain at 12:08.

0 completed, 2 postponed, 0 unresolved
