Plan, before final figures
  Together: Alder; Birch

The day
  09:05 Alder: got the buyer's signature
  09:05 Alder: got the seller's signature
  09:05 Alder: got the lender's approval for $80,000.00, good until 11:05
  09:05 Alder: got the statement of final figures (buyer's fees $0.00, seller's fees $0.00, payoff $0.00)
  09:05 Birch: got the buyer's signature
  09:05 Birch: the seller's signature isn't ready yet
  09:05 Birch: got the statement of final figures (buyer's fees $0.00, seller's fees $0.00, payoff $0.00)
  10:46 Alder: renewing the lender's approval, which is good only until 11:05
  10:51 Alder: the lender's approval was refused (the rate lock has ended)
  13:05 Birch: got the seller's signature

Postponed
  Alder
    Cause: at Alder, the lender's approval was refused (the rate lock has ended).
    Original cause, which led to that renewal: at Birch, the seller's signature hadn't come by 10:46.
  Birch
    Why: Bell needed the proceeds of Alder.
    Cause: at Alder, the lender's approval was refused (the rate lock has ended).
    Original cause, which led to that renewal: at Birch, the seller's signature hadn't come by 10:46.

0 completed, 2 postponed, 0 unresolved
