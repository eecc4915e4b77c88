#!/bin/sh
# Runs a day of 10,000 sales in chains of five, which has 30,000 calls to offices out at once. The
# top of each chain is signed at 13:00 or not at all, so every chain has to renew its figures.
set -eu

awk 'BEGIN {
  printf "{\"households\": ["
  for (chain = 0; chain < 2000; chain++)
    for (i = 0; i <= 5; i++)
      printf "%s{\"name\": \"%d-%d\", \"cash\": %d}", (chain + i ? "," : ""), chain, i, (i ? 0 : 100)

  printf "], \"sales\": ["
  for (chain = 0; chain < 2000; chain++)
    for (i = 0; i < 5; i++) {
      printf "%s{\"home\": \"%d-%d\", \"price\": 100, ", (chain + i ? "," : ""), chain, i
      printf "\"buyer\": \"%d-%d\", \"seller\": \"%d-%d\", ", chain, i, chain, i + 1
      printf "\"offices\": {\"figures\": [{\"lasts\": \"3h\"}]"
      if (i == 4) {
        printf ", \"seller_signature\": [{\"answer\": \"not_yet\"}, "
        printf "{\"from\": \"%s\", \"answer\": \"yes\"}]", (chain % 2 ? "13:00" : "17:00")
      }
      printf "}}"
    }

  print "]}"
}' > day.json

code=0
"$PROGRAM" day.json > out || code=$?
[ "$code" = 1 ]
[ "$(tail -n 1 out)" = "5000 completed, 5000 postponed, 0 unresolved" ]
[ "$(grep -c "Original cause: at [0-9]*-4, the seller's signature" out)" = 5000 ]

# The same day, with figures that take three hours and are chased every quarter of an hour.
sed 's/"lasts": "3h"/"takes": "3h"/g; s/^{/{"patience": "10m", /' day.json > slow.json
"$PROGRAM" slow.json > out || [ $? = 1 ]
[ "$(tail -n 1 out)" = "5000 completed, 5000 postponed, 0 unresolved" ]
[ "$(grep -c "got the statement of final figures" out)" = 10000 ]

# The first day, with every buyer a cent short and its bank slow, so 10,000 calls are out at once.
sed 's/"lasts": "3h"/&, "buyer_fees": 0.01/g; s/"cash"/"reserve": 1, "bank": [{"takes": "2h"}], &/g' \
  day.json > short.json
"$PROGRAM" short.json > out || [ $? = 1 ]
[ "$(tail -n 1 out)" = "5000 completed, 5000 postponed, 0 unresolved" ]
[ "$(grep -c 'calling for a top-up' out)" = 10000 ]
[ "$(grep -c '$0.01 arrived, and $0.01 goes back' out)" = 5000 ]

# The first day, with every seller asking to be paid out, and a dollar more than it needs.
sed 's/"cash": 0/"cash": 1, "pay_out": true/g' day.json > paying.json
"$PROGRAM" paying.json > out || [ $? = 1 ]
[ "$(tail -n 1 out)" = "5000 completed, 5000 postponed, 0 unresolved" ]
[ "$(grep -c 'PAID OUT' out)" = 5000 ]
[ "$(grep -c ': $1.00 in all' out)" = 4000 ]
[ "$(grep -c ': $101.00 in all' out)" = 1000 ]

# One circle of 10,000, whose banks refuse in turn, each after a minute, until the cutoff.
awk 'BEGIN {
  printf "{\"households\": ["
  for (i = 0; i < 10000; i++)
    printf "%s{\"name\": \"%d\", \"reserve\": 100, \"bank\": [{\"answer\": \"no\", \"takes\": \"1m\"}]}", (i ? "," : ""), i

  printf "], \"sales\": ["
  for (i = 0; i < 10000; i++)
    printf "%s{\"home\": \"%d\", \"price\": 100, \"buyer\": \"%d\", \"seller\": \"%d\"}", (i ? "," : ""), i, i, (i + 1) % 10000

  print "]}"
}' > circle.json
"$PROGRAM" circle.json > out || [ $? = 1 ]
[ "$(grep -c 'its bank refused' out)" = 415 ]

# 5,000 pairs on a day of an hour. Each is too long for it only while it waits for a late top-up.
awk 'BEGIN {
  printf "{\"opens\": \"15:00\", \"closing_time\": \"40m\", \"households\": ["
  for (i = 0; i < 5000; i++) {
    printf "%s{\"name\": \"a%d\", \"cash\": 100}, {\"name\": \"c%d\"}, ", (i ? "," : ""), i, i
    printf "{\"name\": \"b%d\", \"reserve\": 61, \"bank\": [{\"takes\": \"%dm\"}]}", i, 25 + i % 60
  }

  printf "], \"sales\": ["
  for (i = 0; i < 5000; i++) {
    printf "%s{\"home\": \"x%d\", \"price\": 100, \"buyer\": \"a%d\", \"seller\": \"b%d\", ", (i ? "," : ""), i, i, i
    printf "\"offices\": {\"figures\": [{\"payoff\": 101}]}}, "
    printf "{\"home\": \"y%d\", \"price\": 60, \"buyer\": \"b%d\", \"seller\": \"c%d\"}", i, i, i
  }

  print "]}"
}' > tight.json
"$PROGRAM" tight.json > out || [ $? = 1 ]
[ "$(grep -c 'Original cause: .* short.*, and was waiting for a top-up called for at 15:05' out)" = 10000 ]
