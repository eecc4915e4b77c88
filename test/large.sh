#!/bin/sh
# Runs six days of 10,000 sales through the built program, $PROGRAM. Each is a function below, which
# lists its households and sales, runs them, and checks the report.
set -eu

fail() {
  echo "$day: $1"
  exit 1
}

# household NAME [FIELDS]
household() {
  echo "{\"name\": \"$1\"${2:+, $2}}" >> households
}

# sale HOME BUYER SELLER PRICE [OFFICES]
sale() {
  echo "{\"home\": \"$1\", \"buyer\": \"$2\", \"seller\": \"$3\", \"price\": $4," \
    "\"offices\": {${5:-}}}" >> sales
}

# Runs the households and the sales that have been listed, with any other fields of the day. Every
# one of these days has postponements.
run_day() {
  {
    echo "{${1:+$1, }\"households\": ["
    paste -s -d , households
    echo '], "sales": ['
    paste -s -d , sales
    echo ']}'
  } > "$day.json"
  rm households sales

  code=0
  "$PROGRAM" "$day.json" > report || code=$?
  [ "$code" = 1 ] || fail "expected exit code 1, but got $code"
}

# expect_lines COUNT PATTERN
expect_lines() {
  found=$(grep -c -- "$2" report) || true
  [ "$found" = "$1" ] || fail "expected $1 lines that match '$2', but got $found"
}

expect_half_completed() {
  totals=$(tail -n 1 report)
  [ "$totals" = "5000 completed, 5000 postponed, 0 unresolved" ] ||
    fail "expected half of the sales to complete, but got: $totals"
}

# chains FIRST_BUYER SELLERS FIGURES
# Lists 2,000 chains of five sales at $100, with those fields for each chain's first household, for
# its others and for its figures. Half of the chains are signed at the top at 13:00, and half never.
chains() {
  for chain in $(seq 0 1999); do
    household "$chain-0" "$1"
    for i in 1 2 3 4 5; do household "$chain-$i" "$2"; done

    figures="\"figures\": [{$3}]"
    for i in 0 1 2 3; do sale "$chain-$i" "$chain-$i" "$chain-$((i + 1))" 100 "$figures"; done

    if [ $((chain % 2)) = 1 ]; then signed=13:00; else signed=17:00; fi
    signature="[{\"answer\": \"not_yet\"}, {\"from\": \"$signed\", \"answer\": \"yes\"}]"
    sale "$chain-4" "$chain-4" "$chain-5" 100 "$figures, \"seller_signature\": $signature"
  done
}

# There are 30,000 requests out at once, and every chain has to renew its figures.
late_signatures() {
  chains '"cash": 100' '"cash": 0' '"lasts": "3h"'
  run_day
  expect_half_completed
  expect_lines 5000 "Original cause: at [0-9]*-4, the seller's signature"
}

# The figures take three hours, and are chased every quarter of an hour.
slow_figures() {
  chains '"cash": 100' '"cash": 0' '"takes": "3h"'
  run_day '"patience": "10m"'
  expect_half_completed
  expect_lines 10000 'got the statement of final figures'
}

# Every buyer is a cent short and its bank is slow, so 10,000 calls are out at once.
short_buyers() {
  reserve='"reserve": 1, "bank": [{"takes": "2h"}]'
  chains "\"cash\": 100, $reserve" "\"cash\": 0, $reserve" '"lasts": "3h", "buyer_fees": 0.01'
  run_day
  expect_half_completed
  expect_lines 10000 'calling for a top-up'
  expect_lines 5000 '$0.01 arrived, and $0.01 goes back'
}

# Every seller asks to be paid out, and has a dollar more than it needs.
payouts() {
  chains '"cash": 100' '"cash": 1, "pay_out": true' '"lasts": "3h"'
  run_day
  expect_half_completed
  expect_lines 5000 'PAID OUT'
  expect_lines 4000 ': $1.00 in all'
  expect_lines 1000 ': $101.00 in all'
}

# The sales are one circle, whose banks refuse in turn, each after a minute, until the cutoff.
refused_circle() {
  for i in $(seq 0 9999); do
    household "$i" '"reserve": 100, "bank": [{"answer": "no", "takes": "1m"}]'
    sale "$i" "$i" $(((i + 1) % 10000)) 100
  done

  run_day
  expect_lines 415 'its bank refused'
}

# There are 5,000 pairs on a day of an hour. Each is too long only while it waits for a top-up.
late_top_ups() {
  for i in $(seq 0 4999); do
    household "a$i" '"cash": 100'
    household "c$i"
    household "b$i" "\"reserve\": 61, \"bank\": [{\"takes\": \"$((25 + i % 60))m\"}]"
    sale "x$i" "a$i" "b$i" 100 '"figures": [{"payoff": 101}]'
    sale "y$i" "b$i" "c$i" 60
  done

  run_day '"opens": "15:00", "closing_time": "40m"'
  expect_lines 10000 'Original cause: .* short.*, and was waiting for a top-up called for at 15:05'
}

for day in late_signatures slow_figures short_buyers payouts refused_circle late_top_ups; do
  "$day"
done
