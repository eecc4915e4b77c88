#!/bin/sh
# Tests the output and exit codes of the built program, $PROGRAM. It runs in an empty folder.
set -eu

# Runs a command, saves what it prints in the files out and err, and checks its exit code.
expect_exit() {
  expected_code=$1
  shift
  code=0
  "$@" > out 2> err || code=$?
  if [ "$code" != "$expected_code" ]; then
    echo "$*: expected exit code $expected_code, but got $code: $(cat err)"
    exit 1
  fi
}

expect_text() {
  grep -qF -- "$2" "$1" || { echo "expected '$2' in $1, but got: $(cat "$1")"; exit 1; }
}

cat > day.json <<'END'
{"households": [{"name": "Ames", "cash": 100}, {"name": "Bell"}],
 "sales": [{"home": "Alder", "buyer": "Ames", "seller": "Bell", "price": 100}]}
END
expect_exit 0 "$PROGRAM" day.json
expect_text out '1 completed, 0 postponed, 0 unresolved'

sed 's/"price": 100/"price": 100.01/' day.json > short.json
expect_exit 1 "$PROGRAM" - < short.json
expect_text out 'Original cause: at Alder, Ames was $0.01 short.'

if [ -w /dev/full ]; then
  expect_exit 3 sh -c '"$PROGRAM" day.json > /dev/full'
  expect_text err 'the report is incomplete'
fi

expect_exit 2 "$PROGRAM" missing
expect_text err 'no such file or folder'

expect_exit 0 "$PROGRAM" --help
expect_text out usage
