#!/bin/sh
# Runs the built program, $PROGRAM, on the examples in README.md, and tries each exit code.
set -eu
project=$(dirname "$0")/..

# Runs the program on the example's files, saves what it prints in out, and checks its exit code.
expect_exit() {
  expected_code=$1
  shift
  code=0
  "$PROGRAM" "$project/example/floods.csv" "$project/example/offers.csv" "$@" > out 2> err || code=$?
  if [ "$code" != "$expected_code" ]; then
    echo "$*: expected exit code $expected_code, but got $code: $(cat err)"
    exit 1
  fi
}

expect_exit 0 --reserves 8000000 --target 0.005
diff "$project/example/report.txt" out

expect_exit 0 --reserves 8000000 --target 0.005 --deductible 500000
diff "$project/example/deductible.txt" out

"$PROGRAM" "$project/example/floods.csv" "$project/example/layers.csv" \
  --reserves 8000000 --target 0.005 --stack 3 > out
diff "$project/example/stacked.txt" out

expect_exit 1 --reserves 1000000 --target 0.005
grep -qx 'No offer passes.' out

expect_exit 2 --reserves 8000000 --target 5

# Only a grid of 800 million cells would show that the pool survives three of the first flood.
printf 'rate,cost\n0.5,2666666.66\n1e-9,0.01\n' > floods.csv
printf 'name,premium,retention,limit,share\nBare,0,0,0,0\n' > offers.csv
"$PROGRAM" floods.csv offers.csv --reserves 8000000 --target 0.005 --max-cells 10000000 > out \
  || [ $? = 1 ]
grep -qx '"Bare" is undecided, and could be the cheapest. No --max-cells can decide it.' out
