#!/bin/sh
# Screens large batches with the built program, from the first worklist to the calls. No test errs,
# so the calls have to be just the carriers.
set -e

# Takes the layout that should be chosen, the number of samples, the frequency, the portions of each
# sample and the largest pool. Every 37th sample is a carrier. If a sixth argument is `failing`,
# every test fails at its first run.
screen() {
  printf 'pool_size,false_negative,false_positive\n1,0.5%%,0.2%%\n%s,1%%,0.3%%\n' "$5" > rates.csv
  options="--samples $2 --frequency $3 --material $4 --rates rates.csv --max-miss-rate 10%"
  "$PROGRAM" $options --worklist > worklist.csv
  for round in $(seq "$4"); do
    awk -F, -v mode="$6" '
      $3 != "" { print; previous = $1; next }
      mode == "failing" && $1 != previous { print $0 "failed"; next }
      {
        result = "negative"
        for (i = split($2, samples, " "); i > 0; i--) if (samples[i] % 37 == 0) result = "positive"
        print $0 result
      }' worklist.csv > results.csv
    "$PROGRAM" $options --results results.csv --worklist > worklist.csv
  done

  cmp results.csv worklist.csv
  {
    echo "Layout: $1"
    rows=$(($(wc -l < results.csv) - 1))
    if [ "$6" = failing ]; then
      echo "Tests: $((rows / 2)) done, 0 due, $((rows / 2)) failed"
    else
      echo "Tests: $rows done, 0 due"
    fi
    awk -v last="$2" 'BEGIN {
      printf "Carriers: 37"
      for (sample = 74; sample <= last; sample += 37) printf ", %d", sample
      printf "\nClear: 1"
      for (sample = 37; sample <= last; sample += 37) printf "-%d, %d", sample - 1, sample + 1
      printf "-%d\nWaiting: none\nUnexplained: none\n", last
    }'
  } > expected
  "$PROGRAM" $options --results results.csv > out
  cmp expected out || { cut -c -100 out | head; exit 1; }
}

screen 'individual tests' 100003 1% 1 32
screen 'nested pools of 27 > 9 > 3' 100003 1% 4 32
screen 'grids of 7 x 7' 100003 8% 3 7
screen 'grids of 7 x 7' 100003 8% 6 7 failing
