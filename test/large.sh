#!/bin/sh
# Plans large batches with the built program, and checks that each sheet has every sample.
set -e

# Takes the number of samples, the largest pool and the portions of each sample.
plan() {
  printf 'pool_size,false_negative,false_positive\n1,0.5%%,0.2%%\n%s,1.5%%,0.3%%\n' "$2" > rates.csv
  "$PROGRAM" --samples "$1" --frequency 1.5% --rates rates.csv --material "$3" \
    --max-miss-rate 10% > out

  # Every sample has one test of its own, in a row that ends with a sample or a range of them.
  awk -v samples="$1" '
    /^  (always|if|by) .* alone / {
      ends = split($NF, range, "-")
      for (sample = range[1] + 0; sample <= range[ends] + 0; sample++) { seen[sample]++; total++ }
    }
    END {
      for (sample = 1; sample <= samples; sample++) {
        if (seen[sample] != 1) { print "sample " sample " has no single test of its own"; exit 1 }
      }
      if (total != samples) { print "the sheet has " total " samples"; exit 1 }
    }' out
}

plan 384 384 100
plan 997 96 100
plan 100003 32 3
