#!/bin/sh
# Wins every level of the built program, $PROGRAM, by following its hints.
set -eu

for level in 1 2 3 4 5 6; do
  for _ in $(seq 40); do printf 'hint\nfollow\n'; done > in
  echo quit >> in
  "$PROGRAM" --level "$level" --seed 1 < in > out
  grep -qF 'YOU WIN' out || { echo "level $level wasn't won"; exit 1; }
done
