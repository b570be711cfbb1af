#!/bin/sh
# Runs the built program, $PROGRAM, on a long run, a wide cluster and many seeds. It exits with 1 if
# a promise is broken. The long run would take minutes if a step's cost grew with the logs.
set -e

timeout 60 "$PROGRAM" random --show quiet --steps 1000000
"$PROGRAM" random --show quiet --replicas 40 --organizers 100 --talks 200 --steps 5000

# Each limit can be reached.
"$PROGRAM" generate --replicas 1000 --steps 1000000 > widest
[ "$(head -n 1 widest | wc -w)" -eq 1001 ]
printf 'replicas hall annex\ndelay 7d\nann at hall cancels lunch\nwait 7d\n' |
  timeout 60 "$PROGRAM" run - --show quiet

for seed in $(seq 200); do
  "$PROGRAM" random --show quiet --seed "$seed" --replicas $((seed % 6 + 1)) --steps 2000 > out ||
    { echo "seed $seed:"; cat out; exit 1; }
done
