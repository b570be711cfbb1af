#!/bin/sh
# Runs the built program, $PROGRAM, on a long run, a wide cluster and many seeds. It exits with 1 if
# a promise is broken. The long run would take minutes if a step's cost grew with the logs.
set -e
. "$(dirname "$0")/helpers.sh"
time_limit=60

timeout "$time_limit" "$PROGRAM" random --show quiet --steps 1000000
"$PROGRAM" random --show quiet --replicas 40 --organizers 100 --talks 200 --steps 5000

# These would take minutes too, if a confirmation's cost grew with the program, with its slot or with
# the talk's past. Each makes 100,000 edits, and then a read.
many='for (i = 0; i < 100000; i++)'
venue='(i % 2 ? "hall" : "annex")'
then_read='; ask("ann", "reads")'
play "$many"' ask("ann", "schedules talk" i " slot " i)'"$then_read"
play "$many"'
  print "p" i % 3 " at " '"$venue"' " schedules talk" i " 09:00" (i % 20 ? " &" : "")'"$then_read"
play 'print "cut hall annex"; '"$many"'
  print "p" i % 2 " at " '"$venue"' " schedules keynote slot " i'"$then_read"

# Nor may a lookup's cost grow with those, or with the lookups before it. Each follows an edit.
for requests in \
  'ask("ann", "schedules talk" i " slot " i); ask("cy", "looks up talk" i)' \
  'ask("ann", "schedules talk" i " 09:00"); ask("cy", "looks up talk0")' \
  'ask("ann", "schedules keynote slot " i); ask("cy", "looks up keynote")'
do
  play "$many { $requests } $then_read"
done

# Each limit can be reached.
"$PROGRAM" generate --replicas 1000 --steps 1000000 > widest
[ "$(head -n 1 widest | wc -w)" -eq 1001 ]
printf 'replicas hall annex\ndelay 7d\nann at hall cancels lunch\nwait 7d\n' |
  timeout "$time_limit" "$PROGRAM" run - --show quiet

for seed in $(seq 200); do
  "$PROGRAM" random --show quiet --seed "$seed" --replicas $((seed % 6 + 1)) --steps 2000 > out ||
    { echo "seed $seed:"; cat out; exit 1; }
done
