#!/bin/sh
# Runs the built program, $PROGRAM, on a long run, a wide cluster and many seeds. It exits with 1 if
# a promise is broken. The long run would take minutes if a step's cost grew with the logs.
set -e

timeout 60 "$PROGRAM" random --show quiet --steps 1000000
"$PROGRAM" random --show quiet --replicas 40 --organizers 100 --talks 200 --steps 5000

# These would take minutes too, if a confirmation's cost grew with the program, with its slot or with
# the talk's past. Each plays 100,000 lines made by an awk expression of i, and then a read.
play_many() {
  awk "BEGIN {
    print \"replicas hall annex\"; print \"$1\"
    for (i = 0; i < 100000; i++) print $2
    print \"ann at hall reads\"
  }" | timeout 60 "$PROGRAM" run - --show quiet
}

venue='(i % 2 ? "hall" : "annex")'
play_many '' '"ann at hall schedules talk" i " slot " i'
play_many '' '"p" i % 3 " at " '"$venue"' " schedules talk" i " 09:00" (i % 20 ? " &" : "")'
play_many 'cut hall annex' '"p" i % 2 " at " '"$venue"' " schedules keynote slot " i'

# Nor may a lookup's cost grow with those, or with the lookups before it. Each follows an edit.
then_look_up='"\ncy at hall looks up"'
play_many '' '"ann at hall schedules talk" i " slot " i '"$then_look_up"' " talk" i'
play_many '' '"ann at hall schedules talk" i " 09:00" '"$then_look_up"' " talk0"'
play_many '' '"ann at hall schedules keynote slot " i '"$then_look_up"' " keynote"'

# Each limit can be reached.
"$PROGRAM" generate --replicas 1000 --steps 1000000 > widest
[ "$(head -n 1 widest | wc -w)" -eq 1001 ]
printf 'replicas hall annex\ndelay 7d\nann at hall cancels lunch\nwait 7d\n' |
  timeout 60 "$PROGRAM" run - --show quiet

for seed in $(seq 200); do
  "$PROGRAM" random --show quiet --seed "$seed" --replicas $((seed % 6 + 1)) --steps 2000 > out ||
    { echo "seed $seed:"; cat out; exit 1; }
done
