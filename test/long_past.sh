#!/bin/sh
# A short answer has to be quick, however many edits came before it. Each of these scripts takes the
# built program, $PROGRAM, a few seconds at most, and would take minutes if its answers slowed down.
set -e
. "$(dirname "$0")/helpers.sh"
time_limit=30

play '
  ask("ann", "schedules keynote 09:00")
  for (i = 0; i < 50000; i++) { ask("bob", "schedules panel 09:00"); ask("cy", "looks up keynote") }
  ask("cy", "schedules panel 10:00")
  for (i = 0; i < 50000; i++) ask("cy", "looks up panel")'

play '
  for (i = 0; i < 20000; i++) {
    ask("bob", "schedules panel 09:00"); ask("cy", "schedules keynote 09:00")
  }
  ask("cy", "schedules panel 10:00")
  for (i = 0; i < 20000; i++) ask("cy", "reads")'

play 'for (i = 0; i < 400000; i++) { ask("ann", "schedules keynote slot " i); ask("cy", "reads") }'

# Cy watches drawn organizers move the panel, in the double bookings of two other talks.
drawn_past='
  srand(1)
  ask("ann", "schedules talk0 slot 0"); ask("ann", "schedules talk1 slot 1")
  for (i = 0; i < 30000; i++) {
    who = "p" int(rand() * organizers); slot = int(rand() * slots)
    ask(who, "looks up panel"); ask(who, "schedules panel slot " slot)
    ask("cy", "looks up talk" slot % 2)
  }'

# Then Cy moves it, and makes every kind of request.
for organizers in 1 3 10000; do
  for slots in 1 2 1000000; do
    play "organizers = $organizers; slots = $slots; $drawn_past"'
      ask("cy", "schedules panel slot 0")
      kinds = split("reads,looks up panel,looks up talk0,schedules talk0 slot 0", deeds, ",")
      for (i = 0; i < 100000; i++) ask("cy", deeds[1 + int(rand() * kinds)])'
  done
done

# Or Cy keeps editing it, and never waits for a confirmation.
play "organizers = 3; slots = 2; $drawn_past"'
  for (i = 0; i < 10000; i++) ask("cy", "cancels panel &")'
