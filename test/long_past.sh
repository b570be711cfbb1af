#!/bin/sh
# A short answer has to be quick, however many edits came before it. Each of these scripts takes the
# built program, $PROGRAM, a few seconds at most, and would take minutes if its answers slowed down.
set -e

# Plays the lines that an awk program prints, where `ask` prints a request at the hall.
play() {
  awk "
    function ask(who, what) { print who \" at hall \" what }
    BEGIN { print \"replicas hall annex\"; $1 }
  " > script
  timeout 30 "$PROGRAM" run script --show quiet > out || { echo "exit code $? for: $1"; exit 1; }
}

play '
  ask("ann", "schedules keynote 09:00")
  for (i = 0; i < 50000; i++) { ask("bob", "schedules panel 09:00"); ask("cy", "looks up keynote") }
  ask("cy", "schedules panel 10:00")
  for (i = 0; i < 50000; i++) ask("cy", "looks up panel")'

play '
  for (i = 0; i < 20000; i++) {
    ask("bob", "schedules panel 09:00"); ask("cy", "schedules keynote 09:00")
  }
  ask("cy", "schedules panel 10:00")
  for (i = 0; i < 20000; i++) ask("cy", "reads")'

play 'for (i = 0; i < 400000; i++) { ask("ann", "schedules keynote slot " i); ask("cy", "reads") }'
