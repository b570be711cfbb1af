#!/bin/bash
# A conference of a few hundred talks mustn't take the built program, $PROGRAM, minutes.
set -e

timeout 60 "$PROGRAM" random --steps 1000000 --talks 300 --show quiet > out
diff - out <<'END'
Requests: 104068 confirmed, 132187 read, 27857 turned away, 80142 unanswered.
Messages: 2663500 delivered, 1978160 lost. Crashes: 16348.
Every promise was kept.
END
