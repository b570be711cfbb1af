#!/bin/bash
# A conference of a few hundred talks mustn't take the built program, $PROGRAM, minutes.
set -e

timeout 60 "$PROGRAM" random --steps 1000000 --talks 300 --show quiet > out
diff - out <<'END'
Requests: 104068 confirmed, 132187 read, 27857 turned away, 80142 unanswered.
Messages: 2663500 delivered, 1978160 lost. Crashes: 16348.
Every promise was kept.
END

# Prints the processor time that a random run takes, in milliseconds.
cost() {
  TIMEFORMAT=%3U
  { time "$PROGRAM" random --steps 50000 --show quiet "$@" > out; } 2> seconds || return
  echo $((10#$(tr -dc 0-9 < seconds)))
}

# A minute is about eight times what those steps take with four talks. That's the limit for these
# other conferences too, and it doesn't depend on the machine's speed.
for shape in '--seed 2' '--replicas 2' '--replicas 8' '--organizers 1' '--organizers 10'; do
  few=$(cost $shape --talks 4)
  many=$(cost $shape --talks 300)
  [ "$many" -le $((8 * few)) ] || { echo "$shape: ${many}ms, against ${few}ms for 4 talks"; exit 1; }
done
