#!/bin/sh
# Tests the output and exit codes of the built program, $PROGRAM. It runs in an empty folder.
set -eu

# Runs a command, saves what it prints in the files out and err, and checks its exit code.
expect_exit() {
  expected_code=$1
  shift
  code=0
  "$@" > out 2> err || code=$?
  if [ "$code" != "$expected_code" ]; then
    echo "$*: expected exit code $expected_code, but got $code: $(cat err)"
    exit 1
  fi
}

expect_text() {
  grep -qF -- "$2" "$1" || { echo "expected '$2' in $1, but got: $(cat "$1")"; exit 1; }
}

cat > script <<'END'
replicas hall annex
ann at hall schedules keynote 09:00 Auditorium
ann at annex reads
END
expect_exit 0 "$PROGRAM" run script
expect_text out 'annex shows ann the program, token [hall:1]'
expect_text out '09:00 Auditorium: keynote (by ann)'
expect_text out 'Every promise was kept.'

printf '\377' > binary
expect_exit 2 "$PROGRAM" run binary
expect_text err "the script isn't UTF-8"

expect_exit 0 "$PROGRAM" --help
expect_text out usage
