#!/bin/bash
# Tells real processes that have several threads from those that are exiting.
set -eu
. "$(dirname "$0")/helpers.sh"

command -v cc > /dev/null || { echo "there's no C compiler" > "$SKIP_FILE" && exit 0; }
cc -pthread -o threaded "$(dirname "$0")/threaded.c"

# Runs threaded.c with these arguments until it's ready, and leaves its pid in $!.
start() {
  mkfifo ready
  ./threaded "$@" > ready &
  read -r < ready
  rm ready
}

# A process runs on without its main thread, however briefly its other threads live.
start relay
relay=$!
"$PROGRAM" plan --root $relay --wait 300ms --then KILL "pid is $relay" > plan
expect_exit 1 "$PROGRAM" apply plan
expect_line "signaled $relay threaded: still running, not sent SIGKILL: its program can't be read"
for _ in $(seq 20); do
  expect_exit 1 "$PROGRAM" apply plan
  expect_line "changed  $relay threaded: its program can't be read"
  "$PROGRAM" plan --root $$ --signal KILL "parent pid is $relay" > child
  expect_text child '# 1 to get SIGKILL'
  expect_text child "# near miss $relay threaded"
done
expect_exit 0 "$PROGRAM" apply child
kill -KILL $relay
wait $relay 2> /dev/null || true

# The master's death sets its workers exiting just as they're being checked.
for _ in $(seq "${RUNS:-50}"); do
  start master
  "$PROGRAM" plan --root $! 'age < 1h' > family
  expect_exit 0 "$PROGRAM" apply family
  wait $! 2> /dev/null || true
done

# A server's port is free once the wait is over, whether it was signaled or was already exiting.
for is_exiting in false true; do
  start server
  "$PROGRAM" plan --root $! --wait 60s 'arg is server' > stop
  if $is_exiting; then kill $!; fi
  expect_exit 0 "$PROGRAM" apply stop
  ./threaded take-port || fail "the port is still held: $(cat out)"
  wait $! 2> /dev/null || true
done
