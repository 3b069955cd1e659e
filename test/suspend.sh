#!/bin/bash
# Presses Ctrl-Z during `apply`. The plans' signals are STOP and CONT, so /proc shows who was sent
# each.
set -eu
. "$(dirname "$0")/helpers.sh"

count=1000
start_sleeps jobs $count

is_going() { ! is_stopped "$1"; }

# Presses Ctrl-Z once the test $1 is true of the first target, and again until that suspends it. The
# last target's signal has to have been sent by then, though it may take a moment to show.
suspend_during_round() {
  deadline=$((SECONDS + 60))
  until "$1" "$first"; do ((SECONDS < deadline)) || fail "nothing was signaled"; done
  await is_suspended
  (await "$1" "$last") || fail "it was suspended while it was sending signals"
  kill -CONT $applier
}

is_suspended() { is_stopped $applier || { kill -TSTP $applier && false; }; }

expect_exit 0 "$PROGRAM" plan --root $$ --signal STOP --wait 5s --then CONT --out plan 'folder is jobs'
first=$(listed target plan | head -1)
last=$(listed target plan | tail -1)

# Neither round of signals is suspended, but the wait after each is.
start_apply plan
suspend_during_round is_stopped
suspend_during_round is_going
await grep -q 'still running, ' out
expect_line "0 exited, $count still running, $count sent SIGCONT"

# So is the watch.
with_watch plan 100s > watched
start_apply watched
await_watch
await is_suspended
kill -KILL $applier
