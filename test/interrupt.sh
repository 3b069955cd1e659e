#!/bin/bash
# Interrupts `apply`. The plans' signal is STOP, so /proc shows just who was sent it.
set -eu
. "$(dirname "$0")/helpers.sh"

count=1000
start_sleeps jobs $count

stopped() { for pid in $sleeps; do if is_stopped "$pid"; then echo "$pid"; fi; done | sort -n; }
is_report_true() { [ "$(stopped)" = "$(listed signaled out | sort -n)" ]; }

# Checks that it ended with the exit code $1, and reported each entry of the plan $2 once, and truly.
expect_report() {
  [ $code = "$1" ] || fail "expected exit code $1, but got $code: $(cat err)"
  [ "$(listed signaled out; listed untried out)" = "$(listed target "$2")" ] ||
    fail "expected a line for each entry, but got: $(cat out err)"
  await is_report_true
  kill -CONT $sleeps
}

expect_exit 0 "$PROGRAM" plan --root $$ --signal STOP --out plan 'folder is jobs'
first=$(listed target plan | head -1)
with_watch plan 100s > watched

for signal in INT TERM HUP; do
  by_signal=$((128 + $(kill -l $signal)))

  # On a busy machine it may finish before it's interrupted, so there are several tries.
  for _ in $(seq 20); do
    start_apply plan
    deadline=$((SECONDS + 30))
    until is_stopped "$first"; do ((SECONDS < deadline)) || fail "nothing was signaled"; done
    kill -$signal $applier 2> /dev/null || true
    await_end
    untried=$(listed untried out | wc -l)
    if ((code == 0 && untried == 0)); then expect_report 0 plan; else expect_report $by_signal plan; fi
    if ((untried > 0)); then break; fi
  done
  expect_text out "SIGSTOP: $((count - untried)) signaled, 0 gone, 0 changed, $untried untried"

  start_apply watched
  await_watch
  began=$SECONDS
  kill -$signal $applier
  await_end
  expect_report $by_signal watched
  ((SECONDS - began < 50)) || fail "it waited for the watch to end"
  expect_text out "untried  $first sleep"
  expect_text out "SIGSTOP: 0 signaled, 0 gone, 0 changed, $count untried"
done

# Signals that it was started to ignore, as by nohup, are still ignored.
with_watch plan 2s > brief
start_apply brief --ignore-signal=INT,HUP
await_watch
kill -INT $applier
kill -HUP $applier
await_end
expect_report 0 brief

# A reader that has gone is lost output, and no interrupt.
exec 3> >(:)
wait $!
"$PROGRAM" apply plan >&3 2> err && code=0 || code=$?
[ $code = 3 ] || fail "expected exit code 3 for a closed pipe, but got $code"
kill -CONT $sleeps
