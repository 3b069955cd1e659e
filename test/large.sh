#!/bin/bash
# Plans and applies for a wide tree and a deep one, and while processes come and go.
set -eu
. "$(dirname "$0")/helpers.sh"

width=${WIDTH:-1000}
depth=${DEPTH:-200}

start_sleeps wide "$width"

# Each link of the chain starts the next, and then sleeps.
link='if (($1 > 1)); then bash -c "$0" "$0" $(($1 - 1)) & fi; echo $$ >> ../chain; exec sleep 200'
mkdir deep
touch chain
(cd deep && exec bash -c "$link" "$link" "$depth") &
top=$!
is_chain_whole() { [ "$(wc -l < chain)" = "$depth" ]; }
await is_chain_whole
for pid in $(cat chain); do await is_asleep_as "$pid" sleep; done

(while ((SECONDS < 200)); do sleep 0.001 & sleep 0.002; done) &

query="not active and (folder is wide or folder is deep and (pid is $top or ancestor pid is $top))"
time expect_exit 0 "$PROGRAM" plan --root $$ --out plan "$query"
time expect_exit 0 "$PROGRAM" apply plan
expect_text out "SIGTERM: $((width + depth)) signaled, 0 gone, 0 changed"

# A process that exits while it's read is neither an error nor taken to be unreadable.
for _ in $(seq 30); do
  expect_exit 0 "$PROGRAM" plan --root $$ 'arg is 0.001'
  mv out fleeting
  "$PROGRAM" apply fleeting > out || [ $? = 1 ] || fail "apply failed: $(cat out)"
  if grep "it can't be read" out; then fail "an exit was taken for an unreadable process"; fi
done
