#!/bin/bash
# Makes plans for real processes, in the tree below this script.
set -eu
. "$(dirname "$0")/helpers.sh"

mkdir app app-old deleted
ln -s app current
cp "$(command -v sleep)" nap
(cd app && exec sleep 300) &
in_app=$!
(cd app-old && exec sleep 3000) &
in_old=$!
(cd deleted && exec sleep 301) &
homeless=$!
(exec -a $'odd\xff\ntarget 2' ./nap 302) &
odd=$!
for pid in $in_app $in_old $homeless; do await is_asleep_as "$pid" sleep; done
await is_asleep_as $odd nap
rmdir deleted
mkdir 'deleted (deleted)'

expect_selected 'arg is 300' $in_app
expect_selected 'arg like 300*' $in_app $in_old
expect_selected 'arg is "odd\xff\x0atarget 2"' $odd
expect_selected $'arg like "odd\xff*"' $odd
expect_selected 'program is nap or folder under current' $odd $in_app
expect_selected "age < 1h and parent pid is $$" $in_app $in_old $homeless $odd
expect_selected 'age > 1h'

# A process isn't matched by the name that it was started as, even if that test is negated.
ln -s nap doze
./doze 303 &
linked=$!
await is_asleep_as $linked doze
expect_selected "pid is $linked and program is nap" $linked
for test in 'not program is doze' 'program is doze'; do
  expect_selected "pid is $linked and $test"
  expect_text out "near miss $linked doze: whether it matches is unknown"
  expect_text out "$test  (it goes by doze, but runs $(pwd -P)/nap)"
done
kill $linked
wait $linked || true

# A deleted folder is unknown, and this script is spared.
expect_selected 'not folder under app' $in_old $odd
expect_text out "near miss $homeless sleep: whether it matches is unknown"
expect_text out 'it matches, but this command is running under it'

# A deep query gains parentheses when it's written, and its plan still has to be read.
deep="$(printf 'pid is 1 or age < 1h and (%.0s' $(seq 999))pid is $in_app$(printf ')%.0s' $(seq 999))"
expect_exit 0 "$PROGRAM" plan --root $in_app --signal CONT --out deep "$deep"
expect_exit 0 "$PROGRAM" apply deep
expect_text out "signaled $in_app sleep"

# One process spins, and one wakes too briefly to be charged any CPU time.
(while ((SECONDS < 300)); do :; done) &
spinner=$!
mkfifo silence
(while ((SECONDS < 300)); do read -rt 0.1 <> silence || true; done) &
poller=$!
expect_selected 'active' $spinner $poller
expect_selected 'not active' $in_app $in_old $homeless $odd
expect_selected "cpu > 0% and not pid is $poller" $spinner

expect_exit 2 "$PROGRAM" plan --root $$ 'folder under ""'

# A pipe isn't opened to see whether it's a script, since that could wait for a writer.
for path in ./silence /dev/null; do
  expect_exit 2 timeout 30 "$PROGRAM" plan --root $$ "not program is $path"
  expect_text err "$path isn't a regular file"
done

expect_exit 0 "$PROGRAM" --help
expect_text out 'ancestor TEST'
expect_line 'stale                              that file has been deleted or replaced'
