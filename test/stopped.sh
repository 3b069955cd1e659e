#!/bin/bash
# Plans for a job that has been stopped, and lets it act on TERM.
set -eu
. "$(dirname "$0")/helpers.sh"

mkfifo silence
bash -c 'trap "echo > saved; exit" TERM; echo > ready; read -rt 100 <> silence' &
job=$!
await test -e ready
await is_asleep_as $job bash
kill -STOP $job
await is_stopped $job

expect_exit 0 "$PROGRAM" plan --root $job --wait 2s --then CONT 'not active'
expect_line '# 1 of the targets is stopped.'
expect_line "#   state    stopped, so it can't act on a signal until it's continued"

mv out plan
expect_exit 0 "$PROGRAM" apply plan
expect_line "signaled $job bash: exited after SIGCONT"
[ -e saved ] || fail "the job didn't act on TERM"
