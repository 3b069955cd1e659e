#!/bin/bash
# Waits for real processes to exit, and follows up.
set -eu
. "$(dirname "$0")/helpers.sh"

is_running() { grep -qs ') [RSD] ' "/proc/$1/stat"; }

# The master's workers answer TERM in different ways. Each ends by itself within 100 seconds.
mkdir jobs
mkfifo silence
cat > worker.sh << 'END'
trap "$2" TERM
echo $$ > "../$1"
while ((SECONDS < 100)); do read -rt 0.1 <> ../silence; done
END
cat > master.sh << 'END'
cd jobs
bash ../worker.sh obeys 'exit' &
bash ../worker.sh ignores '' &
bash ../worker.sh execs 'exec sleep 100' &
bash ../worker.sh moves 'cd ..' &
bash ../worker.sh forks 'sleep 100 & echo $! > ../child' &
wait
END
bash master.sh &
master=$!
for name in obeys ignores execs moves forks; do await test -s $name; done

expect_exit 0 "$PROGRAM" plan --root $master --wait 3s --then KILL --out plan \
  "folder is jobs and (pid is $master or parent pid is $master)"
expect_text out '6 to get SIGTERM, then SIGKILL after 3s, '
began=$SECONDS
expect_exit 1 "$PROGRAM" apply plan
((SECONDS - began >= 3)) || fail "it didn't wait"

for name in execs moves child; do
  is_running "$(cat $name)" || fail "$name was ended: $(cat out)"
  kill -KILL "$(cat $name)"
done
for name in obeys ignores forks; do
  if is_running "$(cat $name)"; then fail "$name is still running: $(cat out)"; fi
done
expect_line "signaled $master bash: exited"
expect_line "signaled $(cat obeys) bash: exited"
expect_line "signaled $(cat ignores) bash: exited after SIGKILL"
expect_line "signaled $(cat forks) bash: exited after SIGKILL"
expect_line "signaled $(cat execs) bash: still running, not sent SIGKILL: it's running another program"
expect_line "signaled $(cat moves) bash: still running, not sent SIGKILL: it no longer matches"
expect_line 'SIGTERM: 6 signaled, 0 gone, 0 changed'
expect_line '4 exited, 2 still running, 2 sent SIGKILL'

# An interrupt ends the wait, and no second signal follows.
(cd jobs && exec bash ../worker.sh listens 'echo > ../heard') &
listens=$!
await test -s listens
expect_exit 0 "$PROGRAM" plan --root $listens --wait 90s --then KILL --out slow 'folder is jobs'
for signal in INT TERM HUP; do
  rm -f heard
  start_apply slow
  await test -e heard
  began=$SECONDS
  kill -$signal $applier
  await_end
  ((code == 128 + $(kill -l $signal))) || fail "expected SIG$signal to end it, but got $code"
  ((SECONDS - began < 30)) || fail "it went on waiting"
  expect_line "signaled $listens bash: still running, not sent SIGKILL: interrupted"
  expect_line '0 exited, 1 still running, 0 sent SIGKILL'
done

# Many targets share one wait, which ends once none is left.
count=${WIDTH:-1000}
trap '' TERM
start_sleeps wide "$count"
trap - TERM

expect_exit 0 "$PROGRAM" plan --root $$ --wait 1s --out patient 'folder is wide'
time expect_exit 1 timeout 60 "$PROGRAM" apply patient
expect_line "0 exited, $count still running"

sed 's/^wait .*/wait 90s/; s/^signal .*/signal KILL/' patient > firm
time expect_exit 0 timeout 60 "$PROGRAM" apply firm 2> /dev/null
expect_line "$count exited, 0 still running"
