#!/bin/bash
# Applies plans to real processes, in the tree below this script.
set -eu
. "$(dirname "$0")/helpers.sh"

expect_killed_by() {
  code=0
  wait "$2" || code=$?
  [ "$code" = $((128 + $(kill -l "$1"))) ] || fail "expected SIG$1 to end $2, but it exited with $code"
}

# Becomes a shell in the folder jobs, which runs the command $2 once the pipe $1 is written to.
obey() {
  exec <> silence
  cd jobs
  exec bash -c 'read -r < "../$0"; eval "$1"; read -rt 300' "$@"
}

is_in() { [ "/proc/$1/cwd" -ef "$2" ]; }
is_ready() { is_in "$1" jobs && grep -qa eval "/proc/$1/cmdline"; }

mkdir jobs
mkfifo silence to_exec to_move
cp "$(command -v sleep)" nap

(cd jobs && exec sleep 300) &
unchanged=$!
(cd jobs && exec ../nap 300) &
upgraded=$!
(cd jobs && exec sleep 300) &
exits=$!
(cd jobs && exec sleep 300) &
struck_out=$!
obey to_exec 'exec sleep 300' &
execs=$!
obey to_move 'cd ..' &
moves=$!
for pid in $unchanged $exits $struck_out; do await is_asleep_as "$pid" sleep; done
await is_asleep_as $upgraded nap
await is_ready $execs
await is_ready $moves

expect_exit 0 "$PROGRAM" plan --root $$ --signal USR1 --out plan 'folder is jobs'
expect_targets plan $unchanged $upgraded $exits $struck_out $execs $moves

sed -i "/^target $struck_out /d" plan
rm nap  # Deleting a program's file doesn't change what its process runs.
kill $exits
expect_killed_by TERM $exits
echo > to_exec
await is_asleep_as $execs sleep
echo > to_move
await is_in $moves .
(cd jobs && exec sleep 300) &
newcomer=$!
await is_asleep_as $newcomer sleep

expect_exit 1 "$PROGRAM" apply plan
expect_text out "signaled $unchanged sleep"
expect_text out "signaled $upgraded nap"
expect_text out "gone     $exits sleep"
expect_text out "changed  $execs bash: it's running another program"
expect_text out "changed  $moves bash: it no longer matches"
expect_text out 'SIGUSR1: 2 signaled, 1 gone, 2 changed'
expect_killed_by USR1 $unchanged
expect_killed_by USR1 $upgraded

# A pid that has been reused looks like a plan with another start time.
expect_exit 0 "$PROGRAM" plan --root $$ --signal USR1 "pid is $newcomer"
sed '/^target/s/ started / started 1/' out > reused
expect_exit 1 "$PROGRAM" apply reused
expect_text out 'another start time'

# SIGUSR1 would have ended these first, if any had been sent it.
for pid in $struck_out $execs $moves $newcomer; do
  kill -TERM "$pid"
  expect_killed_by TERM "$pid"
done

# A script that execs another keeps its file and its name, but one that retitles itself is the same.
mkdir job
mkfifo job/go job/ready
printf '%s\n' '#!/usr/bin/env bash' 'echo > ready; read -r < go; exec ./migrate.sh' > job/wait.sh
printf '%s\n' '#!/usr/bin/env bash' 'echo > ready; read -rt 300 <> ../silence' > job/migrate.sh
cat > job/retitle.sh << 'END'
#!/usr/bin/env bash
echo > ready; read -r < go
exec 3<> /proc/self/mem
printf idle | dd bs=1 seek="$(cut -d ' ' -f 48 /proc/$$/stat)" conv=notrunc status=none >&3
echo > ready; read -rt 300 <> ../silence
END
chmod +x job/*.sh

# Plans for the script $1 while it waits, and then lets it go on.
plan_and_release() {
  (cd job && exec "./$1") &
  script=$!
  read -r < job/ready
  "$PROGRAM" plan --root $script --signal USR1 'folder is job' > scripted
  echo > job/go
  read -r < job/ready
}

plan_and_release wait.sh
expect_exit 1 "$PROGRAM" apply scripted
expect_text out "changed  $script bash: it's running another program"
kill -TERM $script
expect_killed_by TERM $script

plan_and_release retitle.sh
expect_text /proc/$script/cmdline idle
expect_exit 0 "$PROGRAM" apply scripted
expect_killed_by USR1 $script

# A whole family is signaled, though the root's death orphans the rest.
bash -c 'for _ in 1 2 3 4 5 6 7 8; do sleep 60 & done; jobs -p > pids; mv pids children; wait' &
family=$!
await test -e children
for pid in $(cat children); do await is_asleep_as "$pid" sleep; done
expect_exit 0 "$PROGRAM" plan --root $family --signal KILL --out family 'age < 1h'
expect_exit 0 "$PROGRAM" apply family
expect_text out 'SIGKILL: 9 signaled, 0 gone, 0 changed'

# `timeout` passes its signal on, so its child often exits just as it's being checked.
mkfifo child
for _ in $(seq 100); do
  timeout 60 bash -c 'echo $$ > child; exec sleep 60' &
  relay=$!
  await is_asleep_as "$(cat child)" sleep
  "$PROGRAM" plan --root $relay 'age < 1h' > relayed
  expect_exit 0 "$PROGRAM" apply relayed
  wait $relay || true
done

# Of several runs that save to one name at once, just one succeeds.
racers=()
for run in 1 2 3 4; do
  "$PROGRAM" plan --root $$ --out contested "pid is $run" > /dev/null 2>&1 &
  racers+=($!)
done
winners=0
for pid in "${racers[@]}"; do
  if wait "$pid"; then winners=$((winners + 1)); fi
done
[ $winners = 1 ] || fail "$winners runs saved the same plan"
