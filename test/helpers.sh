# Shared by the scripts here, which start real processes and run the built program, $PROGRAM.

fail() {
  echo "$*"
  exit 1
}

# Runs a command, saves what it prints in the files out and err, and checks its exit code.
expect_exit() {
  expected_code=$1
  shift
  code=0
  "$@" > out 2> err || code=$?
  [ "$code" = "$expected_code" ] || fail "$*: expected exit code $expected_code, but got $code: $(cat out err)"
}

expect_text() {
  grep -qF -- "$2" "$1" || fail "expected '$2' in $1, but got: $(cat "$1")"
}

expect_line() { grep -qxF -- "$1" out || fail "expected the line '$1', but got: $(cat out err)"; }

# Prints the pid of each line in the plan or report $2 whose first word is $1.
listed() { awk -v word="$1" '$1 == word { print $2 }' "$2"; }

# Checks that the plan in the file $1 has just the other arguments as its targets.
expect_targets() {
  file=$1
  shift
  found=$(listed target "$file" | sort -n | xargs)
  wanted=$(printf '%s\n' "$@" | sort -n | xargs)
  [ "$found" = "$wanted" ] || fail "expected the targets '$wanted', but got: $(cat "$file")"
}

# Checks that the query $1 selects just the other arguments.
expect_selected() {
  expect_exit 0 "$PROGRAM" plan --root $$ "$1"
  shift
  expect_targets out "$@"
}

# Repeats a command until it succeeds, for up to 30 seconds.
await() {
  tries=0
  until "$@"; do
    tries=$((tries + 1))
    [ "$tries" -lt 600 ] || fail "gave up waiting for: $*"
    sleep 0.05
  done
}

is_asleep_as() { grep -qF "($2) S " "/proc/$1/stat"; }
is_stopped() { read -r _ _ state _ < "/proc/$1/stat" && [ "$state" = T ]; }

# Starts $2 sleeps in the new folder $1, and leaves their pids in $sleeps once all are asleep.
start_sleeps() {
  mkdir "$1"
  cd "$1"
  sleeps=
  for _ in $(seq "$2"); do
    sleep 200 &
    sleeps+=" $!"
  done
  cd ..
  for pid in $sleeps; do await is_asleep_as "$pid" sleep; done
}

# Prints the plan $1, changed so that `apply` first watches for the time $2.
with_watch() { sed "s/^watch .*/watch $2/; s/^where .*/& and not active/" "$1"; }

# Applies the plan $1 in the background, and leaves its pid in $applier. Any $2 is an option of env,
# which sets what signals do. Linux drops TSTP unless the job has a process group of its own, as it
# would at a terminal.
start_apply() {
  set -m
  env "${2:---default-signal}" "$PROGRAM" apply "$1" > out 2> err &
  applier=$!
  set +m
}

await_watch() {
  await is_asleep_as $applier "$(basename "$PROGRAM" | head -c 15)"
  sleep 0.5
}

# Leaves the exit code of `apply` in $code.
await_end() { wait $applier 2> /dev/null && code=0 || code=$?; }

# Ends the background jobs that are still this shell's own.
stop_jobs() {
  for pid in $(jobs -pr; jobs -ps); do kill -KILL "$pid" || true; done
  wait
}
trap 'stop_jobs 2> /dev/null' EXIT
