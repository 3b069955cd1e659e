# Shared by the scripts here, which start real processes and run the built program, $PROGRAM.

fail() {
  echo "$*"
  exit 1
}

# Runs a command, saves what it prints in the files out and err, and checks its exit code.
expect_exit() {
  expected_code=$1
  shift
  code=0
  "$@" > out 2> err || code=$?
  [ "$code" = "$expected_code" ] || fail "$*: expected exit code $expected_code, but got $code: $(cat out err)"
}

expect_text() {
  grep -qF -- "$2" "$1" || fail "expected '$2' in $1, but got: $(cat "$1")"
}

expect_line() { grep -qxF -- "$1" out || fail "expected the line '$1', but got: $(cat out err)"; }

# Checks that the plan in the file $1 has just the other arguments as its targets.
expect_targets() {
  file=$1
  shift
  found=$(awk '$1 == "target" { print $2 }' "$file" | sort -n | xargs)
  wanted=$(printf '%s\n' "$@" | sort -n | xargs)
  [ "$found" = "$wanted" ] || fail "expected the targets '$wanted', but got: $(cat "$file")"
}

# Checks that the query $1 selects just the other arguments.
expect_selected() {
  expect_exit 0 "$PROGRAM" plan --root $$ "$1"
  shift
  expect_targets out "$@"
}

# Repeats a command until it succeeds, for up to 30 seconds.
await() {
  tries=0
  until "$@"; do
    tries=$((tries + 1))
    [ "$tries" -lt 600 ] || fail "gave up waiting for: $*"
    sleep 0.05
  done
}

is_asleep_as() { grep -qF "($2) S " "/proc/$1/stat"; }
is_stopped() { read -r _ _ state _ < "/proc/$1/stat" && [ "$state" = T ]; }

# Ends the background jobs that are still this shell's own.
stop_jobs() {
  for pid in $(jobs -pr; jobs -ps); do kill -KILL "$pid" || true; done
  wait
}
trap 'stop_jobs 2> /dev/null' EXIT
