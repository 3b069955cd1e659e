#!/bin/bash
# Deletes, replaces and renames the programs of real processes.
set -eu
. "$(dirname "$0")/helpers.sh"

here=$(pwd -P)

# Moves a new file to the path $1, as a package manager does.
upgrade() {
  mkdir -p "$(dirname "$1")"
  cp "$(command -v sleep)" new
  mv new "$1"
}

# Runs the program $1, which ignores TERM, and leaves its pid in $!.
start() {
  [ -e "$1" ] || upgrade "$1"
  (trap '' TERM && exec "./$1" 300) &
  await test "/proc/$!/exe" -ef "$1"
}

start sbin/web; first=$!
start sbin/web; second=$!
expect_exit 0 "$PROGRAM" plan --root $$ --signal KILL --out before 'program is sbin/web'
upgrade sbin/web
start sbin/web; third=$!

expect_selected 'program is web' $first $second $third
expect_selected 'program is sbin/web' $first $second $third
expect_selected 'not stale' $third
expect_selected 'program is web and stale' $first $second
expect_line "#   program  $here/sbin/web (deleted)"
expect_line "#   yes      program is web  (it runs $here/sbin/web (deleted))"
expect_line "#   yes      stale  (it runs $here/sbin/web (deleted))"
expect_line "#   no       stale  (it runs $here/sbin/web)"

# A target gets its signals though the upgrade comes before apply, or during its wait.
expect_exit 0 "$PROGRAM" apply before
expect_line 'SIGKILL: 2 signaled, 0 gone, 0 changed'
wait $first $second || true

expect_exit 0 "$PROGRAM" plan --root $$ --signal STOP --wait 3s --then KILL --out during 'program is web'
"$PROGRAM" apply during > out 2> err &
applier=$!
await grep -qF '(web) T ' /proc/$third/stat
upgrade sbin/web
wait $applier || fail "apply failed: $(cat out err)"
expect_line "signaled $third web: exited after SIGKILL"

# A removed program is asked for by its name.
start 'my app/gone'
rm -r 'my app'
expect_selected 'program is gone and stale' $!
expect_line "#   program  \"$here/my app/gone\" (deleted)"
expect_exit 2 "$PROGRAM" plan --root $$ 'program is "my app/gone"'

# A file is stale though it has another hard link, and the ending makes its name too long, or
# another file's.
upgrade 'linked (deleted)'
for name in linked "$(printf 'x%.0s' $(seq 255))"; do
  start "$name"
  ln -f "$name" backup
  upgrade "$name"
  expect_selected "program is ./$name and stale" $!
done

# A file that was only renamed isn't stale, even if its new name has the ending.
start db
mv db 'db (deleted)'
expect_selected 'program is "db (deleted)" and not stale' $!
expect_selected 'program is db'
rm 'db (deleted)'
expect_selected 'program is "db (deleted)" and stale' $!
expect_selected 'program is db'
