#!/bin/sh
# Tests the output and exit codes of the built program, $PROGRAM. It runs in an empty folder.
set -eu

# Runs a command, saves what it prints in the files out and err, and checks its exit code.
expect_exit() {
  expected_code=$1
  shift
  code=0
  "$@" > out 2> err || code=$?
  if [ "$code" != "$expected_code" ]; then
    echo "$*: expected exit code $expected_code, but got $code: $(cat err)"
    exit 1
  fi
}

expect_text() {
  grep -qF -- "$2" "$1" || { echo "expected '$2' in $1, but got: $(cat "$1")"; exit 1; }
}

printf '# One\n```diff\n a\n+b\n```\n' > lesson.md
printf 'a\n' > starter
expect_exit 0 "$PROGRAM" lesson.md --starter starter
expect_text out 'Checkpoint 1'

expect_exit 1 "$PROGRAM" lesson.md
expect_text out Mismatch
expect_text err 'lesson.md:2: mismatch in "One"'

expect_exit 2 "$PROGRAM" missing
expect_text err 'no such file or folder'

if [ -c /dev/full ]; then
  expect_exit 3 sh -c '"$PROGRAM" lesson.md --starter starter > /dev/full'
  expect_text err 'the output is incomplete'
fi

# A saved folder has the starter's files, whatever their names and bytes, and others can read it.
umask 022
mkdir -p start/art
printf 'a\n' > start/a.js
printf '\211PNG\r\n\000' > 'start/art/my cat.png'
printf '```diff file=a.js\n a\n```\n' > named.md
expect_exit 0 "$PROGRAM" named.md --starter start --save saved
diff -r start saved/1
[ "$(ls -A saved)" = 1 ]
[ -z "$(find saved ! -perm -444)" ]

mkdir empty
for taken in saved empty . ..; do
  expect_exit 2 "$PROGRAM" named.md --starter start --save "$taken"
  expect_text err 'already exists'
done

ln -s start linked
expect_exit 2 "$PROGRAM" named.md --starter start --save linked/saved
expect_text err 'inside the starter folder'

# No disk takes a name this long.
printf '# Two\n```diff file=%0999d\n+b\n```\n' 0 >> named.md
expect_exit 3 "$PROGRAM" named.md --starter start --save partly
[ "$(ls -A partly)" = 1 ]

mkfifo start/art/pipe
expect_exit 2 "$PROGRAM" named.md --starter start
expect_text err 'start/art/pipe: a starter can only have plain files and folders'

expect_exit 0 "$PROGRAM" --help
expect_text out usage
