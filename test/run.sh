#!/bin/sh
# Tests the output and exit codes of the built program, $PROGRAM. It runs in an empty folder.
set -eu

# Runs a command, saves what it prints in the files out and err, and checks its exit code.
expect_exit() {
  expected_code=$1
  shift
  code=0
  "$@" > out 2> err || code=$?
  if [ "$code" != "$expected_code" ]; then
    echo "$*: expected exit code $expected_code, but got $code: $(cat err)"
    exit 1
  fi
}

expect_text() {
  grep -qF -- "$2" "$1" || { echo "expected '$2' in $1, but got: $(cat "$1")"; exit 1; }
}

cat > old <<'END'
--+--+--Human
  |  `--Chimp
  `--+--Cat
     `--Dog
END

cat > flipped <<'END'
   ┌─ Dog
 ┌─┴─ Cat
─┤
 └─┬─ Chimp
   └─ Human
END

expect_exit 0 "$PROGRAM" old flipped
expect_text out Unchanged

sed -e 's/Cat/Chimp/;t' -e 's/Chimp/Cat/' old > swapped
expect_exit 1 "$PROGRAM" old swapped
expect_text out '+ Cat, Human'

cat flipped | expect_exit 0 "$PROGRAM" old /dev/stdin

expect_exit 2 "$PROGRAM" old missing
expect_text err 'no such file or folder'

if [ -w /dev/full ]; then
  expect_exit 2 sh -c '"$PROGRAM" old flipped > /dev/full'
  expect_text err 'the report is incomplete'
fi

# Nobody is left to read descriptor 4.
mkfifo pipe
exec 3<> pipe 4> pipe 3<&-
expect_exit 2 sh -c '"$PROGRAM" old flipped >&4'
expect_text err 'the report is incomplete'

expect_exit 0 "$PROGRAM" --help
expect_text out usage
