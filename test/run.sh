#!/bin/sh
# Tests the output and exit codes of the built program, $PROGRAM. It runs in an empty folder.
set -eu

# Runs a command, saves what it prints in the files out and err, and checks its exit code.
expect_exit() {
  expected_code=$1
  shift
  code=0
  "$@" > out 2> err || code=$?
  if [ "$code" != "$expected_code" ]; then
    echo "$*: expected exit code $expected_code, but got $code: $(cat err)"
    exit 1
  fi
}

expect_text() {
  grep -qF -- "$2" "$1" || { echo "expected '$2' in $1, but got: $(cat "$1")"; exit 1; }
}

printf '[10 20]\ninsert 30\n' > before
{ cat before; echo '[10 20 30]'; } > wrong
expect_exit 1 "$PROGRAM" --max-keys 2 wrong
expect_text out 'can hold at most 2'

# The tree that's offered passes when it's copied in.
{ cat before; sed -n '/A correct next tree/,/splits/p' out | sed '1d;$d'; } > mended
expect_exit 0 "$PROGRAM" --max-keys 2 < mended
expect_text out '1 of 1 step correct'

# Bytes that aren't UTF-8 are a drawing problem.
printf 'insert 1\n[1] \377\n' > garbled
expect_exit 3 "$PROGRAM" --max-keys 2 garbled
expect_text out 'Drawing problem at line 2, column 5'

# An endless file is refused for its size, whatever is in it.
expect_exit 2 timeout 10 "$PROGRAM" --max-keys 2 --brief /dev/zero mended
expect_text err '"/dev/zero" is larger than 1,000,000 bytes'
expect_text out 'mended: 1 of 1 step correct'
yes | expect_exit 2 timeout 10 "$PROGRAM" --max-keys 2
expect_text err '"standard input" is larger than 1,000,000 bytes'
test ! -s out

expect_exit 2 "$PROGRAM" --max-keys 2 missing
expect_text err 'no such file or folder'

expect_exit 0 "$PROGRAM" --help
expect_text out usage
expect_text out "Write -- before students' file names"
