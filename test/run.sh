#!/bin/sh
# Tests the output and exit codes of the built program, $PROGRAM. It runs in an empty folder.
set -eu

# Runs a command, saves what it prints in the files out and err, and checks its exit code.
expect_exit() {
  expected_code=$1
  shift
  code=0
  "$@" > out 2> err || code=$?
  if [ "$code" != "$expected_code" ]; then
    echo "$*: expected exit code $expected_code, but got $code: $(cat err)"
    exit 1
  fi
}

expect_text() {
  grep -qF -- "$2" "$1" || { echo "expected '$2' in $1, but got: $(cat "$1")"; exit 1; }
}

examples=$(dirname "$0")/../examples
expect_exit 0 "$PROGRAM" "$examples/valley.txt" --on 2027-01-07
diff "$examples/valley.out" out

# This is README.md's example of --terms.
echo '2020-01-01 amend land per house site: 80 acres' |
  cat "$examples/valley.txt" - | expect_exit 0 "$PROGRAM" --on 2027-01-07 --terms
sed -n '/^    Terms on/,/^    A2 /{s/^    //;p;}' "$examples/../README.md" | diff - out

# The real clock and time zone give a date.
expect_exit 0 "$PROGRAM" "$examples/valley.txt"
expect_text out 'Standing on 2'

printf 'term: 10 years\n\377\n' > latin
expect_exit 2 "$PROGRAM" latin
expect_text err "isn't UTF-8"

expect_exit 2 "$PROGRAM" missing
expect_text err 'no such file or folder'

expect_exit 0 "$PROGRAM" --help
expect_text out usage
