#!/bin/sh
# Tests the output and exit codes of the built program, $PROGRAM. It runs in an empty folder.
set -eu

# Runs a command, saves what it prints in the files out and err, and checks its exit code.
expect_exit() {
  expected_code=$1
  shift
  code=0
  "$@" > out 2> err || code=$?
  if [ "$code" != "$expected_code" ]; then
    echo "$*: expected exit code $expected_code, but got $code: $(cat err)"
    exit 1
  fi
}

expect_text() {
  grep -qF -- "$2" "$1" || { echo "expected '$2' in $1, but got: $(cat "$1")"; exit 1; }
}

printf 'em 8\nletter o plain\n###\n#.#\n###\n' > letters
expect_exit 0 "$PROGRAM" count letters
expect_text out 'o       plain         1      1     0'

expect_exit 0 "$PROGRAM" rank letters
expect_text out 'a hole closes (row 2, column 2)'
mv out first
expect_exit 0 "$PROGRAM" rank letters
diff first out

# The samples are all ranked, and each trap lets the m survive smaller.
project=$(dirname "$0")/..
expect_exit 0 "$PROGRAM" rank "$project/examples/letters.txt"
for letter in m e ñ; do expect_text out "== $letter:"; done
grep -m 1 -A 3 '^rank  variant' out > table
diff - table <<'END'
rank  variant  survives to  12  10   9   8   7  6.5   6  5.5    5  4.5    4  3.5    3
   1  deep     4.5 pt       ok  ok  ok  ok  ok   ok  ok   ok   ok   ok  6/9  6/9  3/9
   2  notched  5 pt         ok  ok  ok  ok  ok   ok  ok   ok   ok  8/9  6/9  6/9  3/9
   3  plain    5.5 pt       ok  ok  ok  ok  ok   ok  ok   ok  6/9  6/9  5/9  5/9  3/9
END

# Whatever is being printed, output that's lost gives the same exit code.
for request in 'count letters' 'rank letters' 'compare letters' 'show letters o 4' \
  'soak letters o plain 4' --help -h help 'help rank' 'soak --help'; do
  expect_exit 3 sh -c "\"\$PROGRAM\" $request >&-"
  expect_text err 'the output is incomplete'
  if [ -w /dev/full ]; then
    expect_exit 3 sh -c "\"\$PROGRAM\" $request > /dev/full"
    expect_text err 'the output is incomplete'
  fi
done

expect_exit 2 "$PROGRAM" count missing
expect_text err 'no such file or folder'

expect_exit 0 "$PROGRAM" --help
expect_text out usage
