#!/bin/sh
# Runs the built program, $PROGRAM, on the example and on files that it has to refuse.
set -eu
examples=$(dirname "$0")/../examples

expect_exit() {
  expected_code=$1
  shift
  code=0
  "$@" > out 2> err || code=$?
  if [ "$code" != "$expected_code" ]; then
    echo "$*: expected exit code $expected_code, but got $code: $(cat err)"
    exit 1
  fi
}

expect_exit 0 "$PROGRAM" "$examples/club.json"
diff "$examples/club.txt" out

echo '{' > broken.json
expect_exit 1 "$PROGRAM" broken.json
expect_exit 2 "$PROGRAM" missing.json
expect_exit 2 "$PROGRAM" --no-such-option

# A report that's lost mustn't look like success.
if [ -e /dev/full ]; then
  expect_exit 3 sh -c '"$PROGRAM" "$1" > /dev/full' sh "$examples/club.json"
fi
