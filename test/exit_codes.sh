#!/bin/sh
# Tests how the built program, $PROGRAM, ends when its input or its output is bad.
set -e
example="$(dirname "$0")/../examples/company.json"

code=0
echo '{' | "$PROGRAM" - 2> err || code=$?
test "$code" = 1
test "$(cat err)" = 'payroll: must be JSON, but ends too soon'

# Output that couldn't be written is never reported as a success.
if [ -c /dev/full ]; then
  code=0
  "$PROGRAM" "$example" --trials 1 > /dev/full 2> err || code=$?
  test "$code" = 3
  grep -q '^payroll: the output is incomplete' err
fi
