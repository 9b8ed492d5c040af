#!/bin/sh
# Tests that README.md shows its first plan, and what the built program, $PROGRAM, prints for it.
set -e
top="$(dirname "$0")/.."

# Finds the file's first line in README.md, and compares the indented block that begins there.
expect_shown() {
  grep -Fx -A "$(($(wc -l < "$1") - 1))" "    $(head -n 1 "$1")" "$top/README.md" \
    | sed 's/^    //' | cmp - "$1"
}

"$PROGRAM" "$top/examples/office.json" > report
expect_shown "$top/examples/office.json"
expect_shown report
