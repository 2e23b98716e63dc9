#!/bin/sh
# Runs the first example in README.md, and checks that it prints just what's shown there.
set -eu

readme=$(dirname "$0")/../README.md

# Prints the indented block that follows the line which starts with this text.
block_after() {
  awk -v start="$1" '
    index($0, start) == 1 { is_found = 1 }
    is_found && /^    / { printf "%s%s\n", blanks, substr($0, 5); blanks = ""; is_inside = 1; next }
    is_inside && /^$/ { blanks = blanks "\n"; next }
    is_inside { exit }
  ' "$readme"
}

block_after 'Save these two variants' > n.txt
block_after 'The second command prints' > expected
arguments=$(block_after 'Then build the command' | sed -n 's|^tmp/inkspread ||p')
"$PROGRAM" $arguments > out
diff expected out
