#!/bin/sh
# Runs README.md's first example as it's shown, and compares what it prints.
set -eu

block() { sed -n "/^\`\`\`$1\$/,/^\`\`\`\$/p" "$(dirname "$0")/../README.md" | grep -v '^```'; }

block sh > example.sh
block text > expected
ln -s "$PROGRAM" tremor
sh -e example.sh > printed 2>&1
diff expected printed
