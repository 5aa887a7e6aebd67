#!/bin/sh
# The commands in README.md, run one after another, print just what it shows.
set -eu
readme=$(dirname "$0")/../README.md

blocks_of() { sed -n "/^\`\`\`$1\$/,/^\`\`\`\$/p" "$readme" | grep -v '^```'; }
outbox() { "$PROGRAM" "$@"; }

blocks_of sh > commands
. ./commands > printed
blocks_of text | diff - printed
