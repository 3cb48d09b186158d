#!/bin/sh
# Runs the built program, $PROGRAM, on a real disk. It starts in an empty folder.
set -eu

kilobytes() { du -k "$1" | cut -f1; }

# A cave of ten miles square takes next to no space.
"$PROGRAM" create hill.cave
[ "$(stat -c %s hill.cave)" -gt 1000000000000 ]
[ "$(kilobytes hill.cave)" -le 16 ]
