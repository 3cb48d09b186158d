#!/bin/sh
# Runs test/many_renames.py with 2,000 trips of 50 legs, which takes a few minutes. Start it in an
# empty folder, with the built program's path in PROGRAM.
TRIPS=2000 exec "$(dirname "$0")/../test/many_renames.py"
