#!/bin/sh
# Runs test/largest.py with every record answering 100 variables, which takes minutes and several
# GB. Start it in an empty folder, with PROGRAM, PORT and URL set.
set -e
exec "$(dirname "$0")/../test/largest.py" 100
