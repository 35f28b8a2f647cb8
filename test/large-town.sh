#!/bin/sh
# Runs $PROGRAM on a town of 2,101 nodes, in the current folder.
exec "$(dirname "$0")/town.py" 100
