#!/bin/sh
# Runs $PROGRAM on a town of 2,101 nodes, which takes about a minute on four cores.
set -eu
town=$(cd "$(dirname "$0")/../test" && pwd)/town.py
folder=$(mktemp -d)
trap 'rm -r "$folder"' EXIT
PROGRAM=$(realpath "$PROGRAM")
cd "$folder"
"$town" 100
