#!/bin/sh
# Runs the built program, $PROGRAM, on a real disk. It starts in an empty folder.
set -eu

mkdir docs
echo '[a](a.md)' > docs/a.md
"$PROGRAM" docs
"$PROGRAM" --help | grep -q usage
