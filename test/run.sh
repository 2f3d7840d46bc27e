#!/bin/sh
# Runs the built program, $PROGRAM, on a real disk. It starts in an empty folder.
set -eu

mkdir -p ann/docs bob/docs bob/art
echo one > ann/docs/a
echo two > bob/docs/b
echo three > bob/art/c
branch=$(stat -c %i bob/art)
"$PROGRAM" merge bob ann > out
test "$(cat ann/docs/a ann/docs/b ann/art/c | tr "\n" " ")" = "one two three "
test "$(stat -c %i ann/art)" = "$branch"
test -z "$(ls -A bob)"
