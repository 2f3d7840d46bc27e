#!/bin/sh
# Runs the built program, $PROGRAM, on a real disk. It starts in an empty folder.
set -eu

mkdir -p ann/docs bob/docs bob/art
echo one > ann/docs/a
echo two > bob/docs/b
echo three > bob/art/c
branch=$(stat -c %i bob/art)
"$PROGRAM" merge bob ann list > out
test "$(cat ann/docs/a ann/docs/b ann/art/c | tr "\n" " ")" = "one two three "
test "$(stat -c %i ann/art)" = "$branch"
test -z "$(ls -A bob)"

# A duplicate that a program still has open for writing stays, until it's closed.
echo log | tee ann/log > bob/log
exec 3>> bob/log
code=0
"$PROGRAM" merge bob ann list > out 2> err || code=$?
test "$code" = 3
grep -q "couldn't pour \"log\"" err
test -f bob/log
exec 3>&-
"$PROGRAM" merge bob ann list > out
test -z "$(ls -A bob)"

# So does a shorter file in the target, so that what's written next still goes to that name.
echo more >> bob/grows
: > ann/grows
exec 3>> ann/grows
code=0
"$PROGRAM" merge bob ann list > out 2> err || code=$?
test "$code" = 3
echo mine >&3
exec 3>&-
test "$(cat ann/grows) $(cat bob/grows)" = "mine more"

# A folder that's locked, as by another run, is left alone.
echo late > bob/late
code=0
flock ann "$PROGRAM" merge bob ann list > out 2> err || code=$?
test "$code" = 2
grep -q 'another run is using' err
test -f bob/late
