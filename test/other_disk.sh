#!/bin/sh
# Pours from a second file system, where nothing can be renamed into place.
set -eu

if [ ! -w /dev/shm ] || [ "$(stat -c %d /dev/shm)" = "$(stat -c %d .)" ]; then
  echo "there's no second file system" > "$SKIP_FILE"
  exit 0
fi

stick=$(mktemp -d /dev/shm/pour.XXXXXX)
trap 'rm -rf "$stick"' EXIT
bob=$stick/bob
mkdir -p ann "$bob/art/private"
head -c 3000000 /dev/urandom > whole
head -c 1000000 whole > ann/log
cp whole "$bob/log"
echo 'echo hello' > "$bob/art/run"
ln -s /no/./where "$bob/art/link"
chmod 775 "$bob/art/run"
chmod 700 "$bob/art/private"
touch -d '2001-02-03 04:05:06' "$bob/art/run" "$bob/art"

merge_as_planned() {
  planned=0 merged=0
  "$PROGRAM" plan "$bob" ann list "$@" > plan.out 2> plan.err || planned=$?
  "$PROGRAM" merge "$bob" ann list "$@" > out 2> err || merged=$?
  sed 's/`pour apply`/`pour merge --decided`/' out > advised
  test "$planned" = "$merged" && sed '$d' plan.out | diff - advised && diff plan.err err || exit 1
  return "$merged"
}

describe() { (cd "$1" && stat -c '%n %a %Y' art art/run art/private && readlink art/link); }
describe "$bob" > expected
merge_as_planned
describe ann | diff expected -
cmp whole ann/log
test "$(ls -A ann | tr '\n' ' ')" = "art log "
test -z "$(ls -A "$bob")"

# A named pipe can't be copied. It stays, and the rest of its branch goes.
mkdir "$bob/more"
mkfifo "$bob/more/a"
echo b > "$bob/more/b"
code=0
merge_as_planned || code=$?
test "$code" = 3
test -p "$bob/more/a"
test "$(cat ann/more/b)" = b

# In a folder that clashes, a pipe or a socket keeps all of it back.
mv "$bob/more" "$bob/log"
echo b > "$bob/log/b"
expect_to_stay() {
  code=0
  merge_as_planned --ask nothing || code=$?
  test "$code" = 3
  grep -q "log/$1\"" err
  test "$(ls -A ann | tr '\n' ' ')" = "art log more "
  test "$(cat "$bob/log/b")" = b
  rm "$bob/log/$1"
}
expect_to_stay a
(cd "$bob/log" && python3 -c 'import socket; socket.socket(socket.AF_UNIX).bind("c")')
expect_to_stay c
merge_as_planned --ask nothing
test "$(cat "ann/log (from bob)/b")" = b

# A decision that's written after a plan crosses disks too.
echo other > "$bob/log"
"$PROGRAM" plan "$bob" ann list --ask divergent > out || test $? = 1
sed -i 's/^later/rename-target/' list
merge_as_planned --decided
cmp whole "ann/log (from ann)"
test "$(cat ann/log)" = other
test ! -e list

# A folder isn't poured into one that has its chosen name. Under a free name, it crosses whole.
mkdir "$bob/log"
echo c > "$bob/log/c"
"$PROGRAM" plan "$bob" ann list > out || test $? = 1
sed -i 's/^later  "log"/rename-source  "log" as "more"/' list
code=0
merge_as_planned --decided || code=$?
test "$code" = 1
test "$(ls -A ann/more)" = b
longest=$(printf '%0255d' 0)
sed -i "s/ as \"more\"/ as \"$longest\"/" list
merge_as_planned --decided
test "$(cat "ann/$longest/c")" = c
