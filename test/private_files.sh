#!/bin/sh
# Pours beside a colleague's private files, which the simulated disk lets anyone read. Root without
# its capabilities stands in for an ordinary user.
set -eu

touch probe
if ! { chown 1234 probe && setpriv --bounding-set=-all true; } 2> /dev/null; then
  echo "only root can make a colleague's file" > "$SKIP_FILE"
  exit 0
fi

pour() {
  expected=$1 code=0
  shift
  setpriv --bounding-set=-all "$PROGRAM" "$@" > out || code=$?
  test "$code" = "$expected"
}

mkdir -p ann/art bob
echo sketch > bob/art
echo key > bob/.env
chmod 600 bob/.env
chown 1234 bob/.env
pour 1 merge bob ann list
sed -i 's/^later/rename-source/' list
pour 0 plan bob ann list --decided
pour 0 apply bob ann list
test "$(cat ann/.env "ann/art (from bob)" | tr '\n' ' ')" = "key sketch "
