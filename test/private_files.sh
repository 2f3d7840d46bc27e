#!/bin/sh
# Pours beside a colleague's private files, which the simulated disk lets anyone read. Root without
# its capabilities stands in for an ordinary user.
set -eu

touch probe
if ! { chown 1234 probe && setpriv --bounding-set=-all true; } 2> /dev/null; then
  echo "only root can make a colleague's file" > "$SKIP_FILE"
  exit 0
fi

pour() {
  expected=$1 code=0
  shift
  setpriv --bounding-set=-all "$PROGRAM" "$@" > out || code=$?
  test "$code" = "$expected"
}

mkdir -p ann/art bob
echo sketch > bob/art
echo key > bob/.env
chmod 600 bob/.env
chown 1234 bob/.env
pour 1 merge bob ann list
sed -i 's/^later/rename-source/' list
pour 0 plan bob ann list --decided
pour 0 apply bob ann list
test "$(cat ann/.env "ann/art (from bob)" | tr '\n' ' ')" = "key sketch "

# The working folder may be below one of theirs, so that the list has no full path to be saved by.
mkdir -p theirs/work/ann/art theirs/work/bob
echo sketch > theirs/work/bob/art
chmod 700 theirs
chown 1234 theirs
(cd theirs/work && pour 1 merge bob ann list && test -f list)

# Whatever is private, wherever it is, and however large the target is around it.
for others in 0 20 40; do
  for private in "600 a" "600 d/z" "700 d/p/" "744 d/p/" "711 p/"; do
    rm -rf ann bob
    mkdir -p ann/d bob/d
    for number in $(seq "$others"); do : > "ann/d/other $number"; done
    mode=${private% *} path=ann/${private#* }
    case $path in
      */) mkdir "$path" && echo key > "${path}key" ;;
      *) echo key > "$path" ;;
    esac
    chmod "$mode" "$path"
    chown 1234 "$path"

    echo same | tee ann/d/same > bob/d/same
    echo tea > ann/d/x
    echo coffee > bob/d/x
    pour 0 plan bob ann list
    pour 1 merge bob ann list --ask divergent
    sed -i 's/^later/rename-source/' list
    pour 0 apply bob ann list
    pour 0 merge bob ann list
  done
done
