#!/bin/sh
# Pours two real clones, each with a commit of its own, and fetches as README.md says.
set -eu

if ! command -v git > /dev/null; then
  echo "there's no git" > "$SKIP_FILE"
  exit 0
fi

export GIT_CONFIG_GLOBAL=/dev/null GIT_CONFIG_SYSTEM=/dev/null
commit() {
  echo "$2" > "$1/$2"
  git -C "$1" add "$2"
  git -C "$1" -c user.name="$1" -c user.email="$1" -c maintenance.auto=false commit -qm "$2"
}

git init -q -b main ann
commit ann shared
git clone -q ann bob
commit ann tea
commit bob coffee

cp -R ann/.git before
"$PROGRAM" merge bob ann list --ask nothing > out
diff -r before ann/.git

cd ann
git fetch -q "./.git (from bob)" "refs/heads/*:refs/remotes/bob/*"
test "$(git log --all --format=%s | sort | tr '\n' ' ')" = "coffee shared tea "
git fsck
