#!/bin/sh
# Checks that the built program, $PROGRAM, won't change an input that --out reaches through a link.
set -eu
cp -R "$(dirname "$0")/../demo" game
"$PROGRAM" build game/sets.txt game/cave.txt -o game/cave.lvl > /dev/null
cp -R game original

refused() {
  expected=$1
  shift
  code=0
  "$PROGRAM" "$@" 2> /dev/null || code=$?
  [ "$code" = "$expected" ] || { echo "$* exited with $code"; exit 1; }
  diff -r original game
}

ln -s game/sets.txt soft
ln game/cave.txt hard
ln -s game folder
refused 2 build game/sets.txt game/cave.txt -o soft
refused 2 build soft game/cave.txt -o game/sets.txt
refused 2 build game/sets.txt game/cave.txt -o hard
refused 2 build game/sets.txt game/cave.txt -o folder/cave.txt
refused 3 rebase game/changes.txt game/cave.lvl -o folder
refused 3 rebase game/changes.txt game/cave.lvl -o folder/
refused 3 rebase game/changes.txt folder/cave.lvl -o game
