#!/bin/sh
# Checks that the built program, $PROGRAM, won't change or remove an input on its way to --out.
set -eu
cp -R "$(dirname "$0")/../demo" game
"$PROGRAM" build game/sets.txt game/cave.txt -o game/cave.lvl > /dev/null
cp -R game original

refused() {
  expected=$1
  shift
  code=0
  "$PROGRAM" "$@" 2> /dev/null || code=$?
  [ "$code" = "$expected" ] || { echo "$* exited with $code"; exit 1; }
  diff -r original game
}

ln -s game/sets.txt soft
ln game/cave.txt hard
ln -s game folder
refused 2 build game/sets.txt game/cave.txt -o soft
refused 2 build soft game/cave.txt -o game/sets.txt
refused 2 build game/sets.txt game/cave.txt -o hard
refused 2 build game/sets.txt game/cave.txt -o folder/cave.txt
refused 3 rebase game/changes.txt game/cave.lvl -o folder
refused 3 rebase game/changes.txt game/cave.lvl -o folder/
refused 3 rebase game/changes.txt folder/cave.lvl -o game
refused 3 sync game/sets.txt game/cave.lvl -o folder
refused 3 sync game/sets.txt folder/cave.lvl -o game

# This is what a killed `rebase -o new` leaves, and what the next one clears away.
mkdir -m 700 .partial-tree-of-new
(umask 077; : > .partial-tree-of-new/.partial-tree-lock)
left=.partial-tree-of-new/.partial-tree-$(ls -di .partial-tree-of-new | awk '{ print $1 }')
cp -R game "$left"

refused_and_kept() {
  code=0
  "$PROGRAM" "$@" > /dev/null 2>&1 || code=$?
  diff -r original "$left"
  [ "$code" = 2 ] || { echo "$* exited with $code"; exit 1; }
}

refused_and_kept rebase game/changes.txt "$left/cave.lvl" -o new

# No input may come from there, whichever it is and however it's reached.
ln -s "$left" left-folder
ln -s "$left/cave.lvl" pit.lvl
refused_and_kept rebase "$left/changes.txt" game/cave.lvl -o new
refused_and_kept rebase game/changes.txt left-folder/cave.lvl -o new
refused_and_kept rebase game/changes.txt game/cave.lvl pit.lvl -o new
refused_and_kept sync "$left/sets.txt" game/cave.lvl -o new
refused_and_kept sync game/sets.txt pit.lvl -o new
refused_and_kept sync game/current.txt game/cave.lvl -o new --replacements "$left/replacements.txt"

# A copy may, and so may a pipe, which has no place on the disk.
cp "$left/cave.lvl" rescued.lvl
cat game/changes.txt | "$PROGRAM" rebase /dev/stdin rescued.lvl -o new > /dev/null

# That run cleared the hidden folder away, and deleted nothing of it but the level.
[ ! -e .partial-tree-of-new ] && [ ! -e new/cave.lvl ] || exit 1
diff -r -x '*.lvl' original new
