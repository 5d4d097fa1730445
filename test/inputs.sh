#!/bin/sh
# Checks that the built program, $PROGRAM, won't change or remove an input on its way to --out.
set -eu
. "$(dirname "$0")/helpers.sh"
cp -R "$(dirname "$0")/../demo" game
"$PROGRAM" build game/sets.txt game/cave.txt -o game/cave.lvl > /dev/null
cp -R game original

# keeps FOLDER CODE ARG...
# Checks a run's exit code, and that FOLDER is still a true copy of the game.
keeps() {
  folder=$1
  shift
  exits "$@"
  diff -r original "$folder"
}

ln -s game/sets.txt soft
ln game/cave.txt hard
ln -s game folder
keeps game 2 build game/sets.txt game/cave.txt -o soft
keeps game 2 build soft game/cave.txt -o game/sets.txt
keeps game 2 build game/sets.txt game/cave.txt -o hard
keeps game 2 build game/sets.txt game/cave.txt -o folder/cave.txt
keeps game 3 rebase game/changes.txt game/cave.lvl -o folder
keeps game 3 rebase game/changes.txt game/cave.lvl -o folder/
keeps game 3 rebase game/changes.txt folder/cave.lvl -o game
keeps game 3 sync game/sets.txt game/cave.lvl -o folder
keeps game 3 sync game/sets.txt folder/cave.lvl -o game

# This is what a killed `rebase -o new` left in an earlier version of the program, which named the
# inner folder by the hidden one's inode. The next run still has to clear that away.
mkdir -m 700 .partial-tree-of-new
(umask 077; : > .partial-tree-of-new/.partial-tree-lock)
left=.partial-tree-of-new/.partial-tree-$(ls -di .partial-tree-of-new | awk '{ print $1 }')
cp -R game "$left"

keeps "$left" 2 rebase game/changes.txt "$left/cave.lvl" -o new

# No input may come from there, whichever it is and however it's reached.
ln -s "$left" left-folder
ln -s "$left/cave.lvl" pit.lvl
keeps "$left" 2 rebase "$left/changes.txt" game/cave.lvl -o new
keeps "$left" 2 rebase game/changes.txt left-folder/cave.lvl -o new
keeps "$left" 2 rebase game/changes.txt game/cave.lvl pit.lvl -o new
keeps "$left" 2 sync "$left/sets.txt" game/cave.lvl -o new
keeps "$left" 2 sync game/sets.txt pit.lvl -o new
keeps "$left" 2 sync game/current.txt game/cave.lvl -o new --replacements "$left/replacements.txt"

# A copy may, and so may a pipe, which has no place on the disk.
cp "$left/cave.lvl" rescued.lvl
cat game/changes.txt | "$PROGRAM" rebase /dev/stdin rescued.lvl -o new > /dev/null

# That run cleared the hidden folder away, and deleted nothing of it but the level.
[ ! -e .partial-tree-of-new ] && [ ! -e new/cave.lvl ] || exit 1
diff -r -x '*.lvl' original new
