#!/bin/sh
# Runs README.md's example with the built program, $PROGRAM, on a real disk.
set -eu
. "$(dirname "$0")/helpers.sh"
umask 022
cp -R "$(dirname "$0")/../demo" demo

"$PROGRAM" build demo/sets.txt demo/hill.txt -o hill.lvl > /dev/null
"$PROGRAM" build demo/sets.txt demo/cave.txt -o cave.lvl > /dev/null
"$PROGRAM" rebase demo/changes.txt hill.lvl cave.lvl -o updated > report
diff - report <<'END'
updated/hill.lvl: layer ground is dense, 72 bytes
updated/hill.lvl: layer props is sparse, 12 bytes
updated/cave.lvl: layer ground is dense, 48 bytes
updated/cave.lvl: layer props is sparse, 20 bytes
unused tiles: 2
  terrain: sand pool
unresolved cells: 1
  updated/cave.lvl, layer props, at 3 1: no tile has number 13
END
"$PROGRAM" show updated/cave.lvl | grep -qF 'row dirt ramp_up:r180 ramp_up:v dirt'
ls -l updated/cave.lvl | grep -q '^-rw-r--r--'

# The levels have different sets now, and a sync takes them together.
"$PROGRAM" sync demo/current.txt hill.lvl updated/cave.lvl -o synced \
  --replacements demo/replacements.txt > report
diff - report <<'END'
synced/hill.lvl: 3 renumbered, 2 replaced
synced/cave.lvl: 3 renumbered, 3 replaced
synced/hill.lvl: layer ground is dense, 72 bytes
synced/hill.lvl: layer props is sparse, 12 bytes
synced/cave.lvl: layer ground is dense, 48 bytes
synced/cave.lvl: layer props is sparse, 20 bytes
unused tiles: 2
  terrain: sand pool
unresolved cells: 1
  synced/cave.lvl, layer props, at 3 1: no tile has number 13
END

# A level comes out the same whether or not it had the rebase first.
"$PROGRAM" sync demo/current.txt cave.lvl -o direct --replacements demo/replacements.txt > /dev/null
cmp direct/cave.lvl synced/cave.lvl

# A refused rebase or sync leaves nothing behind.
echo 'remove lava' > unsafe.txt
before=$(ls -A)
exits 1 rebase unsafe.txt hill.lvl cave.lvl -o refused
exits 1 sync demo/current.txt hill.lvl cave.lvl -o refused
[ "$(ls -A)" = "$before" ]

# An empty folder is filled, and a full one is left alone.
mkdir empty
"$PROGRAM" rebase demo/changes.txt cave.lvl -o empty > /dev/null
cmp empty/cave.lvl updated/cave.lvl
exits 3 rebase demo/changes.txt cave.lvl -o .

# A report that can't be written isn't taken for a success, though the levels are there by then.
if [ -c /dev/full ]; then
  exits 3 report cave.lvl > /dev/full
  exits 3 rebase demo/changes.txt cave.lvl -o unreported > /dev/full
  cmp unreported/cave.lvl updated/cave.lvl
fi
