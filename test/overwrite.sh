#!/bin/sh
# Checks on a real disk that the built program, $PROGRAM, deletes only old levels with --overwrite.
set -eu
. "$(dirname "$0")/helpers.sh"
cp -R "$(dirname "$0")/../demo" demo
"$PROGRAM" build demo/sets.txt demo/hill.txt -o hill.lvl > /dev/null
"$PROGRAM" build demo/sets.txt demo/cave.txt -o cave.lvl > /dev/null
"$PROGRAM" rebase demo/changes.txt hill.lvl cave.lvl -o game --overwrite > /dev/null
cp -R game original

# Each of these is named, and is still there afterward.
for make in 'mkdir' 'mkfifo' 'ln -s hill.lvl' 'ln -s ../cave.lvl' 'ln demo/sets.txt'; do
  $make game/.odd
  exits 3 rebase demo/changes.txt cave.lvl -o game --overwrite > printed
  said game/.odd
  [ ! -s printed ]
  rm -r game/.odd
done

ln -s game link
exits 3 rebase demo/changes.txt cave.lvl -o link --overwrite
said 'already exists'
exits 3 rebase demo/changes.txt cave.lvl -o link/ --overwrite
said 'already exists'

# It's refused from inside FOLDER, however that's named.
for out in . ../game "$PWD/game"; do
  (cd game && exits 3 rebase ../demo/changes.txt ../cave.lvl -o "$out" --overwrite)
done

# An input in the folder is kept, however it's reached, and so is the report.
exits 2 rebase /dev/null link/cave.lvl -o game --overwrite
said 'one of the inputs'
exits 2 rebase /dev/null /dev/stdin -o game --overwrite < game/cave.lvl
said 'one of the inputs'
exits 2 rebase demo/changes.txt cave.lvl -o game --overwrite > game/report.lvl
said 'the report'
rm game/report.lvl
exits 3 rebase demo/changes.txt cave.lvl -o game --overwrite > game/report.txt
said game/report.txt
"$PROGRAM" rebase demo/changes.txt cave.lvl -o game --overwrite 2> message | sort > game/report.txt
grep -qF game/report.txt message
rm game/report.txt
diff -r original game

# A pipe or a deleted file is in no folder.
cat demo/changes.txt | "$PROGRAM" rebase /dev/fd/3 cave.lvl -o game --overwrite 3<&0 > /dev/null
cp demo/changes.txt deleted
{ rm deleted; "$PROGRAM" rebase /dev/fd/3 cave.lvl -o game --overwrite > /dev/null; } 3< deleted

# An old level may have any name, and the report may go to a pipe.
cp hill.lvl "game/$(printf 'not\377utf8\nlevel')"
"$PROGRAM" rebase demo/changes.txt cave.lvl -o game --overwrite | cat > printed
[ "$(ls -A game)" = cave.lvl ]
mv game overwritten
"$PROGRAM" rebase demo/changes.txt cave.lvl -o game | diff - printed
diff -r game overwritten

# FOLDER may have a name of any length, though that of its hidden folder can't then include it.
for size in 238 239 255; do
  long=$(printf "%0${size}d" 0)
  for _ in new old; do
    "$PROGRAM" rebase demo/changes.txt cave.lvl -o "$long" --overwrite > /dev/null
  done
  diff -r game "$long"
done

# Another program saves a file at a different moment in each run, by its path or from inside FOLDER.
mkdir many
for n in $(seq 120); do cp cave.lvl many/$n.lvl; done
"$PROGRAM" rebase demo/changes.txt many/* -o updated > /dev/null
for delay in $(seq 0 39); do
  rm -r game
  cp -R many game
  notes=$([ $((delay % 2)) = 0 ] && echo "$PWD/game/notes.txt" || echo notes.txt)
  (cd game && sleep "$(printf 0.%03d $((delay * 2)))" && echo notes > "$notes") 2> /dev/null &
  run rebase demo/changes.txt many/* -o game --overwrite > /dev/null
  if wait $!; then [ "$(cat game/notes.txt)" = notes ]; fi
  case $code in
    0) diff -r -x notes.txt updated game ;;
    3) diff -r -x notes.txt many game && [ -f game/notes.txt ] ;;
    *) exit 1 ;;
  esac || exit 1
done

# No run left its hidden folder behind.
[ -z "$(ls -A | grep '^\.' || true)" ]
